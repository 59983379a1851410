# Notes

## Rules that must always hold
A pond is *restricted* on a day if, on or before that day, a quarantine that's in force began there or reached it. One is in force until it's cleared, and again once it's put back. The one exception is exposed fish that a release covers. From the day of its sample, they don't restrict that pond, and aren't traced out of it.

### Who may do what
| | Dealer | Farm hand | Keeper |
|-|-|-|-|
| See the ponds that are on the tour, and which are closed | yes | yes | yes |
| Request a visit, and until the day before, change or cancel their own | yes | | |
| See every visit, fish move, quarantine and test | | yes | yes |
| Record a fish move | | yes | yes |
| Invite and disable dealers | | yes | yes |
| Enable a disabled account | | | yes |
| Add, edit and rank ponds | | | yes |
| Remove a fish move | | | yes |
| Set, change, clear or put back a quarantine | | | yes |
| Record or remove a test, and release a pond | | | yes |
| Cancel anyone's visit, and give out roles | | | yes |

- Dealers join by invitation only.
- Only the keeper lets a disabled account back in. So only she withdraws its invitation, which frees its address for a new one.
- Disabling or demoting a keeper who has joined withdraws every waiting invitation to be a keeper or a farm hand, whoever sent it, and whoever did it is told their names, addresses and roles. Dealers' invitations stay, and so do disabled ones, since enabling one is a keeper's approval. Disabling a keeper who is disabled already withdraws nothing.
- A dealer learns nothing about another dealer's visits, except that a day or the farm is full.
- A dealer sees that a pond is closed, but is never told why, or where fish were moved, or anything of tests or releases.

### Tracing and quarantines
- Tracing follows fish moves only forward in time. Fish that left a pond before it was exposed close nothing, and nor does a pond close for having sent fish to a quarantined one.
- Tracing misses no pond that the fish could have reached, however many moves it took, however old they are, and in whatever order they were recorded. Only a release stops it.
- A move has no time of day, so two on one day count in both orders. Fish that left a pond on the day that it was quarantined or exposed are traced.
- Nothing that dealers have booked stops the keeper from setting a quarantine, however often today's routes have changed.
- Clearing a pond lifts only the restrictions that came from it alone. So a traced pond reopens once every quarantine that reaches it has been cleared or has released it.
- Putting a quarantine back changes no other, and opens no pond. Clearing one and putting it straight back leaves the same ponds closed, on the same days, as before.

### Tests and releases
- A release never covers exposed fish that arrived after its sample, or under 21 days before it, in whatever order things were recorded. They expose the pond again from their arrival.
- A release lifts nothing that came from another quarantine, the pond's own included.
- A release rests on a saved, clean test of its pond. Removing the test undoes it, even while its quarantine is cleared.
- Once a sick result is saved, its pond is on no upcoming route until the keeper changes or clears the pond's own quarantine from a newer screen. An older question can't clear it. An older "Change" form can save an earlier day or a new reason, but a later day is refused with word of the result, even if that test has been removed or the quarantine set afresh. Once she has lifted it from a newer screen, the pond is a traced pond like any other, and an older form about the quarantine that traced it can reopen it.

### Routes and visits
- A route runs from the most protected pond to the least. No two ponds have the same rank.
- No upcoming route has a restricted pond on it, even if it was requested from an old screen.
- Before its day, a route has every pond that the dealer asked for and that's open on that day, and no others.
- On its own day, a route only loses ponds. It starts with those that were open at midnight, or when the visit was booked for that day, if that's later. Nothing that reopens a pond adds it, even one that was closed by mistake, and neither the planner nor the pass promises that. The route still follows the ranking.
- A dealer has one visit on a day at most, since a second would take their boots back up the ranking. Canceling frees the day, unless it's done on that day and the route had a pond at any time in it. Then not even the keeper can let them start again.
- Nobody but its dealer changes a visit's day, ponds or note. Once it's canceled or its day is over, a visit never changes.
- Choosing a pond in Visits misses no dealer whom a list of boots has at that pond. It lists exactly the visits that had it on any route on their own day, even if they were then trimmed or canceled, and the later ones whose route has it now.

## Other rules

### Days and ponds
- Days are the farm's, in Japan, wherever the reader is. Today's visits count as upcoming until midnight.
- If the server's clock is set back, a pass that's upcoming again loses the ponds that closed meanwhile. Its dealer is mailed, and a later day's pass gains the ponds that reopened, only at the farm's next change.
- No two ponds share a name. The keeper can take one off the tour, which closes it to dealers, and its fish are still traced.
- A move or a test that's dated too long ago is refused beside the date, with a request to check the month and year.

### Quarantines
- A pond has one quarantine at a time. A traced pond can have its own, which keeps it closed for longer.
- No screen says that a quarantine closes a pond before it begins. Each gives that day instead. Until then, Ponds shows the pond as traced, if it is, and Today lists the quarantine as one to come. A pass speaks of its own day, so it says "closed for now" if all its ponds will be closed by then.
- A quarantine's screen lists the dealers whose route had a traced pond on a day when it was exposed. Every route that a visit had on its own day counts, even if it was then trimmed or canceled. It also names the ponds that they may have gone on to, by any of those routes. Boots close no pond, and the keeper decides for herself.
- That screen also lists the fish that left a traced pond in the 14 days before it was exposed, or exposed again, for a pond that isn't traced.
- Before she clears a quarantine, the keeper is told which traced ponds would reopen without being ready to release. She can still go ahead.
- Every cleared quarantine has a button to put it back, and one that can't be is refused with the reason. She's first shown which open ponds would close today, and which releases have lost their test and so stay undone. When she agrees, it goes by what's saved then, and she's told which ponds it closed.
- A quarantine that's put back leaves the list of cleared ones, and has the first day, the reason and the other releases that it had. Its fish and the dealers' boots are traced as if it had never been cleared.
- Once a quarantine has been put back, an older question can't clear it, and an older screen can't put it back again, even if it has been cleared again since. A screen that hears of a clearing withdraws its question.

### Tests and releases
- A test has a pond, the sample's day, a clean or sick result, and an optional note. The latest sample is listed first. On one day a sick sample outranks a clean one, and otherwise the one that was recorded last comes first.
- A sick result's quarantine has the note as its reason. In choosing its first day, any quarantine in force that reached the pond counts, even if it has released it. The form gives that day, and it's worked out again as the test is saved. A quarantine that the pond has already moves back to that day, and keeps its reason and its releases. Removing the test leaves the quarantine.
- If a pond can't be released, the keeper is told why. That goes by what's saved as she asks, so even the pond's own fish count if they have come back from a pond that they exposed.
- A release rests on the pond's latest sample, and belongs to one quarantine, though one test can serve several. It survives a change of the quarantine's first day, a later release and a later sick result, and ends when the quarantine is cleared, unless that's put back. A quarantine that's set afresh has none.
- Fish that left a released pond before the sample's day stay traced, and earlier boots stay listed.
- Before she removes a test, the keeper is shown which ponds would close, and which quarantines would lose a release. Those include each cleared one that she could still put back, which is said to be cleared. If any of that has changed by the time she agrees, nothing is removed.
- For each traced pond, a quarantine's screen says that it's released, that it's ready to release, or from which day a sample would count. That day is after the pond's last sick sample. The chart shows where an exposure ended and another began, and draws those that overlap as one. A released pond isn't listed anywhere as closed by that quarantine.
- The Today screen lists the traced ponds that are ready to release, and the other traced, closed ones where a sample taken today would count. It names the quarantines, so a pond that two keep closed can be on both lists.

### Visits
- A request needs no approval, and gets its route at once. It may have closed ponds, as long as one of its ponds is open.
- A day that's full refuses a request or a change to that day, but a visit that's on it can still be changed.
- The form for changing a visit shows any of its ponds that have left the tour, ticked and marked closed, so that the dealer can drop them. Other ponds that are off the tour stay hidden.
- A visit stays booked even if every pond on it closes, or its dealer is disabled.
- A row in Visits names the ponds that it lost on its day.
- When the farm changes a route or cancels a visit, its dealer is mailed a link to the pass. The mail goes two minutes after the last such change, and names no pond. Its subject gives the visit's day at the time of sending. A change that leaves a route as it was sends none, and a dealer who is disabled gets none.
