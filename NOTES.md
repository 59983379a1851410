# Notes

## Rules that must always hold
A pond is *restricted* on a day if, on or before that day, a quarantine that's in force began there or reached it. One is in force until it's cleared, and again once it's put back. The one exception is exposed fish that a release covers. From the day of its sample, they don't restrict that pond, and aren't traced out of it.

### Who may do what
| | Dealer | Farm hand | Keeper |
|-|-|-|-|
| See the ponds that are on the tour, and which are closed | yes | yes | yes |
| Request a visit, and change or cancel their own | yes | | |
| See every visit, fish move, quarantine and test | | yes | yes |
| Record a fish move | | yes | yes |
| Invite and disable dealers | | yes | yes |
| Enable a disabled account | | | yes |
| Add, edit and rank ponds | | | yes |
| Remove a fish move | | | yes |
| Set, change, clear or put back a quarantine | | | yes |
| Record or remove a test, and release a pond | | | yes |
| Cancel anyone's visit, and give out roles | | | yes |

- Dealers join by invitation only. Accounts that were made without one keep working.
- Only the keeper lets a disabled account back in. So only she withdraws its invitation, which frees its address for a new one.
- No invitation that was waiting when a keeper was disabled or demoted makes anyone a keeper or a farm hand, unless a keeper approves it again.
- A dealer learns nothing about another dealer's visits, except that a day or the farm is full.
- A dealer sees that a pond is closed, but is never told why, or where fish were moved, or anything of tests or releases.

### Tracing
- Tracing follows fish moves only forward in time. Fish that left a pond before it was exposed close nothing, and nor does a pond close for having sent fish to a quarantined one.
- Tracing misses no pond that the fish could have reached, however many moves it took, and in whatever order they were recorded. Only a release stops it.
- A move has no time of day, so two on one day count in both orders. Fish that left a pond on the day that it was quarantined or exposed are traced.
- Clearing a pond lifts only the restrictions that came from it alone.
- Only the keeper sets or lifts a quarantine.
- Only the keeper puts a quarantine back, and that changes no other quarantine and opens no pond.
- Clearing a quarantine and putting it straight back leaves the same ponds closed, on the same days, as before.
- Choosing a pond in Visits misses no dealer whom a list of boots has at that pond.
- Nothing that dealers have booked stops her setting one, however often today's routes have changed.

### Tests and releases
- A release never covers exposed fish that arrived after its sample, or under 21 days before it, in whatever order things were recorded. They expose the pond again from their arrival.
- Only the keeper releases a pond, and that lifts nothing that came from another quarantine, the pond's own included.
- A release rests on a saved, clean test of its pond. Removing the test undoes it, even while its quarantine is cleared.
- Once a sick result is saved, its pond is on no upcoming route until the keeper changes or clears its quarantine.
- No form or question that's older than a sick result puts its pond back on a route, while the pond has its own quarantine. Once the keeper lifts that from a newer screen, it's a traced pond like any other, which an older form about the quarantine that traced it can reopen.

### Routes
- A route runs from the most protected pond to the least. No two ponds have the same rank.
- No upcoming route has a restricted pond on it, even if it was requested from an old screen.
- Before its day, a route has every pond that the dealer asked for and that's open on that day, and no others.
- On its own day, a route only loses ponds. It starts with those that were open at midnight, or when the visit was booked for that day, if that's later. Nothing that reopens a pond adds it, even one that was closed by mistake. The route still follows the ranking.
- A dealer has one visit on a day at most, since a second would take their boots back up the ranking. One that was canceled on its day still counts, if its route had a pond at any time that day. Not even the keeper can let them start again.
- Nobody but its dealer changes a visit's day, ponds or note.
- Once it's canceled or its day is over, a visit never changes.

## Other rules
- Disabling or demoting a keeper who has joined withdraws every waiting invitation to be a keeper or a farm hand, whoever sent it. Whoever did it is told their names, addresses and roles. Dealers' invitations stay, and so do disabled ones, since enabling one is a keeper's approval. Disabling a keeper who is disabled already withdraws nothing.
- Days are the farm's, in Japan, wherever the reader is. Today's visits count as upcoming until midnight.
- If the server's clock is set back, a pass that's upcoming again loses the ponds that closed meanwhile. Its dealer is mailed, and a later day's pass gains the ponds that reopened, only at the farm's next change.
- A new pond starts as the least protected. No two ponds share a name.
- A pond is never deleted, since moves and visits refer to it. The keeper takes it off the tour instead, which closes it to dealers, and its fish are still traced.
- A move can be recorded up to 180 days late, but not before its day. One that's dated earlier is refused beside the date, with a request to check the month and year. Older moves that are saved already stay, and are still traced.
- A pond has one quarantine at a time. It can begin on any past day, or up to 21 days ahead, and the pond stays open until then.
- No screen says that a quarantine closes a pond before it begins. Each gives that day instead. Until then, Ponds shows the pond as traced, if it is, and Today lists the quarantine as one to come. A pass says what's closed on its own day.
- A traced pond reopens when every quarantine that reaches it has been cleared or has released it. To keep it closed for longer, the keeper gives it a quarantine of its own.
- A test has a pond, the sample's day, a clean or sick result, and an optional note. The day has the same limits as a move's. A clean result opens nothing by itself.
- Tests are listed with the latest sample first. On one day a sick sample outranks a clean one, and otherwise the one that was recorded last comes first.
- A sick result quarantines its pond, with the note as the reason. That begins on the sample's day, or the first day that any quarantine in force reached the pond, released or not, whichever is earlier. The form gives that day, and it's worked out again as the test is saved. A quarantine that the pond has already moves back to it, keeps its reason and its releases, and can't be cleared from a screen that's older than the result. Removing the test leaves the quarantine.
- A "Change" form that was opened before a sick result for its pond can't make the first day later than what's saved. It's refused, with word of the result, even if that test has been removed or the quarantine set afresh. It can still save an earlier day or a new reason.
- The keeper can release a pond that a quarantine is keeping closed, other than its own. Its latest sample must be clean, and taken at least 21 days after that quarantine's exposed fish last arrived there. Otherwise she's told why not. That goes by what's saved as she asks, so even the pond's own fish count if they have come back from a pond that they exposed.
- A release rests on that latest sample, and belongs to one quarantine, though one test can serve several. It survives a change of the quarantine's first day, a later release and a later sick result, and ends when the quarantine is cleared, unless that's put back. A quarantine that's set afresh has none.
- Fish that left a released pond before the sample's day stay traced, and earlier boots stay listed.
- Before she removes a test, the keeper is shown which ponds would close, and which quarantines would lose a release. Those include each cleared one that she could still put back, which is said to be cleared. If any of that has changed by the time she agrees, nothing is removed.
- For each traced pond, a quarantine's screen says that it's released, that it's ready to release, or from which day a sample would count. That day is after the pond's last sick sample. The chart shows where an exposure ended and another began, and draws those that overlap as one. A released pond isn't listed anywhere as closed by that quarantine.
- The Today screen lists the traced ponds that are ready to release, and the other traced, closed ones where a sample taken today would count. It names the quarantines, so a pond that two keep closed can be on both lists.
- Before she clears a quarantine, the keeper is told which traced ponds would reopen without being ready to release. She can still go ahead.
- The keeper can put back the quarantine that a pond had last, while the pond has none. Every cleared one has the button, and the others are refused with the reason. It leaves the list of cleared ones, and has the first day, the reason and the releases that it had when it was cleared. A release whose test has been removed stays undone, and she's told so before she agrees. Its fish and the dealers' boots are traced as if it had never been cleared.
- Before she puts one back, she's shown which ponds would close today, leaving out those that are restricted already. When she agrees, it goes by what's saved then, and she's told which ponds it closed.
- A question about clearing a quarantine can't clear it once it has been put back. A screen that hears of the clearing withdraws the question, and on any other, agreeing is refused.
- Once a quarantine has been put back, an older screen can't put it back again, even if it has been cleared again since.
- Boots close no pond. The keeper is shown whose boots were where, and decides for herself.
- A visit can be requested for today, or up to 365 days ahead. A request needs no approval, and gets its route at once.
- The farm takes 2,000 upcoming visits, so that a quarantine can trim them all at once. A dealer can have 40 of those, and 200 counting the canceled visits whose day hasn't passed.
- The farm takes 100 booked visits for one day. Beyond that, a request or a change of day is refused because the day is full. Visits that are booked already stay, and can still be changed.
- A dealer may ask for a pond that's closed, as long as another that they ask for is open. It's left off the route, and joins it if it reopens before the day. Neither the planner nor the pass promises that for today.
- The form for changing a visit shows any of its ponds that have left the tour, ticked and marked closed, so that the dealer can drop them. Other ponds that are off the tour stay hidden.
- A visit stays booked even if every pond on it closes, or its dealer is disabled.
- A dealer can change or cancel a visit until the day before. On the day, only the keeper can cancel it. Canceling before the day frees it for a new request.
- A quarantine's screen lists the dealers whose route had a traced pond on a day when it was exposed. Every route that a visit had on its own day counts, even if it was then trimmed or canceled. It also names the ponds that they may have gone on to, by any of those routes.
- That screen also lists the fish that left a traced pond in the 14 days before it was exposed, or exposed again, for a pond that isn't traced.
- Choosing a pond in Visits lists exactly the visits that had it on any route on their own day, even if they were then trimmed or canceled, and the later ones whose route has it now. A row names the ponds that it lost on its day. The search box only matches the words in a row.
- When the farm changes a route or cancels a visit, its dealer is mailed a link to the pass. The mail goes two minutes after the last such change, and names no pond. Its subject gives the visit's day at the time of sending. A change that leaves a route as it was sends none.
