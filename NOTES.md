# Notes

## Open questions
The brief doesn't settle these. Each says what the app does until the owner decides.

- **Can the keeper clear a pond that's closed only because it was traced?** No. It reopens when every quarantine that reaches it has been cleared. To keep it closed for longer, she gives it a quarantine of its own.
- **Which of two moves on the same day came first?** A move has no time of day, so both orders are assumed. Fish that left a pond on the day that it was quarantined or exposed are traced.
- **Should boots close ponds, as fish do?** No. The keeper is shown which dealers were at a pond after it was exposed, and decides for herself.
- **Does a request need the keeper's approval?** No. Anyone can join as a dealer, and gets a route at once. She can cancel a visit, or disable an account, which leaves its visits booked. So anyone can see which ponds are closed, and guess where fish went from those that close together. They can also take another dealer's name, which is all that a pass or the list of boots shows. To admit dealers by invitation only, see share/joining.stet.
- **May a farm hand enable a dealer whom the keeper disabled?** Yes, as with any dealer. The alternative is that only the keeper enables an account.
- **How late can a move be recorded?** Any past day is accepted. So a slip in the month or the year can put a move before a quarantine, and it isn't traced. The alternative is to ask again about one that's more than a few weeks old.
- **Are the limits on visits right?** They're under Other rules. Fifty accounts can fill the farm, and then no dealer can book until the keeper cancels their visits, one at a time. There's no limit for one day, and a visit keeps every route that it had on its day. So hundreds of visits today, rerouted dozens of times, can still make a quarantine too large to save. Admitting dealers by invitation would prevent both.
- **Can the keeper let a dealer start again on the day?** No. The app can't tell whether they've set out, so once she cancels a route on its day, they have to choose another day.
- **Should a route be frozen once the dealer has set out?** The app doesn't know when that is, so today's routes follow every change. A pond that reopens can thus join the route after the dealer has been at a less protected one, or a sick one. Only the pass's warning stops them: it names each pond that was added that day, and says to ask the keeper first. A change of ranking gets no warning but never to go back up the list. It would be safer if a route only lost ponds on its day, but a pond that was closed by mistake would then be lost to that day's dealers.

## Rules that must always hold
A pond is *restricted* on a day if, on or before that day, a quarantine that hasn't been cleared began there or reached it.

### Who may do what
| | Dealer | Farm hand | Keeper |
|-|-|-|-|
| See the ponds that are on the tour, and which are closed | yes | yes | yes |
| Request a visit, and change or cancel their own | yes | | |
| See every visit, fish move and quarantine | | yes | yes |
| Record a fish move | | yes | yes |
| Invite and disable dealers | | yes | yes |
| Add, edit and rank ponds | | | yes |
| Remove a fish move | | | yes |
| Set, change or clear a quarantine | | | yes |
| Cancel anyone's visit, and give out roles | | | yes |

- A dealer learns nothing about another dealer's visits.
- A dealer sees that a pond is closed, but is never told why, or where fish were moved.

### Tracing
- Tracing follows fish moves only forward in time. Fish that left a pond before it was exposed close nothing, and nor does a pond close for having sent fish to a quarantined one.
- Tracing misses no pond that the fish could have reached, however many moves it took, and in whatever order they were recorded.
- Clearing a pond lifts only the restrictions that came from it alone.
- Only the keeper sets or lifts a quarantine.

### Routes
- A route runs from the most protected pond to the least. No two ponds have the same rank.
- No upcoming route has a restricted pond on it, even if it was requested from an old screen.
- An upcoming route has every pond that the dealer asked for and that's open on the day, and no others.
- A dealer has one visit on a day at most, since a second would take their boots back up the ranking. One that was canceled on its day still counts, if its route had a pond at any time that day.
- Nobody but its dealer changes a visit's day, ponds or note.
- Once it's canceled or its day is over, a visit never changes.

## Other rules
- Days are the farm's, in Japan, wherever the reader is. Today's visits count as upcoming until midnight.
- If the server's clock is set back, a pass that's upcoming again loses the ponds that closed meanwhile. It gains those that reopened, and its dealer is mailed, only at the farm's next change.
- A new pond starts as the least protected. No two ponds share a name.
- A pond is never deleted, since moves and visits refer to it. The keeper takes it off the tour instead, which closes it to dealers, and its fish are still traced.
- A move can be recorded late, but not before its day.
- A pond has one quarantine at a time. It can begin on any past day, or up to 21 days ahead, and the pond stays open until then.
- A visit can be requested for today, or up to 365 days ahead.
- The farm takes 2,000 upcoming visits, so that a quarantine can trim them all at once. A dealer can have 40 of those, and 200 counting the canceled visits whose day hasn't passed.
- A dealer may ask for a pond that's closed, as long as another that they ask for is open. It's left off the route, and joins it if it reopens by the day.
- A visit stays booked even if every pond on it closes.
- A dealer can change or cancel a visit until the day before. On the day, only the keeper can cancel it. Canceling before the day frees it for a new request.
- A quarantine's screen lists the dealers whose route had a traced pond on or after the day that it was exposed. Every route that a visit had on its own day counts, even if it was then trimmed or canceled. It also names the ponds that they may have gone on to, including any that joined the route afterward.
- That screen also lists the fish that left a traced pond in the 14 days before it was exposed, for a pond that isn't traced.
- When the farm changes a route or cancels a visit, its dealer is mailed a link to the pass. The mail goes two minutes after the last such change, and names no pond.
