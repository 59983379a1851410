# Pond Visit Passes

A visit planner for a koi farm in Niigata. Dealers choose a day and some ponds, and get a pass whose route runs from the most protected pond to the least. The keeper ranks the ponds, and she and her farm hands record fish moves. When she quarantines a pond, the app traces where its fish went, trims the upcoming routes, mails their dealers, and shows her whose boots have been there. She records the ponds' tests too. A sick result quarantines its pond, and a clean one lets her release a traced pond once the exposed fish have been there for 21 days. If she clears a quarantine too soon, she can put it back with its releases.

    ADMIN_EMAIL=keeper@example.com ADMIN_PASSWORD=a-long-password stet run --watch

Open http://127.0.0.1:8081, sign in as that keeper, and add some ponds. Dealers join by invitation only, so invite one under People. The invitation's link is printed in the terminal, like all mail under `stet run`. Open it in another browser, choose a password, and sign in as that dealer. The keeper also gives out roles under People, and keepers can demote or disable each other. The server also starts with no settings, but then has no keeper. Running and testing it need Node 22.15 or later.

A move can be recorded up to 180 days late. That catches a slip in the year, but not a smaller one. A move with the wrong month can still fall before a quarantine, and then isn't traced.

A sick pond's first day stays as it was saved, even if a move that's recorded later, or a quarantine that's put back, shows that exposed fish arrived earlier. The keeper has to change it herself, on that pond's quarantine screen.

NOTES.md has the rules. In the code, start with src/tracing.stet, src/restrictions.stet and src/routing.stet, which are the rules as plain functions. src/state.stet has what's saved, src/access.stet says who may do what, and the page is in site/.

## How sure each rule is
`stet prove --thorough` and `stet test --thorough --scripts` check all of this.

**Proved.** The proofs take Stet's store and sign-in on trust, and say nothing of a call that panics. src/exposure.stet and src/right_routes.stet define a restricted pond and a right route.
- A pond is restricted on a day exactly if fish from a pond that's in quarantine could have been there by then, going forward in time through the saved moves, and no release from that quarantine has covered them there or on the way.
- A release never covers fish that arrived after its sample, or under 21 days before it, in whatever order things were recorded. Nor does any release open a quarantine's own pond.
- A release is accepted exactly if the keeper asks, the quarantine is keeping that pond closed and isn't its own, and its latest sample is clean and from 21 days or more after that quarantine's exposed fish last arrived. It adds that one release, and lifts nothing that came from another quarantine.
- A valid test is accepted, and saved with the pond, day and result that were given. A clean one changes nothing else. A sick one leaves its pond on no upcoming route, in quarantine from the sample's day or the first day that it was restricted, whichever is earlier.
- Removing a test takes away just the releases that rest on it, and leaves every quarantine's first day. A quarantine keeps its releases when it's re-dated or its pond tests sick, and a new one has none.
- Clearing a pond takes away that one quarantine, and leaves the others, the moves and the ponds as they were. A pond then stays restricted exactly if another quarantine reaches it.
- Putting a quarantine back is accepted exactly if the keeper asks, it's the last that its pond had, and the pond has none now. It leaves the cleared ones, and has its first day, its reason, and each release whose clean test is still saved. That changes no other quarantine and opens no pond. Which was last goes by the order of the store's ids, and that those follow the order of the clearings is only tested.
- Clearing a quarantine and putting it straight back leaves the same ponds closed, on the same days. That takes each release in force to have its test, which is a rule of every mutation, below.
- Setting or re-dating a quarantine touches no other, and recording or removing a move touches no other. A valid new quarantine or move is accepted, and saved with the ponds and the day that were given.
- A dealer's valid request is accepted if the counts of visits are under their limits, and saved as it was asked. Requesting, changing or canceling a visit touches no other visit, and nothing of the farm's.
- A pass that isn't over is sent with just the open ponds of its saved route, from the most protected to the least, even if that route is out of date.
- Looking up a pass by its id, or its request in order to change it, tells a dealer nothing of another's visits. It shows nothing of the moves, quarantines, tests and releases but which of their own ponds are closed. A dealer's list of ponds has just those on the tour, and when they change their own visit, the others that it asks for. The day from which it calls one closed is the first from today on. The pond stays closed after that, unless a wrong clock has dated a release in the future.
- Only a keeper enables an account, or withdraws the invitation of one that's disabled. That a new invitation or password doesn't get round that is only tested.
- The compiler also checks that visits, quarantines' reasons and tests' notes are opened nowhere but in src/access.stet, the saving rules, the indexes and the upgrade of an old visit. Any query can read those indexes, which have each visit's dealer and day, and whether it's booked. Any query can read the rest of a test, too.

**Proved of every mutation,** including any that's added later, and checked on every change as well
- An upcoming route is saved with only open ponds, each once, from the most protected to the least. So no old screen can put a restricted pond on one. Before its day, and when it's booked for today, it has just the open ponds that were asked for. The proof is that no change saves a wrong route or makes a right one wrong, so it doesn't cover a past visit that's upcoming again because the server's clock was set back. Its pass is still trimmed, as above.
- On its own day, neither a route nor its pass gains a pond, and it keeps those that stay open until it's canceled.
- No two ponds come to share a rank, and none is removed. A new move, quarantine, test or request refers only to saved ponds. A new move or test is dated within the last 180 days. A new build also checks the ranks, moves, quarantines, tests and releases that it starts with.
- Only a keeper sets, changes, lifts or puts back a quarantine, releases a pond, records or removes a test, edits or ranks a pond, or removes a move. Only the staff record a move.
- A sick result is saved only with a quarantine of its pond that has begun by the sample's day. A release is saved only with a clean test of its pond and day, and doesn't outlast that test.
- Only a dealer books a visit, in their own name. Only they change its day, ponds or note, and only until the day before.
- No visit is booked for a day that has 100, or moved to one.
- No dealer comes to have two tours on one day, counting one that was canceled after they could have set out. At run time, only two booked visits are checked for.
- Only the keeper cancels another's visit, or any visit on its day. A canceled or past visit never changes, and of a route that's replaced on its own day, it's remembered which ponds it had, and which came after which.

**Only checked on every change,** which is refused if it would break one
- Only the staff set someone else's name.
- A new visit is within the farm's limits and its dealer's.

**Only tested**
- Which day it is at the farm, the counts of visits, and whether a saved test is the one that a release rests on. The proofs use the same functions for those as the code does.
- That the keeper can set, clear or put back a quarantine, record or remove a test, or release a pond when 2,000 visits each ask for 600 ponds, and set a quarantine after 300 changes to 100 routes of 150 ponds on their day. Also that a visit doesn't keep growing as its route changes, and that one from an earlier build leads to the same list of boots.
- That the checks on every change let a valid one through. Also that a valid call is accepted, where that isn't proved above, as for clearing a pond.
- That a pond is ranked where the keeper put it, and that an edit of a pond, a quarantine or a visit saves what was typed. Also a test's note, and the reason that a sick result gives or leaves.
- That no other reply tells a dealer about another's visits, why a pond is closed, where fish were moved, or of tests and releases. A dealer can still notice which ponds close or reopen together, or that a day or the farm is full.
- That a dealer's list has all their passes, and that a pass names the ponds that were left out.
- Which ponds the staff are told are released, ready, or due a test, and from which day a sample would count. Also the order of the tests, and which ponds would close without one.
- Which ponds the keeper is told would close if a quarantine were put back, and that a question from before can't then clear it.
- What the staff are shown of a trace, a clearing and the dealers' boots, the mail, accounts, and everything that the page shows.
- Races, lost replies, crashes and restarts.

Random histories of moves, quarantines that are set, cleared and put back, tests, releases, rankings, visits, midnights and restarts are also played on the server, and compared with a slow model.

## Stet's parts
The page uses the starter's look, extra/data_table, extra/sortable, dialogs, menus, toasts, icons and avatars. It leaves these:
- extra/tree_view, since a trace has to show days side by side, and so is drawn as a chart.
- extra/zoomable, since that chart fits a phone as it is. It scrolls sideways only if it's crowded and a pond was exposed twice.
- combobox and its MultiSelect, since dealers choose ponds by their pictures, and a plain select is enough for the staff.

## Putting it online
Stet's pages are experimental.

A change to the ponds, moves, quarantines or releases rewrites every route that it affects, so only the machine limits its memory. With 2,000 visits that each ask for 150 ponds, allow the server 1 GB.

If you're replacing a build that had no tests of ponds, back up first, since it can't open the data afterward. If its routes could gain ponds on their own day, do it outside visiting hours, since a pond that has already joined one of today's routes stays on it, with no warning.

For a hosting service, run `stet release --verify --target x86_64-linux-gnu` and then `stet deploy docker`, which adds a Dockerfile and out/backup. Ship everything in out/, and give it these settings. `stet doc DEPLOY BACKUPS` has the rest.
- HOST=0.0.0.0 serves other machines, and PORT is 8080 by default. HOSTS lists the names that people call it by, separated by commas, such as koi.example.com or a router's nas.lan or nas.fritz.box. The server refuses any other, apart from an address or a local name such as localhost.
- STET_BEHIND_PROXY=https says that a proxy in front of it handles TLS. With no proxy, as on a local network, set it to `none`. Passwords and cookies then travel unencrypted.
- DATA is the folder that it saves in, which has to be on a disk that lasts. After the first start, set DATA_THERE=1, so that it won't start empty if that disk is missing. Back it up with `out/backup --from FOLDER --to NEW_FOLDER`, and never with cp.
- ADMIN_EMAIL and ADMIN_PASSWORD add a keeper. Use an address that's yours, since its mail can reset the password. If no keeper can sign in, a new address adds another.
- SMTP is the mail relay's HOST:PORT, and SMTP_LOGIN is user:password@HOST if it needs a login. MAIL_FROM is the sender's address, and SITE_URL is where a mail's links lead. Without these, nobody can be invited, and no dealer is mailed.
