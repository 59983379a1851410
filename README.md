# Pond Visit Passes

A visit planner for a koi farm in Niigata. Dealers choose a day and some ponds, and get a pass whose route runs from the most protected pond to the least. The keeper ranks the ponds, and she and her farm hands record fish moves. When she quarantines a pond, the app traces where its fish went, trims the upcoming routes, mails their dealers, and shows her whose boots have been there. She records the ponds' tests too. A sick result quarantines its pond, and a clean one lets her release a traced pond once the exposed fish have been there for 21 days. If she clears a quarantine too soon, she can put it back with its releases.

    ADMIN_EMAIL=keeper@example.com ADMIN_PASSWORD=a-long-password stet run --watch

Open http://127.0.0.1:8081, sign in as that keeper, and add some ponds. Dealers join by invitation only, so invite one under People. The invitation's link is printed in the terminal, like all mail under `stet run`. Open it in another browser, choose a password, and sign in as that dealer. The keeper also gives out roles under People, and keepers can demote or disable each other. That withdraws every waiting invitation to the staff, so she has to send again those that she wants. The server also starts with no settings, but then has no keeper. Running and testing it need Node 22.15 or later.

A move can be recorded up to 180 days late. That catches a slip in the year, but not a smaller one. A move with the wrong month can still fall before a quarantine, and then isn't traced.

A sick pond's first day stays as it was saved, even if a move that's recorded later, or a quarantine that's put back, shows that exposed fish arrived earlier. The keeper has to change it herself, on that pond's quarantine screen.

NOTES.md has the rules. In the code, start with src/tracing.stet, src/restrictions.stet and src/routing.stet, which are the rules as plain functions. src/state.stet has what's saved, src/access.stet says who may do what, and the page is in site/.

## How sure each rule is
`stet prove --thorough` and `stet test --thorough --scripts` check all of this.

A pond is *restricted* while a quarantine closes it, and *open* if it's on the tour and isn't restricted. src/exposure.stet and src/right_routes.stet have the exact definitions.

The proofs are of the server, and not the page. They take Stet's store and sign-in on trust, and say nothing of a call that panics.

### Proved
Tracing
- A pond is restricted on a day exactly if it's in quarantine by then, or a quarantined pond's fish could have reached it. Fish are followed forward in time through the saved moves, until a release from that quarantine covers them.
- A release never covers fish that arrived after its sample, or under 21 days before it, in whatever order things were recorded. It never opens the quarantined pond itself.

Quarantines and moves
- A valid new quarantine or move is accepted, and saved with the ponds and the day that were given.
- Setting or re-dating a quarantine changes no other that's in force. Recording or removing a move changes no other move.
- Clearing a pond takes away that one quarantine, and adds it to the cleared list just as it was. The other quarantines, the moves and the ponds don't change. A pond then stays restricted exactly if another quarantine reaches it.
- Putting a quarantine back is accepted exactly if the keeper asks, it's the last that its pond had, and the pond has none now. Telling which was last is only tested.
- It then comes off the cleared list, with the first day and reason that it had there, and each release whose clean test is still saved. That nothing altered it while it was on that list is only tested.
- Putting back changes no other quarantine, and opens no pond.
- Clearing a quarantine and putting it straight back leaves the same ponds closed, on the same days.

Tests and releases
- A valid test is accepted, and saved with the pond, day and result that were given. A clean one changes nothing else.
- A sick result takes its pond off every upcoming route. It quarantines the pond from the sample's day, or from the first day that the pond was restricted, if that's earlier. The keeper can still re-date or clear that quarantine afterward.
- The keeper can release a pond from another pond's quarantine exactly if that's keeping it closed, and its latest sample is clean and late enough. That means 21 days or more after the quarantine's exposed fish last arrived.
- Releasing a pond adds that one release, and lifts nothing that came from another quarantine.
- Removing a test undoes just the releases that rest on it, and changes no quarantine's first day.
- A "Change" form that's older than a sick result for its pond can't make the first day later, and a question that's older can't clear the pond. That goes by the count of sick results that the page sends. That it sends the count from when the form was opened is only tested.
- A quarantine keeps its releases when it's re-dated or its pond tests sick. A new one has none.

Visits and passes
- A dealer's valid request is accepted while there's room, and saved as it was asked.
- Requesting, changing or canceling a visit changes nothing but that visit.
- A pass that isn't over shows just the open ponds of its saved route, from the most protected to the least, even if that route is out of date.
- Choosing a pond in Visits misses no visit that had it on a route on its own day. That it lists the later visits too, and no others, and agrees with the lists of boots, is only tested.

Privacy and accounts
- Looking up a pass by its id, or opening its request to change it, tells a dealer nothing of anyone else's visits. Of the moves, quarantines, tests and releases, it tells them only which of their own ponds are closed.
- A dealer is offered just the ponds that are on the tour, and when they change a visit, any others that it asks for.
- The day from which they're told that a pond is closed is the first from today on, and never a past one. The pond is closed on every later day too, unless a wrong clock has dated a release in the future.
- Only a keeper enables a disabled account, or withdraws its invitation. That a new invitation or password doesn't get round that is only tested.
- Visits, quarantines' reasons and tests' notes can be read only by src/access.stet, the saving rules, the indexes and the upgrade of an old visit. That doesn't protect a visit's dealer, its day or whether it's booked, nor a test's pond, day or result.

### Proved of every change
These hold for any mutation that's added later too, and are also checked as each change is saved.

Routes
- An upcoming route is saved with only open ponds, each once, from the most protected to the least. So no old screen can put a restricted pond on one. If the server's clock is set back, a past visit that's upcoming again may have an outdated route, but its pass still shows only open ponds.
- Before its day, and as it's booked for today, a route has every open pond that was asked for, and no others.
- On its own day, neither a route nor its pass gains a pond. It keeps those that stay open, until it's canceled. If it changes that day, the visit remembers which ponds it had, and in what order.

Who may do what. These go by the role that an account has, and who can give out roles is only tested.
- Only a keeper sets, changes, clears or puts back a quarantine, releases a pond, records or removes a test, edits or ranks a pond, or removes a move. Only the staff record a move.
- Only a dealer books a visit, in their own name. Only they change its day, ponds or note, and only until the day before.
- Only the keeper cancels someone else's visit, or any visit on its day.

What's saved
- No two ponds come to share a rank, and none is removed. A new move, quarantine, test or request refers only to saved ponds.
- A new move or test is dated within the last 180 days.
- When a sick result is saved, its pond has a quarantine that began by the sample's day, and its count of sick results goes up. No count ever goes down.
- Each release in force rests on a saved, clean test of its pond and day.
- No visit is booked for a day that has 100 already, or moved to one.
- No dealer comes to have two tours on one day, counting one that was canceled after they could have set out. The check on saving looks only for two booked visits.
- A canceled or past visit never changes.

### Only checked
A change is refused if it would break one of the first two.
- Only the staff set someone else's name.
- A new visit is within the farm's limits and its dealer's.
- When a new build starts on saved data, it checks that the ranks differ, that moves, quarantines and tests are of saved ponds, and that each release in force has its test.

### Only tested
- Everything that the page shows and sends, the mail, and the rest of accounts and roles.
- Which day it is at the farm, the counts of visits, and whether a saved test is the one that a release rests on. The proofs use the same functions for those as the code does.
- That disabling or demoting a keeper withdraws just the staff's waiting invitations, even 80,000 of them, and says whose.
- What the staff are shown of a trace and of the dealers' boots, and the rest of their table of visits. Also that no screen calls a pond closed by a quarantine that hasn't begun.
- What the keeper is told would close or reopen before she clears a pond, puts a quarantine back, or removes a move or a test. Also which quarantines she's told would lose a release, and that a question that's outdated in any other way can't clear a pond.
- Which ponds the staff are told are released, ready, or due a test, and from which day a sample would count. Also the order of the tests.
- That a pond is ranked where the keeper put it, and that adding, editing or ranking one leaves the quarantines, moves and tests alone.
- That an edit of a pond, a quarantine or a visit saves what was typed. Also that reasons and the staff's notes are saved as they should be.
- That a valid call is accepted, where that isn't proved above, as for clearing a pond. Also that the checks on saving let a valid change through.
- That no other reply tells a dealer about another's visits, why a pond is closed, where fish were moved, or of tests and releases. A dealer can still notice which ponds close or reopen together, or that a day or the farm is full.
- That a dealer's list has all their passes, and that a pass names the ponds that were left out.
- That the keeper can set, clear or put back a quarantine, record or remove a test, or release a pond when 2,000 visits each ask for 600 ponds. Also that she can set one after 300 changes to 100 routes of 150 ponds on their day.
- That a visit doesn't keep growing as its route changes, and that one from an earlier build leads to the same list of boots.
- Races, lost replies, crashes and restarts.

Random histories of moves, quarantines that are set, cleared and put back, tests, releases, rankings, visits, midnights and restarts are also played on the server, and compared with a slow model. Random histories of invitations, roles and disablings are checked for which invitations end.

## Stet's parts
The page uses the starter's look, extra/data_table, extra/sortable, dialogs, menus, toasts, icons and avatars. It leaves these:
- extra/tree_view, since a trace has to show days side by side, and so is drawn as a chart.
- extra/zoomable, since that chart fits a phone as it is. It scrolls sideways only if it's crowded and a pond was exposed twice.
- combobox and its MultiSelect, since dealers choose ponds by their pictures, and a plain select is enough for the staff.

## Putting it online
Stet's pages are experimental.

A change to the ponds, moves, quarantines or releases rewrites every route that it affects, so only the machine limits its memory. With 2,000 visits that each ask for 150 ponds, allow the server 1 GB.

If you're replacing a build that didn't count sick results, back up first, since it can't open the data afterward. That build also left invitations waiting when a keeper was disabled or demoted, and kept no record of which. So look under People, and withdraw any to the staff that you don't want. If its routes could gain ponds on their own day, do it outside visiting hours, since a pond that has already joined one of today's routes stays on it, with no warning.

For a hosting service, run `stet release --verify --target x86_64-linux-gnu` and then `stet deploy docker`, which adds a Dockerfile and out/backup. Ship everything in out/, and give it these settings. `stet doc DEPLOY BACKUPS` has the rest.
- HOST=0.0.0.0 serves other machines, and PORT is 8080 by default. HOSTS lists the names that people call it by, separated by commas, such as koi.example.com or a router's nas.lan or nas.fritz.box. The server refuses any other, apart from an address or a local name such as localhost.
- STET_BEHIND_PROXY=https says that a proxy in front of it handles TLS. With no proxy, as on a local network, set it to `none`. Passwords and cookies then travel unencrypted.
- DATA is the folder that it saves in, which has to be on a disk that lasts. After the first start, set DATA_THERE=1, so that it won't start empty if that disk is missing. Back it up with `out/backup --from FOLDER --to NEW_FOLDER`, and never with cp.
- ADMIN_EMAIL and ADMIN_PASSWORD add a keeper. Use an address that's yours, since its mail can reset the password. If no keeper can sign in, a new address adds another.
- SMTP is the mail relay's HOST:PORT, and SMTP_LOGIN is user:password@HOST if it needs a login. MAIL_FROM is the sender's address, and SITE_URL is where a mail's links lead. Without these, nobody can be invited, and no dealer is mailed.
