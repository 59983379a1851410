# Pond Visit Passes

This web app plans dealers' tours of a koi farm in Niigata, so that their boots don't carry disease from one pond to the next. The keeper ranks her ponds by how much protection they need, and she and her farm hands record each move of fish between them. A dealer asks for a day and some ponds, and gets a pass whose route runs from the most protected pond to the least.

When the keeper quarantines a pond, the app traces where its fish went and closes those ponds too. It trims the upcoming routes, mails their dealers, and shows her whose boots may have been there. She also records the ponds' tests. A sick result quarantines its pond, and a clean one can let her release a traced pond. If she clears a quarantine too soon, she can put it back.

## Try it
You need Stet, and Node 22.15 or later. Run this in the project's folder. It saves its data in data/, and the example assumes that there's none yet.

    ADMIN_EMAIL=keeper@example.com ADMIN_PASSWORD=a-long-password stet run --watch

1. **Sign in as the keeper.** Open http://127.0.0.1:8081, and use the address and the password above.
2. **Add ponds.** Under Ponds, use "Add a pond" to add Spring, Cedar and Mill, in that order. Each new pond starts as the least protected, so Spring ranks first.
3. **Invite a dealer.** Under People, use "Invite someone" to invite Ann, at ann@example.com. Mail is printed in the terminal, and hers has a link with `/reset#` in it. Open that in a private window, set a password, press "Sign in with it", and sign in as Ann.
4. **Book a visit.** In Ann's window, press "Plan a visit". Choose a day next week, tick all three ponds, and press "Get my pass". Her route is Spring, Cedar, Mill.
5. **Record a move.** In the keeper's window, under Moves, use "Record a move" to move 5 fish from Spring to Cedar. Leave its day as today.
6. **Set a quarantine.** Under Quarantines, press "Quarantine a pond", choose Spring, and leave its first day as today. The preview shows that Spring's fish went to Cedar. Press "Set quarantine".
7. **Look at Ann's pass.** Its route is now just Mill, and it says "Left out while closed: Spring and Cedar." Two minutes later, the terminal prints a mail that sends her to it.

If the keeper then presses "Clear this pond" and agrees, Ann's route is Spring, Cedar, Mill again. src/walkthrough.tests follows these steps.

## Limits
- A visit can be requested for today, or up to 365 days ahead.
- The farm takes 100 booked visits for one day, and 2,000 upcoming ones in all. A dealer can have 40 of those, and 200 counting the canceled visits whose day hasn't passed.
- A quarantine can begin on any past day, or up to 21 days ahead.
- A move or a test can be recorded up to 180 days late, but not before its day. That catches a slip in the year, but a move with the wrong month can still fall before a quarantine, and then isn't traced.
- A sick pond's first day stays as it was saved, even if a later record of a move, or a quarantine that's put back, shows that exposed fish arrived earlier. The keeper has to change it herself, on that quarantine's screen.
- A pond's name can have 40 characters, a person's 100, and a note or a reason 300.
- A dealer can notice which ponds close or reopen together, and that a day or the farm is full.

## What is proved
A pond is *restricted* while a quarantine closes it, and *open* if it's on the tour and isn't restricted. src/exposure.stet and src/right_routes.stet have the exact definitions.

The proofs are about the server, and not the page. They take Stet's store and sign-in on trust, and say nothing of a call that panics.

### The brief's rules
- **A route runs from the most protected pond to the least.** An upcoming route has each of its ponds once, in that order. Before its day, it has just the open ponds that were asked for. On its day, it keeps those that stay open, unless it's canceled, and gains none.
- **Tracing follows fish only forward in time.** A pond is restricted on a day exactly if it's in quarantine by then, or the saved moves, taken in order of their days, could by then have brought it a quarantined pond's fish that no release covers.
- **A quarantine trims the upcoming routes, and no old screen puts a restricted pond on one.** No change adds such a pond to an upcoming route, or closes a pond and leaves it on one. Setting the server's clock back can revive an outdated route, but even then its pass shows only open ponds.
- **Clearing a pond lifts only the restrictions that came from it alone.** It takes away that one quarantine, and a pond then stays restricted exactly if another reaches it.
- **Only the keeper sets or lifts a quarantine.** That includes changing one, putting one back, and releasing a pond from one.

### The other proved rules
- A valid new move, quarantine or test is accepted, and saved with the ponds and the day that were given. So is a valid request for a visit, while there's room.
- Setting or changing a quarantine alters no other, and the same goes for recording or removing a move, and for booking, changing or canceling a visit.
- A sick result takes its pond off every upcoming route. It quarantines the pond from the sample's day, or from the first day that the pond was restricted, if that's earlier. A clean result changes nothing else.
- If the page sends an outdated count of a pond's sick results, the server won't clear the pond or make its first day later.
- The keeper can release a pond exactly if another pond's quarantine is keeping it closed, and its latest sample is clean and was taken at least 21 days after that quarantine's exposed fish last arrived.
- A release lifts nothing that came from another quarantine, and never covers fish that arrived after its sample, or under 21 days before it. Each one in force rests on a saved, clean test, and removing a test undoes just the releases that rest on it.
- The keeper can put back a quarantine exactly if it's the last that its pond had, and the pond has none now. That changes no other, and opens no pond. Clearing one and putting it straight back leaves the same ponds closed, on the same days.
- Only the keeper changes the ponds or the tests, removes a move, or enables a disabled account. Only the staff record a move.
- Only a dealer books a visit, and only they change its day, ponds or note, until the day before. Only the keeper cancels someone else's, or any on its day. A canceled or past visit never changes.
- No dealer comes to have two tours on one day, and no visit is added to a day that has 100. No two ponds come to share a rank, and none is removed.
- Choosing a pond in Visits misses no visit that had it on a route on its own day.
- Opening a pass, or its request to change it, tells a dealer nothing of anyone else's visits. Of the moves, quarantines, tests and releases, it tells them only which of their own ponds are closed. The planner never gives a past day on which a pond closed.

The rules on saved routes, and on who may change the farm or a visit, are in `State.rules`, so any mutation that's added later has to be proved to keep them too.

## What is only tested
- Everything that the page shows and sends is only tested, and so is the mail. That includes sending the count of sick results from when a form was opened.
- The rest of accounts is only tested, such as who gives out the roles that the proofs go by, and which invitations end when a keeper is removed.
- What the staff are shown of a trace, of the dealers' boots and of the ponds that are ready to release is only tested. So is what the keeper is told before she clears, puts back or removes something, and that any other outdated question is refused.
- The proofs use the code's own answers for which day it is, how many visits there are, which test a release rests on, and which quarantine was cleared last. Those answers are only tested.
- It's only tested that an edit saves what was typed, that a pond is ranked where the keeper put it, that a cleared quarantine isn't altered while it waits, and that the other valid calls are accepted.
- It's only tested that a dealer's other replies keep the farm's and other dealers' secrets, and that their list has all their passes.
- The limits on upcoming visits, and that only the staff set someone else's name, aren't proved, but are checked as each change is saved.
- Races, lost replies, crashes and restarts are simulated. Random histories of the whole farm are compared with a slow model, and scripts try it with 2,000 visits that each ask for 600 ponds.

To check all of this, run `stet prove --thorough`, and then `stet test --thorough --scripts`.

## Working on it
NOTES.md has the rules that must always hold, and those that this page leaves out, and AGENTS.md says where things are in the code.

The page uses the starter's look, extra/data_table, extra/sortable, dialogs, menus, toasts, icons and avatars. It leaves these of Stet's parts:
- It doesn't use extra/tree_view, since a trace has to show days side by side, and so is drawn as a chart.
- It doesn't use extra/zoomable, since that chart fits a phone, and scrolls sideways only if it's crowded and a pond was exposed twice.
- It doesn't use combobox or its MultiSelect, since dealers choose ponds by their pictures, and a plain select is enough for the staff.

## Putting it online
Stet's pages are experimental.

A change to the ponds, moves, quarantines or releases rewrites every route that it affects, so only the machine limits its memory. With 2,000 visits that each ask for 150 ponds, allow the server 1 GB.

When a new build starts on saved data, it checks that the ranks differ, that moves, quarantines and tests are of saved ponds, and that each release in force has its test.

If you're replacing a build that didn't count sick results, back up first, since it can't open the data afterward. That build also left invitations waiting when a keeper was disabled or demoted, and kept no record of which. So look under People, and withdraw any to the staff that you don't want. If its routes could gain ponds on their own day, do it outside visiting hours, since a pond that has already joined one of today's routes stays on it, with no warning.

For a hosting service, run `stet release --verify --target x86_64-linux-gnu` and then `stet deploy docker`, which adds a Dockerfile and out/backup. Ship everything in out/, and give it these settings. `stet doc DEPLOY BACKUPS` has the rest.
- HOST=0.0.0.0 serves other machines, and PORT is 8080 by default. HOSTS lists the names that people call it by, separated by commas, such as koi.example.com or a router's nas.lan or nas.fritz.box. The server refuses any other, apart from an address or a local name such as localhost.
- STET_BEHIND_PROXY=https says that a proxy in front of it handles TLS. With no proxy, as on a local network, set it to `none`. Passwords and cookies then travel unencrypted.
- DATA is the folder that it saves in, which has to be on a disk that lasts. After the first start, set DATA_THERE=1, so that it won't start empty if that disk is missing. Back it up with `out/backup --from FOLDER --to NEW_FOLDER`, and never with cp.
- ADMIN_EMAIL and ADMIN_PASSWORD add a keeper, and a new server has none without them. She invites everyone else, and gives out roles, under People. Use an address that's yours, since its mail can reset the password. If no keeper can sign in, a new address adds another.
- SMTP is the mail relay's HOST:PORT, and SMTP_LOGIN is user:password@HOST if it needs a login. MAIL_FROM is the sender's address, and SITE_URL is where a mail's links lead. Without these, nobody can be invited, and no dealer is mailed.
