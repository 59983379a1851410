# Pond Visit Passes

A visit planner for a koi farm in Niigata. Dealers choose a day and some ponds, and get a pass whose route runs from the most protected pond to the least. The keeper ranks the ponds, and she and her farm hands record fish moves. When she quarantines a pond, the app traces where its fish went, trims the upcoming routes, mails their dealers, and shows her whose boots have been there.

    ADMIN_EMAIL=keeper@example.com ADMIN_PASSWORD=a-long-password stet run --watch

Open http://127.0.0.1:8081, sign in as that keeper, and add some ponds. To be a dealer, create an account in another browser. Its code is printed in the terminal, like all mail under `stet run`. The keeper gives out roles under People, and keepers can demote or disable each other. The server also starts with no settings, but then has no keeper. Running and testing it need Node 22.15 or later.

NOTES.md has the rules and the open questions. In the code, start with src/tracing.stet, src/restrictions.stet and src/routing.stet, which are the rules as plain functions. src/state.stet has what's saved, src/access.stet says who may do what, and the page is in site/.

## How sure each rule is
`stet prove --thorough` and `stet test --thorough --scripts` check all of this.

**Proved**
- Given a list of moves, tracing finds every pond that a quarantined pond's fish could have reached, going forward in time, and no others. Each is dated from the first day that they could have arrived.
- Given each quarantine's trace, a pond is restricted on a day exactly if one of them has reached it. With one left out, as when it's cleared, a pond is restricted exactly if another has.
- Given the ranks and the restrictions, a planned route has no restricted pond, goes from the most protected to the least with no repeats, and has just the open ponds that were asked for.
- No mutation lets anyone but a keeper set, change or lift a quarantine, edit or rank a pond, or remove a move. None lets a dealer record a move, or book or change a visit in another's name.
- A visit's lookup succeeds only for its dealer or the staff. The compiler also checks that visits and quarantines' reasons are opened nowhere but in src/access.stet and the saving rules.

**Checked on every change,** which is refused if it would break one
- Each upcoming route has just its open ponds, in the order of their ranks. So no old screen can put a restricted pond on one.
- A past visit never changes, and a dealer has one visit on a day at most.

**Only tested**
- Fetching the saved moves and quarantines for the tracing, which that check relies on too. Random histories are compared with a slow model.
- That no reply tells a dealer about another's visits, why a pond is closed, or where fish were moved. A dealer can still notice which ponds close together.
- When a visit may be changed or canceled, the farm's midnight, the list of boots, the mail, and everything that the page shows.
- Requests that race a quarantine, lost replies, crashes and restarts.

## Stet's parts
The page uses the starter's look, extra/data_table, extra/sortable, dialogs, menus, toasts, icons and avatars. It leaves these:
- extra/tree_view, since a trace has to show days side by side, and so is drawn as a chart.
- extra/zoomable, since that chart fits a phone as it is.
- combobox and its MultiSelect, since dealers choose ponds by their pictures, and a plain select is enough for the staff.

## Putting it online
Stet's pages are experimental.

For a hosting service, run `stet release --verify --target x86_64-linux-gnu` and then `stet deploy docker`, which adds a Dockerfile and out/backup. Ship everything in out/, and give it these settings. `stet doc DEPLOY BACKUPS` has the rest.
- HOST=0.0.0.0 serves other machines, and PORT is 8080 by default. HOSTS lists the names that people call it by, separated by commas, such as koi.example.com or a router's nas.lan or nas.fritz.box. The server refuses any other, apart from an address or a local name such as localhost.
- STET_BEHIND_PROXY=https says that a proxy in front of it handles TLS. With no proxy, as on a local network, set it to `none`. Passwords and cookies then travel unencrypted.
- DATA is the folder that it saves in, which has to be on a disk that lasts. After the first start, set DATA_THERE=1, so that it won't start empty if that disk is missing. Back it up with `out/backup --from FOLDER --to NEW_FOLDER`, and never with cp.
- ADMIN_EMAIL and ADMIN_PASSWORD add a keeper. Use an address that's yours, since its mail can reset the password. If no keeper can sign in, a new address adds another.
- SMTP is the mail relay's HOST:PORT, and SMTP_LOGIN is user:password@HOST if it needs a login. MAIL_FROM is the sender's address, and SITE_URL is where a mail's links lead. Without these, nobody can join, and no dealer is mailed.
