# Reviews

These record what was found at the time. Their four bugs have since been fixed, and so have the old "Change" form and a disabled keeper's invitations. The owner has decided that the other cases stay as they are.

## January 9, 2027, of 8fb7e07
Two bugs, both in what the staff are told. I found none in tracing, routes, putting back or who may do what.

The cases start on March 1, 2027, with the ranking Spring, Cedar, Mill, Lantern, Valley. *The outbreak* is that Spring is in quarantine from January 20, fish went from Spring to Cedar on February 1 and on to Lantern on February 10, and Cedar is released on a clean sample of February 22.

### Bugs, worst first
**1. Searching Visits for a pond misses the dealers who were there on the day that it closed.**
- Input: Ann books today for Spring and Mill. Four hours later, the keeper quarantines Spring from February 25. The next day she opens Visits, which says "Search for a pond to see who has been there", and searches for "Spring".
- Right answer: Ann's visit, or a warning that the search leaves such visits out. The app knows of it, since Spring's list of boots says "Their route had Spring, and went on to Mill". Hers are the boots that the keeper most needs to find.
- What it did: "No results". Ann's row says "over", with the route "Mill", and her past pass has only Mill, with no sign that it was trimmed. The search still misses her once Spring is cleared, when its list of boots has gone too.

**2. Removing a test says that no release rests on it, and then undoes one.** The last session noticed this, and left it.
- Input: after the outbreak, clear Spring. Under Tests, remove Cedar's test of February 22. Then put Spring's quarantine back.
- Right answer: the question says that this undoes Cedar's release from Spring's cleared quarantine. NOTES.md says "Removing the test undoes it, even while its quarantine is cleared."
- What it did: it said "No release rests on it, so no pond would close." Putting back then closed Cedar as well as Spring and Lantern. She hears of the lost release only as she puts back, when it's too late to keep it. Recording the same test again doesn't bring it back, so she has to release Cedar anew.

### For the owner to decide
I saw each of these. They follow the rules as written, but could hurt.
- **A sick result just after a clearing blocks "Put back".** After the outbreak, clear Spring, and record a sick sample of it from today. Spring is quarantined from March 1, Lantern stays open, and putting back is refused, since Spring has another quarantine. The form doesn't mention the cleared one. Yet a sick result is a likely way to learn that a clearing was too soon.
- **A "Change" form that's older than a sick result can reopen the pond.** Spring is in quarantine from February 25. Open Change and type March 10, record today's sick sample from another screen, and then save. Nothing is asked, and Spring goes back on a route for March 4. A clearing from so old a screen is refused.
- **Ranking ponds during a visit can lead boots up the ranking.** Today's route is Spring, Cedar, Mill. Ranking Mill first makes it Mill, Spring, Cedar. A dealer who is at Cedar has only Mill left to see, and it's now the most protected.
- **"Left in time" leaves out fish that went to a released pond.** Spring is in quarantine from January 20, and Cedar was released from February 12. Mill sent fish to Cedar and to Valley on February 24, and was exposed on February 25. Only the move to Valley is listed, though Cedar is open too.
- **A move with the wrong month isn't traced,** as README.md says. With Spring in quarantine from February 20, a move to Mill that's dated January 25 in place of February 25 leaves Mill open, and isn't under "Left in time".
- **A sick pond's first day stays as saved,** as the owner has decided, but nothing prompts her to change it. Spring is in quarantine from January 20, and Lantern tests sick on February 27. Moves are then recorded from Spring to Lantern on January 25, and on to Valley on February 5. Clearing Spring opens Valley.
- **Two ponds can have names that read alike.** "Pond 0" was joined by one with two spaces, and by one with the full-width digit that a Japanese keyboard types.

### What I tried
- On the built server, 4,500 random moves, quarantines, clearings, put-backs, tests, releases, removals, rankings, requests and kills, against a day-by-day model of my own. The closed ponds, routes, refusals and the question before putting back all agreed.
- A stranger, a dealer and a farm hand calling the keeper's exports. Invitations to addresses in use. Repeated and simultaneous clearings, put-backs and requests, and then a kill. Odd pond names, and previews from the years 0, 1 and 9999.
- In scenes, questions and forms left open through a move, a sick result or midnight. A lost reply and a double click on "Put it back". The clock set back across a restart, and set ahead and back. Repeated mail, random clicking, and pictures at two widths.
- 600 ponds with 2,000 visits, and 100 ponds with 3,000 moves and 30 quarantines. The slowest call that I timed took 3 seconds.

## January 9, 2027, a second review, of fbb1a88
Two more bugs, again in what the staff are told. The code hasn't changed since the review above, so its two are still open. These cases start on January 9, 2027, and I saw them in Chromium, on the built server.

### Bugs, worst first
**1. A quarantine's screen says that a pond is "Still closed" while dealers can visit it.**
- Input: Spring is in quarantine from November 30, and fish went from Spring to Cedar on December 12. Cedar has a clean sample of January 2, and a quarantine of its own that begins on January 18. On Spring's screen, release Cedar. Ann then books today for Cedar and Mill.
- Right answer: Cedar is shown as open until January 18, or as closing then. NOTES.md says that a quarantine can begin ahead, "and the pond stays open until then".
- What it did: before the release, Cedar's row said "Also closed by Cedar", and Ponds said "Quarantined". So the keeper is led to think that releasing it opens nothing, and Release asks no question. Afterward the row says "Still closed by Cedar", also after a reload, while Ann's route is Cedar, Mill. The toast after the release was right, and so is Ponds from then on, with "Closes Jan 18".

**2. Searching Visits for a numbered pond lists dealers who never had it on their route.**
- Input: the ponds are Pond 1 to Pond 9. Ann books January 9 for Pond 7, Bo books January 9 for Pond 3 and Pond 4, and Cy books January 13 for Pond 5. Open Visits, which says "Search for a pond to see who has been there, and who is going", and search for "Pond 7".
- Right answer: only Ann's visit. For "Pond 2", which nobody asked for, none.
- What it did: both searches listed all three visits, as did "Pond 1". "Pond 9" listed Ann and Bo. Quoting the name gave no rows at all, and the table has no filter by pond. Each row does show its true route, so the keeper can still read through them.

### For the owner to decide
- **Two dealers can have the same name, and a list of boots can't tell them apart.** Two accounts named Ann Tanaka both appear there as "Ann Tanaka, Jan 9". No visit or pass shows an address, and a name can't be changed once its invitation is accepted.
- **A disabled dealer isn't mailed when their route changes, even once they're enabled again.** Bo's visit lost Spring while he was disabled, and he got nothing. NOTES.md says that the visit stays booked, and gives no such exception for mail.
- **The app doesn't tell the staff of mail that can't be delivered.** When the relay refused an address, the invitation was still accepted and listed as invited. Notices of trimmed routes that it refused aren't shown anywhere either, so a dealer may come with an old printed pass.
- **Disabling a keeper leaves their invitations working.** One invited a second address as a keeper, was disabled, and then accepted it and was a keeper again. The invitation is listed under People, but nothing says who sent it.

### What I tried
- Data and waiting mail from three earlier builds, opened by this one, and then putting back what they had cleared. A second server on the same folder, and each data file cut short.
- A mail relay of my own, with a full mailbox, a refused address, a change in the middle of a mail, and Japanese addresses. Of 2,000 notices, each arrived once, through two kills.
- Two keepers demoting each other at once, 200 times. A demoted first keeper across a restart. The staff's addresses fetched by a stranger and a dealer.
- In Chromium, screens left open through a demotion, a disabling, a canceling, a clearing and an outage. One visit changed in two tabs, ranking under an open form, and adding a pond during a drag. Five languages and time zones, the print style, long and odd names and notes, huge fish counts, and quarantines from the years 0 and 27.
- 150 ponds with 30,000 visits, mostly canceled, 20,000 moves and 10 quarantines. The slowest call that I timed took 2.4 seconds. With 2,000 visits of 150 ponds each, the server peaked at about 240 MB after a restart.
- `stet release` passed. I didn't try Docker or a backup, since `stet deploy docker` lacks one of the toolchain's programs here.
