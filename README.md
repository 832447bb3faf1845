# Fewer Knocks on the Door

This is a housekeeping board for a postpartum rest center in Taiwan, where every knock on the door may wake a mother or her baby. Staff enter what has to be brought to each room, with its earliest and latest time, and each guest says when she wants quiet. The board then bundles a room's errands into as few visits as those times allow, and flags any errand that has no permitted time. One of the staff claims a whole visit, makes it and marks it done. A guest sees only her own room, and when the next knock will be.

It's a web app with its own server, in English and Traditional Chinese.

## Try it
You need Stet, and Node 22.15 or later. Start the server from this folder:

    ADMIN_EMAIL=manager@example.com ADMIN_PASSWORD=try-fewer-knocks stet run

It saves its data in data/, and prints each mail instead of sending it. Every time on its screens is Taiwan's.

1. **Sign in.** Open http://127.0.0.1:8080, and sign in as `manager@example.com` with the password `try-fewer-knocks`.
2. **Check a guest in.** Under Rooms, press "Check in a guest". Enter `Ann`, `ann@example.com` and `301`, untick "Start with the daily meals, fresh linens and trash pickup", and press "Check in".
3. **Enter two errands.** On the Board, press "Add an errand". Choose Towels, set Earliest to 00:00 and Latest to 23:55, and press Add. Do the same for Drinking water. The board suggests one visit for both, at 23:55.
4. **Sign in as Ann.** The server has printed her invitation. Open its link in a private window, choose a password such as `a-quiet-night`, and sign in with it as `ann@example.com`. Her screen says "Next knock at 23:55".
5. **Set her quiet hours.** Her form starts with 22:00 to 07:00, so just press "Add quiet hours". Her screen now says "Next knock at 21:55", and the visit moves on the manager's board too.
6. **Claim the visit.** In the manager's window, press Claim. Ann's screen says "Manager is coming".
7. **Finish it.** Under My round, press Done. Ann's screen shows the visit as Done.

If it's already 22:00 or later in Taiwan, step 5 leaves no time today, and the board flags both errands. Remove her quiet hours with the ×, and go on with the visit at 23:55.

From there, you can invite staff under People. "Plan a round" on the Board gives a time to as many visits as fit in some rooms and a stretch of the day, and claims them with one press. A guest who wants quiet at once can press a button under "Rest now". NOTES.md has the rules in full.

## Limits
- A daily errand that nobody brought lapses at midnight. If its window ends at 23:55, it's never flagged.
- After midnight, a called-off card or "Hand back my day" still says that yesterday's daily errand is back on the board, though it has lapsed.
- A claimed visit that's forgotten is marked Late, but is never flagged.
- Nothing warns you if you enter the same errand twice.
- A second tap on Hand back gives up the next room too, with no message for either. On a phone, a second tap on Take along can mark the next room done.
- Done's message can cover the next Done on a short phone, as it does at 390 × 615 under the notice of an offer.
- "I'd already been" marks a called-off visit done with no message, so a slip there is easy to miss.
- A visit can't be undone once its day is over. After a slip, its errands have to be entered again.
- Disable takes one press, with no question, and hands back all of that person's unfinished visits. Enable doesn't bring them back.
- Nobody is told if an invitation bounces. People just says Invited, and that guest can't set quiet hours.
- Nobody is told when a guest moves. The room number on her visits just changes.
- "Don't knock" doesn't say which day's visit was called off, and a refusal to stop a daily errand doesn't say on which day it's claimed.
- For two seconds after a guest starts or ends a rest, or removes quiet hours, a tap on whatever took that button's place changes nothing. A later tap counts.
- A very long name with no spaces stretches My round on a phone, and can push Done out of sight.
- A guest who opens one of the staff's addresses is refused in English, even on the Chinese page.
- No native speaker has read the Chinese, and it hasn't been seen in a Chinese font.
- An account's calls aren't limited, and each save adds to the server's memory and its log.

## What's proved, and what's only tested
These two commands check all of it:

    stet prove
    stet test --scripts

The proofs are about what the server saves and sends. They take Stet's word for the store, sign-in and the check for staff. They also rest on the code that turns a moment into Taiwan's day and time, which is only tested.

**These are the main things that are proved.** `stet prove --list-claims` lists them all.
- A suggested visit is within the window of each of its errands, outside the room's quiet time, and not in the past. No other choice of times would serve the room with fewer new knocks.
- Each errand that's due on the board's day is in a visit or a suggestion, is offered to a claimed visit, or is flagged. It's flagged only if no permitted time is left for it.
- A claim is accepted just when it has a whole suggestion, and a permitted time within two weeks that suits it and at which the caller is free. So it's refused if the saved quiet hours cover that time, however new they are.
- A planned round has only visits that she could claim one by one, at different times, and no other choice in those rooms and times would fit more. If her claim of it is accepted, she gains just the visits that she sent.
- Quiet time calls off just the claimed visits that it covers, and the late ones that it has reached.
- A guest is sent each knock that's suggested or claimed for today and tomorrow, and each late visit that's still claimed. She's never told to expect one in her quiet time.
- What a guest is sent for her own screens and changes doesn't depend on any other room. This covers the calls that src/privacy.stet lists.
- Only a guest changes her quiet hours, and only staff change errands or check guests in and out. Only its holder changes a visit, except that a manager can hand it back or undo it, quiet time can call it off, and a check-out deletes it.
- No change gives someone a second claimed visit for the same time, or marks a visit done before its windows have opened. Once its day is over, a done visit stays done until its guest checks out.
- Undo changes no other visit and loses no errand. A visit that it puts back has the holder, time and errands that it had.

**Two rules are checked on every save,** but aren't proved. A room has only one guest, and nobody has both a room and a place on the staff.

**All that the page draws and does is only tested,** and so are accounts, and that the staff's calls give a guest nothing. The same goes for the order of the rooms, which visits and times a round picks when several choices are as large, that a moved errand is brought just once, and that a request to change an errand, or to add to, finish or hand back one visit, is saved as asked. Nothing checks whether the time that a reply takes gives anything away.

The tests run the real page against the real server, with races, stale screens, lost replies and crashes, and compare generated days with plain models. One script plans, claims and hands back a whole day at 60 rooms.

## Finding your way in the code
Start at src/stay.stet, which is all that's saved about a room, and src/planner.stet, which groups its errands. src/claiming.stet says what can be done with a visit, src/access.stet who may do it, and src/state.stet what every change has to obey. The page is in site/src/, and its Chinese is in site/catalogs/. AGENTS.md has what to know before you change any of it.

## Stet's parts
The page uses the starter's look, data_table, dialog, toasts, tabs, menus, tooltips, combobox, avatar and icons. It leaves range_slider, since quiet hours wrap past midnight and a window or a round needs exact times, and sortable, since visits are ordered by their times. A planned round is a list and not a data_table, since its order is fixed. Its two rooms are selects and not comboboxes, so that a phone needs no typing. No part draws a timeline, so site/src/track.stet does.

## Putting it online
Stet's pages are experimental, and `stet doc KNOWN.pages` lists their known bugs.

For a hosting service, run `stet release --verify --target x86_64-linux-gnu` and then `stet deploy docker`, which adds a Dockerfile and out/backup. Ship everything in out/, and give it these settings. `stet doc DEPLOY BACKUPS` has the rest.
- HOST=0.0.0.0 serves other machines, and PORT is 8080 by default. HOSTS lists the names that people call it by, separated by commas, such as notes.example.com or a router's nas.lan or nas.fritz.box. The server refuses any other, apart from an address or a local name such as localhost.
- STET_BEHIND_PROXY=https says that a proxy in front of it handles TLS. With no proxy, as on a local network, set it to `none`. Passwords and cookies then travel unencrypted.
- DATA is the folder that it saves in, which has to be on a disk that lasts. After the first start, set DATA_THERE=1, so that it won't start empty if that disk is missing. Back it up with `out/backup --from FOLDER --to NEW_FOLDER`, and never with cp.
- ADMIN_EMAIL and ADMIN_PASSWORD add a manager. Use an address that's yours, since its mail can reset the password. If no manager can sign in, a new address adds another. Managers can demote or disable each other.
- SMTP is the mail relay's HOST:PORT, and SMTP_LOGIN is user:password@HOST if it needs a login. MAIL_FROM is the sender's address, and SITE_URL is where a mail's links lead. Nobody can be invited or checked in without mail. To try a build with none, set SMTP=log.
