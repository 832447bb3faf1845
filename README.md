# Fewer Knocks on the Door

A housekeeping board for a postpartum rest center in Taiwan, in English and Traditional Chinese. Staff enter errands with their earliest and latest times, and each guest sets her quiet hours. The board bundles a room's errands into as few visits as those allow, and flags any that have no permitted time. Staff claim whole visits, one room at a time, and work through their own round. They can plan a round for some rooms and a stretch of the day, claim it with one press, and hand back a day. After Done, a message offers Undo, which puts the visit back on her round. A later errand that fits a claimed visit is offered to its holder, and is listed for all the staff until she takes it along or it's planned again. A guest sees when her next knock is and who is late, and can ask for a rest with one tap.

## Starting it
It's written in Stet, and needs Node 22.15 or later for these:

    ADMIN_EMAIL=you@example.com ADMIN_PASSWORD=… stet run --watch    # http://127.0.0.1:8081
    stet prove
    stet test --scripts

Sign in as that manager, invite staff under People, and check guests in under Rooms. Each is mailed a link to choose a password, which `stet run` prints instead.

NOTES.md has the rules. In the code, start at src/stay.stet, which is all that's saved about a room, and src/planner.stet, which groups its errands. src/timetable.stet gives a round its times. src/access.stet says who may see what. The page is in site/src/, and its Chinese is in site/catalogs/.

## Limits
- For two seconds after a guest starts or ends a rest, or removes quiet hours, a tap on whatever took that button's place changes nothing. A later tap counts. Starting a rest takes one tap, and works at once.
- A visit can't be undone once its day is over. After a slip, its errands have to be entered again.
- An account's calls aren't limited, and each save adds to the server's memory and its log.

## What's proved
The proofs are about the server's own code. They take Stet's word for the store, sign-in and the check for staff. They also rest on share/clock.stet, which turns a moment into Taiwan's day and time, and is only tested.

What's said of a screen is proved of the data that the server sends for it. That it's sent at all, and how the page draws it, are only tested. So are the names on a visit, and that no errand, visit or knock is listed twice.

**The board,** and the staff's screen for a room (src/agenda_promises.stet). Every room is on the board, as it stands at the server's time. Which day is shown is only tested.
- A suggested visit, and each time on offer for it, is within each of its errands' windows, outside the room's quiet time, and not in the past. A claim for it would be accepted from anyone who is free then, as long as nothing has changed.
- A card offers the latest such time at which the viewer is free, if there is one, and never a time at which she's busy. Which earlier times it offers is only tested.
- No other choice of times would serve a room with fewer new knocks.
- Each errand that's due that day is in a visit or a suggestion, is offered to a claimed visit, or is flagged. One that was moved out of a called-off visit counts as brought if that visit is then marked done.
- A one-off errand that's left unclaimed from an earlier day is flagged today. That doesn't cover a daily one, which lapses at midnight, or one in a claimed visit, however late that is.
- An errand is flagged only if no permitted time is left for it, and is called overdue just when its window has closed.
- My round has all of that person's unfinished visits, including those that are called off, and nobody else's. Their order, their room numbers and what's offered to them are only tested, as are the notices on her other screens.

**Planning a round** (src/round_plan.stet, src/round_promises.stet).
- Its visits have different times. Each is in the chosen rooms and stretch, at a time for which she could claim it alone.
- No other choice of suggested visits and times would make a longer round.
- Which visits get in when several choices are as large, which times they get, and the list of those that didn't fit are only tested. So is which rooms lie between the first and the last.

**A guest's screen** (src/my_room_promises.stet).
- She's sent each knock that's suggested or claimed for today and tomorrow, and each late visit that's still claimed, from any day. None is made up. Which one the page calls the next, and that it names the other late ones, are only tested.
- A knock lists just the errands in its suggestion or visit. One that's only offered is in neither, so she's never told that it's coming.
- She's never told to expect a knock in her quiet time, or a late one that her quiet time has since reached. She's told just which items her quiet time keeps out.

**Guests see only their own room** (src/privacy.stet).
- Her screens are the same whatever happens to another stay, including a check-in, a move, a check-out or a rest. They show nobody else's name, unless that person has claimed a visit to her room.
- The reply to each of her changes, or its refusal, depends on no other stay or name.
- Apart from the store's own rules, a saved stay can only be opened for its guest or for staff.
- The first two cover the exports that privacy.stet lists. That signing in and the staff's exports give her nothing away is only tested. Nothing checks how long a reply takes.

**Claiming and changing**
- Once a guest's new quiet hours or her rest are accepted, they're in her saved stay, and a claim is refused if what's saved covers its time. That removing some, or ending a rest, keeps the others is only tested.
- A claim is accepted exactly when it has all of a suggestion's errands and a permitted time that suits them, up to two weeks ahead, at which the caller has no other claimed visit. It adds that one visit, in the caller's name, and changes nothing in any other room.
- A round that's accepted gives her a claimed visit for each that she sent, with just that time and those errands. No other visit is added or lost. Its visits go through the function that makes a single claim, and the store saves none if one is refused. That it's accepted just when each could have been claimed alone is only tested, as are the refusal's words and that the page sends what it showed.
- A day is handed back only by its holder or a manager. That removes all of her visits that are still claimed for that day, and no others. When it's accepted is only tested.
- Taking an errand along and finishing a visit change just that visit, in just that way, and work whenever the rules allow. That a request for either reaches the right visit and is saved is only tested, as is handing back one visit.
- An Undo is accepted only from the visit's holder or a manager, for a done visit whose day isn't over (src/undo_promises.stet). It changes no other visit, and loses no errand. That each proper Undo is accepted is only tested, as are the messages.
- Undo puts the visit back, with the same holder, time and errands, just when all of these hold. Otherwise the visit is removed, and the answer says which happened.
  - Its holder is the one who asks, and has no other visit claimed for its time.
  - Each of its errands is still due, with the same window.
  - No quiet time covers it, or falls between its time and now. Quiet hours that the guest has removed, or a rest that she has ended, don't count.
- None of those changes leaves a claimed visit in quiet hours, a visit outside an errand's window, or an errand in two visits. Those rules are part of the saved types, so any other change is checked against them as it's made. They count a moved errand as a new one. That it's still brought just once, however often it's moved, is only tested.
- When quiet time is set or begins, it calls off just the claimed visits that it covers, and the late ones that it has reached. It changes no other visit.
- Adding, removing, retiming or stopping an errand loses no other. An errand can't be removed, moved, retimed or stopped while it's in a claimed visit. None is added or moved to a window that has closed, though a daily one can be retimed to one, and is then flagged for today. That each of these changes is saved is only tested, and so is that a move loses no other errand.

**Every change that a user makes,** including any kind that's added later (`State.rules`). These are also checked on every save, and tests try to break each. They're about changes, and say nothing of rows that were saved earlier.
- Only a guest changes her quiet hours. Only staff check guests in and out, change errands and room numbers, or rename someone else.
- Only whoever claimed a visit changes it, except that a manager can hand it back or undo it, quiet time can call it off, and a check-out deletes it. So a guest can't bring a called-off visit back by removing her quiet hours.
- No visit is saved as claimed if the quiet time that the guest now has covers it, or has reached it while it was late.
- No visit is claimed or added to after its time, except that today's done visit can be put back just as it was.
- No visit is marked done before all of its errands' windows have opened.
- A done visit isn't changed or removed once its day is over, except by its guest's check-out.
- No visit is claimed, or put back, for a time at which its holder has another that's claimed and not called off.

## What's checked on every save
- A room has one guest, by a unique index.
- No guest who has a room is put on the staff, and none of the staff is given a room (`State.rules`). This is the one rule there that isn't proved.

## What's only tested
Everything else, including accounts, handing back a leaver's visits and all of the page. The tests run the real page against the real server, with screens that are out of date, lost replies and crashes.
- Generated mornings and midnights, with two rooms and two of the staff, are compared with a plain model of who holds each visit, which are called off and which Undo puts back.
- Generated claims, call-offs, moves and Undos follow each errand over three days, and check that it's always in just one place.
- Generated offers, over two rooms, holders and days, are read back from the notice, the trolley, the board and a room's screen.
- Generated rounds are compared with a model that tries every choice of times, and finds a visit's times by claiming it. They're then claimed, with or without a change in between.
- The rooms' order, and which rooms a round takes in, are compared with a plain model on generated room numbers.
- test/whole_day.py has the built server plan a whole day at 60 rooms of six visits each within a second, and then claim it and hand it back.
- Generated visits around midnight are read back from the top of the guest's screen and from the Rooms list, until they're two days late.
- In Chromium, each button that starts or ends a rest or removes quiet hours is tapped again on the same spot, in two sizes of window and on a slow network. Eight Dones are tapped in a row on a short phone, where no message may cover the next.
- Generated shifts press the staff's buttons for errands and visits, from fresh screens and late, apart from the two on a called-off visit. A search also sends generated requests to every export, but seldom or never gets five of them to save, and gets a claim of a visit or a round to save only by luck (src/routes.tests).
- Eleven races each run in about 200 orders under `--thorough`, which is a sample of the possible ones.

The Chinese hasn't been read by a native speaker, or seen in a Chinese font.

## Stet's parts
The page uses the starter's look, data_table, dialog, toasts, tabs, menus, tooltips, combobox, avatar and icons. It leaves range_slider, since quiet hours wrap past midnight and a window or a round needs exact times, and sortable, since visits are ordered by their times. A planned round is a list and not a data_table, since its order is fixed. Its two rooms are selects and not comboboxes, so that a phone needs no typing. No part draws a timeline, so site/src/track.stet does.

## Putting it online
Stet's pages are experimental, and `stet doc KNOWN.pages` lists their known bugs.

For a hosting service, run `stet release --verify --target x86_64-linux-gnu` and then `stet deploy docker`, which adds a Dockerfile and out/backup. Ship everything in out/, and give it these settings. `stet doc DEPLOY BACKUPS` has the rest.
- HOST=0.0.0.0 serves other machines, and PORT is 8080 by default. HOSTS lists the names that people call it by, separated by commas, such as notes.example.com or a router's nas.lan or nas.fritz.box. The server refuses any other, apart from an address or a local name such as localhost.
- STET_BEHIND_PROXY=https says that a proxy in front of it handles TLS. With no proxy, as on a local network, set it to `none`. Passwords and cookies then travel unencrypted.
- DATA is the folder that it saves in, which has to be on a disk that lasts. After the first start, set DATA_THERE=1, so that it won't start empty if that disk is missing. Back it up with `out/backup --from FOLDER --to NEW_FOLDER`, and never with cp.
- ADMIN_EMAIL and ADMIN_PASSWORD add a manager. Use an address that's yours, since its mail can reset the password. If no manager can sign in, a new address adds another. Managers can demote or disable each other.
- SMTP is the mail relay's HOST:PORT, and SMTP_LOGIN is user:password@HOST if it needs a login. MAIL_FROM is the sender's address, and SITE_URL is where a mail's links lead. Nobody can be invited or checked in without mail. To try a build with none, set SMTP=log.
