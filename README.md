# Fewer Knocks on the Door

A housekeeping board for a postpartum rest center in Taiwan, in English and Traditional Chinese. Staff enter errands with their earliest and latest times, and each guest sets her quiet hours. The board bundles a room's errands into as few visits as those allow, and flags any that have no permitted time. Staff claim whole visits, and work through their own round. A guest sees when her next knock is, and can ask for a rest with one tap.

## Starting it
It's written in Stet, and needs Node 22.15 or later for these:

    ADMIN_EMAIL=you@example.com ADMIN_PASSWORD=… stet run --watch    # http://127.0.0.1:8081
    stet prove
    stet test --scripts

Sign in as that manager, invite staff under People, and check guests in under Rooms. Each is mailed a link to choose a password, which `stet run` prints instead.

NOTES.md has the rules. In the code, start at src/stay.stet, which is all that's saved about a room, and src/planner.stet, which groups its errands. src/access.stet says who may see what. The page is in site/src/, and its Chinese is in site/catalogs/.

## What's proved
- A suggested visit is within each of its errands' windows, outside the room's quiet hours, and not in the past.
- Given a room's waiting errands, its permitted times and the times already claimed, no plan needs fewer new knocks than the one that's suggested.
- A waiting errand is flagged exactly when no permitted time is left for it. Otherwise it's in a suggested visit or is offered to a claimed one. Which errands are due on a day, and which a visit already holds, are only tested.
- A claim is refused if quiet hours cover its time, if that time has passed, or if one of its errands is taken. One that succeeds saves all the errands of a suggestion. That a good claim is accepted is only tested.
- Claiming, taking an errand along, finishing a visit and setting quiet hours never leave a claimed visit in quiet hours, a visit outside an errand's window, or an errand in two visits. Those rules are part of the saved types, so they hold for any other change too.
- Whenever a stay is opened, for a screen or a change, none of its claimed visits has any of the room's quiet time between its own time and now. Bringing a stay up to date, or setting its quiet hours, calls off just the claimed visits that quiet covers or has reached while they were late, and changes no other visit. That each caller passes the real time, and what the screens then show, are only tested.
- No mutation lets a guest check anyone in or out, or rename someone else.
- Apart from the store's own rules, a saved stay can only be opened for its guest or for staff. That no reply to a guest gives away anything of another room is only tested.

## What's checked on every save
Only a guest changes her quiet hours. Only staff change errands and room numbers. Only whoever claimed a visit changes it, except that a manager can hand it back and quiet time can call it off. So a guest can't bring a called-off visit back by removing her quiet hours. A room has one guest. Tests try to break each of these.

## What's only tested
Everything else, including Taiwan's clock, daily errands, accounts and all of the page. The tests run the real page against the real server, with several people at once, screens that are out of date, lost replies and crashes. Generated mornings of claims, rests and restarts are compared with a plain model of which visits are called off. The Chinese hasn't been read by a native speaker, or seen in a Chinese font.

## Stet's parts
The page uses the starter's look, data_table, dialog, toasts, tabs, menus, tooltips, combobox, avatar and icons. It leaves range_slider, since quiet hours wrap past midnight and a window needs exact times, and sortable, since visits are ordered by their times. No part draws a timeline, so site/src/track.stet does.

## Putting it online
Stet's pages are experimental, and `stet doc KNOWN.pages` lists their known bugs.

For a hosting service, run `stet release --verify --target x86_64-linux-gnu` and then `stet deploy docker`, which adds a Dockerfile and out/backup. Ship everything in out/, and give it these settings. `stet doc DEPLOY BACKUPS` has the rest.
- HOST=0.0.0.0 serves other machines, and PORT is 8080 by default. HOSTS lists the names that people call it by, separated by commas, such as notes.example.com or a router's nas.lan or nas.fritz.box. The server refuses any other, apart from an address or a local name such as localhost.
- STET_BEHIND_PROXY=https says that a proxy in front of it handles TLS. With no proxy, as on a local network, set it to `none`. Passwords and cookies then travel unencrypted.
- DATA is the folder that it saves in, which has to be on a disk that lasts. After the first start, set DATA_THERE=1, so that it won't start empty if that disk is missing. Back it up with `out/backup --from FOLDER --to NEW_FOLDER`, and never with cp.
- ADMIN_EMAIL and ADMIN_PASSWORD add a manager. Use an address that's yours, since its mail can reset the password. If no manager can sign in, a new address adds another. Managers can demote or disable each other.
- SMTP is the mail relay's HOST:PORT, and SMTP_LOGIN is user:password@HOST if it needs a login. MAIL_FROM is the sender's address, and SITE_URL is where a mail's links lead. Nobody can be invited or checked in without mail. To try a build with none, set SMTP=log.
