# Reviews

## 2027-01-09, at 6f99c29

Three small bugs, all on the page. I found no broken rule on visits, quiet hours or privacy, and no
panic.

**Tried,** as scenes with the real page and server, and in Chromium at a phone's size:
- Done and both Undos with lost, late and repeated requests, offline, twice over, across a restart,
  and after a rest, a check-out or a demotion.
- Visits, daily errands and open forms across midnight, quiet hours that fill the day, and the years
  0 and 9999.
- Checking in and inviting with another's address or in another case, odd room numbers and names, a
  lapsed invitation, a guest at the staff's addresses, and random presses.
- On the built server, a stranger, a kill and a restart, and 60 rooms with 1,862 claimed visits. No
  call that I timed took over 50 ms.

### Bugs

**1. On a phone, the messages after Done pile up over the next Done, and a tap for it presses Undo.**
- Input: Mei holds lunch for rooms 301 to 308, from 11:30 to 12:05. At 12:10 she catches up on My
  round, in a window of 390 × 664. She taps the top card's Done once a second, at the same spot
  (x = 300, near the button's top).
- Right: each tap finishes the top room. The messages are there to mend a stray tap, and shouldn't
  put a button that does the opposite under her thumb.
- Seen: five taps finish 301 to 305, and their five messages cover the Done for 306. The sixth tap
  presses the Undo for 305. She's told "Room 305 at 11:50 is back on your round", so a lunch that
  she delivered is claimed again, and 306 isn't done. At 390 × 560 it's the fourth tap. At
  390 × 844, seven taps all worked.

**2. After midnight she's told that a daily errand is back on the board, when it has gone.**
- Input: room 301 has daily soup (23:00–23:55), which Mei claims for 23:50 and hasn't brought. At
  00:02, either the guest starts a rest, or Mei presses "Hand back my day (Mar 2)".
- Right: NOTES.md lets that soup lapse, so the page shouldn't say that it's on the board. Mei would
  take it that someone else will see it.
- Seen: the called-off card says "its errands are back on the board", and the confirmation says "The
  errands go back on the board". The board then has no flag, and only the next night's soup.

**3. A refusal is in English on the Chinese page.**
- Input: a guest opens `/board?lang=zh-TW` or `/people?lang=zh-TW`.
- Right: a heading in Chinese, as for an address that doesn't exist. README.md says that the app is
  in both languages.
- Seen: the heading is "You don't have permission to do that."

### For the owner to decide

I saw each of these. All but the last two follow from NOTES.md or README.md.
- **A guest can be told that nobody is coming while someone is.** Mei undoes her 11:35 visit at
  12:10. The guest's heading is "No more knocks are planned for today or tomorrow", above a row that
  says "11:35 Lunch Mei is coming". At 00:26, a visit for 23:50 is nowhere on the guest's screen,
  though it's still on Mei's round and trolley.
- **A claimed visit that's forgotten is never flagged.** At 18:00, a lunch that was claimed for
  11:35 has no flag, and the Rooms list shows nothing for its room. Other staff have to open the
  Claimed tab to find it.
- **A daily errand whose window ends at 23:55 can be missed with no flag.** It's suggested until
  midnight, and then lapses.
- **"I'd already been" has no message,** though a slip there marks the errands as brought. If the
  guest then ends her rest, Undo claims the called-off visit again, at its old time.
- **A request to hand back a done visit is accepted on any later day,** though Undo is refused. Its
  delivered lunch is then flagged as missed. The page has no button for that.
- **Nothing tells a holder that her guest has moved.** The card's room number just changes.
- **One guest's name can stretch My round on a phone.** With 90 letters and no space, which she can
  set herself, every card is three screens wide and the word Done is out of sight.

## 2027-01-09, a second look, at 0392fe2

One small bug, on the guest's screen. I found no broken rule and no panic. The code hasn't changed
since the review above, so I didn't try its bugs again.

**Tried,** mostly on the built server, with Chromium and a mail relay of my own:
- Second taps on buttons other than Done, small phones, seven browser languages, and nine tabs.
- Forms and confirmations across a reload, someone else's edit, a check-out and a session's end.
- A phone that's offline or asleep as a guest starts a rest, and quiet hours that begin by the real
  clock with 240 other callers following changes. Open screens caught up within two seconds, and I
  saw nothing of the `max_running` warning that the last review met in long scenes.
- Odd addresses, refused and deferred mail among good mail, and a kill while a mail was waiting.
- ADMIN_EMAIL set to a guest, staff or a demoted manager, and two managers demoting each other.
- An upgrade from the first saved format with a page left open, a second server on the same folder,
  and each data file cut short or missing. It either had the latest errands or refused to start.
- 2,062 accounts, and 60 rooms with 180 done visits each. The slowest call that I timed took 53 ms.

### Bugs

**1. A guest's second tap takes away her quiet time, with no message.**
- Input: on a phone of 390 × 844, Ann has towels due from 11:00 to 11:20. Just after 11:00 she taps
  the middle of "30 minutes", and taps the same spot half a second later.
- Right: she's resting until 11:35, and the towels are flagged. Both taps asked for a rest, and the
  owner's ticket calls the same slip on Done a fault.
- Seen: the second tap lands on "I'm up now", which has taken that place, and ends the rest. Her
  next knock is 11:20 again, above the words "Nobody will be sent to knock, starting now." It's the
  same in Chinese, at 360 × 740, and after a second. A tap a quarter of a second later is ignored.
- Likewise: she has quiet hours of 13:00–15:00 and 22:00–07:00, and taps the first one's × twice,
  0.7 seconds apart. Both are deleted, so her nights are open to knocks. It happens with a mouse too.

### For the owner to decide

I saw each of these, and none breaks a written rule.
- **The board's order puts every shorter room number first,** which makes odd rounds. Room 301A
  comes after 502, so a round from 301 to 303 leaves it out, and doesn't list it as not fitting. A
  round from A-1 to A-12 goes A-1, A-2, B-1, B-2, A-10, A-12. Sorting the Rooms list by its Room
  column gives the expected 301, 301A, 302.
- **A second tap on Hand back gives up the next room too,** with no message for either. On a phone,
  a second tap on Take along marked the next room done, though that has its message and Undo.
- **Disable takes one press, with no question, and hands back all of that person's visits.** Nothing
  says so, and Enable doesn't bring them back. Changing a role does ask first.
- **Nobody at the desk learns that an invitation bounced.** If the relay refuses the address, the
  check-in succeeds and People just says Invited. That guest can't set any quiet hours.
- **"Don't knock" doesn't say which day.** Quiet hours that call off a visit nine days ahead give
  its holder "Don't knock at room 301" now.
- **Nor does the refusal to stop a daily errand.** If Yu holds its visit nine days ahead, Mei is told
  that it's "in a claimed visit", on a screen that says "Claimed (0)". She has to step through the
  days to find it.
- **An errand can be entered twice with no warning.** A daily lunch for a room that has the routine
  gives its guest "Lunch, Fresh linens, and Lunch" every day.
