# Reviews

## 2027-01-09, at 6f99c29

Three small bugs, all on the page. I found no broken rule on visits, quiet hours or privacy, and no
panic.

**Tried,** as scenes with the real page and server, and in Chromium at a phone's size:
- Done and both Undos with lost, late and repeated requests, offline, twice over, across a restart,
  and after a rest, a check-out or a demotion.
- Visits, daily errands and open forms across midnight, quiet hours that fill the day, and the years
  0 and 9999.
- Checking in and inviting with another's address or in another case, odd room numbers and names, a
  lapsed invitation, a guest at the staff's addresses, and random presses.
- On the built server, a stranger, a kill and a restart, and 60 rooms with 1,862 claimed visits. No
  call that I timed took over 50 ms.

### Bugs

**1. On a phone, the messages after Done pile up over the next Done, and a tap for it presses Undo.**
- Input: Mei holds lunch for rooms 301 to 308, from 11:30 to 12:05. At 12:10 she catches up on My
  round, in a window of 390 × 664. She taps the top card's Done once a second, at the same spot
  (x = 300, near the button's top).
- Right: each tap finishes the top room. The messages are there to mend a stray tap, and shouldn't
  put a button that does the opposite under her thumb.
- Seen: five taps finish 301 to 305, and their five messages cover the Done for 306. The sixth tap
  presses the Undo for 305. She's told "Room 305 at 11:50 is back on your round", so a lunch that
  she delivered is claimed again, and 306 isn't done. At 390 × 560 it's the fourth tap. At
  390 × 844, seven taps all worked.

**2. After midnight she's told that a daily errand is back on the board, when it has gone.**
- Input: room 301 has daily soup (23:00–23:55), which Mei claims for 23:50 and hasn't brought. At
  00:02, either the guest starts a rest, or Mei presses "Hand back my day (Mar 2)".
- Right: NOTES.md lets that soup lapse, so the page shouldn't say that it's on the board. Mei would
  take it that someone else will see it.
- Seen: the called-off card says "its errands are back on the board", and the confirmation says "The
  errands go back on the board". The board then has no flag, and only the next night's soup.

**3. A refusal is in English on the Chinese page.**
- Input: a guest opens `/board?lang=zh-TW` or `/people?lang=zh-TW`.
- Right: a heading in Chinese, as for an address that doesn't exist. README.md says that the app is
  in both languages.
- Seen: the heading is "You don't have permission to do that."

### For the owner to decide

I saw each of these. All but the last two follow from NOTES.md or README.md.
- **A guest can be told that nobody is coming while someone is.** Mei undoes her 11:35 visit at
  12:10. The guest's heading is "No more knocks are planned for today or tomorrow", above a row that
  says "11:35 Lunch Mei is coming". At 00:26, a visit for 23:50 is nowhere on the guest's screen,
  though it's still on Mei's round and trolley.
- **A claimed visit that's forgotten is never flagged.** At 18:00, a lunch that was claimed for
  11:35 has no flag, and the Rooms list shows nothing for its room. Other staff have to open the
  Claimed tab to find it.
- **A daily errand whose window ends at 23:55 can be missed with no flag.** It's suggested until
  midnight, and then lapses.
- **"I'd already been" has no message,** though a slip there marks the errands as brought. If the
  guest then ends her rest, Undo claims the called-off visit again, at its old time.
- **A request to hand back a done visit is accepted on any later day,** though Undo is refused. Its
  delivered lunch is then flagged as missed. The page has no button for that.
- **Nothing tells a holder that her guest has moved.** The card's room number just changes.
- **One guest's name can stretch My round on a phone.** With 90 letters and no space, which she can
  set herself, every card is three screens wide and the word Done is out of sight.
