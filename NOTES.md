# Notes

## Open questions
None.

## Rules that must always hold
Errands and suggestions
- A suggested visit is within the window of every errand in it, and is never in quiet time or in the
  past. A room gets as few as its errands' windows allow.
- No errand is forgotten on its day. Each is in just one visit, is offered to one, or is flagged,
  and it's flagged only if no permitted time is left for it.
- An errand that's only offered is in plain view of all the staff, and its guest is never told that
  it's coming.
- An errand has no notes, so that nobody can write a medical detail. Staff choose what they bring
  from a fixed list.

Visits
- A visit is claimed whole, by one person, in their own name. No claim or Undo gives her two claimed
  visits for the same five minutes, even from two devices.
- A round considers just the rooms from its first to its last, in the board's order, and no other
  choice of times would fit more of their visits. It's claimed just as it was shown or not at all,
  and only with visits that she could have claimed one by one.
- The guest's rest wins. A claim is refused if quiet time covers the visit, however recently it was
  saved. No claimed visit is left standing in quiet time, or late while the room is quiet, and the
  guest is never told that such a visit is coming. Quiet time never changes a visit that's done.
- While a late visit stays claimed, its guest's screen shows it, and the Rooms list marks her room
  Late.
- No visit is marked done before all of its errands' windows have opened. Once its day is over, a
  done visit stays done until its guest checks out.
- Undo changes no other visit, and never loses or doubles an errand. A visit that it puts back has
  just the holder, time and errands that it had.

Who may see and do what
- **A guest** sees her own room and nothing of any other. She sets her quiet hours, and nobody else
  can, even if she asks them to. She can't enter or change errands, or claim a visit.
- **Staff** see every room. They check guests in and out, can disable a guest's account, enter
  errands and claim visits. Only the person who claimed a visit can add to it, finish it, undo it or
  hand it back.
- **A manager** can do what staff can, can hand back anyone's visit or day, can undo anyone's visit,
  and invites staff and gives roles.
- **Anyone else** sees only the sign-in form. Nobody can join without an invitation.
- A room has at most one guest, and a guest has at most one room.
- Nobody is both a guest and staff. A guest has to check out before she's given a role, and one of
  the staff has to be made a guest before she's checked in.

## Other rules
Times and rooms
- Every time is on a five-minute mark, and has passed once its five minutes are over.
- A window lies within one day, and includes both of its ends. Quiet hours can run past midnight,
  and those from 13:00 to 15:00 allow a knock at 12:55 and at 15:00.
- Room numbers are letters, digits and hyphens, and their case doesn't matter. The board's order
  compares them from the left, and takes a run of digits by its value. A hyphen is before digits,
  digits are before letters, and a number that ends first goes first. Ties, such as 1 and 01, go by
  length and then character by character.
- Moving rooms keeps a guest's errands, visits and quiet hours. Checking out deletes them, and keeps
  her account.

Errands
- Errands can be entered up to two weeks ahead, and not for a window that has closed. A daily errand
  whose window has closed today begins tomorrow. The form suggests the item's usual window, or the
  next two hours if that has closed on the chosen day and the errand isn't daily.
- Changing or removing a daily errand on the board affects only that day, and a day that's changed
  becomes a one-off. Its room's screen changes or stops it for every other day, and may change it to
  a window that has closed, which flags today's. An errand in a claimed visit can't be changed until
  that's handed back.
- A missed one-off errand stays flagged until someone moves or removes it. A daily one lapses
  instead, even if its visit is called off on a later day.

Offers
- An errand that fits a claimed visit gets no knock of its own. It goes with a suggested visit if it
  fits one, and is otherwise offered to the claimed visit's holder. It joins only if she takes it
  along, and is planned again if she doesn't. Any of the staff can change or remove it meanwhile.
- The board and a room's screen list the shown day's offers, soonest first, whichever tab is chosen,
  and don't count them as flagged. For today's, each of the holder's screens has a calm notice,
  below any "Don't knock" warning, that names each room once and leads to My round. Her trolley
  lists them apart from what she has taken on.

Claiming and handing back
- The suggested time is the latest possible, which is the earliest deadline among the visit's
  errands. Suggested times, flags and what guests are told to expect don't depend on who's busy.
- Someone is busy at the time of each visit that she still has claimed. A claim for such a time is
  refused, and names the room that she's due at.
- A card's Claim button takes the latest time that suits the visit and at which she's free, and
  shows it if it isn't the suggested one. Earlier has her first free time before that, and each free
  quarter of an hour. If she has no free time for the visit, the card says so instead.
- From My round she can hand back just her visits that are still claimed for one day, after a
  confirmation that gives their number. A manager can do that for anyone, on the board's Claimed
  tab. If those visits have changed since she was asked, none is handed back.
- Someone who stops being staff loses her unfinished visits, just as if she had been disabled.

Planning a round
- A round is for the shown day, from a first to a last room, and from one time until another. Both
  ends count, and a backwards choice is refused. The form starts with all rooms, and the times that
  the windows of the soonest suggested visit allow.
- It considers each suggested visit in those rooms that could be claimed for some time in that
  stretch, were she free. It never splits or regroups one. They're taken by their suggested times,
  and then in room order, and each gets in if it and all those already in can have different times
  in the stretch for which she could claim them alone. Then, in room order, and a room's earlier
  visit first, each gets the earliest such time that still leaves times for the rest.
- She sees the round in time order, and apart from it the visits that didn't fit, which stay
  suggested. If nothing fits, there's nothing to press. Looking reserves nothing, and the plan keeps
  up with changes and the clock.
- A refusal names a room whose visit could no longer be claimed alone, as she was shown it, and says
  why. A guest's move to another room doesn't stop a claim. When one of its visits goes later, the
  others keep their times.

Quiet time and late visits
- A guest has up to eight periods of daily quiet hours, and can also rest now for up to four hours.
- The two seconds in which her second tap changes nothing count from when the change is shown.
  Meanwhile "I'm up now", each × and "Add quiet hours" are greyed out. The lengths of rest are too
  after "I'm up now", but after a × they work at once, unless one has slid into its place.
- A claimed visit is called off as soon as quiet time covers it, or falls between its time and now,
  even if the guest only then saves hours that are already over. Its holder is told not to knock, it
  leaves her trolley and the guest's screen, and its errands are planned again or flagged. Open
  screens show that without a reload, and it stays called off when the quiet ends or is removed, and
  after a restart.
- Any other late visit stays claimed, and is the guest's next knock for half an hour, even if
  midnight passes. After that, or while an earlier one is her next knock, the top of her screen says
  who is late, with what and since when, and nothing on it says that no knock is planned, even for
  tomorrow. The Rooms list gives a room's earliest late visit in place of its next knock. The list
  and her late line name the day if it isn't today.

Done and Undo
- Done and "I'd already been" appear once the last of the visit's windows has opened on its day, and
  then work even before its own time. An earlier request is refused with that time.
- A called-off visit can be marked done unless its errands have been claimed again, even after a
  move to another time or day. Moved ones then leave the board, and come back at their new times if
  it's undone.
- Only the latest Done has a message. It names the room, stays if she goes to another screen, and
  for ten seconds offers an Undo that works like the card's. An earlier day's has no Undo, and one
  that was offered just before midnight is refused after it.
- Undo claims her own visit again, and it's Late if its time has passed, even if a window has
  closed. Its errands go back on the board instead if the visit is someone else's, if one of them is
  no longer due as it was claimed, if she's busy at its time, or if quiet time would call it off. A
  message says which happened. Only what's saved then counts, so a window that was changed back, or
  quiet time that the guest has since ended or removed, doesn't stop it.
