# Notes

## Open questions
None.

## Rules that must always hold
Visits
- A suggested visit is within the window of every errand in it.
- A suggested visit is never in the room's quiet hours, or at a time that has passed.
- A room gets as few suggested visits as its errands' windows allow.
- No errand is forgotten on its day. Each is in a visit, is offered to one, or is flagged.
- An errand that's only offered is in plain view of all the staff, and its guest is never told that
  it's coming.
- An errand is flagged only if no permitted time is left for it.
- A visit is claimed whole, by one person, in their own name. No errand is in two visits.
- No claim or Undo gives one person two claimed visits for the same five minutes, even from two
  devices.
- A round is claimed just as it was shown or not at all, and only with visits that she could have
  claimed one by one.
- A round considers just the rooms from its first to its last, in the board's order.
- No other choice of times would fit more of the considered visits into her round.
- A claim is refused if quiet hours now cover the visit, however recently they were saved.
- No claimed visit is ever left standing in quiet hours. The guest's rest wins.
- While a room is quiet, nobody has a late visit standing for it, and its guest is never told that
  one is coming.
- While a late visit stays claimed, its guest's screen shows it, and the Rooms list marks her room
  Late.
- No visit is marked done before all of its errands' windows have opened.
- Quiet time never changes a visit that's done.
- A done visit stays done once its day is over, until its guest checks out.
- A visit that Undo puts back has just the holder, time and errands that it had.
- Undo changes no other visit, and never loses or doubles an errand.
- An errand has no notes, so that nobody can write a medical detail. Staff choose what they bring
  from a fixed list.

Who may see and do what
- **A guest** sees her own room and nothing of any other. She sets her quiet hours, and nobody else
  can, even if she asks them to. She can't enter or change errands, or claim a visit.
- **Staff** see every room. They check guests in and out, can disable a guest's account, enter errands
  and claim visits. Only the person who claimed a visit can add to it, finish it, undo it or hand it
  back.
- **A manager** can do what staff can, can hand back anyone's visit or day, can undo anyone's visit,
  and invites staff and gives roles.
- **Anyone else** sees only the sign-in form. Nobody can join without an invitation.
- A room has at most one guest, and a guest has at most one room.
- Nobody is both a guest and staff. A guest has to check out before she's given a role, and one of
  the staff has to be made a guest before she's checked in.

## Other rules
- Every time is Taiwan's, whatever the device's clock says, and is on a five-minute mark.
- A window includes both of its ends. Quiet hours from 13:00 to 15:00 allow a knock at 12:55 and at
  15:00. A time has passed once its five minutes are over.
- An errand's window lies within one day. Quiet hours can run past midnight.
- The suggested time is the latest possible, which is the earliest deadline among the visit's
  errands. Suggested times, flags and what guests are told to expect don't depend on who's busy.
- A claimed visit takes up its holder's five minutes. One that's done, called off or handed back
  doesn't. A claim for a time at which she's busy is refused, and names the room that she's due at.
  Visits that were saved for the same time before that rule stay claimed, and work as any other.
- A card's Claim button takes the latest time that suits the visit and at which she's free, and
  shows it if it isn't the suggested one. Earlier has her first free time before that, and each free
  quarter of an hour. If she has no free time for the visit, the card says so instead.
- The board's order compares room numbers from the left, and takes a run of digits by its value. A
  hyphen is before digits, digits are before letters, and a number that ends first goes first. Ties,
  such as 1 and 01, go by length and then character by character.
- A round is planned on the board, for the shown day, from a first to a last room in the board's
  order, and from one time until another. Both ends count, and a backwards choice is refused. The
  form starts with all rooms, and the times that the windows of the soonest suggested visit allow.
- A round considers each suggested visit in those rooms that could be claimed for some time in that
  stretch, were she free. It never splits or regroups one. They're taken by their suggested times,
  and then in room order, and each gets in if it and all those already in can have different times
  in the stretch for which she could claim them alone. Then, in room order, and a room's earlier
  visit first, each gets the earliest such time that still leaves times for the rest.
- She sees the round in time order, and apart from it the visits that didn't fit, which stay
  suggested and aren't flagged. If nothing fits, there's nothing to press. Looking reserves nothing,
  and the plan keeps up with changes and the clock.
- If any visit of a round could no longer be claimed alone, none is claimed, and the refusal names
  such a room, as she was shown it, and says why. A guest's move to another room doesn't stop it.
  Once claimed they're ordinary visits, and when one goes, the others keep their times.
- From My round she can hand back all her visits that are still claimed for one day, after a
  confirmation that gives their number. A manager can do that for anyone, on the board's Claimed
  tab. Visits that are done or called off are untouched, and so is the "Don't knock" warning. If
  those visits have changed since she was asked, none is handed back.
- Errands can be entered up to two weeks ahead, and not for a window that has closed. A daily errand
  whose window has closed today begins tomorrow.
- A new errand's form suggests the item's usual window, or the next two hours if that has closed on
  the chosen day and the errand isn't daily.
- Changing or removing a daily errand on the board affects only that day, and a day that's changed
  becomes a one-off. Its room's screen changes or stops it for every other day. An errand in a
  claimed visit can't be changed until that's handed back.
- Stopping a daily errand leaves a day of it that was moved, since that's now a one-off.
- An errand that fits a claimed visit gets no knock of its own. If it also fits a suggested visit, it
  goes with the suggested one. Otherwise it's offered to whoever has the claimed visit, and is
  planned again if they don't take it along. It never joins the visit by itself.
- The board and a room's screen list the shown day's offers, soonest first, whichever tab is chosen.
  They aren't counted as flagged. Any of the staff can change or remove one there, and its holder
  can take it along.
- While any of someone's visits for today has an offer, each of her screens has a notice that names
  those rooms, once each, and leads to My round. It's calmer than the "Don't knock" warning, and
  goes below that. Her trolley lists today's offers apart from what she has taken on.
- A missed errand stays flagged until someone moves or removes it. A missed daily one lapses at
  midnight, since the next day's takes its place. So does one whose visit is called off on a later
  day.
- A claimed visit is called off as soon as any of the room's quiet time falls between its time and
  now: when the guest starts a rest, when she saves quiet hours (even ones that are already over for
  today), and when they simply begin. One that's still to come is called off only if quiet covers its
  own time.
- When a visit is called off, its holder is told not to knock, it leaves her trolley and the guest's
  screen, and its errands are planned again or flagged. Open screens show that without a reload. It
  stays called off when the quiet ends or is removed, and after a restart.
- A late visit that has met no quiet time stays claimed, and the guest sees it as her next knock for
  half an hour, even if midnight passes. After that, or while an earlier one is her next knock, the
  top of her screen says who is late, with what and since when, and names the day if it isn't today.
  Nothing on her screen then says that no knock is planned, even for tomorrow.
- The Rooms list gives a room's earliest late visit in place of its next knock, marked Late, and
  with its day if that isn't today.
- Done and "I'd already been" aren't shown until the last of the windows on the visit's card has
  opened on its day, and a request before then is refused with that time. From then on they work,
  even before the visit's own time. A visit that's already saved as done stays done.
- After Done, a message names the room and offers Undo for ten seconds, which works like the card's.
  Only the latest Done has a message, which stays if she goes to another screen. "I'd already been"
  has none.
- Undoing a visit of her own claims it again, and it's then an ordinary claimed visit. If its time
  has passed it's Late, even if a window has closed. A new claim for such a time is still refused.
- Undo puts the errands back on the board instead if the visit is someone else's, if one of them has
  been moved, retimed, stopped or removed since it was claimed, if its holder has another claimed
  visit at its time, or if quiet time covers it or falls between its time and now. Either way, a
  message says where they are.
- Undo goes by the errands and the quiet time as they're saved then. So it isn't stopped by a window
  that was changed and changed back, or by a rest or quiet hours that the guest has since ended or
  removed, even if those had called the visit off before "I'd already been".
- A done visit from an earlier day can't be undone or handed back, even by a manager, and its
  message has no Undo. An Undo that was offered just before midnight is refused after it. An earlier
  day's visit that's claimed or called off can still be handed back.
- A visit that was called off can still be marked done, unless its errands have been claimed again.
  That includes errands that have been moved to another time or day. Those leave the board once it's
  done, and come back at their new times if it's undone.
- A guest has up to eight periods of daily quiet hours, and can also rest now for up to four hours.
- The two seconds in which her second tap changes nothing count from when the change is shown.
  Meanwhile "I'm up now", each × and "Add quiet hours" are greyed out, and after "I'm up now" so are
  the lengths of rest. After a ×, those work at once, unless one has slid into its place.
- When someone is disabled or stops being staff, their unfinished visits go back on the board.
- Moving rooms keeps a guest's errands, visits and quiet hours. Checking out deletes them, and keeps
  her account. Room numbers are letters, digits and hyphens, and their case doesn't matter.
- An account's calls aren't limited.
