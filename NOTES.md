# Notes

## Rules that must always hold
Visits
- A suggested visit is within the window of every errand in it.
- A suggested visit is never in the room's quiet hours, or at a time that has passed.
- A room gets as few suggested visits as its errands' windows allow.
- No errand is forgotten on its day. Each is in a visit, is offered to one, or is flagged.
- An errand that's only offered is in plain view of all the staff, and its guest is never told that
  it's coming.
- An errand is flagged only if no permitted time is left for it.
- A visit is claimed whole, by one person, in their own name. No errand is in two visits.
- A claim is refused if quiet hours now cover the visit, however recently they were saved.
- No claimed visit is ever left standing in quiet hours. The guest's rest wins.
- While a room is quiet, nobody has a late visit standing for it, and its guest is never told that
  one is coming.
- No visit is marked done before all of its errands' windows have opened.
- Quiet time never changes a visit that's done.
- An errand has no notes, so that nobody can write a medical detail. Staff choose what they bring
  from a fixed list.

Who may see and do what
- **A guest** sees her own room and nothing of any other. She sets her quiet hours, and nobody else
  can, even if she asks them to. She can't enter or change errands, or claim a visit.
- **Staff** see every room. They check guests in and out, can disable a guest's account, enter errands
  and claim visits. Only the person who claimed a visit can add to it, finish it or hand it back.
- **A manager** can do what staff can, can hand back anyone's visit, and invites staff and gives
  roles.
- **Anyone else** sees only the sign-in form. Nobody can join without an invitation.
- A room has at most one guest, and a guest has at most one room.
- Nobody is both a guest and staff. A guest has to check out before she's given a role, and one of
  the staff has to be made a guest before she's checked in.

## Other rules
- Every time is Taiwan's, whatever the device's clock says, and is on a five-minute mark.
- A window includes both of its ends. Quiet hours from 13:00 to 15:00 allow a knock at 12:55 and at
  15:00. A time has passed once its five minutes are over.
- An errand's window lies within one day. Quiet hours can run past midnight.
- The suggested time is the latest possible, which is the earliest deadline among the visit's
  errands. Whoever claims it can choose an earlier time that suits them all.
- Errands can be entered up to two weeks ahead, and not for a window that has closed. A daily errand
  whose window has closed today begins tomorrow.
- A new errand's form suggests the item's usual window, or the next two hours if that has closed on
  the chosen day and the errand isn't daily.
- Changing or removing a daily errand on the board affects only that day, and a day that's changed
  becomes a one-off. Its room's screen changes or stops it for every other day. An errand in a
  claimed visit can't be changed until that's handed back.
- Stopping a daily errand leaves a day of it that was moved, since that's now a one-off.
- An errand that fits a claimed visit gets no knock of its own. If it also fits a suggested visit, it
  goes with the suggested one. Otherwise it's offered to whoever has the claimed visit, and is
  planned again if they don't take it along. It never joins the visit by itself.
- The board and a room's screen list the shown day's offers, soonest first, whichever tab is chosen.
  They aren't counted as flagged. Any of the staff can change or remove one there, and its holder
  can take it along.
- While any of someone's visits for today has an offer, each of her screens has a notice that names
  those rooms, once each, and leads to My round. It's calmer than the "Don't knock" warning, and
  goes below that. Her trolley lists today's offers apart from what she has taken on.
- A missed errand stays flagged until someone moves or removes it. A missed daily one lapses at
  midnight, since the next day's takes its place. So does one whose visit is called off on a later
  day.
- A claimed visit is called off as soon as any of the room's quiet time falls between its time and
  now: when the guest starts a rest, when she saves quiet hours (even ones that are already over for
  today), and when they simply begin. One that's still to come is called off only if quiet covers its
  own time.
- When a visit is called off, its holder is told not to knock, it leaves her trolley and the guest's
  screen, and its errands are planned again or flagged. Open screens show that without a reload. It
  stays called off when the quiet ends or is removed, and after a restart.
- A late visit that has met no quiet time stays claimed, and the guest sees it as her next knock for
  half an hour, even if midnight passes. The Rooms list gives it for just as long, marked Late.
- Done and "I'd already been" aren't shown until the last of the windows on the visit's card has
  opened on its day, and a request before then is refused with that time. From then on they work,
  even before the visit's own time. A visit that's already saved as done stays done.
- Undoing a visit that's done puts its errands back on the board. One that's marked done after its
  day can't be undone.
- A visit that was called off can still be marked done, unless its errands have been claimed again.
  That includes errands that have been moved to another time or day. Those leave the board once it's
  done, and come back at their new times if it's undone.
- A guest has up to eight periods of daily quiet hours, and can also rest now for up to four hours.
- When someone is disabled or stops being staff, their unfinished visits go back on the board.
- Moving rooms keeps a guest's errands, visits and quiet hours. Checking out deletes them, and keeps
  her account. Room numbers are letters, digits and hyphens, and their case doesn't matter.
- An account's calls aren't limited.
