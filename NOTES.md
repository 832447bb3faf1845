# Notes

## Open questions
The brief leaves these open. Each says what the app does until the owner decides otherwise.

- **What happens to a claimed visit when the guest then sets quiet hours over it?** Her rest wins.
  The visit is called off, its errands are planned again, and whoever claimed it is told.
- **May staff set quiet hours for a guest who asks them to?** No. Only she can.
- **Can an errand's window run past midnight?** No. It lies within one day. Quiet hours can.
- **Are notes on an errand needed?** There are none, so that nobody can write a medical detail. Staff
  choose what they bring from a fixed list.

## Rules that must always hold
Visits
- A suggested visit is within the window of every errand in it.
- A suggested visit is never in the room's quiet hours, or at a time that has passed.
- A room gets as few suggested visits as its errands' windows allow.
- No errand is forgotten. Each is in a visit, is offered to one, or is flagged.
- An errand is flagged only if no permitted time is left for it.
- A visit is claimed whole, by one person, in their own name. No errand is in two visits.
- A claim is refused if quiet hours now cover the visit, however recently they were saved.
- No claimed visit is ever left standing in quiet hours.

Who may see and do what
- **A guest** sees her own room and nothing of any other. She sets her quiet hours, and nobody else
  can. She can't enter, change or claim anything else.
- **Staff** see every room. They check guests in and out, enter errands and claim visits. Only the
  person who claimed a visit can add to it, finish it or hand it back.
- **A manager** can do what staff can, can hand back anyone's visit, and invites staff and gives
  roles.
- **Anyone else** sees only the sign-in form. Nobody can join without an invitation.
- A room has at most one guest, and a guest has at most one room.

## Other rules
- Every time is Taiwan's, whatever the device's clock says, and is on a five-minute mark.
- A window includes both of its ends. Quiet hours from 13:00 to 15:00 allow a knock at 12:55 and at
  15:00. A time has passed once its five minutes are over.
