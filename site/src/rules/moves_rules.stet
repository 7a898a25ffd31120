// The five rules for a charge that the owner has moved to another bill, and then the terms that
// they use. Each compares a party before and after an edit to its guests, or a bill's removal.
//
// A night of a room starts on the bill of the first-listed guest who sleeps there. The nights that
// start on one bill make one charge, which is called a line, and `Party.moved` knows a line by that
// bill. An edit can change where nights start, so these rules say what becomes of their moves.
//
// moves.stet has the code, moves_account.stet says what that returns, and moves_proofs.stet proves
// these rules from that account.
import time { Date }
import ./guest { Guest }
import ./ids { BillId, ChargeId, RoomId }
import ./party { Party }

// Only the moves of a room's lines can change. One whose guests have all left the room is kept for
// their return, unless a guest is removed or gets another bill.
pub spec fn keeps_moves(before: Party, after: Party) -> Bool {
  every charge: ChargeId {
    after.moved.get(charge) == before.moved.get(charge)
      or (charge is :room(room, start)
        and (sleeps_in(after, room, start) or not nobody_leaves_their_bill(before, after)))
  }
}

// A line keeps its move, unless all the nights that it now has had been moved to some other bill.
pub spec fn lines_stay_put(before: Party, after: Party) -> Bool {
  every room: RoomId {
    every from: BillId {
      every to: BillId {
        if is_same_line(before, after, room, from, to) and before.moved.has(:room(room, from)) {
          after.moved.get(:room(room, to)) == before.moved.get(:room(room, from))
            or (from == to and is_swapped(before, after, room, to))
        }
      }
    }
  }
}

// A night that was moved, and is still slept in, stays where it was put, whoever sleeps there now.
// It may leave only by joining another bill's other nights, or as `lines_stay_put` lets it go with
// its guest.
pub spec fn nights_stay_put(before: Party, after: Party) -> Bool {
  every room: RoomId {
    every night: Date {
      every payer: BillId {
        if is_moved_to(before, room, night, payer)
            and after.starting_bill(room, night) is some(start) {
          after.moved.get(:room(room, start)) == payer
            or goes_with_its_guest(before, after, room, night)
            or (before.starting_bill(room, night) != start
              and has_other_nights(before, after, room, start, payer))
        }
      }
    }
  }
}

// A line that comes back, with no change of payer and no newcomer, is where it had been moved,
// unless all its nights have since been moved to some other bill.
pub spec fn lines_come_back(before: Party, after: Party) -> Bool {
  every room: RoomId {
    every start: BillId {
      if has_line(after, room, start)
          and before.moved.has(:room(room, start))
          and nobody_changes_payer(before, after)
          and not has_newcomer(before, after, room, start) {
        after.moved.get(:room(room, start)) == before.moved.get(:room(room, start))
          or is_swapped(before, after, room, start)
      }
    }
  }
}

// Nobody is billed for a line that the owner didn't give them. She moved all its nights there, or
// the line that it replaces, or the line itself. If that had gone, no newcomer has brought it back.
pub spec fn invents_no_move(before: Party, after: Party) -> Bool {
  every room: RoomId {
    every start: BillId {
      if has_line(after, room, start) and after.moved.get(:room(room, start)) is some(payer) {
        not has_other_nights(before, after, room, start, payer)
          or (any from: BillId {
            is_replaced(before, after, room, from, start)
              and before.moved.get(:room(room, from)) == payer
          })
          or (before.moved.get(:room(room, start)) == payer
            and (has_line(before, room, start) or not has_newcomer(before, after, room, start)))
      }
    }
  }
}

// The rest of this file has the terms.

// Some night of the room starts on this bill.
pub spec fn has_line(party: Party, room: RoomId, bill: BillId) -> Bool {
  any night: Date { party.starting_bill(room, night) == bill }
}

// The owner has put the room's night on this bill.
pub spec fn is_moved_to(party: Party, room: RoomId, night: Date, payer: BillId) -> Bool {
  party.bills.any(it => it.id == payer)
    and party.starting_bill(room, night) is some(start)
    and party.moved.get(:room(room, start)) == payer
}

// One of the bill's guests has a night in the room, even if it starts on a roommate's bill.
pub spec fn sleeps_in(party: Party, room: RoomId, bill: BillId) -> Bool {
  any guest in party.guests {
    party.bill_of(guest) == bill and any night: Date { guest.room_on(night) == room }
  }
}

// The first-listed guest who sleeps in the room that night is the same one as before.
pub spec fn has_same_guest(before: Party, after: Party, room: RoomId, night: Date) -> Bool {
  before.guests.first_where(it => it.room_on(night) == room)?.id
    == after.guests.first_where(it => it.room_on(night) == room)?.id
}

// The night starts on another bill only because its first guest has got another.
pub spec fn goes_with_its_guest(before: Party, after: Party, room: RoomId, night: Date) -> Bool {
  before.starting_bill(room, night) != after.starting_bill(room, night)
    and has_same_guest(before, after, room, night)
}

// The line that starts on this bill has a night that hadn't been moved to `payer`.
pub spec fn has_other_nights(
  before: Party,
  after: Party,
  room: RoomId,
  start: BillId,
  payer: BillId,
) -> Bool {
  any night: Date {
    after.starting_bill(room, night) == start and not is_moved_to(before, room, night, payer)
  }
}

// The line has none of its old nights. Those that it has come from lines that were moved, and it's
// where they were put.
pub spec fn is_swapped(before: Party, after: Party, room: RoomId, start: BillId) -> Bool {
  after.moved.get(:room(room, start)) is some(payer) and every night: Date {
    if after.starting_bill(room, night) == start {
      before.starting_bill(room, night) != start and is_moved_to(before, room, night, payer)
    }
  }
}

// This guest slept in the room, and has gone from one bill to the other.
pub spec fn changes_payer(
  before: Party,
  after: Party,
  room: RoomId,
  from: BillId,
  to: BillId,
  was: Guest,
) -> Bool {
  before.bill_of(was) == from
    and after.guests.any(now => now.id == was.id and after.bill_of(now) == to)
    and any night: Date { was.room_on(night) == room }
}

pub spec fn a_guest_changes_payer(
  before: Party,
  after: Party,
  room: RoomId,
  from: BillId,
  to: BillId,
) -> Bool {
  any was in before.guests { changes_payer(before, after, room, from, to, was) }
}

// Each guest who's still in the party has the same bill. Others may have been removed.
pub spec fn nobody_changes_payer(before: Party, after: Party) -> Bool {
  every was in before.guests {
    every now in after.guests {
      was.id != now.id or before.bill_of(was) == after.bill_of(now)
    }
  }
}

// This says more than `nobody_changes_payer`, since nobody has been removed either.
pub spec fn nobody_leaves_their_bill(before: Party, after: Party) -> Bool {
  every was in before.guests {
    after.guests.any(now => now.id == was.id and after.bill_of(now) == before.bill_of(was))
  }
}

// Someone who sleeps in the room has just come to the bill, from another or as a new guest.
pub spec fn has_newcomer(before: Party, after: Party, room: RoomId, bill: BillId) -> Bool {
  any now in after.guests {
    after.bill_of(now) == bill
      and before.guests.all(was => was.id != now.id or before.bill_of(was) != bill)
      and any night: Date { now.room_on(night) == room }
  }
}

// The room's line that started on `from` now starts on `to`.
pub spec fn is_same_line(
  before: Party,
  after: Party,
  room: RoomId,
  from: BillId,
  to: BillId,
) -> Bool {
  has_line(before, room, from)
    and has_line(after, room, to)
    and (from == to
      or (a_guest_changes_payer(before, after, room, from, to)
        and neither_divides_nor_joins(before, after, room, from, to)))
}

// Nights may be added or dropped. Of the others, none leaves the line, and none comes to it from
// another.
pub spec fn neither_divides_nor_joins(
  before: Party,
  after: Party,
  room: RoomId,
  from: BillId,
  to: BillId,
) -> Bool {
  every night: Date {
    before.starting_bill(room, night) is none
      or after.starting_bill(room, night) is none
      or (before.starting_bill(room, night) == from) == (after.starting_bill(room, night) == to)
  }
}

// The line that started on `from` has gone, and one that wasn't there has taken its place.
pub spec fn is_replaced(
  before: Party,
  after: Party,
  room: RoomId,
  from: BillId,
  to: BillId,
) -> Bool {
  a_guest_changes_payer(before, after, room, from, to)
    and has_line(before, room, from)
    and has_line(after, room, to)
    and not has_line(before, room, to)
    and not has_line(after, room, from)
}
