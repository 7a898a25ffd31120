// Says which of a room's nights and lines have to stay on the bill that they were moved to, after
// an edit.
import time { Date }
import ./guest { Guest }
import ./ids { BillId, ChargeId, RoomId }
import ./party { Party }

// The owner has put the room's night on this bill.
pub spec fn is_moved_to(party: Party, room: RoomId, night: Date, payer: BillId) -> Bool {
  party.bills.any(it => it.id == payer)
    and party.starting_bill(room, night) is some(start)
    and party.moved.get(:room(room, start)) == payer
}

// The night starts on another bill only because its first guest has got another.
pub spec fn goes_with_its_guest(before: Party, after: Party, room: RoomId, night: Date) -> Bool {
  before.starting_bill(room, night) != after.starting_bill(room, night)
    and has_same_guest(before, after, room, night)
}

pub spec fn has_same_guest(before: Party, after: Party, room: RoomId, night: Date) -> Bool {
  before.guests.first_where(it => it.room_on(night) == room)?.id
    == after.guests.first_where(it => it.room_on(night) == room)?.id
}

// The line that starts on this bill has a night that hadn't been moved to `payer`.
pub spec fn has_other_nights(
  before: Party,
  after: Party,
  room: RoomId,
  start: BillId,
  payer: BillId,
) -> Bool {
  any night: Date {
    after.starting_bill(room, night) == start and not is_moved_to(before, room, night, payer)
  }
}

// A night that was moved, and is still slept in, stays where it was put, whoever sleeps there now.
// It may leave only by joining another bill's other nights, or as `lines_stay_put` lets it go with
// its guest.
pub spec fn nights_stay_put(before: Party, after: Party) -> Bool {
  every room: RoomId {
    every night: Date {
      every payer: BillId {
        if is_moved_to(before, room, night, payer)
            and after.starting_bill(room, night) is some(start) {
          after.moved.get(:room(room, start)) == payer
            or goes_with_its_guest(before, after, room, night)
            or (before.starting_bill(room, night) != start
              and has_other_nights(before, after, room, start, payer))
        }
      }
    }
  }
}

pub spec fn has_line(party: Party, room: RoomId, bill: BillId) -> Bool {
  any night: Date { party.starting_bill(room, night) == bill }
}

// Someone who slept in the room has gone from one bill to the other.
pub spec fn a_guest_changes_payer(
  before: Party,
  after: Party,
  room: RoomId,
  from: BillId,
  to: BillId,
) -> Bool {
  any was in before.guests { changes_payer(before, after, room, from, to, was) }
}

pub spec fn changes_payer(
  before: Party,
  after: Party,
  room: RoomId,
  from: BillId,
  to: BillId,
  was: Guest,
) -> Bool {
  before.bill_of(was) == from
    and after.guests.any(now => now.id == was.id and after.bill_of(now) == to)
    and any night: Date { was.room_on(night) == room }
}

// Nights may be added or dropped. Of the others, none leaves the line, and none comes to it from
// another.
spec fn neither_divides_nor_joins(
  before: Party,
  after: Party,
  room: RoomId,
  from: BillId,
  to: BillId,
) -> Bool {
  every night: Date {
    before.starting_bill(room, night) is none
      or after.starting_bill(room, night) is none
      or (before.starting_bill(room, night) == from) == (after.starting_bill(room, night) == to)
  }
}

// The room's line that started on `from` now starts on `to`.
pub spec fn is_same_line(
  before: Party,
  after: Party,
  room: RoomId,
  from: BillId,
  to: BillId,
) -> Bool {
  has_line(before, room, from)
    and has_line(after, room, to)
    and (from == to
      or (a_guest_changes_payer(before, after, room, from, to)
        and neither_divides_nor_joins(before, after, room, from, to)))
}

// A line keeps its move, unless all the nights that it now has had been moved to some other bill.
pub spec fn lines_stay_put(before: Party, after: Party) -> Bool {
  every room: RoomId {
    every from: BillId {
      every to: BillId {
        if is_same_line(before, after, room, from, to) and before.moved.has(:room(room, from)) {
          after.moved.get(:room(room, to)) == before.moved.get(:room(room, from))
            or (from == to and is_swapped(before, after, room, to))
        }
      }
    }
  }
}

// The line has none of its old nights. Those that it has come from lines that were moved, and it's
// where they were put.
pub spec fn is_swapped(before: Party, after: Party, room: RoomId, start: BillId) -> Bool {
  after.moved.get(:room(room, start)) is some(payer) and every night: Date {
    if after.starting_bill(room, night) == start {
      before.starting_bill(room, night) != start and is_moved_to(before, room, night, payer)
    }
  }
}

// Only the moves of a room's lines can change. One whose guests have all left the room is kept for
// their return, unless a guest is removed or gets another bill.
pub spec fn keeps_moves(before: Party, after: Party) -> Bool {
  every charge: ChargeId {
    after.moved.get(charge) == before.moved.get(charge)
      or (charge is :room(room, start)
        and (sleeps_in(after, room, start) or not nobody_leaves_their_bill(before, after)))
  }
}

pub spec fn sleeps_in(party: Party, room: RoomId, bill: BillId) -> Bool {
  any guest in party.guests {
    party.bill_of(guest) == bill and any night: Date { guest.room_on(night) == room }
  }
}

pub spec fn nobody_leaves_their_bill(before: Party, after: Party) -> Bool {
  every was in before.guests {
    after.guests.any(now => now.id == was.id and after.bill_of(now) == before.bill_of(was))
  }
}

// Someone who sleeps in the room has just come to the bill, from another or as a new guest.
pub spec fn has_newcomer(before: Party, after: Party, room: RoomId, bill: BillId) -> Bool {
  any now in after.guests {
    after.bill_of(now) == bill
      and before.guests.all(was => was.id != now.id or before.bill_of(was) != bill)
      and any night: Date { now.room_on(night) == room }
  }
}

// Nobody is billed for a line that the owner didn't give them. She moved all its nights there, or
// the line that it replaces, or the line itself. If that had gone, no newcomer has brought it back.
pub spec fn invents_no_move(before: Party, after: Party) -> Bool {
  every room: RoomId {
    every start: BillId {
      if has_line(after, room, start) and after.moved.get(:room(room, start)) is some(payer) {
        not has_other_nights(before, after, room, start, payer)
          or (any from: BillId {
            is_replaced(before, after, room, from, start)
              and before.moved.get(:room(room, from)) == payer
          })
          or (before.moved.get(:room(room, start)) == payer
            and (has_line(before, room, start) or not has_newcomer(before, after, room, start)))
      }
    }
  }
}

// A line that comes back, with no change of payer and no newcomer, is where it had been moved,
// unless all its nights have since been moved to some other bill.
pub spec fn lines_come_back(before: Party, after: Party) -> Bool {
  every room: RoomId {
    every start: BillId {
      if has_line(after, room, start)
          and before.moved.has(:room(room, start))
          and nobody_changes_payer(before, after)
          and not has_newcomer(before, after, room, start) {
        after.moved.get(:room(room, start)) == before.moved.get(:room(room, start))
          or is_swapped(before, after, room, start)
      }
    }
  }
}

spec fn nobody_changes_payer(before: Party, after: Party) -> Bool {
  every was in before.guests {
    every now in after.guests {
      was.id != now.id or before.bill_of(was) == after.bill_of(now)
    }
  }
}

// Each guest is as they were, on the same bill, or else has gone from one of these to the other.
pub spec fn payers_change_only(before: Party, after: Party, from: BillId, to: BillId) -> Bool {
  before.guests.size == after.guests.size and every at, was in before.guests {
    (was == after.guests[at] and before.bill_of(was) == after.bill_of(was))
      or (was.id == after.guests[at].id
        and before.bill_of(was) == from
        and after.bill_of(after.guests[at]) == to)
  }
}

// If any guests have changed bills, they've all gone from one to one other.
pub spec fn is_one_edit(before: Party, after: Party) -> Bool {
  nobody_changes_payer(before, after) or any from: BillId {
    any to: BillId { payers_change_only(before, after, from, to) }
  }
}

pub proof fn putting_a_guest_is_one_edit(before: Party, after: Party, guest: Guest) {
  require identical(before.bills, after.bills)
  require if before.guests.find_where(it => it.id == guest.id) is some(at) {
    after.guests.size == before.guests.size and every place, now in after.guests {
      now == if place == at { guest } else { before.guests[place] }
    }
  } else {
    after.guests == before.guests + [guest]
  }

  claim is_one_edit(before, after)

  if before.guests.find_where(it => it.id == guest.id) is some(at) {
    prove payers_change_only(before, after, before.bill_of(before.guests[at]), after.bill_of(guest))
  } else {
    prove nobody_changes_payer(before, after)
  }
}

// The line that started on `from` has gone, and one that wasn't there has taken its place.
pub spec fn is_replaced(
  before: Party,
  after: Party,
  room: RoomId,
  from: BillId,
  to: BillId,
) -> Bool {
  a_guest_changes_payer(before, after, room, from, to)
    and has_line(before, room, from)
    and has_line(after, room, to)
    and not has_line(before, room, to)
    and not has_line(after, room, from)
}

// All the line's nights had been moved to `payer`, and one of them has another first guest.
pub spec fn inherits_move(
  before: Party,
  after: Party,
  room: RoomId,
  start: BillId,
  payer: BillId,
) -> Bool {
  not has_other_nights(before, after, room, start, payer) and any night: Date {
    after.starting_bill(room, night) == start and not has_same_guest(before, after, room, night)
  }
}

// The lemmas below take the rules above from this account of what `moves_after` returns.
pub spec fn carries(before: Party, after: Party, moved: Map<ChargeId, BillId>) -> Bool {
  every charge: ChargeId { is_carried(before, after, charge, moved.get(charge)) }
}

pub spec fn is_carried(before: Party, after: Party, charge: ChargeId, move: BillId?) -> Bool {
  :room(room, start) = charge else return move == before.moved.get(charge)
  if has_line(after, room, start) { return is_line_carried(before, after, room, start, move) }
  move == before.moved.get(charge)
    or sleeps_in(after, room, start)
    or not nobody_leaves_their_bill(before, after)
}

pub spec fn is_line_carried(
  before: Party,
  after: Party,
  room: RoomId,
  start: BillId,
  move: BillId?,
) -> Bool {
  if any payer: BillId { inherits_move(before, after, room, start, payer) } {
    move is some(payer) and inherits_move(before, after, room, start, payer)
  } else if any from: BillId { replaces_moved_line(before, after, room, from, start) } {
    any from: BillId {
      replaces_moved_line(before, after, room, from, start)
        and move == before.moved.get(:room(room, from))
    }
  } else if has_line(before, room, start) or not has_newcomer(before, after, room, start) {
    move == before.moved.get(:room(room, start))
  } else {
    move is none
  }
}

pub spec fn replaces_moved_line(
  before: Party,
  after: Party,
  room: RoomId,
  from: BillId,
  to: BillId,
) -> Bool {
  before.moved.has(:room(room, from)) and is_replaced(before, after, room, from, to)
}

pub proof fn unmoved_rooms_stay_so(before: Party, after: Party, room: RoomId, start: BillId) {
  require every from: BillId { not before.moved.has(:room(room, from)) }
  claim is_line_carried(before, after, room, start, none)
}

pub proof fn carried_moves_hold(before: Party, after: Party) {
  require is_one_edit(before, after) and carries(before, after, after.moved)
  claim keeps_moves(before, after)
  claim invents_no_move(before, after)
  claim nights_stay_put(before, after)
  claim lines_come_back(before, after)
  claim lines_stay_put(before, after)

  prove if nobody_changes_payer(before, after) { lines_stay_put(before, after) }
  prove every from: BillId {
    every to: BillId {
      if payers_change_only(before, after, from, to) { lines_stay_put(before, after) }
    }
  } by {
    if payers_change_only(before, after, from, to) {
      carried_lines_stay_put(before, after, from, to)
    }
  }
}

proof fn carried_lines_stay_put(before: Party, after: Party, from: BillId, to: BillId) {
  require payers_change_only(before, after, from, to) and carries(before, after, after.moved)
  claim lines_stay_put(before, after)

  prove every room: RoomId {
    every one: BillId {
      every other: BillId {
        if one != other
            and is_same_line(before, after, room, one, other)
            and before.moved.has(:room(room, one)) {
          after.moved.get(:room(room, other)) == before.moved.get(:room(room, one))
        }
      }
    }
  } by {
    if one != other
        and is_same_line(before, after, room, one, other)
        and before.moved.has(:room(room, one)) {
      prove one == from and other == to
      same_line_is_replaced(before, after, room, from, to)
      same_line_has_its_move(before, after, room, from, to, after.moved.get(:room(room, to)))
    }
  }
}

proof fn same_line_has_its_move(
  before: Party,
  after: Party,
  room: RoomId,
  from: BillId,
  to: BillId,
  move: BillId?,
) {
  require payers_change_only(before, after, from, to)
    and neither_divides_nor_joins(before, after, room, from, to)
  require replaces_moved_line(before, after, room, from, to)
  require is_line_carried(before, after, room, to, move)
  claim move == before.moved.get(:room(room, from))

  prove every other: BillId {
    if replaces_moved_line(before, after, room, other, to) { other == from }
  }

  prove every payer: BillId {
    if inherits_move(before, after, room, to, payer) {
      before.moved.get(:room(room, from)) == payer
    }
  }
}

proof fn same_line_is_replaced(
  before: Party,
  after: Party,
  room: RoomId,
  from: BillId,
  to: BillId,
) {
  require payers_change_only(before, after, from, to)
  require from != to and is_same_line(before, after, room, from, to)
  claim is_replaced(before, after, room, from, to)

  prove every night: Date { before.starting_bill(room, night) != to } by {
    night_stays(before, after, room, from, to, night)
  }

  prove every night: Date { after.starting_bill(room, night) != from } by {
    night_stays(after, before, room, to, from, night)
  }
}

// A bill that guests only come to loses none of its nights.
proof fn night_stays(
  before: Party,
  after: Party,
  room: RoomId,
  from: BillId,
  to: BillId,
  night: Date,
) {
  require from != to and payers_change_only(before, after, from, to)
  claim if before.starting_bill(room, night) == to { after.starting_bill(room, night) == to }

  // The night's first guest is still there, and anyone who is now ahead of them has come to `to`.
  if before.guests.find_where(it => it.room_on(night) == room) is some(was_first) {
    prove before.starting_bill(room, night) == before.bill_of(before.guests[was_first])
    if before.starting_bill(room, night) == to {
      prove after.guests[was_first].room_on(night) == room
      if after.guests.find_where(it => it.room_on(night) == room) is some(first) {
        prove first <= was_first
        prove after.starting_bill(room, night) == after.bill_of(after.guests[first])
        prove after.bill_of(after.guests[first]) == to
      }
    }
  }
}

pub proof fn moves_dont_alter_lines(before: Party, one: Party, other: Party) {
  require identical(one.guests, other.guests) and identical(one.bills, other.bills)
  require is_one_edit(before, one) and carries(before, one, other.moved)
  claim is_one_edit(before, other) and carries(before, other, other.moved)

  prove every from: BillId {
    every to: BillId {
      payers_change_only(before, one, from, to) == payers_change_only(before, other, from, to)
    }
  }

  prove every charge: ChargeId { is_carried(before, other, charge, other.moved.get(charge)) } by {
    prove is_carried(before, one, charge, other.moved.get(charge))
    if charge is :room(room, start) and has_line(one, room, start) {
      moves_dont_alter_a_line(before, one, other, room, start, other.moved.get(charge))
    }
  }
}

proof fn moves_dont_alter_a_line(
  before: Party,
  one: Party,
  other: Party,
  room: RoomId,
  start: BillId,
  move: BillId?,
) {
  require identical(one.guests, other.guests) and identical(one.bills, other.bills)
  require is_line_carried(before, one, room, start, move)
  claim is_line_carried(before, other, room, start, move)

  prove every night: Date {
    one.starting_bill(room, night) == other.starting_bill(room, night)
  }

  prove every payer: BillId {
    inherits_move(before, one, room, start, payer)
      == inherits_move(before, other, room, start, payer)
  }

  prove every from: BillId {
    every was in before.guests {
      changes_payer(before, one, room, from, start, was)
        == changes_payer(before, other, room, from, start, was)
    }
  }

  prove every bill: BillId { has_line(one, room, bill) == has_line(other, room, bill) }
  prove every from: BillId {
    a_guest_changes_payer(before, one, room, from, start)
      == a_guest_changes_payer(before, other, room, from, start)
  }

  prove every from: BillId {
    replaces_moved_line(before, one, room, from, start)
      == replaces_moved_line(before, other, room, from, start)
  }
}
