// Says when a room's line is still the same line after an edit, and proves that it then stays on
// the bill that it was moved to.
import time { Date }
import ./guest { Guest }
import ./ids { BillId, ChargeId, RoomId }
import ./party { Party }

pub spec fn has_line(party: Party, room: RoomId, bill: BillId) -> Bool {
  any night: Date { party.starting_bill(room, night) == bill }
}

// Someone who slept in the room has gone from one bill to the other.
pub spec fn has_mover(before: Party, after: Party, room: RoomId, from: BillId, to: BillId) -> Bool {
  any was in before.guests { is_mover(before, after, room, from, to, was) }
}

pub spec fn is_mover(
  before: Party,
  after: Party,
  room: RoomId,
  from: BillId,
  to: BillId,
  was: Guest,
) -> Bool {
  before.bill_of(was) == from
    and after.guests.any(now => now.id == was.id and after.bill_of(now) == to)
    and any night: Date { was.room_on(night) == room }
}

// Nights may be added or dropped. Of the others, none leaves the line, and none comes to it from
// another.
spec fn neither_divides_nor_joins(
  before: Party,
  after: Party,
  room: RoomId,
  from: BillId,
  to: BillId,
) -> Bool {
  every night: Date {
    before.starting_bill(room, night) is none
      or after.starting_bill(room, night) is none
      or (before.starting_bill(room, night) == from) == (after.starting_bill(room, night) == to)
  }
}

// The room's line that started on `from` now starts on `to`.
pub spec fn is_same_line(
  before: Party,
  after: Party,
  room: RoomId,
  from: BillId,
  to: BillId,
) -> Bool {
  has_line(before, room, from)
    and has_line(after, room, to)
    and (from == to
      or (has_mover(before, after, room, from, to)
        and neither_divides_nor_joins(before, after, room, from, to)))
}

pub spec fn lines_stay_put(before: Party, after: Party) -> Bool {
  every room: RoomId {
    every from: BillId {
      every to: BillId {
        if is_same_line(before, after, room, from, to) and before.moved.has(:room(room, from)) {
          after.moved.get(:room(room, to)) == before.moved.get(:room(room, from))
        }
      }
    }
  }
}

// Each guest is as they were, on the same bill, or else has gone from one of these to the other.
pub spec fn only_goes(before: Party, after: Party, from: BillId, to: BillId) -> Bool {
  before.guests.size == after.guests.size and every at, was in before.guests {
    (was == after.guests[at] and before.bill_of(was) == after.bill_of(was))
      or (was.id == after.guests[at].id
        and before.bill_of(was) == from
        and after.bill_of(after.guests[at]) == to)
  }
}

// The line that started on `from` has gone, and one that wasn't there has taken its place.
pub spec fn is_replaced(
  before: Party,
  after: Party,
  room: RoomId,
  from: BillId,
  to: BillId,
) -> Bool {
  has_mover(before, after, room, from, to)
    and has_line(before, room, from)
    and has_line(after, room, to)
    and not has_line(before, room, to)
    and not has_line(after, room, from)
}

// Just the moves of the lines that were replaced are carried over.
pub spec fn carries(
  before: Party,
  after: Party,
  from: BillId,
  to: BillId,
  moved: Map<ChargeId, BillId>,
) -> Bool {
  every charge: ChargeId {
    moved.get(charge) == carried(before, after, from, to, charge)
  }
}

pub spec fn carried(
  before: Party,
  after: Party,
  from: BillId,
  to: BillId,
  charge: ChargeId,
) -> BillId? {
  if charge is :room(room, bill)
      and before.moved.has(:room(room, from))
      and is_replaced(before, after, room, from, to) {
    if bill == from { return none }
    if bill == to { return before.moved.get(:room(room, from)) }
  }

  before.moved.get(charge)
}

pub proof fn carried_lines_stay_put(before: Party, after: Party, from: BillId, to: BillId) {
  require only_goes(before, after, from, to) and carries(before, after, from, to, after.moved)
  claim lines_stay_put(before, after)

  prove every room: RoomId {
    every one: BillId {
      every other: BillId {
        if one != other and is_same_line(before, after, room, one, other) {
          one == from and other == to and is_replaced(before, after, room, from, to)
        }
      }
    }
  } by {
    if one != other and is_same_line(before, after, room, one, other) {
      same_line_is_replaced(before, after, room, from, to)
    }
  }
}

proof fn same_line_is_replaced(
  before: Party,
  after: Party,
  room: RoomId,
  from: BillId,
  to: BillId,
) {
  require only_goes(before, after, from, to)
  require from != to and is_same_line(before, after, room, from, to)
  claim is_replaced(before, after, room, from, to)

  prove every night: Date { before.starting_bill(room, night) != to } by {
    night_stays(before, after, room, from, to, night)
  }

  prove every night: Date { after.starting_bill(room, night) != from } by {
    night_stays(after, before, room, to, from, night)
  }
}

// A bill that guests only come to loses none of its nights.
proof fn night_stays(
  before: Party,
  after: Party,
  room: RoomId,
  from: BillId,
  to: BillId,
  night: Date,
) {
  require from != to and only_goes(before, after, from, to)
  claim if before.starting_bill(room, night) == to { after.starting_bill(room, night) == to }

  // The night's first guest is still there, and anyone who is now ahead of them has come to `to`.
  if before.guests.find_where(it => it.room_on(night) == room) is some(was_first) {
    prove before.starting_bill(room, night) == before.bill_of(before.guests[was_first])
    if before.starting_bill(room, night) == to {
      prove after.guests[was_first].room_on(night) == room
      if after.guests.find_where(it => it.room_on(night) == room) is some(first) {
        prove first <= was_first
        prove after.starting_bill(room, night) == after.bill_of(after.guests[first])
        prove after.bill_of(after.guests[first]) == to
      }
    }
  }
}

pub proof fn moves_dont_alter_lines(
  before: Party,
  one: Party,
  other: Party,
  from: BillId,
  to: BillId,
) {
  require identical(one.guests, other.guests) and identical(one.bills, other.bills)
  claim every room: RoomId {
    is_replaced(before, one, room, from, to) == is_replaced(before, other, room, from, to)
  }

  prove every room: RoomId {
    every night: Date {
      one.starting_bill(room, night) == other.starting_bill(room, night)
    }
  }

  prove every room: RoomId {
    every was in before.guests {
      is_mover(before, one, room, from, to, was) == is_mover(before, other, room, from, to, was)
    }
  }
}
