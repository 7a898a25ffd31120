// Proves the rules in moves_rules.stet from the account of the code in moves_account.stet. The main
// lemma is `carried_moves_hold`.
import time { Date }
import ./guest { Guest }
import ./ids { BillId, ChargeId, RoomId }
import ./moves_account { carries, inherits_move, is_carried, is_line_carried, replaces_moved_line }
import ./moves_rules {
  a_guest_changes_payer, changes_payer, has_line, invents_no_move, is_replaced, is_same_line,
  keeps_moves, lines_come_back, lines_stay_put, neither_divides_nor_joins, nights_stay_put,
  nobody_changes_payer,
}
import ./party { Party }

// Each guest is as they were, on the same bill, or else has gone from one of these to the other.
pub spec fn payers_change_only(before: Party, after: Party, from: BillId, to: BillId) -> Bool {
  before.guests.size == after.guests.size and every at, was in before.guests {
    (was == after.guests[at] and before.bill_of(was) == after.bill_of(was))
      or (was.id == after.guests[at].id
        and before.bill_of(was) == from
        and after.bill_of(after.guests[at]) == to)
  }
}

// If any guests have changed bills, they've all gone from one to one other.
pub spec fn is_one_edit(before: Party, after: Party) -> Bool {
  nobody_changes_payer(before, after) or any from: BillId {
    any to: BillId { payers_change_only(before, after, from, to) }
  }
}

pub proof fn putting_a_guest_is_one_edit(before: Party, after: Party, guest: Guest) {
  require identical(before.bills, after.bills)
  require if before.guests.find_where(it => it.id == guest.id) is some(at) {
    after.guests.size == before.guests.size and every place, now in after.guests {
      now == if place == at { guest } else { before.guests[place] }
    }
  } else {
    after.guests == before.guests + [guest]
  }

  claim is_one_edit(before, after)

  if before.guests.find_where(it => it.id == guest.id) is some(at) {
    prove payers_change_only(before, after, before.bill_of(before.guests[at]), after.bill_of(guest))
  } else {
    prove nobody_changes_payer(before, after)
  }
}

// This is why `moves_after` can skip a room that has no moved line.
pub proof fn unmoved_rooms_stay_so(before: Party, after: Party, room: RoomId, start: BillId) {
  require every from: BillId { not before.moved.has(:room(room, from)) }
  claim is_line_carried(before, after, room, start, none)
}

pub proof fn carried_moves_hold(before: Party, after: Party) {
  require is_one_edit(before, after) and carries(before, after, after.moved)
  claim keeps_moves(before, after)
  claim invents_no_move(before, after)
  claim nights_stay_put(before, after)
  claim lines_come_back(before, after)
  claim lines_stay_put(before, after)

  prove if nobody_changes_payer(before, after) { lines_stay_put(before, after) }
  prove every from: BillId {
    every to: BillId {
      if payers_change_only(before, after, from, to) { lines_stay_put(before, after) }
    }
  } by {
    if payers_change_only(before, after, from, to) {
      carried_lines_stay_put(before, after, from, to)
    }
  }
}

proof fn carried_lines_stay_put(before: Party, after: Party, from: BillId, to: BillId) {
  require payers_change_only(before, after, from, to) and carries(before, after, after.moved)
  claim lines_stay_put(before, after)

  prove every room: RoomId {
    every one: BillId {
      every other: BillId {
        if one != other
            and is_same_line(before, after, room, one, other)
            and before.moved.has(:room(room, one)) {
          after.moved.get(:room(room, other)) == before.moved.get(:room(room, one))
        }
      }
    }
  } by {
    if one != other
        and is_same_line(before, after, room, one, other)
        and before.moved.has(:room(room, one)) {
      prove one == from and other == to
      same_line_is_replaced(before, after, room, from, to)
      same_line_has_its_move(before, after, room, from, to, after.moved.get(:room(room, to)))
    }
  }
}

proof fn same_line_has_its_move(
  before: Party,
  after: Party,
  room: RoomId,
  from: BillId,
  to: BillId,
  move: BillId?,
) {
  require payers_change_only(before, after, from, to)
    and neither_divides_nor_joins(before, after, room, from, to)
  require replaces_moved_line(before, after, room, from, to)
  require is_line_carried(before, after, room, to, move)
  claim move == before.moved.get(:room(room, from))

  prove every other: BillId {
    if replaces_moved_line(before, after, room, other, to) { other == from }
  }

  prove every payer: BillId {
    if inherits_move(before, after, room, to, payer) {
      before.moved.get(:room(room, from)) == payer
    }
  }
}

proof fn same_line_is_replaced(
  before: Party,
  after: Party,
  room: RoomId,
  from: BillId,
  to: BillId,
) {
  require payers_change_only(before, after, from, to)
  require from != to and is_same_line(before, after, room, from, to)
  claim is_replaced(before, after, room, from, to)

  prove every night: Date { before.starting_bill(room, night) != to } by {
    night_stays(before, after, room, from, to, night)
  }

  prove every night: Date { after.starting_bill(room, night) != from } by {
    night_stays(after, before, room, to, from, night)
  }
}

// A bill that guests only come to loses none of its nights.
proof fn night_stays(
  before: Party,
  after: Party,
  room: RoomId,
  from: BillId,
  to: BillId,
  night: Date,
) {
  require from != to and payers_change_only(before, after, from, to)
  claim if before.starting_bill(room, night) == to { after.starting_bill(room, night) == to }

  // The night's first guest is still there, and anyone who is now ahead of them has come to `to`.
  if before.guests.find_where(it => it.room_on(night) == room) is some(was_first) {
    prove before.starting_bill(room, night) == before.bill_of(before.guests[was_first])
    if before.starting_bill(room, night) == to {
      prove after.guests[was_first].room_on(night) == room
      if after.guests.find_where(it => it.room_on(night) == room) is some(first) {
        prove first <= was_first
        prove after.starting_bill(room, night) == after.bill_of(after.guests[first])
        prove after.bill_of(after.guests[first]) == to
      }
    }
  }
}

// `moves_after` is given the edited party before its new moves are stored in it. Storing them
// changes no line, so the account is as true of the party afterward.
pub proof fn moves_dont_alter_lines(before: Party, one: Party, other: Party) {
  require identical(one.guests, other.guests) and identical(one.bills, other.bills)
  require is_one_edit(before, one) and carries(before, one, other.moved)
  claim is_one_edit(before, other) and carries(before, other, other.moved)

  prove every from: BillId {
    every to: BillId {
      payers_change_only(before, one, from, to) == payers_change_only(before, other, from, to)
    }
  }

  prove every charge: ChargeId { is_carried(before, other, charge, other.moved.get(charge)) } by {
    prove is_carried(before, one, charge, other.moved.get(charge))
    if charge is :room(room, start) and has_line(one, room, start) {
      moves_dont_alter_a_line(before, one, other, room, start, other.moved.get(charge))
    }
  }
}

proof fn moves_dont_alter_a_line(
  before: Party,
  one: Party,
  other: Party,
  room: RoomId,
  start: BillId,
  move: BillId?,
) {
  require identical(one.guests, other.guests) and identical(one.bills, other.bills)
  require is_line_carried(before, one, room, start, move)
  claim is_line_carried(before, other, room, start, move)

  prove every night: Date {
    one.starting_bill(room, night) == other.starting_bill(room, night)
  }

  prove every payer: BillId {
    inherits_move(before, one, room, start, payer)
      == inherits_move(before, other, room, start, payer)
  }

  prove every from: BillId {
    every was in before.guests {
      changes_payer(before, one, room, from, start, was)
        == changes_payer(before, other, room, from, start, was)
    }
  }

  prove every bill: BillId { has_line(one, room, bill) == has_line(other, room, bill) }
  prove every from: BillId {
    a_guest_changes_payer(before, one, room, from, start)
      == a_guest_changes_payer(before, other, room, from, start)
  }

  prove every from: BillId {
    replaces_moved_line(before, one, room, from, start)
      == replaces_moved_line(before, other, room, from, start)
  }
}
