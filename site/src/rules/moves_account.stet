// An account of what the code in moves.stet returns, which that code claims. It's only a step on
// the way to the rules in moves_rules.stet, so it may change with the code, so long as those still
// hold.
import time { Date }
import ./ids { BillId, ChargeId, RoomId }
import ./moves_rules {
  has_line, has_newcomer, has_other_nights, has_same_guest, is_replaced, nobody_leaves_their_bill,
  sleeps_in,
}
import ./party { Party }

// `moves_after` returns such a `moved`.
pub spec fn carries(before: Party, after: Party, moved: Map<ChargeId, BillId>) -> Bool {
  every charge: ChargeId { is_carried(before, after, charge, moved.get(charge)) }
}

// `move_after` returns such a `move`.
pub spec fn is_carried(before: Party, after: Party, charge: ChargeId, move: BillId?) -> Bool {
  :room(room, start) = charge else return move == before.moved.get(charge)
  if has_line(after, room, start) { return is_line_carried(before, after, room, start, move) }
  move == before.moved.get(charge)
    or sleeps_in(after, room, start)
    or not nobody_leaves_their_bill(before, after)
}

// `move_of_line` returns such a `move`, and says why the cases come in this order.
pub spec fn is_line_carried(
  before: Party,
  after: Party,
  room: RoomId,
  start: BillId,
  move: BillId?,
) -> Bool {
  if any payer: BillId { inherits_move(before, after, room, start, payer) } {
    move is some(payer) and inherits_move(before, after, room, start, payer)
  } else if any from: BillId { replaces_moved_line(before, after, room, from, start) } {
    any from: BillId {
      replaces_moved_line(before, after, room, from, start)
        and move == before.moved.get(:room(room, from))
    }
  } else if has_line(before, room, start) or not has_newcomer(before, after, room, start) {
    move == before.moved.get(:room(room, start))
  } else {
    move is none
  }
}

// All the line's nights had been moved to `payer`, and one of them has another first guest.
pub spec fn inherits_move(
  before: Party,
  after: Party,
  room: RoomId,
  start: BillId,
  payer: BillId,
) -> Bool {
  not has_other_nights(before, after, room, start, payer) and any night: Date {
    after.starting_bill(room, night) == start and not has_same_guest(before, after, room, night)
  }
}

pub spec fn replaces_moved_line(
  before: Party,
  after: Party,
  room: RoomId,
  from: BillId,
  to: BillId,
) -> Bool {
  before.moved.has(:room(room, from)) and is_replaced(before, after, room, from, to)
}
