// A room's line is known by the bill on which its nights start, and an edit to a party's guests or
// bills can change that. This works out which lines then count as moved, and where to. It has to
// keep the rules in moves_rules.stet, and a function that works out one of their terms has that
// term's name.
import time { Date }
import ./charges { nights_starting_on }
import ./ids { BillId, ChargeId, RoomId }
import ./moves_account { carries, inherits_move, is_carried, is_line_carried, replaces_moved_line }
import ./moves_proofs { unmoved_rooms_stay_so }
import ./moves_rules { changes_payer, has_line, is_moved_to, nobody_leaves_their_bill, sleeps_in }
import ./party { Party }

// `after` is the edited party, whose own record of moves isn't looked at.
pub fn moves_after(before: Party, after: Party) -> Map<ChargeId, BillId> {
  claim carries(before, after, result)

  charges = before.moved.keys() + lines_of_moved_rooms(before, after)
  var moved = Map<ChargeId, BillId>()
  for at, charge in charges {
    invariant every done in charges[..at] { is_carried(before, after, done, moved.get(done)) }
    invariant every other: ChargeId { charges[..at].has(other) or not moved.has(other) }

    if move_after(before, after, charge) is some(payer) { moved[charge] = payer }
  }

  prove every other: ChargeId { charges.has(other) or is_carried(before, after, other, none) } by {
    if not charges.has(other) and other is :room(room, start) and has_line(after, room, start) {
      unmoved_rooms_stay_so(before, after, room, start)
    }
  }

  moved
}

fn lines_of_moved_rooms(before: Party, after: Party) -> List<ChargeId> {
  claim every room: RoomId {
    every from: BillId {
      if before.moved.has(:room(room, from)) { has_all_lines(result, after, room) }
    }
  }

  rooms = Set.of(before.moved.keys().filter_map(charge => charge.for_room())).keys()
  prove every room: RoomId {
    every from: BillId {
      if before.moved.has(:room(room, from)) {
        before.moved.keys().has(:room(room, from)) and rooms.has(room)
      }
    }
  }

  var lines = List<ChargeId>()
  for at, room in rooms {
    invariant every done in rooms[..at] { has_all_lines(lines, after, done) }

    lines.append(lines_of(after, room))
  }

  lines
}

fn lines_of(party: Party, room: RoomId) -> List<ChargeId> {
  claim has_all_lines(result, party, room)

  party.starting_bills(room).map(start => ChargeId.room(room, start))
}

spec fn has_all_lines(charges: [ChargeId], party: Party, room: RoomId) -> Bool {
  every start: BillId {
    if has_line(party, room, start) { charges.has(:room(room, start)) }
  }
}

fn move_after(before: Party, after: Party, charge: ChargeId) -> BillId? {
  claim is_carried(before, after, charge, result)

  // Any other charge is known by its guest or its extra, which no edit changes.
  :room(room, start) = charge else return before.moved.get(charge)
  if after.starting_bills(room).has(start) { return move_of_line(before, after, room, start) }

  // The line has gone. Its move is kept, so that a guest who's put back in the room finds it,
  // unless another line has taken that move or there's nobody to put back.
  if is_passed_on(before, after, room, start) or is_deserted(before, after, start) { return none }
  before.moved.get(charge)
}

// The line is there after the edit. The more that a case knows of what the owner chose for these
// very nights, the earlier it comes.
fn move_of_line(before: Party, after: Party, room: RoomId, start: BillId) -> BillId? {
  claim if has_line(after, room, start) { is_line_carried(before, after, room, start, result) }

  // Nights that pass to another guest stay where they were put (`nights_stay_put`). That outranks
  // the line's own move, which may have been for other nights.
  if inherited_move(before, after, room, start) is some(payer) { return payer }

  // A line that was already there stays as it was (`lines_stay_put`), and nights that join it go
  // where it is.
  own = before.moved.get(:room(room, start))
  if before.starting_bills(room).has(start) { return own }

  // A moved line that comes with its guest from another bill stays put too. That guest is also a
  // newcomer here, so this has to come before the last case.
  if replaced_moved_line(before, after, room, start) is some(from) {
    return before.moved.get(:room(room, from))
  }

  // All that's left is the move of a line that this bill once had. That's for the bill's own guests
  // (`lines_come_back`), and not for a newcomer (`invents_no_move`).
  if has_newcomer(before, after, room, start) { none } else { own }
}

// If a line has taken nights from another guest, and all its nights had been moved to one bill,
// this returns that bill.
fn inherited_move(before: Party, after: Party, room: RoomId, start: BillId) -> BillId? {
  claim if result is some(payer) { inherits_move(before, after, room, start, payer) }
  claim if result is none {
    every payer: BillId { not inherits_move(before, after, room, start, payer) }
  }

  nights = nights_starting_on(after, room, start)
  taken = try nights.first_where(night => not has_same_guest(before, after, room, night))
  payer = try moved_to(before, room, taken)
  if nights.any(night => moved_to(before, room, night) != payer) { return none }
  prove every night in nights { is_moved_to(before, room, night, payer) }
  prove after.starting_bill(room, taken) == start
    and not moves_rules.has_same_guest(before, after, room, taken)
  payer
}

fn has_same_guest(before: Party, after: Party, room: RoomId, night: Date) -> Bool {
  claim result == moves_rules.has_same_guest(before, after, room, night)

  was = before.guests.first_where(it => it.room_on(night) == room)?.id
  now = after.guests.first_where(it => it.room_on(night) == room)?.id
  was == now
}

fn moved_to(party: Party, room: RoomId, night: Date) -> BillId? {
  claim if result is some(payer) { is_moved_to(party, room, night, payer) }
  claim every payer: BillId {
    if is_moved_to(party, room, night, payer) { result == payer }
  }

  start = try party.starting_bill(room, night)
  party.bill(try party.moved.get(:room(room, start)))?.id
}

// Finds a moved line whose place this one has taken.
fn replaced_moved_line(before: Party, after: Party, room: RoomId, to: BillId) -> BillId? {
  claim if result is some(from) { replaces_moved_line(before, after, room, from, to) }
  claim if result is none {
    every from: BillId { not replaces_moved_line(before, after, room, from, to) }
  }

  before.starting_bills(room).first_where(
    from => before.moved.has(:room(room, from)) and is_replaced(before, after, room, from, to)
  )
}

// If a line's guests get another bill, it's still the same line. That isn't so if it divides, or
// joins another.
fn is_replaced(before: Party, after: Party, room: RoomId, from: BillId, to: BillId) -> Bool {
  claim result == moves_rules.is_replaced(before, after, room, from, to)

  (had, has) = (before.starting_bills(room), after.starting_bills(room))
  if had.has(to) or has.has(from) or not had.has(from) or not has.has(to) { return false }
  for at, was in before.guests {
    invariant every done in before.guests[..at] {
      not changes_payer(before, after, room, from, to, done)
    }

    now = after.guest(was.id) else continue
    if before.bill_of(was) != from or after.bill_of(now) != to { continue }
    if was.nights_in(room).first() is some(night) {
      prove was.nights_in(room).has(night)
      return true
    }
  }

  false
}

// Someone in the room is new to the bill.
fn has_newcomer(before: Party, after: Party, room: RoomId, bill: BillId) -> Bool {
  claim result == moves_rules.has_newcomer(before, after, room, bill)

  after.guests.any(
    now => after.bill_of(now) == bill
      and before.guests.all(was => was.id != now.id or before.bill_of(was) != bill)
      and not now.nights_in(room).is_empty()
  )
}

// The line has just gone, and another has its move. That one has replaced it, or has the nights on
// which its guest is still in the room. A move kept here too would catch any nights that they add.
fn is_passed_on(before: Party, after: Party, room: RoomId, start: BillId) -> Bool {
  claim if result {
    sleeps_in(after, room, start) or not nobody_leaves_their_bill(before, after)
  }

  night = nights_starting_on(before, room, start).first() else return false
  if after.starting_bills(room).any(to => is_replaced(before, after, room, start, to)) {
    return true
  }

  heir = after.starting_bill(room, night) else return false
  after.guests.any(it => it.room_on(night) == room and after.bill_of(it) == start)
    and move_of_line(before, after, room, heir) == before.moved.get(:room(room, start))
}

// The bill's last guest has been removed, so there's nobody to put back in a room.
fn is_deserted(before: Party, after: Party, bill: BillId) -> Bool {
  claim if result { not nobody_leaves_their_bill(before, after) }

  before.guests.any(was => before.bill_of(was) == bill and after.guest(was.id) is none)
    and after.guests.all(now => after.bill_of(now) != bill)
}
