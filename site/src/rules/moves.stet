// A room's line is known by the bill on which its nights start, and an edit to a party's guests or
// bills can change that. This works out which lines then count as moved, and where to.
import time { Date }
import ./charges { guests_in, nights_starting_on }
import ./ids { BillId, ChargeId, GuestId, RoomId }
import ./moves_proofs { is_mover, is_replaced }
import ./party { Party }

// `after` is the edited party, whose own record of moves isn't looked at.
pub fn moves_after(before: Party, after: Party) -> Map<ChargeId, BillId> {
  var moved = Map<ChargeId, BillId>()
  for charge in before.moved.keys() + lines_of_moved_rooms(before, after) {
    if move_after(before, after, charge) is some(payer) { moved[charge] = payer }
  }

  moved
}

fn lines_of_moved_rooms(before: Party, after: Party) -> List<ChargeId> {
  rooms = Set.of(before.moved.keys().filter_map(charge => charge.for_room())).keys()
  rooms.flat_map(room => after.starting_bills(room).map(start => ChargeId.room(room, start)))
}

// The move of a line that has gone is kept, so that a guest who's put back in the room finds it.
fn move_after(before: Party, after: Party, charge: ChargeId) -> BillId? {
  if charge is :room(room, start) {
    if after.starting_bills(room).has(start) { return move_of_line(before, after, room, start) }
    if is_passed_on(before, after, room, start) or is_deserted(before, after, start) { return none }
  }

  before.moved.get(charge)
}

fn move_of_line(before: Party, after: Party, room: RoomId, start: BillId) -> BillId? {
  if payer_of_nights(before, after, room, start) is some(payer) { return payer }
  if not before.starting_bills(room).has(start) {
    replaced =
      before.starting_bills(room).first_where(from => takes_over(before, after, room, from, start))
    if replaced is some(from) and before.moved.get(:room(room, from)) is some(payer) {
      return payer
    }

    if gains_a_guest(before, after, room, start) { return none }
  }

  before.moved.get(:room(room, start))
}

// If a line has taken nights from another guest, and all its nights had been moved to one bill,
// this returns that bill.
fn payer_of_nights(before: Party, after: Party, room: RoomId, start: BillId) -> BillId? {
  nights = nights_starting_on(after, room, start)
  taken =
    try nights.first_where(it => first_guest(before, room, it) != first_guest(after, room, it))
  payer = try moved_to(before, room, taken)
  if nights.all(night => moved_to(before, room, night) == payer) { payer } else { none }
}

fn first_guest(party: Party, room: RoomId, night: Date) -> GuestId? {
  party.guests.first_where(it => it.room_on(night) == room)?.id
}

fn moved_to(party: Party, room: RoomId, night: Date) -> BillId? {
  start = try party.starting_bill(room, night)
  party.bill(try party.moved.get(:room(room, start)))?.id
}

// If a line's guests get another bill, it's still the same line. That isn't so if it divides, or
// joins another.
fn takes_over(before: Party, after: Party, room: RoomId, from: BillId, to: BillId) -> Bool {
  claim result == is_replaced(before, after, room, from, to)

  (had, has) = (before.starting_bills(room), after.starting_bills(room))
  if had.has(to) or has.has(from) or not had.has(from) or not has.has(to) { return false }
  for at, was in before.guests {
    invariant every done in before.guests[..at] {
      not is_mover(before, after, room, from, to, done)
    }

    now = after.guest(was.id) else continue
    if before.bill_of(was) != from or after.bill_of(now) != to { continue }
    if was.nights_in(room).first() is some(night) {
      prove was.nights_in(room).has(night)
      return true
    }
  }

  false
}

// The line has just gone, and another has its move. That one has replaced it, or has the nights on
// which its guest is still in the room. A move that was kept here too would catch any that they
// add.
fn is_passed_on(before: Party, after: Party, room: RoomId, start: BillId) -> Bool {
  night = nights_starting_on(before, room, start).first() else return false
  if after.starting_bills(room).any(to => takes_over(before, after, room, start, to)) {
    return true
  }

  heir = after.starting_bill(room, night) else return false
  after.guests.any(it => it.room_on(night) == room and after.bill_of(it) == start)
    and move_of_line(before, after, room, heir) == before.moved.get(:room(room, start))
}

// Someone in the room is new to the bill, so a line that it once had wasn't theirs.
fn gains_a_guest(before: Party, after: Party, room: RoomId, bill: BillId) -> Bool {
  guests_in(after, room).any(
    now => after.bill_of(now) == bill
      and before.guests.all(was => was.id != now.id or before.bill_of(was) != bill)
  )
}

// The bill's last guest has been removed, so there's nobody to put back in a room.
fn is_deserted(before: Party, after: Party, bill: BillId) -> Bool {
  before.guests.any(was => before.bill_of(was) == bill and after.guest(was.id) is none)
    and after.guests.all(now => after.bill_of(now) != bill)
}
