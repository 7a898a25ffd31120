// A party is the people who booked together, with their rooms, their extras and their bills.
import json { Json }
import time { Date }
import ./charges { nights_in }
import ./guest { Guest, Name }
import ./ids { BillId, ChargeId, ExtraId, GuestId, PartyId, RoomId, are_distinct }
import ./letting { Letting, PriceChange, is_refused, is_repriced }
import ./money { Euros, Price }
import ./moves { moves_after }
import ./moves_proofs {
  carried_moves_hold, is_one_edit, moves_dont_alter_lines, payers_change_only,
  putting_a_guest_is_one_edit,
}
import ./moves_rules {
  invents_no_move, keeps_moves, lines_come_back, lines_stay_put, nights_stay_put,
}
import ./new_nights {
  are_taken_as_listed, keeps_prices, with_nights_of, with_nights_of_all, with_rooms,
}
import ./prices { PriceList }

part old_party, shifts

pub type Quantity = Int where 1 <= it <= 9_999, "Enter a quantity from 1 to 9,999."
pub type Payment = Euros where 0 <= it <= 1_000_000_000_000, "Enter an amount of 0 or more."

pub data Extra is Json {
  key id: ExtraId,
  name: Name,
  quantity: Quantity,
  price: Price,
  // This is none if it's for the whole party.
  guest: GuestId?,
}

pub data Bill is Json { key id: BillId, payer: Name, address: Text = "", paid: Payment = 0 }

pub type Party {
  pub readonly id: PartyId,
  pub readonly name: Name,
  pub readonly guests: List<Guest> = [],
  pub readonly lettings: List<Letting> = [],
  pub readonly extras: List<Extra> = [],
  pub readonly bills: List<Bill>,
  // Where the owner has put charges by hand, and in what order.
  pub readonly moved: Map<ChargeId, BillId> = Map(),
  pub order: List<ChargeId> = [],
}
  // There's always a bill for a charge to go on.
  claim @bills.size > 0
  claim are_distinct(@bills.map(it => Int(it.id)))
  claim are_distinct(@guests.map(it => Int(it.id)))
  claim are_distinct(@extras.map(it => Int(it.id)))
  claim are_distinct(@lettings.map(it => Int(it.room)))
  // Nobody sleeps in a room on a night that has no price.
  // allow(slow-guard): A party has only a few rooms.
  claim every guest in @guests { are_let(@lettings, guest.rooms()) }
  // allow(slow-guard): A party has only a few rooms.
  claim every guest in @guests { are_priced(@lettings, guest) }
  claim every method except [change_price] { keeps_prices(old @lettings, @lettings) }

pub Party is Json {
  version = 2

  fn upgrade(take old: PartyV1) -> Party { from_version_1(old) }
}

pub type Refusal = no_such_room | no_such_night | last_bill | has_payment | outside_calendar

pub fn are_let(lettings: [Letting], rooms: [RoomId]) -> Bool {
  rooms.all(room => lettings.any(it => it.room == room))
}

pub fn are_priced(lettings: [Letting], guest: Guest) -> Bool {
  claim result == has_prices(lettings, guest)

  guest.stay.nights().all(night => {
    room = guest.room_on(night)
    lettings.any(it => it.room == room and it.has_price_on(night))
  })
}

pub spec fn has_prices(lettings: [Letting], guest: Guest) -> Bool {
  every night: Date {
    guest.room_on(night) is none
      or lettings.any(it => it.room == guest.room_on(night) and it.has_price_on(night))
  }
}

pub fn Party.new(id: PartyId, name: Name, first_bill: Bill) -> Party {
  Party { id, name, bills: [first_bill] }
}

pub fn Party.guest(self, id: GuestId) -> Guest? { @guests.first_where(it => it.id == id) }
pub fn Party.extra(self, id: ExtraId) -> Extra? { @extras.first_where(it => it.id == id) }
pub fn Party.bill(self, id: BillId) -> Bill? { @bills.first_where(it => it.id == id) }

pub fn Party.letting(self, room: RoomId) -> read Letting? {
  @lettings.first_where(it => it.room == room)
}

pub fn Party.has_payment(self) -> Bool { @bills.any(it => it.paid > 0) }

pub fn Party.arrival(self) -> Date? {
  claim every guest in @guests { result is some(first) and first <= guest.stay.arrival }
  claim result is none or @guests.any(it => it.stay.arrival == result)

  @guests.map(it => it.stay.arrival).min()
}

pub fn Party.departure(self) -> Date? {
  claim every guest in @guests { result is some(last) and guest.stay.departure <= last }
  claim result is none or @guests.any(it => it.stay.departure == result)

  @guests.map(it => it.stay.departure).max()
}

// Lists the nights on which any of the party is staying, in order.
pub fn Party.nights(self) -> List<Date> {
  claim every night: Date {
    result.has(night) == @guests.any(it => it.stay.has_night(night))
  }

  claim result.all_distinct(night => night)

  dates = @guests.flat_map(it => it.stay.nights())
  prove every guest in @guests {
    every night: Date {
      if guest.stay.has_night(night) { guest.stay.nights().has(night) and dates.has(night) }
    }
  }

  Set.of(dates).keys().sorted()
}

// A guest whose bill has been removed is on the first.
pub fn Party.bill_of(self, guest: Guest) -> BillId {
  claim @bills.any(it => it.id == result)
  claim result == (if @bills.any(it => it.id == guest.bill) { guest.bill } else { @bills[0].id })

  @bill(guest.bill)?.id else @bills[0].id
}

// A night of a room that isn't split starts on the bill of the first-listed guest who sleeps there.
pub fn Party.starting_bill(self, room: RoomId, night: Date) -> BillId? {
  claim (result is none) == @guests.all(it => it.room_on(night) != room)
  claim every at, guest in @guests {
    if guest.room_on(night) == room and @guests[..at].all(it => it.room_on(night) != room) {
      result == @bill_of(guest)
    }
  }

  @bill_of(try @guests.first_where(it => it.room_on(night) == room))
}

// Lists the bills on which any night of the room starts.
pub fn Party.starting_bills(self, room: RoomId) -> List<BillId> {
  claim every bill: BillId {
    result.has(bill) == any night: Date { @starting_bill(room, night) == bill }
  }

  claim result.all_distinct(bill => bill)

  Set.of(@nights().filter_map(night => @starting_bill(room, night))).keys()
}

pub fn Party.rename(edit self, name: Name) { @name = name }

// Adds a guest, or replaces the one with the same id. `list` prices any night on which the party
// has never had that room.
pub fn Party.put_guest(edit self, guest: Guest, list: PriceList) {
  claim if fails { identical(self, old self) } else { @guests.has(guest) }
  claim if guest.rooms().all(room => list.rooms.any(it => it.id == room)) { succeeds }
  claim identical(self, Party { ..old self, guests: @guests, lettings: @lettings, moved: @moved })
  claim keeps_moves(old self, self)
  claim invents_no_move(old self, self)
  claim lines_stay_put(old self, self)
  claim lines_come_back(old self, self)
  claim nights_stay_put(old self, self)
  claim every other in @guests { other == guest or (old @guests).has(other) }
  claim every other in old @guests { other.id == guest.id or @guests.has(other) }

  // The party keeps its terms for the nights that it had. The guest's others, and no more, are
  // taken at the list's prices.
  claim keeps_prices(old @lettings, @lettings)
  claim if succeeds { are_taken_as_listed(old @lettings, @lettings, [guest], list) }

  before = copy self
  lettings = with_nights_of(guest, with_rooms(@lettings, guest.rooms(), list), list)
  prove keeps_prices(@lettings, lettings)
  prove are_distinct(lettings.map(it => Int(it.room)))
  prove every other in @guests { has_prices(lettings, other) }
  prove has_prices(lettings, guest)
  prove are_let(lettings, guest.rooms())
  @lettings = lettings
  match @guests.find_where(it => it.id == guest.id) {
    some(at) => @guests[at] = guest
    none => @guests.push(guest)
  }

  proof putting_a_guest_is_one_edit(before, self, guest)
  @carry_moves(before)
}

// Every edit that can change where a room's nights start ends with this.
fn Party.carry_moves(edit self, before: Party) {
  proved require is_one_edit(before, self)
  claim identical(self, Party { ..old self, moved: @moved })
  claim keeps_moves(before, self) and invents_no_move(before, self)
  claim lines_stay_put(before, self) and lines_come_back(before, self)
  claim nights_stay_put(before, self)

  @moved = moves_after(before, self)
  proof moves_dont_alter_lines(before, old self, self)
  proof carried_moves_hold(before, self)
}

// Their extras stay, as the whole party's.
pub fn Party.remove_guest(edit self, id: GuestId) {
  claim identical(self, Party { ..old self, guests: @guests, moved: @moved })
  claim keeps_moves(old self, self)
  claim invents_no_move(old self, self)
  claim lines_stay_put(old self, self)
  claim nights_stay_put(old self, self)
  claim every other: Guest {
    @guests.has(other) == ((old @guests).has(other) and other.id != id)
  }

  before = copy self
  @guests.retain(it => it.id != id)
  @carry_moves(before)
}

pub fn Party.without(self, names: [Name]) -> Party {
  claim invents_no_move(self, result)
  claim nights_stay_put(self, result)

  var rest = Party { ..self, guests: @guests.filter(it => not names.has(it.name)) }
  rest.carry_moves(self)
  rest
}

pub fn Party.set_split(edit self, room: RoomId, is_split: Bool) {
  claim identical(self, Party { ..old self, lettings: @lettings })
  claim @lettings
    == (old @lettings).map(it => if it.room == room { Letting { ..it, is_split } } else { it })

  at = @lettings.find_where(it => it.room == room) else return
  @lettings[at].is_split = is_split
}

// Nothing else changes the price of a night that has one.
pub fn Party.change_price(edit self, room: RoomId, change: PriceChange, list: PriceList) {
  claim identical(self, Party { ..old self, lettings: @lettings })
  claim if fails { identical(self, old self) }

  spec slept = nights_in(old self, room)
  claim fails
    == (old @lettings).any(it => it.room == room and is_refused(change, room, slept, list))
  claim if succeeds {
    @lettings.size == (old @lettings).size and every at, was in old @lettings {
      if was.room == room {
        is_repriced(was, @lettings[at], change, slept, list)
      } else {
        identical(@lettings[at], was)
      }
    }
  }

  at = @lettings.find_where(it => it.room == room) else return
  @lettings[at] = @lettings[at].repriced(change, nights_in(self, room), list)
}

pub fn Party.put_extra(edit self, extra: Extra) {
  claim identical(self, Party { ..old self, extras: @extras }) and @extras.has(extra)
  claim every other in @extras { other == extra or (old @extras).has(other) }
  claim every other in old @extras { other.id == extra.id or @extras.has(other) }

  match @extras.find_where(it => it.id == extra.id) {
    some(at) => @extras[at] = extra
    none => @extras.push(extra)
  }
}

pub fn Party.remove_extra(edit self, id: ExtraId) {
  claim identical(self, Party { ..old self, extras: @extras })
  claim every other: Extra {
    @extras.has(other) == ((old @extras).has(other) and other.id != id)
  }

  @extras.retain(it => it.id != id)
}

pub fn Party.put_bill(edit self, bill: Bill) {
  claim identical(self, Party { ..old self, bills: @bills }) and @bills.has(bill)
  claim every other in @bills { other == bill or (old @bills).has(other) }
  claim every other in old @bills { other.id == bill.id or @bills.has(other) }

  match @bills.find_where(it => it.id == bill.id) {
    some(at) => @bills[at] = bill
    none => @bills.push(bill)
  }
}

// A bill that has been paid stays, or the record of that money would go with it.
pub fn Party.remove_bill(edit self, id: BillId) {
  claim @bills.sum(it => it.paid.units) == (old @bills).sum(it => it.paid.units)
  claim fails == (old @bills).any(it => it.id == id and (it.paid > 0 or (old @bills).size == 1))
  claim if fails { identical(self, old self) } else { @bills.all(it => it.id != id) }
  claim identical(self, Party { ..old self, bills: @bills, moved: @moved })
  claim keeps_moves(old self, self)
  claim invents_no_move(old self, self)
  claim lines_stay_put(old self, self)
  claim every other in old @bills { other.id == id or @bills.has(other) }

  at = @bills.find_where(it => it.id == id) else return
  if @bills.size == 1 { fail Refusal.last_bill }
  if @bills[at].paid > 0 { fail Refusal.has_payment }
  before = copy self
  @bills.remove(at)
  prove payers_change_only(before, self, id, @bills[0].id)
  @carry_moves(before)
}

pub fn Party.move_charge(edit self, charge: ChargeId, bill: BillId) {
  claim identical(self, Party { ..old self, moved: @moved }) and @moved.get(charge) == bill
  claim every other: ChargeId {
    other == charge or @moved.get(other) == (old @moved).get(other)
  }

  @moved[charge] = bill
}
