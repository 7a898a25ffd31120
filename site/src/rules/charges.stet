// Works out all that a party owes, before any of it is put on a bill.
import time { Date }
import ./charges_proofs { each_night_has_a_price, each_night_is_charged_once }
import ./guest { Guest }
import ./ids { BillId, ChargeId, GuestId, RoomId }
import ./letting { Letting, cents_of, covers }
import ./money { Cents }
import ./party { Extra, Party }
import ./tariff { Tariff }
import ./tax { tax_of }

// Unless it's moved, a charge goes on the bill that its id names, or else on that of its `guest`.
pub data Charge { key id: ChargeId, amount: Cents, guest: GuestId? }

// Lists the nights on which anyone in the party sleeps in the room.
pub fn nights_in(party: Party, room: RoomId) -> List<Date> {
  claim every night: Date {
    result.has(night) == party.guests.any(it => it.room_on(night) == room)
  }

  claim result.all_distinct(night => night)

  party.nights().filter(night => party.guests.any(guest => guest.room_on(night) == room))
}

// Lists the room's nights that start on this bill, in order.
pub fn nights_starting_on(party: Party, room: RoomId, bill: BillId) -> List<Date> {
  claim every night: Date {
    result.has(night) == (party.starting_bill(room, night) == bill)
  }

  claim result.all_distinct(night => night)

  nights_in(party, room).filter(night => party.starting_bill(room, night) == bill)
}

// This is so of each of the party's own lettings, as `each_night_has_a_price` proves.
pub spec fn has_all_prices(party: Party, letting: Letting) -> Bool {
  every guest in party.guests { covers(letting, guest) }
}

pub fn guests_in(party: Party, room: RoomId) -> List<Guest> {
  claim result.all_distinct(guest => guest.id)
  claim every guest in party.guests {
    result.has(guest) == any night: Date { guest.room_on(night) == room }
  }

  party.guests.filter(guest => not guest.nights_in(room).is_empty())
}

// A night's price is divided evenly among those who sleep in the room that night. The cents that
// are left over go to whoever is listed first.
pub fn share_of_night(party: Party, letting: Letting, guest: Guest, night: Date) -> Cents {
  proved require has_all_prices(party, letting)
  claim result == share_of(party, letting, guest, night)

  // Nobody pays for a night that they spent elsewhere, or more than a cent over an even share.
  spec people = party.guests.count(it => it.room_on(night) == letting.room)
  claim if party.guests.has(guest) {
    if guest.room_on(night) == letting.room {
      people > 0 and 0 <= result - cents_of(letting, night) / people <= 1
    } else {
      result == 0
    }
  }

  sleepers = party.guests.filter(it => it.room_on(night) == letting.room)
  place = sleepers.find_where(it => it.id == guest.id) else return 0
  prove party.guests.has(sleepers[place]) and sleepers[place].room_on(night) == letting.room
  prove if party.guests.has(guest) { sleepers[place] == guest }
  even_share(letting.cents_on(night), sleepers.size, place)
}

pub fn even_share(whole: Size, people: Size, place: Int) -> Cents {
  require people > 0

  whole / people + (if place < whole % people { 1 } else { 0 })
}

pub fn share_charge(party: Party, letting: Letting, guest: Guest) -> Charge {
  proved require has_all_prices(party, letting)
  claim result.id == :share(letting.room, guest.id) and result.guest == guest.id
  claim result.amount == share_price(party, letting, nights_in(party, letting.room), guest)

  amount = nights_in(party, letting.room).sum(night => share_of_night(party, letting, guest, night))
  Charge { id: :share(letting.room, guest.id), amount, guest: guest.id }
}

pub fn nights_charge(party: Party, letting: Letting, bill: BillId) -> Charge {
  proved require has_all_prices(party, letting)
  claim result.id == :room(letting.room, bill)
  claim result.amount == price_of(letting, nights_starting_on(party, letting.room, bill))
  claim result.amount == line_price(party, letting, nights_in(party, letting.room), bill)

  amount = nights_starting_on(party, letting.room, bill).sum(night => letting.cents_on(night))
  Charge { id: :room(letting.room, bill), amount, guest: none }
}

pub fn room_charges(party: Party, letting: Letting) -> List<Charge> {
  proved require has_all_prices(party, letting)
  claim result.all_distinct(charge => charge.id)
  claim every charge in result { charge.id.for_room() == letting.room }

  // Each of a split room's guests has a share. Any other room has a charge for each bill on which
  // its nights start.
  spec sleepers = party.guests.filter(guest => not guest.nights_in(letting.room).is_empty())
  claim if letting.is_split {
    result == sleepers.map(guest => share_charge(party, letting, guest))
  } else {
    result == party.starting_bills(letting.room).map(bill => nights_charge(party, letting, bill))
  }

  // These give the same amounts in terms that can't overflow, for the lemmas to add up.
  spec nights = nights_in(party, letting.room)
  claim result.sum(charge => charge.amount)
    == if letting.is_split {
      guests_in(party, letting.room).sum(guest => share_price(party, letting, nights, guest))
    } else {
      party.starting_bills(letting.room).sum(bill => line_price(party, letting, nights, bill))
    }

  spec bills = party.starting_bills(letting.room)
  claim if not letting.is_split {
    result.size == bills.size and every at, charge in result {
      charge.id == :room(letting.room, bills[at])
        and charge.amount == line_price(party, letting, nights, bills[at])
    }
  }

  if letting.is_split {
    guests_in(party, letting.room).map(guest => share_charge(party, letting, guest))
  } else {
    party.starting_bills(letting.room).map(bill => nights_charge(party, letting, bill))
  }
}

fn all_room_charges(party: Party) -> List<Charge> {
  claim result.all_distinct(charge => charge.id)
  claim every charge in result { charge.id.for_room() is not none }
  claim every letting in party.lettings {
    every charge in room_charges(party, letting) { result.has(charge) }
  }

  claim result.sum(charge => charge.amount)
    == party.lettings.sum(letting => cost_of(party, letting))

  proof each_night_has_a_price(party)
  var all = List<Charge>()
  for at, letting in party.lettings {
    invariant every charge in all {
      party.lettings[..at].any(it => charge.id.for_room() == it.room)
    }

    invariant all.sum(charge => charge.amount) == party.lettings[..at].sum(it => cost_of(party, it))

    proof each_night_is_charged_once(party, letting)
    own = room_charges(party, letting)
    prove own.sum(charge => charge.amount) == cost_of(party, letting)
    all.append(own)
  }

  all
}

pub fn extra_charge(extra: Extra) -> Charge {
  claim result.id == :extra(extra.id) and result.guest == extra.guest
  claim result.amount == extra.quantity * extra.price.units

  Charge { id: :extra(extra.id), amount: extra.price.units * extra.quantity, guest: extra.guest }
}

// A guest who owes no tax still gets a charge, so that a bill says why.
pub fn tax_charge(tariff: Tariff, guest: Guest) -> Charge {
  claim result.id == :tax(guest.id) and result.guest == guest.id
  claim result.amount == tax.nights_of(tariff, guest).sum(night => night.tax)

  Charge { id: :tax(guest.id), amount: tax.total_of(tariff, guest), guest: guest.id }
}

pub fn charges_of(tariff: Tariff, party: Party) -> List<Charge> {
  claim result.all_distinct(charge => charge.id)
  claim result.filter(it => it.id is :tax(_)).sum(it => it.amount) == tax_of(tariff, party.guests)
  claim result.filter(it => it.id is :tax(_))
    == party.guests.map(guest => tax_charge(tariff, guest))
  claim result.sum(it => it.amount) == owed_by(tariff, party)

  rooms = all_room_charges(party)
  extras = party.extras.map(extra_charge)
  taxes = party.guests.map(guest => tax_charge(tariff, guest))
  prove extras.all_distinct(charge => charge.id) and taxes.all_distinct(charge => charge.id)
  prove (rooms + extras).all_distinct(charge => charge.id)
  prove extras.sum(it => it.amount) == party.extras.sum(extra => extra.price.units * extra.quantity)
  prove taxes.sum(it => it.amount) == tax_of(tariff, party.guests)
  proof filter_none(rooms, it => it.id is :tax(_))
  proof filter_none(extras, it => it.id is :tax(_))
  proof filter_all(taxes, it => it.id is :tax(_))
  rooms + extras + taxes
}

// A party owes for the nights that it had each room, for its extras and for its guests' tax.
pub spec fn owed_by(tariff: Tariff, party: Party) -> Int {
  party.lettings.sum(letting => cost_of(party, letting))
    + party.extras.sum(extra => extra.price.units * extra.quantity)
    + tax_of(tariff, party.guests)
}

spec fn cost_of(party: Party, letting: Letting) -> Int {
  price_of(letting, nights_in(party, letting.room))
}

pub spec fn price_of(letting: Letting, nights: [Date]) -> Int {
  nights.sum(night => cents_of(letting, night))
}

pub spec fn line_price(party: Party, letting: Letting, nights: [Date], bill: BillId) -> Int {
  price_of(letting, nights.filter(night => party.starting_bill(letting.room, night) == bill))
}

pub spec fn share_price(party: Party, letting: Letting, nights: [Date], guest: Guest) -> Int {
  nights.sum(night => share_of(party, letting, guest, night))
}

// Proofs add this up in place of `share_of_night`, which takes only a night that has a price.
pub spec fn share_of(party: Party, letting: Letting, guest: Guest, night: Date) -> Int {
  sleepers = party.guests.filter(it => it.room_on(night) == letting.room)
  place = sleepers.find_where(it => it.id == guest.id) else return 0
  even_share(cents_of(letting, night), sleepers.size, place)
}
