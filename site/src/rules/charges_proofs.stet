// Proves that a party is charged for all that it has had, and only once.
import time { Date }
import ./charges {
  has_all_prices, line_price, price_of, charges_of, even_share, extra_charge, guests_in,
  nights_charge, nights_in, nights_starting_on, room_charges, share_charge, share_of, share_price,
  tax_charge,
}
import ./ids { BillId, RoomId }
import ./letting { Letting, cents_of }
import ./party { Party }
import ./tariff { Tariff }

pub proof fn nothing_is_charged_twice(tariff: Tariff, party: Party) {
  claim charges_of(tariff, party).all_distinct(charge => charge.id)
}

pub proof fn nothing_is_left_out(tariff: Tariff, party: Party) {
  spec all = charges_of(tariff, party)
  claim every guest in party.guests { all.has(tax_charge(tariff, guest)) }
  claim every extra in party.extras { all.has(extra_charge(extra)) }
  claim every letting in party.lettings {
    every charge in room_charges(party, letting) { all.has(charge) }
  }
}

pub proof fn each_night_has_a_price(party: Party) {
  claim every letting in party.lettings { has_all_prices(party, letting) }
}

// Whole or split, a room costs the price of each night on which anyone sleeps in it, once.
pub proof fn each_night_is_charged_once(party: Party, letting: Letting) {
  require has_all_prices(party, letting)
  claim room_charges(party, letting).sum(charge => charge.amount)
    == price_of(letting, nights_in(party, letting.room))

  spec guests = guests_in(party, letting.room)
  spec nights = nights_in(party, letting.room)

  // Take a table of the shares, with a row for each guest and a column for each night.
  if letting.is_split {
    prove room_charges(party, letting) == guests.map(guest => share_charge(party, letting, guest))
    prove every night in nights {
      guests.sum(guest => share_of(party, letting, guest, night)) == cents_of(letting, night)
    } by {
      each_night_is_shared_in_full(party, letting, night)
      only_its_guests_have_shares(party, letting, night)
    }

    sum_by_rows_or_columns(
      guests,
      nights,
      (guest, night) => share_of(party, letting, guest, night),
      guest => share_price(party, letting, nights, guest),
      night => cents_of(letting, night),
    )
  } else {
    each_night_starts_on_one_bill(party, letting)
  }
}

proof fn each_night_starts_on_one_bill(party: Party, letting: Letting) {
  spec bills = party.starting_bills(letting.room)
  spec nights = nights_in(party, letting.room)
  claim bills.sum(bill => line_price(party, letting, nights, bill)) == price_of(letting, nights)

  // Take a table with a row for each bill, in which each night has its price in just one row.
  prove every night in nights {
    bills.sum(bill => part_on(party, letting, bill, night)) == cents_of(letting, night)
  } by {
    prove party.starting_bill(letting.room, night) is some(bill) and bills.has(bill)
    listed_once(bills, party.starting_bill(letting.room, night), cents_of(letting, night))
  }

  prove every bill in bills {
    line_price(party, letting, nights, bill)
      == nights.sum(night => part_on(party, letting, bill, night))
  } by {
    filter_sum(
      nights,
      night => party.starting_bill(letting.room, night) == bill,
      night => cents_of(letting, night),
    )
  }

  sum_by_rows_or_columns(
    bills,
    nights,
    (bill, night) => part_on(party, letting, bill, night),
    bill => line_price(party, letting, nights, bill),
    night => cents_of(letting, night),
  )
}

spec fn part_on(party: Party, letting: Letting, bill: BillId, night: Date) -> Int {
  if party.starting_bill(letting.room, night) == bill { cents_of(letting, night) } else { 0 }
}

pub proof fn listed_once(bills: [BillId], wanted: BillId?, amount: Int) {
  require bills.all_distinct(bill => bill)
  claim bills.sum(bill => if wanted == bill { amount } else { 0 })
    == (if bills.any(bill => wanted == bill) { amount } else { 0 })

  if bills.size > 0 { listed_once(bills[..bills.size - 1], wanted, amount) }
}

proof fn only_its_guests_have_shares(party: Party, letting: Letting, night: Date) {
  claim guests_in(party, letting.room).sum(guest => share_of(party, letting, guest, night))
    == party.guests.sum(guest => share_of(party, letting, guest, night))

  prove every guest in party.guests {
    if guest.nights_in(letting.room).is_empty() { share_of(party, letting, guest, night) == 0 }
  }
}

// The shares of a night add up to that night's price.
pub proof fn each_night_is_shared_in_full(party: Party, letting: Letting, night: Date) {
  require party.guests.any(it => it.room_on(night) == letting.room)
  claim party.guests.sum(guest => share_of(party, letting, guest, night))
    == cents_of(letting, night)

  spec sleepers = party.guests.filter(it => it.room_on(night) == letting.room)
  sleepers_are_distinct(party, letting.room, night)
  prove every place, guest in sleepers {
    share_of(party, letting, guest, night)
      == even_share(cents_of(letting, night), sleepers.size, place)
  }

  prove every guest in party.guests {
    guest.room_on(night) == letting.room or share_of(party, letting, guest, night) == 0
  }

  filter_sum(
    party.guests,
    it => it.room_on(night) == letting.room,
    guest => share_of(party, letting, guest, night),
  )
  prove sleepers.map(guest => share_of(party, letting, guest, night))
    == range_list(0, sleepers.size)
      .map(place => even_share(cents_of(letting, night), sleepers.size, place))
  shares_add_up(cents_of(letting, night), sleepers.size)
}

proof fn sleepers_are_distinct(party: Party, room: RoomId, night: Date) {
  claim party.guests.filter(it => it.room_on(night) == room).all_distinct(it => it.id)

  prove party.guests.all_distinct(it => it.id)
}

// The even shares of a price add up to it exactly.
pub proof fn shares_add_up(whole: Size, people: Size) {
  require people > 0
  claim range_list(0, people).sum(place => even_share(whole, people, place)) == whole

  first_shares(whole, people, people)
}

proof fn first_shares(whole: Size, people: Size, count: Size) {
  require people > 0 and count <= people
  claim range_list(0, count).sum(place => even_share(whole, people, place))
    == count * (whole / people) + min(count, whole % people)

  if count > 0 { first_shares(whole, people, count - 1) }
}
