// Proves that every charge appears on exactly one bill.
import time { Date }
import ./bills { bill_for, statement_for, statements_of, tax_part }
import ./charges {
  Charge, charges_of, has_all_prices, line_price, nights_charge, nights_in, nights_starting_on,
  owed_by, price_of, room_charges,
}
import ./charges_proofs { listed_once }
import ./guest { Guest }
import ./ids { BillId, are_distinct }
import ./letting { Letting }
import ./moves_rules { is_same_line, is_swapped, lines_stay_put }
import ./party { Bill, Party }
import ./tariff { Tariff }
import ./tax { tax_of }

pub proof fn every_charge_is_on_exactly_one_bill(tariff: Tariff, party: Party, charge: Charge) {
  spec all = charges_of(tariff, party)
  spec holders = statements_of(tariff, party).count(it => it.charges.has(charge))
  claim holders == (if all.has(charge) { 1 } else { 0 })

  one_bill_holds(party, all, charge)
}

// Each night on which anyone sleeps in a whole room is in one of its charges, and no other night
// is.
pub proof fn each_night_is_in_one_charge(party: Party, letting: Letting, night: Date) {
  require has_all_prices(party, letting) and not letting.is_split

  spec holders = room_charges(party, letting)
    .filter(it => it.id is :room(room, bill) and nights_starting_on(party, room, bill).has(night))
  claim holders.is_empty() == party.guests.all(it => it.room_on(night) != letting.room)
  claim every one in holders {
    every other in holders { one == other }
  }

  if party.starting_bill(letting.room, night) is some(bill) {
    prove party.starting_bills(letting.room).has(bill)
  } else {
    prove holders.is_empty()
  }
}

// `put_guest` and `remove_bill` claim `lines_stay_put`. So after either, a room's line is still on
// the bill that it was moved to, unless that bill has gone, or the line has divided, joined
// another, or swapped all its nights for some that were moved elsewhere.
pub proof fn a_moved_room_stays_put(
  before: Party,
  after: Party,
  was: Charge,
  now: Charge,
  bill: Bill,
) {
  require lines_stay_put(before, after)
  require before.moved.get(was.id) == bill.id and after.bills.has(bill)
  require was.id is :room(room, from)
    and now.id is :room(same_room, to)
    and room == same_room
    and is_same_line(before, after, room, from, to)
    and not (from == to and is_swapped(before, after, room, to))
  claim bill_for(after, now) == bill.id
}

proof fn one_bill_holds(party: Party, all: [Charge], charge: Charge) {
  spec statements = party.bills.map(bill => statement_for(party, all, bill))
  claim statements.count(it => it.charges.has(charge)) == (if all.has(charge) { 1 } else { 0 })

  spec home = bill_for(party, charge)
  prove every bill in party.bills {
    statement_for(party, all, bill).charges.has(charge) == (all.has(charge) and bill.id == home)
  }

  one_bill_has_id(party.bills, home, 1)
}

// Unless the owner moves a room's charge, a bill pays only for nights on which its own guests slept
// there. `share_of_night` says as much of a room that's split.
pub proof fn nobody_pays_for_anothers_nights(party: Party, letting: Letting, bill: Bill) {
  require has_all_prices(party, letting) and not letting.is_split
  require room_charges(party, letting).all(it => not party.moved.has(it.id))

  spec own_nights = nights_in(party, letting.room).filter(
    night => party.guests.any(it => it.room_on(night) == letting.room and pays(party, bill, it))
  )
  claim room_charges(party, letting)
      .filter(it => bill_for(party, it) == bill.id)
      .sum(it => it.amount)
    <= price_of(letting, own_nights)

  // The bill has one charge at most, for the nights that start on it.
  spec bills = party.starting_bills(letting.room)
  spec amount = line_price(party, letting, nights_in(party, letting.room), bill.id)
  spec all = room_charges(party, letting)
  prove every at, charge in all { bill_for(party, charge) == bills[at] } by {
    prove bills.has(bills[at])
    prove party.bills.any(it => it.id == bills[at])
  }

  filter_sum(all, it => bill_for(party, it) == bill.id, it => it.amount)
  prove all.map(it => if bill_for(party, it) == bill.id { it.amount } else { 0 })
    == bills.map(id => if bill.id == id { amount } else { 0 })
  listed_once(bills, bill.id, amount)

  // One of its guests slept there on each of those.
  fewer_cost_less(
    letting,
    nights_in(party, letting.room),
    night => party.starting_bill(letting.room, night) == bill.id,
    night => party.guests.any(it => it.room_on(night) == letting.room and pays(party, bill, it)),
  )
}

proof fn fewer_cost_less(
  letting: Letting,
  nights: [Date],
  narrow: fn(Date) -> Bool,
  wide: fn(Date) -> Bool,
) {
  require every night in nights { not narrow(night) or wide(night) }
  claim 0 <= price_of(letting, nights.filter(narrow)) <= price_of(letting, nights.filter(wide))

  if nights.size > 0 {
    fewer_cost_less(letting, nights[..nights.size - 1], narrow, wide)
  }
}

spec fn pays(party: Party, bill: Bill, guest: Guest) -> Bool {
  guest.bill == bill.id
    or (bill.id == party.bills[0].id and party.bills.all(it => it.id != guest.bill))
}

// However the charges are moved, the payers together owe neither a cent more nor a cent less. Here
// and below, `returns` only supposes that a bill's figure doesn't overflow.
pub proof fn bills_add_up(tariff: Tariff, party: Party) {
  spec all = charges_of(tariff, party)
  spec statements = statements_of(tariff, party)
  claim statements.sum(it => it.charges.sum(charge => charge.amount)) == all.sum(it => it.amount)
  claim if every it in statements { it.total() returns _ } {
    statements.sum(it => it.total()) == owed_by(tariff, party)
  }

  sum_by_bills(party, all, it => it.amount)
}

// The bills' "Visitor tax" lines add up to the tax on the party's nights.
pub proof fn tax_lines_add_up(tariff: Tariff, party: Party) {
  spec statements = statements_of(tariff, party)
  claim if every it in statements { it.tax() returns _ } {
    statements.sum(it => it.tax()) == tax_of(tariff, party.guests)
  }

  spec all = charges_of(tariff, party)
  sum_by_bills(party, all, tax_part)
  filter_sum(all, it => it.id is :tax(_), it => it.amount)
  prove all.sum(tax_part) == tax_of(tariff, party.guests)
  prove statements.sum(it => it.charges.sum(tax_part)) == all.sum(tax_part)
}

// Whatever a party's rooms cost, it has the same charges for tax, on the same bills.
pub proof fn prices_dont_change_tax(tariff: Tariff, one: Party, other: Party) {
  require one.guests == other.guests and one.bills == other.bills and one.moved == other.moved

  spec taxes = charges_of(tariff, one).filter(it => it.id is :tax(_))
  claim charges_of(tariff, other).filter(it => it.id is :tax(_)) == taxes
  claim every charge in taxes { bill_for(other, charge) == bill_for(one, charge) }
}

proof fn sum_by_bills(party: Party, all: [Charge], worth: fn(Charge) -> Int) {
  claim party.bills.sum(bill => statement_for(party, all, bill).charges.sum(worth))
    == all.sum(worth)

  // Take a table with a row for each bill and a column for each charge. A column has its worth in
  // just one row, and the rows and the columns have the same total.
  prove every charge in all {
    worth(charge)
      == party.bills.sum(bill => if bill_for(party, charge) == bill.id { worth(charge) } else { 0 })
  } by {
    one_bill_has_id(party.bills, bill_for(party, charge), worth(charge))
  }

  // A row has its bill's charges, in whatever order they're shown.
  prove every bill in party.bills {
    statement_for(party, all, bill).charges.sum(worth)
      == all.sum(charge => if bill_for(party, charge) == bill.id { worth(charge) } else { 0 })
  } by {
    spec own = all.filter(it => bill_for(party, it) == bill.id)
    permutation_sum(statement_for(party, all, bill).charges, own, worth)
  }

  sum_by_rows_or_columns(
    party.bills,
    all,
    (bill, charge) => if bill_for(party, charge) == bill.id { worth(charge) } else { 0 },
    bill => statement_for(party, all, bill).charges.sum(worth),
    worth,
  )
}

proof fn one_bill_has_id(bills: [Bill], id: BillId, amount: Int) {
  require are_distinct(bills.map(it => Int(it.id)))

  spec is_there = bills.any(it => it.id == id)
  claim bills.count(it => it.id == id) == (if is_there { 1 } else { 0 })
  claim bills.sum(it => if it.id == id { amount } else { 0 }) == (if is_there { amount } else { 0 })

  if bills.size > 0 { one_bill_has_id(bills[..bills.size - 1], id, amount) }
}
