// Proves that every charge appears on exactly one bill.
import ./bills { bill_for, statement_for, statements_of }
import ./charges { Charge, charges_of }
import ./ids { BillId, are_distinct }
import ./party { Bill, Party }
import ./tariff { Tariff }

pub proof fn every_charge_is_on_exactly_one_bill(tariff: Tariff, party: Party, charge: Charge) {
  spec all = charges_of(tariff, party)
  spec holders = statements_of(tariff, party).count(it => it.charges.has(charge))
  claim holders == (if all.has(charge) { 1 } else { 0 })

  spec home = bill_for(party, charge)
  prove every bill in party.bills {
    statement_for(party, all, bill).charges.has(charge) == (all.has(charge) and bill.id == home)
  }

  one_bill_has_id(party.bills, home, 1)
}

// However the charges are moved, the payers together owe neither a cent more nor a cent less.
pub proof fn bills_add_up(tariff: Tariff, party: Party) {
  spec all = charges_of(tariff, party)
  claim statements_of(tariff, party).sum(it => sum_of(it.charges)) == sum_of(all)

  // Take a table with a row for each bill and a column for each charge. A column has its amount in
  // just one row, and the rows and the columns have the same total.
  prove every charge in all {
    charge.amount == party.bills.sum(bill => amount_on(party, bill, charge))
  } by {
    one_bill_has_id(party.bills, bill_for(party, charge), charge.amount)
  }

  prove every bill in party.bills {
    sum_of(statement_for(party, all, bill).charges)
      == all.sum(charge => amount_on(party, bill, charge))
  } by {
    total_is_its_charges(party, all, bill)
  }

  sum_by_rows_or_columns(
    party.bills,
    all,
    (bill, charge) => amount_on(party, bill, charge),
    bill => sum_of(statement_for(party, all, bill).charges),
    charge => charge.amount,
  )
}

spec fn sum_of(charges: [Charge]) -> Int { charges.sum(it => it.amount) }

spec fn amount_on(party: Party, bill: Bill, charge: Charge) -> Int {
  if bill_for(party, charge) == bill.id { charge.amount } else { 0 }
}

proof fn total_is_its_charges(party: Party, all: [Charge], bill: Bill) {
  claim sum_of(statement_for(party, all, bill).charges) == all.sum(it => amount_on(party, bill, it))

  spec own = all.filter(it => bill_for(party, it) == bill.id)
  permutation_sum(statement_for(party, all, bill).charges, own, it => it.amount)
}

proof fn one_bill_has_id(bills: [Bill], id: BillId, amount: Int) {
  require are_distinct(bills.map(it => Int(it.id)))

  spec is_there = bills.any(it => it.id == id)
  claim bills.count(it => it.id == id) == (if is_there { 1 } else { 0 })
  claim bills.sum(it => if it.id == id { amount } else { 0 }) == (if is_there { amount } else { 0 })

  if bills.size > 0 { one_bill_has_id(bills[..bills.size - 1], id, amount) }
}
