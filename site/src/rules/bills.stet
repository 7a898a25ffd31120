// Puts each of a party's charges on one of its bills. No bill keeps a list of charges. Each charge
// is asked where it goes, and always has an answer, so none can be lost or billed twice.
import ./charges { Charge, charges_of }
import ./ids { BillId }
import ./money { Cents }
import ./party { Bill, Party }
import ./tariff { Tariff }

// A bill, with the charges that are on it now.
pub data Statement { bill: Bill, charges: List<Charge> }

pub fn Statement.total(self) -> Cents {
  // What's left after the tax is printed as "Rooms and extras".
  claim result - @charges.sum(tax_part)
    == @charges.filter(it => it.id is not :tax(_)).sum(it => it.amount)

  @charges.sum(charge => charge.amount)
}

pub fn Statement.tax(self) -> Cents {
  claim result == @charges.sum(tax_part)

  @charges.filter(charge => charge.id is :tax(_)).sum(charge => charge.amount)
}

pub spec fn tax_part(charge: Charge) -> Int {
  if charge.id is :tax(_) { charge.amount } else { 0 }
}

// This is negative if the payer is owed a refund.
pub fn Statement.balance(self) -> Cents {
  claim @bill.paid.units + result == @charges.sum(charge => charge.amount)

  @total() - @bill.paid.units
}

// A charge goes where it was put by hand, or else on the bill where its nights start, or else on
// its guest's bill, or else on the first one. A bill that has been removed is passed over.
pub fn bill_for(party: Party, charge: Charge) -> BillId {
  claim party.bills.any(bill => bill.id == result)
  claim every bill in party.bills {
    if party.moved.get(charge.id) == bill.id { result == bill.id }
  }

  spec is_moved = party.bills.any(bill => party.moved.get(charge.id) == bill.id)
  spec starts = party.bills.filter(bill => charge.id is :room(_, id) and id == bill.id)
  spec owners = party.guests.filter(
    guest => charge.guest == guest.id and party.bills.any(bill => bill.id == guest.bill)
  )
  claim if not is_moved {
    every bill in starts { result == bill.id }
  }

  claim if not is_moved and starts.is_empty() {
    every guest in owners { result == guest.bill }
  }

  claim if not is_moved and starts.is_empty() and owners.is_empty() { result == party.bills[0].id }

  if party.moved.get(charge.id) is some(id) and party.bill(id) is not none { return id }
  if charge.id is :room(_, id) and party.bill(id) is not none { return id }
  if charge.guest is some(id) and party.guest(id) is some(guest) { return party.bill_of(guest) }
  party.bills[0].id
}

// Charges that the owner has never put in order come last.
pub fn statement_for(party: Party, charges: [Charge], bill: Bill) -> Statement {
  claim result.bill == bill
  claim is_permutation(result.charges, charges.filter(charge => bill_for(party, charge) == bill.id))

  own = charges.filter(charge => bill_for(party, charge) == bill.id)
  Statement { bill, charges: own.sorted_by(it => party.order.find(it.id) else party.order.size) }
}

pub fn statements_of(tariff: Tariff, party: Party) -> List<Statement> {
  // Each payer has a statement, and nothing is on it that belongs on another's.
  claim result.map(statement => statement.bill) == party.bills
  claim every statement in result {
    every charge in statement.charges { bill_for(party, charge) == statement.bill.id }
  }

  all = charges_of(tariff, party)
  party.bills.map(bill => statement_for(party, all, bill))
}
