// The record of the tax that the owner has handed over for a month.
import json { Json }
import time { Date }
import ./money { Cents }
import ./party { Payment }

// What was handed over for a month, so that a later change to its tax can be noticed. `amount` is
// the total as of `date`, so it includes the `earlier` instalments.
pub data Handover is Json { date: Date, amount: Payment, earlier: List<Instalment> = [] }

// The amount is negative if it came back to the owner.
pub data Instalment is Json { date: Date, amount: Cents }

pub fn Handover.instalments(self) -> List<Instalment> {
  claim result.sum(it => it.amount) == @amount.units

  latest = Instalment { date: @date, amount: @amount.units - @earlier.sum(it => it.amount) }
  (copy @earlier) + [latest]
}

// Brings what has been handed over to `total`, and keeps the record of all that was paid before.
pub fn Handover.settle(edit self, date: Date, total: Payment) {
  claim @amount == total
  claim @instalments().size == (old self).instalments().size + 1
  claim every at, paid in (old self).instalments() { @instalments()[at] == paid }
  claim if @instalments() returns all { all.last()?.date == date }

  self = Handover { date, amount: total, earlier: @instalments() }
}
