// The owner's table of visitor tax. Each row is a period with its own rate, age reductions and
// limit, so a new rate or a new law is a new row, and leaves the nights before it alone.
import json { Json }
import time { Date }
import ./ids { PeriodId }
import ./money { Percent, Price }

pub type Age = Int where 0 <= it <= 150, "Enter an age from 0 to 150."
pub type NightLimit = Int where it >= 1, "Enter 1 or more nights."

// Both ages are included, so "10 to 16" lasts until the 17th birthday.
pub data Reduction is Json { youngest: Age, oldest: Age, percent_off: Percent }
  where youngest <= oldest, "The first age can't be above the second."

// A period lasts until the next one starts.
pub data Period {
  key id: PeriodId,
  starts: Date,
  name: Text,
  rate: Price,
  night_limit: NightLimit,
  reductions: List<Reduction>,
}

pub Period is Json {
  version = 2

  fn upgrade(take old: PeriodV1) -> Period {
    Period {
      id: id_from(old.starts),
      starts: old.starts,
      name: old.name,
      rate: old.rate,
      night_limit: old.night_limit,
      reductions: old.reductions,
    }
  }
}

// A period as it was saved when it was known by its first night.
data PeriodV1 {
  starts: Date,
  name: Text,
  rate: Price,
  night_limit: NightLimit,
  reductions: List<Reduction>,
}

pub PeriodV1 is Json

// Each tab makes the sample, or reads an older book, for itself. They have to agree on its ids.
pub fn id_from(starts: Date) -> PeriodId {
  PeriodId(starts.year * 10_000 + starts.month * 100 + starts.day)
}

pub type Tariff { pub readonly periods: List<Period> }
  // No two periods start on the same day.
  // allow(slow-guard): The table grows by a couple of rows a year.
  claim every i, a in @periods {
    every j, b in @periods { i == j or a.starts != b.starts }
  }

pub Tariff is Json

pub data DateTaken {}

pub fn Tariff.new() -> Tariff { Tariff { periods: [] } }

pub fn Reduction.covers(self, age: Int) -> Bool { @youngest <= age <= @oldest }

// If several reductions cover an age, the guest gets the largest.
pub fn Period.reduction_at(self, age: Int) -> Reduction? {
  claim if result is some(best) {
    @reductions.has(best) and best.youngest <= age <= best.oldest
  }

  claim every other in @reductions {
    if other.youngest <= age <= other.oldest {
      result is some(best) and other.percent_off <= best.percent_off
    }
  }

  @reductions.filter(it => it.covers(age)).max_by(it => it.percent_off)
}

// Returns the period that started most recently, or none if the table begins after this date.
pub fn Tariff.period_on(self, date: Date) -> Period? {
  claim if result is some(found) { @periods.has(found) and found.starts <= date }
  claim every other in @periods {
    if other.starts <= date { result is some(found) and other.starts <= found.starts }
  }

  @periods.filter(it => it.starts <= date).max_by(it => it.starts)
}

// Adds a period, or replaces the one with the same id.
pub fn Tariff.put(edit self, period: Period) {
  claim fails == (old @periods).any(it => it.id != period.id and it.starts == period.starts)
  claim if fails { identical(self, old self) } else { @periods.has(period) }
  claim if succeeds {
    every other: Period {
      @periods.has(other)
        == (other == period or ((old @periods).has(other) and other.id != period.id))
    }
  }

  others = @periods.filter(it => it.id != period.id)
  if others.any(it => it.starts == period.starts) { fail DateTaken {} }
  @periods = others + [period]
}

pub fn Tariff.remove(edit self, id: PeriodId) {
  claim every other: Period {
    @periods.has(other) == ((old @periods).has(other) and other.id != id)
  }

  @periods.retain(it => it.id != id)
}
