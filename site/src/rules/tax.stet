// Works out the visitor tax for each night of a guest's stay, with the reason for it.
import time { Date }
import ./guest { Guest, RoomChange, age_on }
import ./ids { RoomId }
import ./money { Cents, reduced }
import ./tariff { Period, Reduction, Tariff }

// If several of these fit a night, the first one is given.
pub type Reason = no_rate | exempt(Text) | past_limit | by_age(Reduction) | full_rate

pub data Night {
  date: Date,
  // The night of arrival is number 1. Every night counts toward the limit, even a free one.
  number: Int,
  age: Int?,
  period: Period?,
  reason: Reason,
  tax: Cents,
}

fn reason_for(period: Period, guest: Guest, number: Int, age: Int?) -> Reason {
  if guest.exemption is some(why) { return :exempt(why) }
  if number > period.night_limit { return :past_limit }
  if age is some(years) and period.reduction_at(years) is some(reduction) {
    return :by_age(reduction)
  }

  :full_rate
}

fn tax_for(period: Period, reason: Reason) -> Cents {
  match reason {
    :no_rate | :exempt(_) | :past_limit => 0
    :by_age(reduction) => reduced(period.rate, reduction.percent_off)
    :full_rate => period.rate.units
  }
}

fn assess(tariff: Tariff, guest: Guest, date: Date) -> Night {
  claim result.date == date and result.number == time.days_between(guest.stay.arrival, date) + 1
  claim is_right(tariff, guest, result) and is_explained(tariff, guest, result)

  number = time.days_between(guest.stay.arrival, date) + 1
  age = guest.born.map(born => age_on(born, date))
  period = tariff.period_on(date)
    else return Night { date, number, age, period: none, reason: :no_rate, tax: 0 }
  reason = reason_for(period, guest, number, age)
  Night { date, number, age, tax: tax_for(period, reason), period, reason }
}

pub fn nights_of(tariff: Tariff, guest: Guest) -> List<Night> {
  // Each night of the stay is there once, and they're counted from the arrival without a break.
  claim result.size == time.days_between(guest.stay.arrival, guest.stay.departure)
  claim every i, night in result {
    time.days_between(guest.stay.arrival, night.date) == i and night.number == i + 1
  }

  claim every night in result { is_right(tariff, guest, night) }
  claim every night in result { is_explained(tariff, guest, night) }

  guest.stay.nights().map(date => assess(tariff, guest, date))
}

pub fn total_of(tariff: Tariff, guest: Guest) -> Cents {
  claim result == tax_of(tariff, [guest])

  nights_of(tariff, guest).sum(night => night.tax)
}

// What these guests' nights are taxed. Both the bills and the months are proved to add up to it.
pub spec fn tax_of(tariff: Tariff, guests: [Guest]) -> Int {
  guests.sum(guest => nights_of(tariff, guest).sum(night => night.tax))
}

// A night goes by the period that it's in, and by the guest's age on that same night.
spec fn is_right(tariff: Tariff, guest: Guest, night: Night) -> Bool {
  period = tariff.period_on(night.date) else return night.tax == 0
  if guest.exemption is not none or night.number > period.night_limit { return night.tax == 0 }
  born = guest.born else return night.tax == period.rate.units
  match period.reduction_at(age_on(born, night.date)) {
    some(reduction) => night.tax == reduced(period.rate, reduction.percent_off)
    none => night.tax == period.rate.units
  }
}

// The age and the period that are shown are that night's. The reason is true of the guest, accounts
// for the tax, and is the first one that fits.
spec fn is_explained(tariff: Tariff, guest: Guest, night: Night) -> Bool {
  if night.age != guest.born.map(born => age_on(born, night.date)) { return false }
  if night.period != tariff.period_on(night.date) { return false }
  period = night.period else return night.reason == :no_rate and night.tax == 0

  is_liable = guest.exemption is none and night.number <= period.night_limit
  reduction = if night.age is some(age) { period.reduction_at(age) } else { none }
  match night.reason {
    :no_rate => false
    :exempt(why) => guest.exemption == why and night.tax == 0
    :past_limit => guest.exemption is none and night.number > period.night_limit and night.tax == 0
    :by_age(shown) =>
      is_liable and reduction == shown and night.tax == reduced(period.rate, shown.percent_off)
    :full_rate => is_liable and reduction is none and night.tax == period.rate.units
  }
}

// Whatever rooms a guest sleeps in, every night has the same number, reason and tax.
pub proof fn rooms_make_no_difference(
  tariff: Tariff,
  guest: Guest,
  first_room: RoomId,
  changes: List<RoomChange>,
) {
  claim nights_of(tariff, Guest { ..guest, first_room, changes }) == nights_of(tariff, guest)
}

// Nobody is paid to stay, or pays more for a night than the highest rate in the table.
pub proof fn no_night_is_overcharged(tariff: Tariff, guest: Guest, highest: Size) {
  require every period in tariff.periods { period.rate.units <= highest }
  claim every night in nights_of(tariff, guest) { 0 <= night.tax <= highest }
}

// Nobody pays for more nights than the table ever allows, even if the period changes in their stay.
pub proof fn no_guest_pays_for_too_many_nights(tariff: Tariff, guest: Guest, most: Size) {
  require every period in tariff.periods { period.night_limit <= most }
  claim nights_of(tariff, guest).count(night => night.tax != 0) <= most

  only_early_nights_count(nights_of(tariff, guest), most)
}

proof fn only_early_nights_count(nights: [Night], most: Size) {
  require every i, night in nights { i < most or night.tax == 0 }
  claim nights.count(night => night.tax != 0) <= most

  if nights.size > most { only_early_nights_count(nights[..nights.size - 1], most) }
}
