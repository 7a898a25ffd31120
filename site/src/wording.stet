// Puts amounts, dates and reasons into words, in the same way on the screen and on paper.
import locale
import time { Date, YearMonth }
import ./rules/money { Cents }
import ./rules/people { AlreadyStaying, DoubleStay, Listing }
import ./rules/prices { NightPrice }
import ./rules/tariff { Reduction }
import ./rules/tax { Reason }

pub fn euros(amount: Cents) -> Text { locale.money_minor(amount, "EUR") }

// Where there's little room, whole euros go without their cents.
pub fn short_euros(amount: Cents) -> Text {
  full = euros(amount)
  full.strip_suffix(".00") else full
}

pub fn nights(count: Int) -> Text { count.with_noun("night", "nights") }

pub fn day(date: Date) -> Text { locale.date(date, :month_and_day) }

pub fn days(first: Date, last: Date) -> Text {
  if first == last { day(first) } else { "{day(first)} – {day(last)}" }
}

pub fn month_name(month: YearMonth) -> Text { locale.date(month.first_day(), :month_and_year) }

pub fn reduction(it: Reduction) -> Text {
  ages = if it.youngest == it.oldest { "Age {it.oldest}" } else { "Ages {it.youngest}–{it.oldest}" }
  if it.percent_off == 100 { "{ages}: exempt" } else { "{ages}: {it.percent_off}% off" }
}

pub fn reason(it: Reason) -> Text {
  match it {
    :full_rate => "Full rate"
    :by_age(applied) => reduction(applied)
    :exempt(why) => "Exempt: {why}"
    :past_limit => "Past the limit of taxable nights"
    :no_rate => "No rate in the tax table"
  }
}

pub fn source(it: NightPrice) -> Text {
  match it {
    :usual(_) => "Usual price"
    :weekend(_) => "Weekend price"
    :season(_, name) => "Season: {name}"
    :season_weekend(_, name) => "Season: {name}, weekend price"
    :by_hand(_) => "Set by hand"
  }
}

pub fn double_stay(it: DoubleStay) -> Text {
  "{it.first.guest.name} has two stays that meet: {stay(it.first)} and {stay(it.second)}."
}

fn stay(it: Listing) -> Text {
  "{days(it.guest.stay.arrival, it.guest.stay.departure)} in “{it.party_name}”"
}

// `remedy` is what the owner can do about it in the form that was refused.
pub fn already_staying(it: AlreadyStaying, remedy: Str) -> Text {
  dates = days(it.guest.stay.arrival, it.guest.stay.departure)
  "{it.guest.name} is already in “{it.party}”, {dates}. "
    + "{remedy}, so that the count of nights goes on. "
    + "If this is someone else, give them both a date of birth."
}
