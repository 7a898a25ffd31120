// Puts amounts and dates into words, in the same way on the screen and on paper.
import locale
import time { Date }
import ./rules/money { Cents }

pub fn euros(amount: Cents) -> Text { locale.money_minor(amount, "EUR") }

pub fn day(date: Date) -> Text { locale.date(date, :month_and_day) }
