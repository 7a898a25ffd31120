// Says who is in the house, and when.
import time { Date }
import ./party { Party }

// These are in the order in which they need the owner's attention.
pub table Stage | label: Str {
  leaving       | "Leaving today"
  arriving      | "Arriving today"
  staying       | "In the house"
  expected      | "Expected"
  empty         | "No guests yet"
  gone          | "Left"
}

// A date at the very end of the calendar stays where it is.
pub fn shift(date: Date, days: Int) -> Date { date.plus_days(days) else date }

// Members come and go on different days, so a party is leaving if any one of them is.
pub fn stage_of(party: Party, today: Date) -> Stage {
  if party.guests.is_empty() { return :empty }
  if party.guests.any(it => it.stay.departure == today) { return :leaving }
  if party.guests.any(it => it.stay.arrival == today) { return :arriving }
  if party.guests.any(it => it.stay.has_night(today)) { return :staying }
  if party.guests.any(it => it.stay.arrival > today) { :expected } else { :gone }
}
