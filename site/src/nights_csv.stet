// Writes a month's nights as a file for a spreadsheet, with a row for each guest and night.
import csv
import ./rules/money { Euros }
import ./rules/summary { Entry }
import ./wording

// Without this, Excel doesn't take the file for UTF-8, and garbles accents.
const byte_order_mark = "\u{feff}"

pub fn write(entries: [Entry]) -> Text {
  var sheet = csv.Writer.for_people(',')
  sheet.write_row(["Date", "Stay no.", "Guest", "Night of stay", "Age", "Reason", "Tax (EUR)"])
  for entry in entries.sorted_by(it => it.night.date) {
    night = entry.night
    sheet.write_row([
      "{night.date}",
      "{Int(entry.party)}",
      entry.name,
      "{night.number}",
      night.age.map(age => "{age}") else "",
      wording.reason(night.reason),
      "{Euros.units(night.tax)}",
    ])
  }

  byte_order_mark + sheet.take_text()
}
