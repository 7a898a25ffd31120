import json
import ./backup { read_book }
import ./fixtures { day }

test "the sample can be made and saved on each day of a leap year" {
  made = sample_book(shift(day("2028-01-01"), each(0..366)))
  expect read_book(json.encode(made)) == made
}
