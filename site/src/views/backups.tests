import test_tabs { BrowserTab, css, open_tab }

with test_tabs

test "a backup carries the book to another browser, once the owner agrees" {
  tab = open_tab("/parties/3?show=bills")
  tab.click("Options for Prosecco")
  tab.click("Move to Paolo Bassi")
  tab.click("House")
  tab.click("Download a backup")

  other = open_tab("/house", browser: "laptop")
  other.add_file("backup.json", "application/json", tab.downloads()[0].body)
  other.type("Restore a backup", "backup.json")
  other.click("Cancel")
  expect other.stored(:unsent, "guesthouse") is none
  other.type("Restore a backup", "backup.json")
  other.click("Replace")
  other.visit("/parties/3?show=bills")
  expect other.texts(css(".total dd")) == ["€1,404.00", "€932.00", "€242.00"]
}

test "a file that isn't a backup changes nothing" {
  tab = open_tab("/house")
  tab.add_file("other.json", "application/json", "[1, 2]".bytes)
  tab.type("Restore a backup", "other.json")
  expect tab.is_visible("That file isn’t a backup from this page, so nothing was changed.")
  expect tab.stored(:unsent, "guesthouse") is none
}

test "the page says if the saved book can't be read" {
  tab = open_tab("/")
  tab.store(:unsent, "guesthouse", "damaged")
  tab.reload()
  expect tab.has_text(css(".alert.danger"), "Your saved book couldn’t be read")
}

const claires_stays = "Claire Moreau has two stays that meet: "
  + "23 Feb – 26 Feb in “Dr Novak” and 22 Feb – 1 Mar in “Moreau reunion”."

fn backup_with_claire_twice(tab: BrowserTab) -> Text {
  tab.click("Download a backup")
  tab.downloads()[0].text().replace("Maja Novak", "Claire Moreau")
}

test "a book that was already saved with a double stay opens, and says so until it's mended" {
  tab = open_tab("/house")
  tab.store(:unsent, "guesthouse", backup_with_claire_twice(tab))
  tab.visit("/parties/2")
  tab.reload()
  expect tab.has_text(css(".alert.danger"), claires_stays)
  tab.click("Edit Claire Moreau")
  tab.click("Remove guest")
  expect tab.count(css(".alert.danger")) == 0
}

test "namesakes who were taken for one person can still change rooms, and be told apart" {
  tab = open_tab("/house")
  tab.click("Download a backup")
  saved = tab.downloads()[0].text().replace("Maja Novak", "Astrid Lindqvist")
  tab.store(:unsent, "guesthouse", saved)
  for (address, born) in [("/parties/2", "1950-01-01"), ("/parties/3", "1980-01-01")] {
    tab.visit(address)
    expect tab.has_text(css(".alert.danger"), "Astrid Lindqvist has two stays that meet")
    tab.click("Edit Astrid Lindqvist")
    tab.type("Date of birth", born)
    tab.type("Room", "Laguna")
    tab.click("Save")
    expect tab.texts(css(".form-error")) == []
  }

  expect tab.count(css(".alert.danger")) == 0
}

test "a book with a double stay can be restored from its own backup, after a warning" {
  tab = open_tab("/house")
  tab.store(:unsent, "guesthouse", backup_with_claire_twice(tab))
  tab.click("Download a backup")

  other = open_tab("/house", browser: "laptop")
  other.add_file("backup.json", "application/json", tab.downloads()[1].body)
  other.type("Restore a backup", "backup.json")
  expect other.is_visible("Replace") and other.has_text(css("dialog"), claires_stays)
  other.click("Cancel")
  expect other.stored(:unsent, "guesthouse") is none

  other.type("Restore a backup", "backup.json")
  other.click("Replace")
  other.visit("/summary")
  expect other.has_text(css(".alert.danger"), claires_stays)
}

test "a saved book that can't be read can be downloaded, whatever has been saved since" {
  set_time_limit(2m)
  tab = open_tab("/house")
  tab.click("Download a backup")
  backup = tab.downloads()[0].text()
  damaged = each(backup.first_bytes(900), backup.replace("2027-02-23", "2027-02-32"))
  tab.store(:unsent, "guesthouse", damaged)
  tab.reload()

  if each(false, true) {
    tab.visit("/parties/3?show=bills")
    tab.click("Mark as paid: Paolo Bassi")
    tab.click("House")
  }

  if each(false, true) {
    tab.add_file("backup.json", "application/json", backup.bytes)
    tab.type("Restore a backup", "backup.json")
    tab.click("Replace")
  }

  tab.click("Download the unreadable book")
  expect tab.downloads()[1].text() == damaged
}
