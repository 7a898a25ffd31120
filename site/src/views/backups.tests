import test_tabs { css, open_tab }

with test_tabs

test "a backup carries the book to another browser, once the owner agrees" {
  tab = open_tab("/parties/3?show=bills")
  tab.click("Options for Prosecco")
  tab.click("Move to Paolo Bassi")
  tab.click("House")
  tab.click("Download a backup")

  other = open_tab("/house", browser: "laptop")
  other.add_file("backup.json", "application/json", tab.downloads()[0].body)
  other.type("Restore a backup", "backup.json")
  other.click("Cancel")
  expect other.stored(:unsent, "guesthouse") is none
  other.type("Restore a backup", "backup.json")
  other.click("Replace")
  other.visit("/parties/3?show=bills")
  expect other.texts(css(".total dd")) == ["€1,404.00", "€932.00", "€242.00"]
}

test "a file that isn't a backup changes nothing" {
  tab = open_tab("/house")
  tab.add_file("other.json", "application/json", "[1, 2]".bytes)
  tab.type("Restore a backup", "other.json")
  expect tab.is_visible("That file isn’t a backup from this page, so nothing was changed.")
  expect tab.stored(:unsent, "guesthouse") is none
}

test "the page says if the saved book can't be read" {
  tab = open_tab("/")
  tab.store(:unsent, "guesthouse", "damaged")
  tab.reload()
  expect tab.has_text(css(".alert.danger"), "Your saved book couldn’t be read")
}
