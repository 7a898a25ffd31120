import test_tabs { css, open_tab }
import ./backup_helpers { begin_restoring, download_backup, restore_backup }

with test_tabs

test "a backup carries the book to another browser, once the owner agrees" {
  tab = open_tab("/parties/3?show=bills")
  tab.click("Options for Prosecco")
  tab.click("Move to Paolo Bassi")
  backup = download_backup(tab)

  other = open_tab("/house", browser: "laptop")
  begin_restoring(other, backup)
  other.click("Cancel")
  expect other.stored(:unsent, "guesthouse") is none
  restore_backup(other, backup)
  other.visit("/parties/3?show=bills")
  expect other.texts(css(".total dd")) == ["€1,404.00", "€932.00", "€242.00"]
}

test "a file that isn't a backup changes nothing" {
  tab = open_tab("/house")
  begin_restoring(tab, "[1, 2]")
  expect tab.is_visible("That file isn’t a backup from this page, so nothing was changed.")
  expect tab.stored(:unsent, "guesthouse") is none
}
