import test_tabs { open_tab }
import ./views/reading { rooms_on }

with test_tabs

test "a change can be undone and redone, and outlasts a reload" {
  tab = open_tab("/parties/2")
  expect tab.is_disabled("Undo")
  tab.type("Room from this night on", "Laguna")
  tab.click("Undo")
  expect rooms_on(tab, 1) == ["Campiello"]
  tab.press("ctrl+shift+z")
  tab.reload()
  expect rooms_on(tab, 1) == ["Laguna"]
}

test "two tabs keep each other's changes, and neither can undo the other's" {
  first = open_tab("/parties/2")
  second = open_tab("/parties/5")
  first.type("Room from this night on", "Laguna")
  second.type("Room from this night on", "Altana")
  expect first.is_disabled("Undo") and rooms_on(first, 1) == ["Laguna"]
  first.visit("/parties/5")
  expect rooms_on(first, 1) == ["Altana"]
}

test "Undo doesn't erase a save that this tab hasn't yet heard of" {
  tab = open_tab("/parties/2")
  tab.type("Room from this night on", "Laguna")
  text = tab.stored(:unsent, "guesthouse") else panic("the change was saved")
  tab.store(:unsent, "guesthouse", text.replace("Dr Novak", "Prof Novak"), is_heard: false)
  tab.click("Undo")
  expect tab.is_visible("Prof Novak")
}

const unsaved = "Your latest changes aren’t saved"

test "the page goes on saying that it can't save, after the first notice is dismissed" {
  tab = open_tab("/parties/3?show=bills")
  tab.set_storage_full(true)
  tab.click("Mark as paid: Paolo Bassi")
  tab.click("Dismiss")
  tab.click("Mark as paid: Astrid Lindqvist")
  expect tab.screen().contains(unsaved)
}
