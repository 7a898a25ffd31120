import test_tabs { open_tab }
import ./views/reading { rooms_on }

with test_tabs

test "a change can be undone and redone, and outlasts a reload" {
  tab = open_tab("/parties/2")
  expect tab.is_disabled("Undo")
  tab.type("Room from this night on", "Laguna")
  tab.click("Undo")
  expect rooms_on(tab, 1) == ["Campiello"]
  tab.press("ctrl+shift+z")
  tab.reload()
  expect rooms_on(tab, 1) == ["Laguna"]
}

test "two tabs keep each other's changes, and neither can undo the other's" {
  first = open_tab("/parties/2")
  second = open_tab("/parties/5")
  first.type("Room from this night on", "Laguna")
  second.type("Room from this night on", "Altana")
  expect first.is_disabled("Undo") and rooms_on(first, 1) == ["Laguna"]
  first.visit("/parties/5")
  expect rooms_on(first, 1) == ["Altana"]
}

test "Undo doesn't erase a save that this tab hasn't yet heard of" {
  tab = open_tab("/parties/2")
  tab.type("Room from this night on", "Laguna")
  text = tab.stored(:unsent, "guesthouse") else panic("the change was saved")
  tab.store(:unsent, "guesthouse", text.replace("Dr Novak", "Prof Novak"), is_heard: false)
  tab.click("Undo")
  expect tab.is_visible("Prof Novak")
}

const unsaved = "Your latest changes aren’t saved"

test "the page goes on saying that it can't save, after the first notice is dismissed" {
  tab = open_tab("/parties/3?show=bills")
  tab.set_storage_full(true)
  tab.click("Mark as paid: Paolo Bassi")
  tab.click("Dismiss")
  tab.click("Mark as paid: Astrid Lindqvist")
  expect tab.screen().contains(unsaved)
}

type Event = fill | free | dismiss | undo | reload | change_room

test "whenever a reload would lose something, the page has said so" (events: List<Event>) {
  set_time_limit(2m)
  tab = open_tab("/parties/2")
  var is_full = false
  for event in events + [:reload] {
    match event {
      :fill | :free => {
        is_full = event == :fill
        tab.set_storage_full(is_full)
      }
      :dismiss => if tab.is_visible("Dismiss") { tab.click("Dismiss") }
      :undo => if tab.is_enabled("Undo") { tab.click("Undo") }
      :change_room => {
        room = if rooms_on(tab, 1) == ["Laguna"] { "Altana" } else { "Laguna" }
        tab.type("Room from this night on", room)
        expect tab.screen().contains(unsaved) == is_full
      }
      :reload => {
        (rooms, was_warned) = (rooms_on(tab, 1), tab.screen().contains(unsaved))
        tab.reload()
        expect was_warned or rooms_on(tab, 1) == rooms
      }
    }
  }
}
