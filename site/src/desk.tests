import test_tabs { BrowserTab, css, open_tab }
import ./views/house_helpers { rename_house }
import ./views/screen_helpers { rooms_on }

with test_tabs

test "a change can be undone and redone, and outlasts a reload" {
  tab = open_tab("/parties/2")
  expect tab.is_disabled("Undo")
  tab.type("Room from this night on", "Laguna")
  tab.click("Undo")
  expect rooms_on(tab, 1) == ["Campiello"]
  tab.press("ctrl+shift+z")
  tab.reload()
  expect rooms_on(tab, 1) == ["Laguna"]
}

test "the last 30 changes can be undone, and a reload keeps the book but nothing to redo" {
  set_time_limit(4m)
  tab = open_tab("/house")
  for number in 1..=31 { rename_house(tab, "Casa {number}") }
  for _ in 0..30 { tab.click("Undo") }
  expect tab.texts(css("h1")) == ["Casa 1"] and tab.is_disabled("Undo")

  tab.click("Redo")
  expect tab.texts(css("h1")) == ["Casa 2"] and tab.is_enabled("Redo")
  tab.reload()
  expect tab.texts(css("h1")) == ["Casa 2"] and tab.is_disabled("Redo")
}

test "two tabs keep each other's changes, and neither can undo the other's" {
  first = open_tab("/parties/2")
  second = open_tab("/parties/5")
  first.type("Room from this night on", "Laguna")
  second.type("Room from this night on", "Altana")
  expect first.is_disabled("Undo") and rooms_on(first, 1) == ["Laguna"]
  first.visit("/parties/5")
  expect rooms_on(first, 1) == ["Altana"]
}

test "Undo doesn't erase a save that this tab hasn't yet heard of" {
  tab = open_tab("/parties/2")
  tab.type("Room from this night on", "Laguna")
  text = tab.stored(:unsent, "guesthouse") else panic("the change was saved")
  tab.store(:unsent, "guesthouse", text.replace("Dr Novak", "Prof Novak"), is_heard: false)
  tab.click("Undo")
  expect tab.is_visible("Prof Novak")
}

fn warns_of_unsaved_changes(tab: BrowserTab) -> Bool {
  tab.count(css(".alert"), showing: "Your latest changes aren’t saved") > 0
}

test "the page goes on saying that it can't save, after the first notice is dismissed" {
  tab = open_tab("/parties/3?show=bills")
  tab.set_storage_full(true)
  tab.click("Mark as paid: Paolo Bassi")
  tab.click("Dismiss")
  tab.click("Mark as paid: Astrid Lindqvist")
  expect warns_of_unsaved_changes(tab)

  tab.click("Keep them in a backup")
  backup = read_book(tab.downloads()[0].text()) else panic("that's a backup")
  expect backup.parties[2].bills.map(it => it.paid.units) == [0, 93_200, 17_000]
}

type Event = fill | free | dismiss | undo | reload | change_room

test "whenever a reload would lose something, the page has said so" {
  set_time_limit(4m)
  (one, another) = (Event.all[each(0..Event.all.size)], Event.all[each(0..Event.all.size)])
  events: List<Event> = [:change_room, :fill, :change_room, one, another, :reload]
  tab = open_tab("/parties/2")
  var is_full = false, saved_rooms = rooms_on(tab, 1)
  for event in events {
    saved_text = tab.stored(:unsent, "guesthouse")
    match event {
      :fill | :free => {
        is_full = event == :fill
        tab.set_storage_full(is_full)
      }
      :dismiss => if tab.is_visible("Dismiss") { tab.click("Dismiss") }
      :undo => if tab.is_enabled("Undo") { tab.click("Undo") }
      :change_room => {
        room = if rooms_on(tab, 1) == ["Laguna"] { "Altana" } else { "Laguna" }
        tab.type("Room from this night on", room)

        // A change back to what's saved may leave nothing to lose.
        if not is_full or saved_rooms != [room] { expect warns_of_unsaved_changes(tab) == is_full }
      }
      :reload => {
        (rooms, was_warned) = (rooms_on(tab, 1), warns_of_unsaved_changes(tab))
        tab.reload()
        expect was_warned or rooms_on(tab, 1) == rooms
      }
    }

    if tab.stored(:unsent, "guesthouse") != saved_text { saved_rooms = rooms_on(tab, 1) }
  }
}
