import test_tabs { css, open_tab }
import ./screen_helpers { rows_of }

with test_tabs

test "new names reach an old bill, but a new price doesn't" {
  tab = open_tab("/house")
  tab.click("Edit letterhead")
  tab.type("Name of the house", "Casa Marina")
  tab.type("Address and other details", "Castello 1")
  tab.click("Save")
  tab.click("Edit Campiello")
  tab.type("Name", "Corte")
  tab.type("Price (€)", "99")
  tab.click("Save")
  expect tab.texts(css("[aria-label=Rooms] li"))[4] == "Corte €99.00"

  tab.visit("/parties/2/print")
  expect tab.texts(css(".house")) == ["Casa Marina Castello 1"]
  expect rows_of(tab, "Charges")[0] == "Room Corte | 3 nights × €85.00, from 23 Feb | €255.00"
}

test "a room needs a name of its own, and can be removed only if nobody has used it" {
  tab = open_tab("/house")
  tab.click("Add room")
  tab.type("Name", "Rialto")
  tab.type("Price (€)", "70")
  tab.click("Save")
  expect tab.is_visible("Another room has that name.")
  tab.type("Name", "Soffitta")
  tab.click("Save")
  tab.click("Edit Soffitta")
  tab.click("Remove room")
  expect tab.is_visible("Soffitta was removed.")
  expect tab.count(css("[aria-label=Rooms] li")) == 5
  tab.click("Edit Rialto")
  expect not tab.is_visible("Remove room")
}

test "the usual extras are offered at their latest prices" {
  tab = open_tab("/house")
  tab.click("Edit Breakfast")
  tab.type("Price (€)", "14.50")
  tab.click("Save")
  tab.click("Edit Laundry")
  tab.click("Remove extra")
  expect tab.is_visible("Laundry was removed.")
  tab.visit("/parties/2?show=bills")
  tab.click("Add extra")
  tab.click("Breakfast")
  expect tab.value("Each (€)") == "14.50" and not tab.is_visible("Laundry")
}

test "a room can be given a weekend price, and lose it again" {
  tab = open_tab("/house")
  tab.click("Edit Rialto")
  tab.type("Weekend price (€)", "200")
  tab.click("Save")
  tab.reload()
  expect tab.texts(css("[aria-label=Rooms] li"))[0] == "Rialto €200.00 at weekends €160.00"

  tab.click("Edit Rialto")
  expect tab.value("Weekend price (€)") == "200.00"
  tab.type("Weekend price (€)", "")
  tab.click("Save")
  expect tab.texts(css("[aria-label=Rooms] li"))[0] == "Rialto €160.00"
  tab.click("Edit Breakfast")
  expect not tab.is_visible("Weekend price (€)")
}
