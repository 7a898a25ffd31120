import test_tabs { BrowserTab, open_tab }

with test_tabs

// How to open a form on something that's saved, and a field of it that takes a number.
data Editor { address: Text, clicks: List<Text>, field: Text }

const bills = "/parties/3?show=bills"

const editors: List<Editor> = [
  Editor { address: "/parties/3", clicks: ["Moreau reunion"], field: "Party’s name" },
  Editor { address: "/parties/3", clicks: ["Edit Paolo Bassi"], field: "Exempt from tax because" },
  Editor { address: bills, clicks: ["Edit the bill for Paolo Bassi"], field: "Paid so far (€)" },
  Editor { address: bills, clicks: ["Options for Prosecco", "Edit…"], field: "Quantity" },
  Editor {
    address: bills,
    clicks: ["Options for Room Rialto", "Change the price…"],
    field: "Price a night (€)",
  },
  Editor {
    address: "/rates",
    clicks: ["Edit the period from 1 Feb 2027"],
    field: "Rate a night (€)",
  },
  Editor { address: "/house", clicks: ["Edit letterhead"], field: "Name of the house" },
  Editor { address: "/house", clicks: ["Edit Rialto"], field: "Price (€)" },
  Editor { address: "/house", clicks: ["Edit Rialto"], field: "Weekend price (€)" },
  Editor { address: "/house", clicks: ["Edit Breakfast"], field: "Price (€)" },
]

fn Editor.begin(self, typed: Str) -> BrowserTab {
  tab = open_tab(@address)
  for target in @clicks { tab.click(target) }
  tab.type(@field, typed)
  tab
}

test "no form replaces what another tab has saved since it opened, unless the owner agrees" {
  set_time_limit(4m)
  editor = editors[each(0..editors.size)]
  first = editor.begin("11")
  second = editor.begin("22")
  always(() => not second.is_visible("Use mine instead"), () => second.click("Save"))
  saved = second.stored(:unsent, "guesthouse") else panic("the second tab has saved")

  first.press_in(editor.field, "enter")
  expect first.stored(:unsent, "guesthouse") == saved
  expect first.value(editor.field) == "11"

  first.click("Use mine instead")
  first.click("Save")
  expect first.stored(:unsent, "guesthouse") != saved
}

test "a form is saved as usual if another tab has changed something else" {
  first = editors[2].begin("50")
  second = editors[3].begin("1")
  second.click("Save")
  first.click("Save")
  expect first.is_visible("1 × €24.00") and first.is_visible("€50.00")
}
