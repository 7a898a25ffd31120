import test_tabs { BrowserTab, open_tab }

with test_tabs

// How to open a form on something that's saved, and a field of it that takes a number.
data Editor { address: Text, clicks: List<Text>, field: Text }

const bills = "/parties/3?show=bills"

const editors: List<Editor> = [
  Editor { address: "/parties/3", clicks: ["Moreau reunion"], field: "Party’s name" },
  Editor { address: "/parties/3", clicks: ["Edit Paolo Bassi"], field: "Exempt from tax because" },
  Editor { address: bills, clicks: ["Edit the bill for Paolo Bassi"], field: "Paid so far (€)" },
  Editor { address: bills, clicks: ["Options for Prosecco", "Edit…"], field: "Quantity" },
  Editor {
    address: bills,
    clicks: ["Options for Room Rialto", "Change the price…"],
    field: "Price a night (€)",
  },
  Editor {
    address: "/rates",
    clicks: ["Edit the period from 1 Feb 2027"],
    field: "Rate a night (€)",
  },
  Editor { address: "/house", clicks: ["Edit letterhead"], field: "Name of the house" },
  Editor { address: "/house", clicks: ["Edit Rialto"], field: "Price (€)" },
  Editor { address: "/house", clicks: ["Edit Rialto"], field: "Weekend price (€)" },
  Editor { address: "/house", clicks: ["Edit Breakfast"], field: "Price (€)" },
]

fn Editor.open(self, browser: Str = "tab") -> BrowserTab {
  tab = open_tab(@address, browser)
  for target in @clicks { tab.click(target) }
  tab
}

fn Editor.begin(self, typed: Str, browser: Str = "tab") -> BrowserTab {
  tab = @open(browser)
  tab.type(@field, typed)
  tab
}

test "no form replaces what another tab has saved since it opened, unless the owner agrees" {
  set_time_limit(4m)
  editor = editors[each(0..editors.size)]
  first = editor.begin("11")
  second = editor.begin("22")
  always(() => not second.is_visible("Use mine instead"), () => second.click("Save"))
  saved = second.stored(:unsent, "guesthouse") else panic("the second tab has saved")

  first.press_in(editor.field, "enter")
  expect first.stored(:unsent, "guesthouse") == saved
  expect first.value(editor.field) == "11"

  first.click("Use mine instead")
  first.click("Save")
  expect first.stored(:unsent, "guesthouse") != saved
}

test "a form is saved as usual if another tab has changed something else" {
  first = editors[2].begin("50")
  second = editors[3].begin("1")
  second.click("Save")
  first.click("Save")
  expect first.is_visible("1 × €24.00") and first.is_visible("€50.00")
}

// A form on one of a list's records, what may be typed in its fields, and its button to remove it.
data Record { editor: Editor, changes: List<(Text, Text)>, remover: Text? }

const records: List<Record> = [
  Record {
    editor: editors[1],
    changes: [("Name", "Paola"), ("Date of birth", "1980-01-01"), ("Paid by", "Claire Moreau")],
    remover: "Remove guest",
  },
  Record { editor: editors[2], changes: [("Payer", "Acme")], remover: "Remove bill" },
  Record { editor: editors[3], changes: [("Name", "Wine"), ("Each (€)", "9")], remover: none },
  Record {
    editor: editors[5],
    changes: [
      ("Name", "Carnival"),
      ("First night", "2027-03-01"),
      ("First night", "2026-12-01"),
      ("Most nights taxed in a stay", "3"),
    ],
    remover: "Remove period",
  },
  Record { editor: editors[7], changes: [("Name", "Ponte")], remover: none },
  Record { editor: editors[9], changes: [("Name", "Brunch")], remover: "Remove extra" },
]

test "whichever field another tab has changed, the owner's choice ends as if it hadn't" {
  set_time_limit(8m)
  record = records[each(0..records.size)]
  button = if each(false, true) { record.remover else return } else { "Save" }
  alone = record.editor.begin("11", browser: "laptop")
  alone.click(button)

  (field, typed) = record.changes[each(0..record.changes.size)]
  first = record.editor.begin("11")
  second = record.editor.open()
  second.type(field, typed)
  second.click("Save")
  if button == "Save" { first.click("Use mine instead") }
  first.click(button)
  expect first.stored(:unsent, "guesthouse") == alone.stored(:unsent, "guesthouse")
}
