// A helper with which the page tests make a small change to the book.
import test_tabs { BrowserTab }

// The tab has to be on House.
pub fn rename_house(tab: BrowserTab, name: Str) {
  tab.click("Edit letterhead")
  tab.type("Name of the house", name)
  tab.click("Save")
}
