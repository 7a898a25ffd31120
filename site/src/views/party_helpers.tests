// A real guest, for the page tests of what's made up.
import test_tabs { BrowserTab }

// She owes €170 for her room, and the tax on two nights of March.
pub fn enter_eva(tab: BrowserTab) {
  tab.click("New party")
  tab.type("Name", "Eva Berg")
  tab.type("Arrival", "2027-03-01")
  tab.type("Departure", "2027-03-03")
  tab.type("Room", "Campiello")
  tab.click("Save")
}
