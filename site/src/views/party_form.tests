import test_tabs { css, open_tab }

test "a party can be renamed, removed and put back" with test_tabs {
  tab = open_tab("/parties/2")
  tab.click("Dr Novak")
  tab.type("Party’s name", "Conference")
  tab.click("Save")
  tab.click("Conference")
  tab.click("Remove party")
  expect tab.address() == "/" and tab.count(css(".row-link")) == 4
  tab.click("Put back")
  expect tab.texts(css(".row-link")).has("Conference")
}
