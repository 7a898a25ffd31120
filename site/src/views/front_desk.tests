import test_tabs { css, open_tab }

with test_tabs

test "removing the samples keeps the owner's own party" {
  tab = open_tab("/")
  tab.click("New party")
  tab.type("Name", "Eva Berg")
  tab.type("Departure", "2027-03-02")
  tab.click("Save")
  tab.click("Front desk")
  tab.click("Remove the sample parties")
  expect tab.texts(css(".row-link")) == ["Eva Berg"] and not tab.is_visible("Try a checkout")
}

test "with the samples gone, the screens say that they're empty" {
  tab = open_tab("/summary")
  tab.click("Mark as handed over")
  tab.click("Front desk")
  expect tab.attribute("Try a checkout", "href") == "/parties/3"
  tab.click("Remove the sample parties")
  expect tab.is_visible("There are no parties yet. Press “New party” to enter one.")
  tab.visit("/summary?month=2027-02")
  expect tab.texts(css(".figures dd")) == ["0", "0", "0", "€0.00"]
  expect tab.is_visible("This month hasn’t been handed over.")
}

test "removing the samples keeps a guest whom the owner has entered in one of them" {
  tab = open_tab("/parties/5")
  tab.click(each("Edit Ngozi Okafor", "Add guest"))
  tab.type("Name", "Eva Berg")
  tab.click("Save")
  tab.click("Front desk")
  tab.click("Remove the sample parties")
  expect tab.texts(css("[aria-label=Parties] .named small")) == ["Eva Berg"]
  expect tab.has_text(css("body"), "“Okafor family” stays, since it has a guest of yours")
  tab.visit("/summary?month=2027-03")
  expect tab.texts(css(".figures dd")) == ["1", "4", "4", "€16.00"]
}
