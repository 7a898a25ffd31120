import test_tabs { css, open_tab }
import ./party_helpers { enter_party }

with test_tabs

test "a party can be renamed, removed and put back" {
  tab = open_tab("/parties/5")
  tab.click("Okafor family")
  tab.type("Party’s name", "Conference")
  tab.click("Save")
  tab.click("Conference")
  tab.click("Remove party")
  expect tab.address() == "/" and tab.count(css(".row-link")) == 4
  tab.click("Put back")
  expect tab.texts(css(".row-link")).has("Conference")
}

test "a removed party's number isn't used again" {
  set_time_limit(2m)
  tab = open_tab("/")
  enter_party(tab, "Anna", "2027-04-01", "2027-04-05", room: "Rialto")
  tab.click("Anna")
  tab.click("Remove party")
  enter_party(tab, "Bea", "2027-04-01", "2027-04-05", room: "Rialto")
  tab.click("Print bills")
  expect tab.texts(css(".addressee dt")) == ["For", "Stay no. 7"]
}

const refusal = "A party with a payment on any of its bills can’t be removed."

test "a party that has paid can't be removed, until its payment is taken off" {
  tab = open_tab("/parties/2")
  tab.click("Dr Novak")
  expect not tab.is_visible("Remove party") and tab.is_visible(refusal)
  tab.visit("/summary")
  expect tab.texts(css(".figures dd"))[3] == "€98.00"

  tab.visit("/parties/2?show=bills")
  tab.click("Edit the bill for University of Ljubljana")
  tab.type("Paid so far (€)", "0")
  tab.click("Save")
  tab.click("Dr Novak")
  expect not tab.is_visible(refusal)
  tab.click("Remove party")
  tab.click("Monthly tax")
  expect tab.texts(css(".figures dd"))[3] == "€86.00"
}

test "a payment on any one bill keeps the party, even if this tab hasn't yet heard of it" {
  tab = open_tab("/parties/3?show=bills")
  tab.click("Mark as paid: Paolo Bassi")
  paid = tab.stored(:unsent, "guesthouse") else panic("the payment was saved")
  tab.click("Undo")
  tab.click("Moreau reunion")
  tab.store(:unsent, "guesthouse", paid, is_heard: false)
  tab.click("Remove party")
  expect tab.has_text(css("dialog"), refusal) and tab.stored(:unsent, "guesthouse") == paid
}
