import test_tabs { BrowserTab, css, open_tab, wait }
import ./party_helpers { enter_party }
import ./screen_helpers { rows_of }

with test_tabs

test "last month's summary has its own nights of the stays that run over either end" {
  tab = open_tab("/summary")
  expect tab.title() == "Visitor tax for February 2027"
  expect tab.texts(css(".figures dd")) == ["10", "38", "27", "€98.00"]
  expect rows_of(tab, "By reason") == [
    "Full rate | 22 | €4.00 | €88.00",
    "Ages 10–16: 50% off | 5 | €2.00 | €10.00",
    "Past the limit of taxable nights | 7 | €0.00 | €0.00",
    "Ages 0–9: exempt | 2 | €0.00 | €0.00",
    "Exempt: Lives in Venice | 2 | €0.00 | €0.00",
  ]
  guests = rows_of(tab, "By guest")
  expect guests[0] == "Yui Tanaka | 1 Feb – 3 Feb | 3 | 2 | €8.00"
  expect guests[9] == "Marta Reis | 28 Feb | 1 | 1 | €4.00"
  expect tab.texts(css(".paper .alert"))
    == ["This includes 38 nights of made-up guests from the sample, with €98.00 of tax."]
}

test "each month has its total, and a bar in proportion" {
  tab = open_tab("/summary")
  expect tab.texts(css(".month"))[..4] == ["Jan €16.80", "Feb €98.00", "Mar €60.00", "Apr –"]
  bars = tab.bounding_boxes(css(".bar"))
  expect (bars[2].width / bars[1].width - 60.0 / 98.0).abs() < 0.01
}

test "a month says if it has nights still to come, or none at all" {
  tab = open_tab("/summary?month=2027-03")
  expect tab.is_visible("This isn’t final. It includes 18 nights still to come.")
  tab.click("Previous year")
  expect tab.is_visible("Nobody has a night in March 2026.")
}

test "a change to a month that was handed over is pointed out" {
  tab = open_tab("/summary")
  tab.click("Mark as handed over")
  tab.click("Maja Novak")
  tab.click("Edit Maja Novak")
  tab.type("Departure", "2027-02-27")
  tab.click("Save")
  tab.click("February 2027")
  expect tab.texts(css(".handover p"))
    == ["You handed over €98.00 on 1 Mar 2027. The tax is now €4.00 more."]
  tab.click("Mark the difference as settled")
  expect tab.texts(css(".handover p"))
    == ["You handed over €98.00 on 1 Mar 2027. You handed over €4.00 on 1 Mar 2027."]
  tab.click("Unmark")
  expect tab.is_visible("This month hasn’t been handed over.")
}

test "only the summary itself is printed" {
  tab = open_tab("/summary")
  controls = [css(".year"), css(".handover"), css("h1")]
  expect controls.all(it => tab.is_visible(it))
  tab.set_printing(true)
  expect not controls.any(it => tab.is_visible(it)) and tab.is_visible(css(".paper"))
}

test "the CSV has a row for each night" {
  tab = open_tab("/summary")
  tab.click("Nights as CSV")
  file = tab.downloads()[0]
  text = file.text().replace("\"", "")
  expect file.name == "visitor-tax-2027-02.csv" and text.lines().size == 1 + 38
  expect text.contains("2027-02-24,3,Léa Moreau,3,10,Ages 10–16: 50% off,2.00")
}

test "the tax on the printed bills comes to the tax in the months, after a charge is moved" {
  tab = open_tab("/parties/3?show=bills")
  tab.click("Options for Tax: Léa Moreau")
  tab.click("Move to Paolo Bassi")

  var billed = List<Text>()
  for number in 1..=5 {
    tab.visit("/parties/{number}/print")
    billed.append(tab.texts(css(".totals div:nth-of-type(2) dd")))
  }

  // Each list comes to €174.80.
  expect billed
    == ["€32.80", "€12.00", "€20.00", "€32.00", "€6.00", "€20.00", "€20.00", "€8.00", "€24.00"]
  tab.visit("/summary")
  expect tab.texts(css(".month .number")).filter(it => it != "–") == ["€16.80", "€98.00", "€60.00"]
}

test "settling a difference keeps the record of what was handed over before" {
  set_time_limit(2m)
  tab = open_tab("/summary")
  tab.click("Mark as handed over")
  for departure in ["2027-02-27", "2027-02-25"] {
    wait(24h)
    tab.click("Maja Novak")
    tab.click("Edit Maja Novak")
    tab.type("Departure", departure)
    tab.click("Save")
    tab.click("February 2027")
    tab.click("Mark the difference as settled")
  }

  tab.reload()
  expect tab.texts(css(".handover p")) == [
    "You handed over €98.00 on 1 Mar 2027. You handed over €4.00 on 2 Mar 2027. "
      + "You got back €8.00 on 3 Mar 2027.",
  ]
}

fn words_on_made_up(tab: BrowserTab) -> List<Text> {
  tab.texts(css(".paper .alert", showing: "made-up"))
}

test "a month says how much of its tax is made up, on screen and on paper" {
  tab = open_tab("/")
  enter_party(tab, "Eva Berg", "2027-03-01", "2027-03-03", room: "Campiello")
  tab.visit("/summary?month=2027-03")
  for is_printing in [true, false] {
    tab.set_printing(is_printing)
    expect tab.texts(css(".figures dd"))[3] == "€68.00"
    expect words_on_made_up(tab)
      == ["This includes 18 nights of made-up guests from the sample, with €60.00 of tax."]
  }

  tab.click("Front desk")
  tab.click("Remove the sample parties")
  tab.visit("/summary?month=2027-03")
  expect tab.texts(css(".figures dd"))[3] == "€8.00" and words_on_made_up(tab) == []
}

// Returns a month's nights, and its tax in cents.
fn figures_for(tab: BrowserTab, month: Str) -> (Int, Int) {
  tab.visit("/summary?month={month}")
  figures =
    tab.texts(css(".figures dd")).filter_map(it => it.replace("€", "").replace(".", "").to_int())
  (figures[1], figures[3])
}

test "a month calls made up just what removing the samples would take from it" {
  set_time_limit(2m)
  tab = open_tab("/parties/5")
  tab.click(each("Edit Ngozi Okafor", "Add guest"))
  tab.type("Name", each("Eva Berg", "Maja Novak"))
  tab.type("Departure", "2027-04-02")
  tab.click("Save")

  // A guest of the owner's own party may happen to have a sample's name.
  enter_party(tab, "Yui Tanaka", "2027-03-30", "2027-05-02")

  months = ["2027-01", "2027-02", "2027-03", "2027-04", "2027-05"]
  before = months.map(month => (figures_for(tab, month), words_on_made_up(tab)))
  tab.click("Front desk")
  tab.click("Remove the sample parties")
  for at, month in months {
    ((nights, tax), words) = before[at]
    (nights_left, tax_left) = figures_for(tab, month)
    expect words_on_made_up(tab) == []
    if nights == nights_left {
      expect words == []
    } else {
      count = (nights - nights_left).with_noun("night", "nights")
      amount = Euros.units(tax - tax_left)
      expect words
        == ["This includes {count} of made-up guests from the sample, with €{amount} of tax."]
    }
  }
}

test "a month says that it has made-up guests even if they owe no tax" {
  tab = open_tab("/parties/2")
  tab.click("Edit Maja Novak")
  tab.type("Arrival", "2027-06-01")
  tab.type("Departure", "2027-06-02")
  tab.type("Exempt from tax because", "Tour guide")
  tab.click("Save")
  tab.visit("/summary?month=2027-06")
  expect words_on_made_up(tab)
    == ["This includes 1 night of made-up guests from the sample, with €0.00 of tax."]
}
