import test_tabs { BrowserTab, css, open_tab }
import ./backup_helpers { restore_backup, restored_elsewhere }
import ./party_helpers { enter_party }
import ./screen_helpers { bill_totals }

with test_tabs

fn warns_of_example_rates(tab: BrowserTab) -> Bool {
  tab.is_visible(css(".alert", showing: "The tax rates began as examples, and need checking."))
}

// Returns those of the screens that should warn of example rates that do.
fn warnings(tab: BrowserTab) -> List<Text> {
  screens.filter(address => {
    tab.visit(address)
    warns_of_example_rates(tab)
  })
}

const screens: List<Text> = ["/parties/1", "/parties/1?show=bills", "/summary", "/rates"]

// She owes €170 for her room, and the tax on two nights of March.
fn leave_only_eva(tab: BrowserTab) {
  tab.click("Front desk")
  tab.click("Remove the sample parties")
  enter_party(tab, "Eva Berg", "2027-03-01", "2027-03-03", room: "Campiello")
}

fn raise_the_rate(tab: BrowserTab) {
  tab.click("Tax table")
  tab.click("Edit the period from 1 Feb 2027")
  tab.type("Rate a night (€)", "4.50")
  tab.click("Save")
}

test "the example rates are pointed out after the samples have gone, but not on paper" {
  set_time_limit(2m)
  tab = open_tab("/")
  leave_only_eva(tab)
  raise_the_rate(tab)
  expect warnings(tab) == screens

  tab.visit("/parties/1/print")
  expect bill_totals(tab) == ["€179.00"] and not warns_of_example_rates(tab)
  tab.set_printing(true)
  expect warnings(tab) == []
}

type Edit = nothing | edit_period | add_period | remove_period | hand_over | restore_elsewhere

test "nothing that's done to the samples, the periods or the book passes for a confirmation" {
  set_time_limit(2m)
  var tab = open_tab("/")
  if each(true, false) { leave_only_eva(tab) }
  match Edit.all[each(0..Edit.all.size)] {
    :nothing => {}
    :edit_period => raise_the_rate(tab)
    :add_period => {
      tab.click("Tax table")
      tab.click("Add period")
      tab.type("Name", "Summer")
      tab.type("First night", "2027-06-01")
      tab.click("Save")
    }
    :remove_period => {
      tab.click("Tax table")
      tab.click("Edit the period from 1 Feb 2027")
      tab.click("Remove period")
    }
    :hand_over => {
      tab.click("Monthly tax")
      tab.click("Mark as handed over")
    }
    :restore_elsewhere => tab = restored_elsewhere(tab)
  }

  expect warnings(tab) == screens
}

test "a confirmation can be undone, is saved, and goes with a backup" {
  set_time_limit(2m)
  tab = open_tab("/")
  leave_only_eva(tab)
  raise_the_rate(tab)
  tab.click("Confirm the rates")
  expect not warns_of_example_rates(tab)
  tab.click("Undo")
  expect warns_of_example_rates(tab)

  tab.click("Confirm the rates")
  tab.reload()
  expect warnings(tab) == [] and warnings(restored_elsewhere(tab)) == []
}

test "rates that are confirmed before the samples are removed stay so" {
  tab = open_tab("/rates")
  tab.click("Confirm the rates")
  tab.reload()
  expect warnings(tab) == []
  leave_only_eva(tab)
  expect warnings(tab) == []
}

// The page wrote these before its rates could be confirmed.
const old_with_samples: [u8] = embed "old_backups/paolo_in_rialto.json"
const old_without_samples: [u8] = embed "old_backups/samples_removed.json"

test "an old book counts as confirmed, unless it still had its samples" {
  set_time_limit(2m)
  tab = open_tab("/")
  restore_backup(tab, old_without_samples)
  expect warnings(tab) == []

  restore_backup(tab, old_with_samples)
  expect warnings(tab) == screens
  leave_only_eva(tab)
  tab.reload()
  expect warnings(tab) == screens
}
