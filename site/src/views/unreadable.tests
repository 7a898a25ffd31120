// A saved book that can't be read, and that may leave no room for another.
import test_tabs { BrowserTab, css, open_tab, wait }
import ./backup_helpers { download_backup, restore_backup }
import ./house_helpers { rename_house }

with test_tabs

test "the page says if the saved book can't be read" {
  tab = open_tab("/")
  tab.store(:unsent, "guesthouse", "damaged")
  tab.reload()
  expect tab.has_text(css(".alert.danger"), "Your saved book couldn’t be read")
}

test "a saved book that can't be read can be downloaded, whatever has been saved since" {
  set_time_limit(2m)
  tab = open_tab("/house")
  backup = download_backup(tab)
  damaged = each(backup.first_bytes(900), backup.replace("2027-02-23", "2027-02-32"))
  tab.store(:unsent, "guesthouse", damaged)
  tab.reload()

  if each(false, true) {
    tab.visit("/parties/3?show=bills")
    tab.click("Mark as paid: Paolo Bassi")
    tab.click("House")
  }

  if each(false, true) { restore_backup(tab, backup) }
  tab.click("Download the unreadable book")
  expect tab.downloads()[1].text() == damaged
}

const large = 3_100_000

fn open_beside(key: Str, text: Str) -> BrowserTab {
  tab = open_tab("/house")
  tab.store(:unsent, key, text)
  tab.reload()
  tab
}

fn discard(tab: BrowserTab) {
  tab.click("Discard the unreadable book…")
  tab.click("Discard")
}

fn is_pointed_to_discarding(tab: BrowserTab) -> Bool {
  tab.texts(css(".alert", showing: "Your latest changes aren’t saved"))
    .any(it => it.contains("discard it under House"))
}

// The browser's own notice is one of these.
fn shows_any_alarm(tab: BrowserTab) -> Bool {
  tab.count(css(".alert.danger")) > 0 or tab.is_visible("Dismiss")
}

// It's large because of an address that's only printed.
fn large_backup(tab: BrowserTab) -> Text {
  payer = `"payer":"Yui Tanaka","address":"`
  backup = download_backup(tab)
    .replace("Ca’ dei Gabbiani", "Casa Grande")
    .replace(payer, payer + "a".repeat(large))
  expect backup.size > large
  backup
}

test "a large unreadable book is discarded once the owner agrees, and the one on screen is saved" {
  set_time_limit(4m)
  damaged = "x".repeat(large)
  tab = open_beside("guesthouse", damaged)
  rename_house(tab, "Casa Nuova")
  expect is_pointed_to_discarding(tab) and shows_any_alarm(tab)

  tab.click("Discard the unreadable book…")
  tab.click("Download it first")
  tab.click("Cancel")
  tab.click("Download the unreadable book")
  expect tab.downloads().map(it => it.text() == damaged) == [true, true]
  expect tab.stored(:unsent, "guesthouse") == damaged

  discard(tab)
  expect not shows_any_alarm(tab) and not tab.is_visible("Download the unreadable book")
  tab.reload()
  expect tab.texts(css("h1")) == ["Casa Nuova"] and not shows_any_alarm(tab)
  expect tab.stored_keys(:unsent) == ["guesthouse"]
}

test "a large backup is kept, whether it's restored before or after the discarding" {
  set_time_limit(4m)
  tab = open_beside("guesthouse", "x".repeat(large))
  backup = large_backup(tab)
  if each(true, false) {
    restore_backup(tab, backup.bytes)
    expect is_pointed_to_discarding(tab)
    discard(tab)
  } else {
    discard(tab)
    restore_backup(tab, backup.bytes)
  }

  expect not shows_any_alarm(tab)
  tab.reload()
  expect tab.texts(css("h1")) == ["Casa Grande"] and not shows_any_alarm(tab)
}

// Downloads every unreadable book that House offers. Chromium allows only ten downloads a second.
fn offered(tab: BrowserTab) -> List<Text> {
  wait(2s)
  before = tab.downloads().size
  for at in 0..tab.count(css(".unreadable")) {
    tab.click(css(".unreadable:nth-of-type({at + 1}) button", text: "Download the unreadable book"))
  }

  tab.downloads()[before..].map(it => it.text())
}

// Each book that's damaged is set aside at the next save, if there's room, beside any earlier ones.
test "however many books were damaged, each is kept until it's discarded, and then there's room" {
  set_time_limit(8m)
  sizes: List<Int> =
    each([100], [1_800_000], [2_400_000], [100, large], [1_800_000, 100, 1_000_000])
  tab = open_tab("/house")
  var damaged = List<Text>()
  for at, size in sizes {
    if at > 0 { rename_house(tab, "Casa Nuova") }
    damaged.push("{at}".repeat(size))
    tab.store(:unsent, "guesthouse", damaged[at])
    tab.reload()
  }

  backup = large_backup(tab)
  if each(false, true) { rename_house(tab, "Casa Nuova") }
  restore_backup(tab, backup.bytes)
  expect is_pointed_to_discarding(tab) == (sizes.sum() > 2_200_000)

  while not damaged.is_empty() {
    texts = offered(tab)
    expect texts.sorted() == damaged
    tab.click(css(".unreadable:nth-of-type(1) button", text: "Discard the unreadable book…"))
    tab.click("Discard")
    damaged.retain(it => it != texts[0])
  }

  expect offered(tab).is_empty() and tab.count(css(".alert.danger")) == 0
  tab.reload()
  expect tab.texts(css("h1")) == ["Casa Grande"] and tab.stored_keys(:unsent) == ["guesthouse"]
}

test "discarding takes nothing that another tab has saved since the question was asked" {
  set_time_limit(4m)
  tab = open_tab("/house")
  newer = each(download_backup(tab).replace("Ca’ dei Gabbiani", "Casa Altra"), "damaged again")
  tab.store(:unsent, "guesthouse", "damaged")
  tab.reload()
  tab.click("Discard the unreadable book…")
  tab.store(:unsent, "guesthouse", newer, is_heard: each(true, false))
  if tab.is_visible("Discard") { tab.click("Discard") }
  expect tab.stored(:unsent, "guesthouse") == newer
}

test "another tab's discarding is seen at once, and this tab can still undo its own change" {
  set_time_limit(4m)
  tab = open_beside("guesthouse", "x".repeat(large))
  other = open_tab("/house")
  rename_house(tab, "Casa Nuova")
  discard(tab)
  expect other.texts(css("h1")) == ["Casa Nuova"] and offered(other).is_empty()
  tab.click("Undo")
  expect other.texts(css("h1")) == ["Ca’ dei Gabbiani"]
}

test "a book that was set aside is discarded in every tab, and the saved one stays as it is" {
  set_time_limit(4m)
  tab = open_beside("guesthouse", "damaged")
  rename_house(tab, "Casa Nuova")
  saved = tab.stored(:unsent, "guesthouse")
  other = open_tab("/house")
  expect offered(other) == ["damaged"]
  discard(tab)
  expect offered(other).is_empty() and tab.stored(:unsent, "guesthouse") == saved
}
