// Helpers with which the page tests restore a backup.
import test_tabs { BrowserTab, open_tab }

pub fn restore(tab: BrowserTab, backup: [u8]) {
  tab.click("House")
  tab.add_file("backup.json", "application/json", backup)
  tab.type("Restore a backup", "backup.json")
  tab.click("Replace")
}

// Returns a tab of another browser, which has restored a new backup of this tab's book.
pub fn restored_elsewhere(tab: BrowserTab) -> BrowserTab {
  tab.click("House")
  tab.click("Download a backup")
  other = open_tab("/", browser: "laptop")
  restore(other, tab.downloads()[0].body)
  other
}
