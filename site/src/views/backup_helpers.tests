// Helpers with which the page tests download a backup, and restore one.
import test_tabs { BrowserTab, open_tab }

pub fn download_backup(tab: BrowserTab) -> Text {
  tab.click("House")
  tab.click("Download a backup")
  (tab.downloads().last() else panic("it was downloaded")).text()
}

// Picks the file, and leaves the page's question unanswered.
pub fn begin_restoring(tab: BrowserTab, backup: [u8]) {
  tab.click("House")
  tab.add_file("backup.json", "application/json", backup)
  tab.type("Restore a backup", "backup.json")
}

pub fn restore_backup(tab: BrowserTab, backup: [u8]) {
  begin_restoring(tab, backup)
  tab.click("Replace")
}

// Returns a tab of another browser, which has restored a new backup of this tab's book.
pub fn restored_elsewhere(tab: BrowserTab) -> BrowserTab {
  backup = download_backup(tab)
  other = open_tab("/", browser: "laptop")
  restore_backup(other, backup)
  other
}
