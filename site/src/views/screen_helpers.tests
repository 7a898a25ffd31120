// Helpers with which the page tests read the screen.
import test_tabs { BrowserTab, css }

// Returns each row of the table with this label, with " | " between its cells.
pub fn rows_of(tab: BrowserTab, label: Str) -> List<Text> {
  rows = "table[aria-label='{label}'] tbody tr"
  List.filled_by(tab.count(css(rows)), at => {
    tab.texts(css("{rows}:nth-of-type({at + 1}) > *")).filter(cell => cell != "").join(" | ")
  })
}

// Returns what a guest's windows say. The first guest is on floor 1.
pub fn windows_on(tab: BrowserTab, floor: Int) -> List<Text> {
  tab.texts(css(".facade tbody:nth-of-type({floor}) .window"))
}

pub fn guest_taxes(tab: BrowserTab) -> List<Text> { tab.texts(css(".facade td.sum")) }

pub fn rooms_on(tab: BrowserTab, floor: Int) -> List<Text> {
  tab.texts(css(".facade tbody:nth-of-type({floor}) .room"))
}

// Returns the selector of a payer's bill on the board.
pub fn bill_for(payer: Str) -> Text { "[aria-label='Bill for {payer}']" }

// Returns the titles of the charges on a payer's bill.
pub fn charges_for(tab: BrowserTab, payer: Str) -> List<Text> {
  tab.texts(css("{bill_for(payer)} .title"))
}

// Returns all that each of Rialto's lines says, on a payer's bill.
pub fn rialto_on(tab: BrowserTab, payer: Str) -> List<Text> {
  tab.texts(css("{bill_for(payer)} .charge", showing: "Room Rialto"))
}

pub fn bill_totals(tab: BrowserTab) -> List<Text> { tab.texts(css(".total dd")) }

// Returns the rows of a room's details, and then its amount.
pub fn line_for(tab: BrowserTab, room: Str) -> List<Text> {
  tab.texts(css(".charge:has([aria-label='Options for Room {room}']) :is(small div, .number)"))
}

// Goes to a month's summary, and returns its guests, nights, taxed nights and tax.
pub fn month_figures(tab: BrowserTab, month: Str) -> List<Text> {
  tab.visit("/summary?month={month}")
  tab.texts(css(".figures dd"))
}
