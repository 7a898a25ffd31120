// The screen on which the owner picks a month, prints its summary and notes that it's handed over.
import browser
import icons { Icon }
import locale
import time { YearMonth }
import ../desk
import ../nights_csv
import ../rules/handover { Handover, Instalment }
import ../rules/money { Cents, Euros }
import ../rules/summary { Entry }
import ../wording { euros }
import ./layout { Layout }
import ./paper { PrintButton }
import ./printed_summary { PrintedSummary }
import ./tax_table { ExampleRates }

view SummaryScreen(month: YearMonth? = none) at "/summary" in Layout {
  live months = summary.by_month(desk.book)
  live this_month = desk.today.year_month()

  // The month to hand over is usually the one that has just ended.
  live last_month = @this_month.plus_months(-1) else @this_month
  live shown = month else (if @months.has(@last_month) { @last_month } else { @this_month })
  live entries: List<Entry> = @months.get(@shown) else []

  <title>"Visitor tax for {wording.month_name(@shown)}"</title>
  <header class="screen-only">
    <hgroup>
      <h1>"Tax to hand over"</h1>
      <p>"A night belongs to the month of its evening, whenever its bill is paid."</p>
    </hgroup>
    <button
      on.click={Files.download(File([nights_csv.write(@entries)], "visitor-tax-{@shown}.csv"))}
    >
      <Icon name={icons.download}/>"Nights as CSV"
    </button>
    <PrintButton/>
  </header>
  <ExampleRates/>
  <div class="year-and-month">
    <Year months={@months} shown={@shown}/>
    <div>
      <HandoverNote month={@shown} total={summary.total(@entries)}/>
      <PrintedSummary month={@shown} entries={@entries}/>
    </div>
  </div>
}

view Year(months: Map<YearMonth, List<Entry>>, shown: YearMonth) {
  live year = YearMonth { ..shown, month: 1 }.through(YearMonth { ..shown, month: 12 })
  live totals = @year.map(month => summary.total(months.get(month) else []))
  live highest = max(1, @totals.max() else 0)

  <nav class="panel year screen-only" aria-label="Months">
    <header>
      <a
        class="button ghost icon"
        aria-label="Previous year"
        href="/summary?month={shown.plus_months(-12) else shown}"
      >
        <Icon name={icons.chevron_left}/>
      </a>
      <h2>"{shown.year}"</h2>
      <a
        class="button ghost icon"
        aria-label="Next year"
        href="/summary?month={shown.plus_months(12) else shown}"
      >
        <Icon name={icons.chevron_right}/>
      </a>
    </header>
    for at, month in @year key month {
      <a class="month" href="/summary?month={month}" aria-current={if month == shown { "page" }}>
        <span>
          {locale.month_name(month.month, short: true)}
          <HandoverMark month={month} total={@totals[at]}/>
        </span>
        <span class="number">
          if months.has(month) { "{euros(@totals[at])}" } else { "–" }
        </span>
        <i class="bar" style.width="{@totals[at] * 100 / @highest}%"></i>
      </a>
    }
  </nav>
}

view HandoverMark(month: YearMonth, total: Cents) {
  handover = desk.book.handovers.get(month) else return

  if handover.amount.units == total {
    <span class="success" role="img" aria-label="handed over"><Icon name={icons.check}/></span>
  } else {
    <span class="warning" role="img" aria-label="changed since it was handed over">
      <Icon name={icons.triangle_alert}/>
    </span>
  }
}

fn record(month: YearMonth, total: Cents) {
  (date, amount) = (desk.today, Euros.units(total))
  desk.change(book => {
    if edit book.handovers.get(month) is some(handover) {
      handover.settle(date, amount)
    } else {
      book.handovers[month] = Handover { date, amount }
    }
  })
}

fn forget(month: YearMonth) {
  desk.change(book => book.handovers.retain((other, _) => other != month))
}

fn in_words(it: Instalment) -> Text {
  verb = if it.amount < 0 { "got back" } else { "handed over" }
  "You {verb} {euros(it.amount.abs())} on {locale.date(it.date)}."
}

view HandoverNote(month: YearMonth, total: Cents) {
  <div class="panel handover screen-only">
    if desk.book.handovers.get(month) is some(handover) {
      difference = total - handover.amount.units
      <p>
        {handover.instalments().map(it => in_words(it)).join(" ")}
        if difference != 0 {
          <strong class="warning">
            " The tax is now {euros(difference.abs())} {if difference > 0 { "more" } else { "less" }}."
          </strong>
        }
      </p>
      if difference != 0 {
        <button class="small" on.click={record(month, total)}>
          "Mark the difference as settled"
        </button>
      }
      <button class="small ghost" on.click={forget(month)}>"Unmark"</button>
    } else {
      <p>"This month hasn’t been handed over."</p>
      <button class="small" on.click={record(month, total)}>"Mark as handed over"</button>
    }
  </div>
}
