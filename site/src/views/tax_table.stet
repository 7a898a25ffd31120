// The owner's table of rates, age reductions and limits.
import fields
import icons { Icon }
import locale
import time { Date }
import extra/data_table { column }
import ../desk
import ../rules/ids { PeriodId }
import ../rules/money { Cents, reduced }
import ../rules/tariff { Period }
import ../wording { euros }
import ./layout { Layout }
import ./period_form { PeriodForm }

data Row {
  id: Int,
  name: Text,
  starts: Date,
  rate: Cents,
  night_limit: Int,
  reductions: List<Text>,
}

pub Row is fields.Fields

fn row_for(period: Period) -> Row {
  reductions = period.reductions.map(it => {
    left = reduced(period.rate, it.percent_off)
    if left > 0 { "{wording.reduction(it)} ({euros(left)})" } else { wording.reduction(it) }
  })

  Row {
    id: Int(period.id),
    name: period.name,
    starts: period.starts,
    rate: period.rate.units,
    night_limit: period.night_limit,
    reductions,
  }
}

view TaxTable() at "/rates" in Layout {
  var opened: PeriodId? = none
  live rows = desk.book.tariff.periods.map(row_for)
  live columns = [
    column("name", "Period"),
    column("starts", "From"),
    column("reductions", "Age reductions", sortable: false, cell_class: "wrap"),
    column("night_limit", "Most nights taxed"),
    column("rate", "Per guest and night"),
  ]
  live table =
    data_table.table(@rows, row => "{row.id}", @columns, default_sort: "-starts", is_paged: false)
  live current = desk.book.tariff.period_on(desk.today)?.id

  <title>"Tax table"</title>
  <header>
    <hgroup><h1>"Tax table"</h1><p>"Each period lasts until the next one starts."</p></hgroup>
    <button class="primary" on.click={@opened = PeriodId(desk.new_id())}>
      <Icon name={icons.plus}/>"Add period"
    </button>
  </header>
  <ExampleRates>
    <button class="small" on.click={desk.change(it => it.confirm_rates())}>
      "Confirm the rates"
    </button>
  </ExampleRates>
  if @opened is some(id) {
    <PeriodForm key={id} id={id} on.close={@opened = none}/>
  }
  <data_table.Table
    table={@table}
    label="Periods"
    class="panel"
    empty="There are no periods, so no night is taxed."
  >
    view cell(row, field) {
      match field {
        "name" => <div class="row">
          <button
            class="plain editable"
            aria-label="Edit the period from {locale.date(row.starts)}"
            on.click={@opened = PeriodId(row.id)}
          >
            <strong>{row.name}</strong><Icon name={icons.pencil}/>
          </button>
          if PeriodId(row.id) == @current { <span class="badge stage-staying">"In force"</span> }
        </div>
        "starts" => "{locale.date(row.starts)}"
        "night_limit" => "{row.night_limit}"
        "rate" => <strong>{euros(row.rate)}</strong>
        else => <div>
          for at, text in row.reductions key at { <div>{text}</div> }
          if row.reductions.is_empty() { "None" }
        </div>
      }
    }
  </data_table.Table>
  <HowItIsApplied/>
}

view HowItIsApplied() {
  <section>
    <h2>"How the table is applied"</h2>
    <div class="columns">
      <div>
        <h3><Icon name={icons.bed_double}/>"One stay, one count"</h3>
        <p>
          "Nights are counted from each guest’s own arrival, free ones included. A new room, month or season never restarts the count."
        </p>
      </div>
      <div>
        <h3><Icon name={icons.cake}/>"Age on the night"</h3>
        <p>
          "A guest is a year older from the night of their birthday. If two reductions cover an age, they get the larger."
        </p>
      </div>
      <div>
        <h3><Icon name={icons.calendar_plus}/>"When the rules change"</h3>
        <p>
          "Add a period, and earlier nights stay as they were. Editing a period changes all of its nights, even on bills that are paid."
        </p>
      </div>
    </div>
  </section>
}

// `children` is the way on to confirming them.
pub view ExampleRates(children: view() = view() { <a href="/rates">"Open the tax table"</a> }) {
  if not desk.book.are_rates_confirmed {
    <div class="alert warning screen-only">
      <span>"The tax rates began as examples, and need checking."</span>
      children()
    </div>
  }
}

pub view MissingRates(count: Int) {
  if count > 0 {
    <p class="alert danger">
      <span>
        "There’s no rate for {wording.nights(count)} here, so the tax may be too low. "
        <a class="screen-only" href="/rates">"Open the tax table"</a>
      </span>
    </p>
  }
}
