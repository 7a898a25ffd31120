// The table of every party, with those who need attention today at the top.
import fields
import locale
import time { Date }
import extra/data_table { column }
import ../desk
import ../rules/bills
import ../rules/calendar { Stage, stage_of }
import ../rules/money { Cents }
import ../rules/party { Party }
import ../wording { euros }

data Row {
  number: Int,
  name: Text,
  guests: Text,
  stage: Stage,
  arrival: Date?,
  departure: Date?,
  tax: Cents,
  total: Cents,
  // One payer's refund doesn't settle another's bill, so the two are kept apart.
  due: Cents,
  refund: Cents,
}

pub Row is fields.Fields

fn row_for(party: Party) -> Row {
  statements = bills.statements_of(desk.book.tariff, party)
  Row {
    number: Int(party.id),
    name: party.name,
    guests: party.guests.map(guest => guest.name).join(", "),
    stage: stage_of(party, desk.today),
    arrival: party.arrival(),
    departure: party.departure(),
    tax: statements.sum(it => it.tax()),
    total: statements.sum(it => it.total()),
    due: statements.sum(it => max(0, it.balance())),
    refund: statements.sum(it => max(0, -it.balance())),
  }
}

fn days_from_today(row: Row) -> Int {
  time.days_between(desk.today, row.arrival else desk.today).abs()
}

pub view PartyList() {
  live rows = desk.book.parties.map(party => row_for(party)).sorted_by(row => days_from_today(row))
  live columns = [
    column("name", "Party", cell_class: "wrap", also_shows: ["guests"]),
    column("stage", "Status", cell_class: "card-top"),
    column("arrival", "Arrival"),
    column("departure", "Departure"),
    column("tax", "Visitor tax", searchable: false),
    column("total", "Total", searchable: false),
    column("due", "To pay", searchable: false),
  ]
  live table = data_table.table(@rows, row => "{row.number}", @columns, default_sort: "stage")

  <section>
    <header>
      <h2>"Parties"</h2><data_table.Search table={@table} label="Find a party or a guest"/>
    </header>
    <data_table.Table
      table={@table}
      label="Parties"
      class="panel"
      empty="There are no parties yet. Press “New party” to enter one."
    >
      view cell(row, field) {
        match field {
          "name" => <div class="named">
            <a class="row-link" href="/parties/{row.number}">{row.name}</a>
            <small>{row.guests}</small>
          </div>
          "stage" => <span class="badge stage-{row.stage.name}">{row.stage.label}</span>
          "arrival" => if row.arrival is some(date) { "{locale.date(date)}" }
          "departure" => if row.departure is some(date) { "{locale.date(date)}" }
          "tax" => "{euros(row.tax)}"
          "total" => "{euros(row.total)}"
          else => <Owing row={row}/>
        }
      }
    </data_table.Table>
    if @rows.size > 10 { <data_table.Footer table={@table}/> }
  </section>
}

view Owing(row: Row) {
  if row.due > 0 { <strong>{euros(row.due)}</strong> }
  if row.refund > 0 { <div class="warning">"Refund {euros(row.refund)}"</div> }
  if row.due == 0 and row.refund == 0 and row.total > 0 {
    <span class="status success">"Paid"</span>
  }
}
