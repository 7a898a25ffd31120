// A party's bills as they're printed, one to a sheet.
import icons { Icon }
import locale
import ../bill_lines { lines_for }
import ../desk
import ../rules/bills { Statement }
import ../rules/guest { Guest }
import ../rules/ids { PartyId }
import ../rules/party { Party }
import ../rules/tax
import ../wording { euros }
import ./layout { Layout }
import ./paper { Paper, PrintButton }
import ./party_screen { NoSuchParty }
import ./totals { Totals }

view PrintedBills(number: Int) at "/parties/{number}/print" in Layout {
  var chosen: Int? = none

  if desk.book.party(PartyId(number)) is some(party) {
    <title>"Bills for {party.name}"</title>
    <div class="row screen-only toolbar">
      <h1 class="sr-only">"Bills for {party.name}"</h1>
      <a class="button ghost" href="/parties/{number}?show=bills">
        <Icon name={icons.arrow_left}/>"Back"
      </a>
      <select class="end" aria-label="Bills to print" value={edit @chosen}>
        <option value="">"All bills"</option>
        for bill in party.bills { <option value="{Int(bill.id)}">{bill.payer}</option> }
      </select>
      <PrintButton/>
    </div>
    for statement in bills.statements_of(desk.book.tariff, party) key statement.bill.id {
      is_blank = statement.charges.is_empty() and statement.bill.paid == 0
      if @chosen == Int(statement.bill.id) or (@chosen is none and not is_blank) {
        <PrintedBill party={party} statement={statement}/>
      }
    }
  } else {
    <NoSuchParty/>
  }
}

view PrintedBill(party: Party, statement: Statement) {
  live taxed = party.guests.filter(guest => statement.charges.any(it => it.id == :tax(guest.id)))

  <Paper title="Bill" subtitle={locale.date(desk.today, :long)}>
    <dl class="addressee">
      <div>
        <dt>"For"</dt>
        <dd class="payer">{statement.bill.payer}</dd>
        <dd class="address">{statement.bill.address}</dd>
      </div>
      <div><dt>"Stay no. {Int(party.id)}"</dt><dd>{party.name}</dd></div>
    </dl>
    <table class="lines" aria-label="Charges">
      <thead><tr><th>"Charge"</th><th>"Details"</th><th class="number">"Amount"</th></tr></thead>
      <tbody>
        for line in lines_for(desk.book, party, statement.charges) {
          <tr>
            <td>{line.title}</td>
            <td class="muted">
              for at, detail in line.details key at { <div>{detail}</div> }
            </td>
            <td class="number">{euros(line.amount)}</td>
          </tr>
        }
      </tbody>
    </table>
    <div class="foot"><Totals statement={statement}/></div>
    if not @taxed.is_empty() { <TaxWorking guests={@taxed}/> }
    <p class="farewell" lang="it">"Grazie e arrivederci"</p>
  </Paper>
}

view TaxWorking(guests: [Guest]) {
  <div>
    <h3>"How the visitor tax was worked out"</h3>
    <table aria-label="Visitor tax">
      <thead>
        <tr>
          <th>"Guest"</th>
          <th>"Nights of"</th>
          <th>"Reason"</th>
          <th class="number">"Nights × rate"</th>
          <th class="number">"Tax"</th>
        </tr>
      </thead>
      <tbody>
        for guest in guests {
          nights = tax.nights_of(desk.book.tariff, guest)
          for at, run in nights.chunks_by(night => (night.reason, night.tax)) key at {
            <tr>
              <td>
                if at == 0 { "{guest.name}" }
              </td>
              <td>{wording.days(run[0].date, run[run.size - 1].date)}</td>
              <td>{wording.reason(run[0].reason)}</td>
              <td class="number">"{run.size} × {euros(run[0].tax)}"</td>
              <td class="number">{euros(run.sum(night => night.tax))}</td>
            </tr>
          }
        }
      </tbody>
    </table>
  </div>
}
