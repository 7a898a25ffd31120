// One party's screen, with its guests' nights and then its bills.
import locale
import ../desk
import ../rules/calendar { stage_of }
import ../rules/ids { PartyId }
import ../rules/party { Party }
import ./layout { Layout }
import ./nights { Nights }

view PartyScreen(number: Int) at "/parties/{number}" in Layout {
  match desk.book.party(PartyId(number)) {
    some(party) => <PartyDetails party={party}/>
    none => <NoSuchParty/>
  }
}

pub view NoSuchParty() {
  <title>"No such party"</title>
  <div class="empty">
    <h1>"This party isn’t in the book"</h1>
    <a href="/">"Back to the front desk"</a>
  </div>
}

view PartyDetails(party: Party) {
  live stage = stage_of(party, desk.today)

  <title>{party.name}</title>
  <header>
    <hgroup>
      <h1>{party.name}</h1>
      <p class="row">
        <span class="badge stage-{@stage.name}">{@stage.label}</span>
        if party.arrival() is some(arrival) and party.departure() is some(departure) {
          <span>"{locale.date(arrival)} to {locale.date(departure)}"</span>
        }
      </p>
    </hgroup>
  </header>
  <Nights party={party}/>
}
