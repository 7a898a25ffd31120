// One party's screen, with a tab for its guests' nights and one for its bills.
import icons { Icon }
import locale
import widgets/tabs
import ../desk
import ../rules/calendar { stage_of }
import ../rules/charges
import ../rules/ids { PartyId }
import ../rules/party { Party }
import ../rules/summary
import ../wording { euros }
import ./bill_board { BillBoard }
import ./layout { Layout }
import ./nights { Nights }
import ./party_form { PartyForm }
import ./shift_form { ShiftForm }
import ./tax_table { ExampleRates, MissingRates }

table Part | label: Str {
  nights   | "Guests and visitor tax"
  bills    | "Bills"
}

view PartyScreen(number: Int, edit show: Part = :nights) at "/parties/{number}" in Layout {
  match desk.book.party(PartyId(number)) {
    some(party) => <PartyDetails party={party} part={edit @show}/>
    none => <NoSuchParty/>
  }
}

pub view NoSuchParty() {
  <title>"No such party"</title>
  <div class="empty">
    <h1>"This party isn’t in the book"</h1>
    <a href="/">"Back to the front desk"</a>
  </div>
}

view PartyDetails(party: Party, edit part: Part) {
  var is_editing = false
  var is_shifting = false
  live entries = summary.entries_of_party(desk.book.tariff, party)
  live stage = stage_of(party, desk.today)

  <title>{party.name}</title>
  <header>
    <hgroup>
      <h1>
        <button class="plain editable" data-tip="Rename or remove" on.click={@is_editing = true}>
          {party.name}<Icon name={icons.pencil}/>
        </button>
      </h1>
      <p class="row">
        <span class="badge stage-{@stage.name}">{@stage.label}</span>
        if party.arrival() is some(arrival) and party.departure() is some(departure) {
          <span>"{locale.date(arrival)} to {locale.date(departure)}"</span>
          <button on.click={@is_shifting = true}>
            <Icon name={icons.calendar_sync}/>"Move the dates…"
          </button>
        }
      </p>
    </hgroup>
    <Figures party={party}/>
  </header>
  if @is_editing {
    <PartyForm key={party.id} party={party} on.close={@is_editing = false}/>
  }
  if @is_shifting {
    <ShiftForm key={party.id} party={party} on.close={@is_shifting = false}/>
  }
  <ExampleRates/>
  <MissingRates count={@entries.count(entry => entry.night.reason is :no_rate)}/>
  <Clashes party={party}/>
  <tabs.Tabs
    id="party"
    aria-label="Parts of the stay"
    items={Part.all}
    selected={@part}
    on.select={@part = value}
  >
    view label(tab) { {tab.label} }
  </tabs.Tabs>
  <tabs.Panel id="party" class="part">
    match @part {
      :nights => <Nights party={party}/>
      :bills => <BillBoard party={party}/>
    }
  </tabs.Panel>
}

view Clashes(party: Party) {
  for at, clash in calendar.clashes(desk.book.parties, party) key at {
    <p class="alert warning">
      "{desk.book.room_name(clash.room)} is also let to “{clash.other}” for "
      "{wording.nights(clash.nights.size)}, from {wording.day(clash.nights[0])}."
    </p>
  }
}

view Figures(party: Party) {
  live all = charges.charges_of(desk.book.tariff, party)
  live kinds = [
    ("Rooms", @all.filter(it => it.id.for_room() is not none)),
    ("Extras", @all.filter(it => it.id is :extra(_))),
    ("Visitor tax", @all.filter(it => it.id is :tax(_))),
    ("In all", @all),
  ]

  <dl class="figures">
    for kind in @kinds key kind.0 {
      <div><dt>{kind.0}</dt><dd>{euros(kind.1.sum(it => it.amount))}</dd></div>
    }
  </dl>
}
