// The party's nights, drawn like the front of a house. Each guest has a floor, with a window for
// each night and a balcony for each room.
import icons { Icon }
import locale
import time { Date }
import ../desk
import ../rules/guest { Guest }
import ../rules/ids { GuestId }
import ../rules/party { Party }
import ../rules/tax { Night }
import ../wording { euros }
import ./explanation { Explanation }
import ./guest_form { GuestForm }
import ./night_window { Legend, NightWindow }

data Spot { guest: GuestId, date: Date }

// If the night that was picked has gone, the party's first is explained in its place.
fn night_at(party: Party, picked: Spot?) -> (Guest, Night)? {
  guest = try (party.guests.first_where(it => it.id == picked?.guest) else party.guests.first())
  all = tax.nights_of(desk.book.tariff, guest)
  (guest, all.first_where(it => it.date == picked?.date) else all[0])
}

pub view Nights(party: Party) {
  var picked: Spot? = none
  var is_adding = false

  fn pick(spot: Spot) {
    @picked = spot

    // At this width nights.css puts the explanation below the windows, where it may be out of
    // sight.
    if Window.matches_media("(max-width: 56rem)") { Window.scroll_into_view("explanation") }
  }

  <section>
    <header>
      <p class="muted">"Each window is a night. Pick one to see why it’s charged or exempt."</p>
      <button on.click={@is_adding = true}><Icon name={icons.user_plus}/>"Add guest"</button>
    </header>
    if @is_adding {
      <GuestForm key={party.id} party={party} guest={none} on.close={@is_adding = false}/>
    }
    if night_at(party, @picked) is some((guest, night)) {
      <div class="with-explanation">
        <div class="panel">
          <Facade
            party={party}
            shown={Spot { guest: guest.id, date: night.date }}
            on.pick={pick(value)}
          />
          <Legend/>
        </div>
        <Explanation party={party} guest={guest} night={night}/>
      </div>
    } else {
      <p class="empty panel">"This party has no guests yet."</p>
    }
  </section>
}

view Facade(party: Party, shown: Spot, on.pick: Spot) {
  live dates = party.nights()
  var edited: GuestId? = none

  if @edited is some(id) and party.guest(id) is some(guest) {
    <GuestForm key={id} party={party} guest={guest} on.close={@edited = none}/>
  }
  <div class="facade">
    <table aria-label="Nights">
      <thead>
        <tr>
          <th class="guest" scope="col">"Guest"</th>
          for date in @dates key date {
            <th scope="col" class.new-month={date.day == 1}>
              <small>{locale.date(date, :short_weekday)}</small>{wording.day(date)}
            </th>
          }
          <th class="sum" scope="col">"Tax"</th>
        </tr>
      </thead>
      for guest in party.guests {
        <Floor
          guest={guest}
          dates={@dates}
          shown={shown}
          on.pick={on.pick(value)}
          on.open={@edited = guest.id}
        />
      }
    </table>
  </div>
}

view Floor(guest: Guest, dates: [Date], shown: Spot, on.pick: Spot, on.open) {
  live nights = tax.nights_of(desk.book.tariff, guest)
  live before = dates.count(date => date < guest.stay.arrival)
  live after = dates.size - @before - @nights.size

  <tbody>
    <tr>
      <th class="guest" scope="rowgroup" rowspan="2">
        <div class="named">
          <button class="plain editable" aria-label="Edit {guest.name}" on.click={on.open()}>
            {guest.name}<Icon name={icons.pencil}/>
          </button>
          <small>{wording.days(guest.stay.arrival, guest.stay.departure)}</small>
        </div>
      </th>
      if @before > 0 { <td colspan={@before} rowspan="2"></td> }
      for night in @nights key night.date {
        spot = Spot { guest: guest.id, date: night.date }
        <td>
          <NightWindow
            guest={guest}
            night={night}
            is_picked={spot == shown}
            on.pick={on.pick(spot)}
          />
        </td>
      }
      if @after > 0 { <td colspan={@after} rowspan="2"></td> }
      <td class="sum" rowspan="2">{euros(@nights.sum(night => night.tax))}</td>
    </tr>
    <tr>
      for run in @nights.chunks_by(night => guest.room_on(night.date)) key run[0].date {
        room = guest.room_on(run[0].date) else continue
        <td class="room" colspan={run.size}><div><span>{desk.book.room_name(room)}</span></div></td>
      }
    </tr>
  </tbody>
}
