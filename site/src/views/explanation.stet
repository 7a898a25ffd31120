// Says in full why one night is charged or exempt, and what its room costs.
import locale
import ../desk
import ../rules/guest { Guest }
import ../rules/ids { PartyId, RoomId }
import ../rules/party { Party }
import ../rules/tax { Night }
import ../wording { euros }
import ./room_select { RoomSelect }

fn count_text(guest: Guest, night: Night) -> Text {
  var text = "Night {night.number} of the stay."
  if night.period is some(period) { text += " Tax stops after night {period.night_limit}." }
  room = guest.room_on(night.date)
  if guest.stay.nights().any(date => date < night.date and guest.room_on(date) != room) {
    text += " Changing rooms didn’t restart the count."
  }

  text
}

fn age_text(guest: Guest, night: Night) -> Text {
  age = night.age else return "No date of birth was given, so no age reduction applies."
  if guest.has_birthday_on(night.date) {
    "Turns {age} on this day."
  } else {
    "{age} on this night."
  }
}

fn rate_text(night: Night) -> Text {
  period = night.period else return "No period of the tax table has started by this night."
  "{euros(period.rate.units)} a night ({period.name}, from {locale.date(period.starts)})."
}

fn price_text(party: Party, guest: Guest, night: Night) -> Text? {
  room = try guest.room_on(night.date)
  price = try (try party.letting(room)).price_on(night.date)
  "{euros(price.amount().units)} for {desk.book.room_name(room)}. {wording.source(price)}."
}

fn change_room(party: PartyId, take guest: Guest, night: Night, room: RoomId) {
  guest.change_room(night.date, room)
  desk.change(book => book.put_guest(party, guest))
}

pub view Explanation(party: Party, guest: Guest, night: Night) {
  live month = night.date.year_month()

  <aside id="explanation" class="panel" aria-label="Why this night is charged or exempt">
    <div class="stack" aria-live="polite">
      <hgroup><h3>{guest.name}</h3><p>{locale.date(night.date, :full)}</p></hgroup>
      <p class="verdict">
        <strong>{euros(night.tax)}</strong><span>{wording.reason(night.reason)}</span>
      </p>
    </div>
    <dl>
      <dt>"Count"</dt><dd>{count_text(guest, night)}</dd>
      <dt>"Age"</dt><dd>{age_text(guest, night)}</dd>
      <dt>"Rate"</dt><dd>{rate_text(night)}</dd>
      <dt>"Month"</dt><dd><a href="/summary?month={@month}">{wording.month_name(@month)}</a></dd>
      if price_text(party, guest, night) is some(text) { <dt>"Room"</dt><dd>{text}</dd> }
    </dl>
    if guest.room_on(night.date) is some(room) {
      <RoomSelect
        label="Room from this night on"
        chosen={room}
        on.choose={change_room(party.id, guest, night, value)}
      />
    }
  </aside>
}
