// The form that shifts a whole party to other dates. The screen calls that moving the dates, but in
// the code only a charge is moved.
import calls { invalid }
import locale
import time { Date }
import ../desk
import ../rules/party { NotYetBorn, Party, Refusal }
import ../rules/people { AlreadyStaying }
import ../wording
import ./form_dialog { FormDialog }

pub view ShiftForm(party: Party, on.close) {
  var arrival: Date? = party.arrival()

  fn save() {
    entered = @arrival else fail invalid("Enter the new first arrival.", field: "arrival")
    id = party.id
    desk.change(book => book.shift_party(id, entered)) catch refusal {
      why = match refusal {
        NotYetBorn(it) =>
          "{it.name} would arrive before their date of birth, {locale.date(it.born)}."
        AlreadyStaying(found) =>
          wording.already_staying(found, "Leave a night between the two stays, or make them one")
        Refusal(:outside_calendar) => "That runs off the end of the calendar. Check the year."
        Refusal(_) => "One of this party’s rooms is no longer in the price list."
      }

      fail invalid(why, field: "arrival")
    }
  }

  <FormDialog
    title="Move the dates"
    replaces={party.guests.map(guest => guest.stay)}
    on.save={save()}
    on.close={on.close()}
  >
    <p class="muted">
      "Every guest’s arrival, departure and changes of room move by the same number of days."
    </p>
    <label>
      "New first arrival" <input name="arrival" type="date" autofocus value={edit @arrival}/>
    </label>
    <p role="status">
      "New last departure: "
      if @arrival is some(first) and party.departure_if_shifted_to(first) is some(last) {
        <strong>{locale.date(last)}</strong>
      } else {
        "–"
      }
    </p>
    <p class="muted">
      "New nights are priced from the list as it now stands, unless a price is agreed. "
      "A night that this party has already had in a room keeps its price."
    </p>
  </FormDialog>
}
