// The forms that enter a new party, and that add or edit a guest.
import calls { invalid }
import icons { Icon }
import router
import time { Date }
import unicode
import ../desk
import ../guest_entry { ChangeEntry, GuestEntry }
import ../rules/book { Book }
import ../rules/guest { Guest, Name }
import ../rules/ids { BillId, GuestId, PartyId, RoomId }
import ../rules/party { Bill, Party }
import ../rules/people { AlreadyStaying }
import ../wording
import ./form_dialog { FormDialog }
import ./room_select { RoomSelect }

fn enter(edit book: Book, party: PartyId, guest: Guest) {
  book.put_guest(party, guest) catch refusal {
    AlreadyStaying(found) = refusal else fail invalid("Choose one of the house’s rooms.")
    fail invalid(wording.already_staying(found, "Edit that stay to change its rooms or dates"))
  }
}

// A new member of a party most likely has the same dates, room and bill as the one before.
fn first_entry(party: Party, guest: Guest?) -> GuestEntry {
  model = guest else party.guests.last() else return GuestEntry {
    arrival: desk.today,
    departure: none,
    first_room: desk.book.rooms[0].id,
    bill: party.bills[0].id,
  }

  entry = GuestEntry { ..GuestEntry.of(model), bill: party.bill_of(model) }
  if guest is none { GuestEntry { ..entry, name: "", born: none, exemption: "" } } else { entry }
}

pub view GuestForm(party: Party, guest: Guest?, on.close) {
  var entry = first_entry(party, guest)
  var id = guest?.id else GuestId(desk.new_id())

  fn save() {
    entered = @entry.to_guest(@id, BillId(desk.new_id()))
    needs_bill = @entry.bill is none
    party_id = party.id
    desk.change(book => {
      // The bill comes first, or the guest would pass through another on the way to it.
      if needs_bill {
        book.change_party(party_id, it => it.put_bill(Bill {
          id: entered.bill,
          payer: entered.name,
        }))
      }

      enter(edit book, party_id, entered)
    })
  }

  fn remove(removed: Guest) {
    desk.change_party(party.id, it => it.remove_guest(removed.id))
    desk.offer_undo("{removed.name} was removed.")
    on.close()
  }

  <FormDialog
    title={if guest is none { "Add a guest" } else { "Edit guest" }}
    replaces={guest}
    on.save={save()}
    on.close={on.close()}
  >
    <GuestFields entry={edit @entry}/>
    <label>
      "Paid by"
      <select
        value={@entry.bill.map(bill => Int(bill))}
        on.change={@entry.bill = value.map(number => BillId(number))}
      >
        for bill in party.bills { <option value="{Int(bill.id)}">{bill.payer}</option> }
        <option value="">"A new bill of their own"</option>
      </select>
    </label>
    view other_action() {
      if guest is some(saved) {
        <button type="button" class="ghost danger" on.click={remove(saved)}>"Remove guest"</button>
      }
    }
  </FormDialog>
}

pub view NewPartyForm(arrival: Date, room: RoomId, on.close) {
  var entry = GuestEntry { arrival, departure: none, first_room: room }
  var party_name = ""

  fn save() {
    entered = @entry.to_guest(GuestId(desk.new_id()), BillId(desk.new_id()))
    name = Name.of(unicode.trim(@party_name)) else entered.name
    desk.change(book => {
      id = book.add_party(name, Bill { id: entered.bill, payer: entered.name })
      enter(edit book, id, entered)
    })

    router.push("/parties/{desk.book.last_party_number}")
  }

  <FormDialog title="Enter a new party" replaces={()} on.save={save()} on.close={on.close()}>
    <p class="muted">
      "Begin with one guest. You can add the others next, each with their own dates."
    </p>
    <GuestFields entry={edit @entry}/>
    <label>
      "Party’s name" <input placeholder="The same as this guest’s" value={edit @party_name}/>
    </label>
  </FormDialog>
}

view GuestFields(edit entry: GuestEntry) {
  fn add_change() {
    @entry.changes.push(ChangeEntry {
      id: desk.new_id(),
      first_night: none,
      room: @entry.first_room,
    })
  }

  <div class="fields">
    <label class="long">
      "Name" <input name="name" autofocus autocomplete="off" value={edit @entry.name}/>
    </label>
    <label>
      "Date of birth" <input name="born" type="date" value={edit @entry.born}/>
    </label>
  </div>
  <div class="fields">
    <label>"Arrival" <input name="arrival" type="date" value={edit @entry.arrival}/></label>
    <label>"Departure" <input name="departure" type="date" value={edit @entry.departure}/></label>
    <RoomSelect label="Room" chosen={@entry.first_room} on.choose={@entry.first_room = value}/>
  </div>
  for at, change in @entry.changes {
    <div class="fields">
      <label>
        "Changes room on" <input type="date" value={edit @entry.changes[at].first_night}/>
      </label>
      <RoomSelect
        label="New room"
        chosen={change.room}
        on.choose={@entry.changes[at].room = value}
      />
      <button
        type="button"
        class="ghost icon"
        aria-label="Remove change {at + 1}"
        on.click={@entry.changes.retain(it => it.id != change.id)}
      >
        <Icon name={icons.x}/>
      </button>
    </div>
  }
  <div>
    <button type="button" class="small" on.click={add_change()}>
      <Icon name={icons.plus}/>"Add a change of room"
    </button>
  </div>
  <label>
    "Exempt from tax because"
    <input placeholder="Only for a reason other than age" value={edit @entry.exemption}/>
  </label>
}
