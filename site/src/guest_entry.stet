// What's typed in the guest form, and how that becomes a guest.
import calls { invalid }
import time { Date }
import unicode
import ./name_field { read_name }
import ./rules/guest { Guest, RoomChange, Stay }
import ./rules/ids { BillId, GuestId, RoomId }
import ./rules/tariff { Age }

pub data ChangeEntry { key id: Int, first_night: Date?, room: RoomId }

pub data GuestEntry {
  name: Text = "",
  born: Date? = none,
  exemption: Text = "",
  arrival: Date?,
  departure: Date?,
  first_room: RoomId,
  changes: List<ChangeEntry> = [],
  // This is none if the guest is to get a new bill of their own.
  bill: BillId? = none,
}

pub fn GuestEntry.of(guest: Guest) -> GuestEntry {
  GuestEntry {
    name: guest.name,
    born: guest.born,
    exemption: guest.exemption else "",
    arrival: guest.stay.arrival,
    departure: guest.stay.departure,
    first_room: guest.first_room,
    changes: List.filled_by(guest.changes.size, at => {
      change = guest.changes[at]
      ChangeEntry { id: at, first_night: change.first_night, room: change.room }
    }),
    bill: guest.bill,
  }
}

// Fails with a message for the first field that's wrong.
pub fn GuestEntry.to_guest(self, id: GuestId, own_bill: BillId) -> Guest {
  name = read_name(@name)
  stay = @stay()
  if @born is some(born) and born > stay.arrival {
    fail invalid("The date of birth can’t be after the arrival.", field: "born")
  }

  // A slip such as 1017 for 2017 would tax a child as an adult.
  if @born is some(born) and Age.of(guest.age_on(born, stay.arrival)) is none {
    fail invalid("Check the year of birth.", field: "born")
  }

  why = unicode.trim(@exemption)
  Guest {
    id,
    name,
    born: @born,
    exemption: if why.is_empty() { none } else { why },
    first_room: @first_room,
    changes: @room_changes(stay),
    stay,
    bill: @bill else own_bill,
  }
}

fn GuestEntry.stay(self) -> Stay {
  arrival = @arrival else fail invalid("Enter the day of arrival.", field: "arrival")
  departure = @departure else fail invalid("Enter the day of departure.", field: "departure")
  nights = time.days_between(arrival, departure)
  if nights < 1 {
    fail invalid("The departure has to be after the arrival.", field: "departure")
  }

  if nights > guest.longest_stay {
    fail invalid("That’s over a year. Check the dates.", field: "departure")
  }

  Stay { arrival, departure }
}

fn GuestEntry.room_changes(self, stay: Stay) -> List<RoomChange> {
  var found = List<RoomChange>()
  for change in @changes {
    first_night = change.first_night else fail invalid("Enter a date for each change of room.")
    if not (stay.arrival < first_night < stay.departure) {
      fail invalid("A change of room has to be after the arrival and before the departure.")
    }

    if found.any(it => it.first_night == first_night) {
      fail invalid("Two changes of room are on the same day.")
    }

    found.push(RoomChange { first_night, room: change.room })
  }

  found.sorted_by(change => change.first_night)
}
