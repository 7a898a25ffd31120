// Compares the bills and the monthly summaries with a plain model that walks through the calendar,
// after any series of changes to a party.
import time { Date }
import ./bills
import ./calendar { shift }
import ./charges
import ./fixtures { adult, book_of, day, party_of, price_list, two_seasons }
import ./guest { Guest, Stay }
import ./ids { BillId, ExtraId, GuestId, RoomId }
import ./party { Bill, Extra, Letting, Party }
import ./summary

type Id = Int where 1 <= it <= 4
type RoomNumber = Int where 1 <= it <= 2
type Days = Int where 1 <= it <= 9

type Step =
  | book(guest: Id, arrives: Days, nights: Days, turns_ten: Bool, birthday: Days, bill: Id)
  | change_room(guest: Id, night: Days, room: RoomNumber)
  | remove_guest(Id)
  | split(RoomNumber, Bool)
  | sell(extra: Id, guest: Id)
  | add_bill(Id)
  | remove_bill(Id)
  | move(charge: Days, bill: Id)

// Stays lie around February 1, where both the month and the season change.
fn date(days: Int) -> Date { shift(day("2027-01-25"), days) }

fn apply(edit it: Party, step: Step) {
  match step {
    :book(id, arrives, nights, turns_ten, birthday, bill) => {
      born = date(birthday).plus_months(if turns_ten { -120 } else { -204 })
      stay = Stay { arrival: date(arrives), departure: date(arrives + nights) }
      it.put_guest(
        Guest { ..adult(id, "2027-01-01", "2027-01-02"), born, stay, bill: BillId(bill) },
        price_list(),
      )
    }
    :change_room(id, night, room) => {
      var mover = it.guest(GuestId(id)) else return
      mover.change_room(date(night), RoomId(room))
      it.put_guest(mover, price_list())
    }
    :remove_guest(id) => it.remove_guest(GuestId(id))
    :split(room, is_split) => if it.letting(RoomId(room)) is some(letting) {
      it.change_letting(Letting { ..letting, is_split })
    }
    :sell(id, buyer) => it.put_extra(Extra {
      id: ExtraId(id),
      name: "Tea",
      quantity: 3,
      price: 2.50,
      guest: GuestId(buyer),
    })
    :add_bill(id) => it.put_bill(Bill { id: BillId(id), payer: "Payer" })
    :remove_bill(id) => if it.bills.size > 1 { it.remove_bill(BillId(id)) }
    :move(at, bill) => if charges.charges_of(two_seasons(), it).get(at - 1) is some(charge) {
      it.move_charge(charge.id, BillId(bill))
    }
  }
}

// Returns the tax for January and for February.
fn model_tax(guests: [Guest]) -> List<Int> {
  var months: List<Int> = [0, 0]
  for member in guests {
    for count in 0..5 {
      night = shift(member.stay.arrival, count)
      if night >= member.stay.departure { break }
      age = (member.born else panic("each has a date of birth")).months_until(night) / 12
      rate = if night.month == 1 { 280 } else { 400 }
      months[night.month - 1] += if age < 10 { 0 } else if age < 17 { rate / 2 } else { rate }
    }
  }

  months
}

fn model_rooms(guests: [Guest]) -> Int {
  var total = 0
  for days in 0..20 {
    for room in price_list() {
      if guests.any(it => it.room_on(date(days)) == room.id) { total += room.price.units }
    }
  }

  total
}

test "the bills and the summaries agree with the model" (steps: List<Step>) {
  var changed = party_of([1, 2, 3].map(id => adult(id, "{date(id)}", "2027-02-03")))
  for step in steps { apply(edit changed, step) }

  taxes = model_tax(changed.guests)
  statements = bills.statements_of(two_seasons(), changed)
  expect statements.sum(it => it.tax()) == taxes.sum()
  expect statements.sum(it => it.total())
    == model_rooms(changed.guests) + 750 * changed.extras.size + taxes.sum()

  months = summary.by_month(book_of([changed]))
  expect [0, 10].map(days => summary.total(months.get(date(days).year_month()) else [])) == taxes
}
