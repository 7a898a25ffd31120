// Describes each charge as a line of a bill.
import time { Date }
import ./rules/book { Book }
import ./rules/charges { Charge, has_all_prices }
import ./rules/guest { Guest }
import ./rules/ids { BillId, ChargeId }
import ./rules/letting { Letting }
import ./rules/money { Cents }
import ./rules/party { Party }
import ./rules/tax
import ./wording { euros }

// Each of the `details` is shown on a row of its own.
pub data Line { key id: ChargeId, title: Text, details: List<Text>, amount: Cents }

pub fn lines_for(book: Book, party: Party, billed: [Charge]) -> List<Line> {
  claim result.size == billed.size
  claim every i, line in result { line.id == billed[i].id and line.amount == billed[i].amount }

  billed.map(charge => {
    (title, details) = describe(book, party, charge.id) else panic("that isn't this party's charge")
    Line { id: charge.id, title, details, amount: charge.amount }
  })
}

fn describe(book: Book, party: Party, charge: ChargeId) -> (Text, List<Text>)? {
  match charge {
    :room(room, bill) => {
      ("Room {book.room_name(room)}", runs(party, try party.letting(room), bill))
    }
    :share(room, id) => {
      guest = try party.guest(id)
      (
        "Share of {book.room_name(room)}: {guest.name}",
        [shares(party, try party.letting(room), guest)],
      )
    }
    :extra(id) => {
      extra = try party.extra(id)
      buyer = party.guests.first_where(it => it.id == extra.guest)?.name
      for_whom = buyer.map(name => ", for {name}") else ""
      (extra.name, ["{extra.quantity} × {euros(extra.price.units)}{for_whom}"])
    }
    :tax(id) => {
      guest = try party.guest(id)
      nights = tax.nights_of(book.tariff, guest)
      taxed = nights.count(night => night.tax > 0)
      ("Tax: {guest.name}", ["Visitor tax for {taxed} of {wording.nights(nights.size)}"])
    }
  }
}

data Run { first: Date, size: Int, price: Cents }

// Describes each run of consecutive nights at one price, as in "2 nights × €200.00, from 2 Apr".
fn runs(party: Party, letting: Letting, bill: BillId) -> List<Text> {
  proved require has_all_prices(party, letting)

  var found = List<Run>()
  for night in charges.nights_starting_on(party, letting.room, bill) {
    price = letting.cents_on(night)
    if edit found.last() is some(run)
        and run.price == price
        and time.days_between(run.first, night) == run.size {
      run.size += 1
    } else {
      found.push(Run { first: night, size: 1, price })
    }
  }

  found.map(it => "{wording.nights(it.size)} × {euros(it.price)}, from {wording.day(it.first)}")
}

// Gives the sum behind a share, as in "1 night × €90.00 + 2 nights × €45.00".
fn shares(party: Party, letting: Letting, guest: Guest) -> Text {
  proved require has_all_prices(party, letting)

  nights = guest.nights_in(letting.room)
  by_share = nights.group_by(night => charges.share_of_night(party, letting, guest, night))
  by_share.map((share, dates) => "{wording.nights(dates.size)} × {euros(share)}").join(" + ")
}
