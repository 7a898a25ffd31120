// The book that a first visit shows. Its dates follow today's, so someone is always checking out.
import time { Date }
import ./bills
import ./book { Book, House, Offer }
import ./calendar { shift }
import ./guest { Guest, Name, Stay }
import ./ids { BillId, ExtraId, GuestId, OfferId, PartyId, RoomId }
import ./money { Euros, Price }
import ./party { Bill, Extra, Party, Quantity }
import ./prices { PriceList, Room }
import ./tariff { Period, Reduction, Tariff, id_from }

const rialto = Room { id: RoomId(1), name: "Rialto", price: 160.00 }
const altana = Room { id: RoomId(2), name: "Altana", price: 190.00 }
const giardino = Room { id: RoomId(3), name: "Giardino", price: 130.00 }
const laguna = Room { id: RoomId(4), name: "Laguna", price: 175.00 }
const campiello = Room { id: RoomId(5), name: "Campiello", price: 85.00 }
const rooms: List<Room> = [rialto, altana, giardino, laguna, campiello]

const breakfast = Offer { id: OfferId(1), name: "Breakfast", price: 12.00 }
const taxi = Offer { id: OfferId(2), name: "Water taxi", price: 120.00 }
const prosecco = Offer { id: OfferId(3), name: "Prosecco", price: 24.00 }
const laundry = Offer { id: OfferId(4), name: "Laundry", price: 15.00 }

pub fn sample_book(today: Date) -> Book {
  parties: List<Party> = [
    tanakas(today),
    novak(today),
    reunion(today),
    friends(today),
    okafors(today),
  ]
  house = House { name: "Ca’ dei Gabbiani", address: "Fondamenta dei Gabbiani 12\n30123 Venezia" }
  var made = Book(house, sample_tariff(today), rooms, parties, samples: parties.map(it => it.id))
  made.offers = [breakfast, taxi, prosecco, laundry]
  made
}

pub fn made_up_names(today: Date) -> List<Name> {
  sample_book(today).parties.flat_map(party => party.guests).map(guest => guest.name)
}

fn sample_tariff(today: Date) -> Tariff {
  var made = Tariff()
  add_period(edit made, today.year - 1, 2, "High season", 4.00)
  add_period(edit made, today.year, 1, "Low season", 2.80)
  add_period(edit made, today.year, 2, "High season", 4.00)
  made
}

fn add_period(edit made: Tariff, year: Int, month: Int, name: Str, rate: Price) {
  starts = Date.of(year, month, 1) else return
  reductions: List<Reduction> = [
    Reduction { youngest: 0, oldest: 9, percent_off: 100 },
    Reduction { youngest: 10, oldest: 16, percent_off: 50 },
  ]
  made.put(Period { id: id_from(starts), starts, name, rate, night_limit: 5, reductions }) catch _ {
    panic("the sample's periods start on different days")
  }
}

// This party shows most of the rules: a change of room, two birthdays, an exemption and the limit.
fn reunion(today: Date) -> Party {
  var party = with_payers(3, "Moreau reunion", ["Claire Moreau", "Astrid Lindqvist", "Paolo Bassi"])
  var claire = person(1, "Claire Moreau", stay(today, -7, 0), rialto)
  var lea = person(2, "Léa Moreau", stay(today, -7, 0), rialto)
  astrid = person(3, "Astrid Lindqvist", stay(today, -6, 0), giardino, bill: 2)
  nils = person(4, "Nils Lindqvist", stay(today, -4, 0), giardino, bill: 2)
  paolo = person(5, "Paolo Bassi", stay(today, -2, 0), campiello, bill: 3)
  claire.change_room(shift(today, -3), altana.id)
  lea.change_room(shift(today, -3), altana.id)

  add(edit party, Guest { ..claire, born: birth(shift(today, -100), 43) })
  add(edit party, Guest { ..lea, born: birth(shift(today, -5), 10) })
  add(edit party, astrid)
  add(edit party, Guest { ..nils, born: birth(shift(today, -2), 17) })
  add(edit party, Guest { ..paolo, exemption: "Lives in Venice" })
  sell(edit party, breakfast, 14, GuestId(1))
  sell(edit party, taxi, 1, GuestId(3))
  sell(edit party, prosecco, 3, none)
  party
}

fn friends(today: Date) -> Party {
  var party = with_payers(4, "Friends from Porto", ["Inês Duarte", "Marta Reis", "Rui Costa"])
  add(edit party, person(1, "Inês Duarte", stay(today, -2, 4), laguna))
  add(edit party, person(2, "Marta Reis", stay(today, -1, 4), laguna, bill: 2))
  add(edit party, person(3, "Rui Costa", stay(today, 1, 3), laguna, bill: 3))
  party.set_split(laguna.id, true)
  party
}

fn okafors(today: Date) -> Party {
  var party = with_payers(5, "Okafor family", ["Ngozi Okafor"])
  add(edit party, person(1, "Ngozi Okafor", stay(today, 2, 6), rialto))
  chidi = person(2, "Chidi Okafor", stay(today, 2, 6), rialto)
  add(edit party, Guest { ..chidi, born: birth(shift(today, -90), 13) })
  party
}

// This stay always runs over the end of a month.
fn tanakas(today: Date) -> Party {
  var party = with_payers(1, "Tanaka honeymoon", ["Yui Tanaka"])
  nights = stay(shift(today, -12).with_day(1), -3, 3)
  add(edit party, person(1, "Yui Tanaka", nights, altana))
  add(edit party, person(2, "Ren Tanaka", nights, altana))
  sell(edit party, prosecco, 1, none)
  settled(party, today)
}

fn novak(today: Date) -> Party {
  var party = with_payers(2, "Dr Novak", ["University of Ljubljana"])
  add(edit party, person(1, "Maja Novak", stay(today, -6, -3), campiello))
  settled(party, today)
}

fn with_payers(number: Int, name: Name, payers: [Name]) -> Party {
  var party = Party(PartyId(number), name, Bill { id: BillId(1), payer: payers[0] })
  for at, payer in payers { party.put_bill(Bill { id: BillId(at + 1), payer }) }
  party
}

fn person(id: Int, name: Name, nights: Stay, room: Room, bill: Int = 1) -> Guest {
  Guest { id: GuestId(id), name, born: none, stay: nights, first_room: room.id, bill: BillId(bill) }
}

fn stay(day: Date, arrives_in: Int, leaves_in: Int) -> Stay {
  Stay { arrival: shift(day, arrives_in), departure: shift(day, leaves_in) }
}

fn birth(birthday: Date, age: Int) -> Date? { birthday.plus_months(-12 * age) }

fn add(edit party: Party, member: Guest) {
  party.put_guest(member, PriceList { rooms }) catch _ {
    panic("the sample uses only its own rooms")
  }
}

fn sell(edit party: Party, offer: Offer, quantity: Quantity, buyer: GuestId?) {
  party.put_extra(Extra {
    id: ExtraId(Int(offer.id)),
    name: offer.name,
    quantity,
    price: offer.price,
    guest: buyer,
  })
}

fn settled(take party: Party, today: Date) -> Party {
  for statement in bills.statements_of(sample_tariff(today), party) {
    party.put_bill(Bill { ..statement.bill, paid: Euros.units(statement.total()) })
  }

  party
}
