// The book is everything that the page saves. Taxes, charges and totals aren't in it, since they're
// always worked out from it.
import json { Json }
import time { Date, YearMonth }
import ./guest { Guest, Name }
import ./handover { Handover }
import ./ids { OfferId, PartyId, RoomId, SeasonId }
import ./money { Price }
import ./new_nights { are_taken_as_listed, keeps_prices }
import ./party { Bill, Party, Refusal, is_party_shifted }
import ./people {
  AlreadyStaying, a_free_shift_meets_nobody, fewer_guests_stay_apart, find_double_stay, first_met,
  is_free_to_shift, makes_no_double_stay, meets_nobody_new, newly_met, one_guest_stays_apart,
  one_shift_stays_apart, stays_are_apart,
}
import ./prices { PriceList, Room, Season }
import ./shifts_proofs { days_to }
import ./tariff { Tariff }

pub data House is Json { name: Name, address: Text = "" }

// An extra that the house often sells, with its usual price.
pub data Offer is Json { key id: OfferId, name: Name, price: Price }

pub type Book {
  pub house: House,
  pub tariff: Tariff,
  pub rooms: List<Room>,
  pub readonly seasons: List<Season> = [],
  pub offers: List<Offer> = [],
  pub readonly parties: List<Party> = [],
  // A party's number is printed on its bills, so that of a removed party is never used again.
  pub readonly last_party_number: Size = 0,
  pub handovers: Map<YearMonth, Handover> = Map(),
  // The made-up parties that a new book starts with.
  pub readonly samples: List<PartyId> = [],
  // A new book's tax rates are examples, until the owner says that she has checked them.
  pub readonly are_rates_confirmed: Bool = false,
} where not rooms.is_empty()
  // No change gives anyone two stays that meet, or two parties one number. The first is claimed of
  // changes and not of every Book, since a saved one that broke it then wouldn't open.
  claim every method {
    if stays_are_apart(old @parties) { stays_are_apart(@parties) }
  }
  claim every method {
    if are_numbered(old @parties, old @last_party_number) {
      are_numbered(@parties, @last_party_number)
    }
  }
  // A payment to one of the owner's own parties goes only if she edits that party's bills.
  claim every method except [change_party] {
    every party in old @parties {
      (old @samples).has(party.id)
        or party.bills.all(bill => bill.paid == 0)
        or @parties.any(it => it.id == party.id and it.bills == party.bills)
    }
  }
  // Each party still has the prices that it had. Party says as much of what `change_party` can do.
  claim every method except [change_party] {
    every now in @parties {
      now.lettings.is_empty()
        or (old @parties).any(was => was.id == now.id and keeps_prices(was.lettings, now.lettings))
    }
  }
  claim every method except [confirm_rates] { @are_rates_confirmed == old @are_rates_confirmed }

pub Book is Json {
  is_saved = true
  version = 2

  // An owner who had removed the samples is taken to have entered her own rates.
  fn upgrade(take old: BookV1) -> Book {
    Book {
      are_rates_confirmed: old.samples.is_empty(),
      house: old.house,
      tariff: old.tariff,
      rooms: old.rooms,
      offers: old.offers,
      parties: old.parties,
      last_party_number: old.last_party_number,
      handovers: old.handovers,
      samples: old.samples,
    }
  }
}

// A book as it was saved before its rates could be confirmed.
data BookV1 {
  house: House,
  tariff: Tariff,
  rooms: List<Room>,
  offers: List<Offer> = [],
  parties: List<Party> = [],
  last_party_number: Size = 0,
  handovers: Map<YearMonth, Handover> = Map(),
  samples: List<PartyId> = [],
} where not rooms.is_empty()

pub BookV1 is Json

pub spec fn are_numbered(parties: [Party], last: Int) -> Bool {
  parties.all_distinct(it => it.id) and parties.all(it => Int(it.id) <= last)
}

spec fn changes_only(id: PartyId, before: Book, after: Book) -> Bool {
  identical(after, Book { ..before, parties: after.parties })
    and every party in before.parties { party.id == id or after.parties.has(party) }
}

// Bills are worked out from the parties and the tax table, so such a change alters none of them.
spec fn changes_only_the_price_list(before: Book, after: Book) -> Bool {
  identical(after, Book { ..before, rooms: after.rooms, seasons: after.seasons })
}

// Another season has exactly these dates.
pub data DatesTaken { season: Name }

pub fn Book.new(
  house: House,
  tariff: Tariff,
  rooms: List<Room>,
  parties: List<Party>,
  samples: List<PartyId> = [],
) -> Book {
  require find_double_stay(parties) is none
  require every at, party in parties { Int(party.id) == at + 1 }
  claim stays_are_apart(result.parties) and are_numbered(result.parties, result.last_party_number)

  Book { house, tariff, rooms, last_party_number: parties.size, parties, samples }
}

pub fn Book.party(self, id: PartyId) -> read Party? { @parties.first_where(it => it.id == id) }

pub fn Book.room_name(self, id: RoomId) -> Text {
  @rooms.first_where(it => it.id == id)?.name else "Unknown room"
}

pub fn Book.price_list(self) -> PriceList { PriceList { rooms: @rooms, seasons: @seasons } }

pub fn Book.add_party(edit self, name: Name, first_bill: Bill) -> PartyId {
  claim every party in old @parties { @parties.has(party) }

  @last_party_number += 1
  id = PartyId(@last_party_number)
  @parties.push(Party(id, name, first_bill))
  id
}

// A party that has paid stays, or the record of that money and of its tax would go with it.
pub fn Book.remove_party(edit self, id: PartyId) {
  claim fails == (old @parties).any(it => it.id == id and it.bills.any(bill => bill.paid > 0))
  claim if fails { identical(self, old self) } else { @parties.all(it => it.id != id) }
  claim changes_only(id, old self, self)

  if @parties.any(it => it.id == id and it.has_payment()) { fail Refusal.has_payment }
  @parties.retain(it => it.id != id)
}

// A guest can be removed here, but only `put_guest` and `shift_party` may add or edit one.
pub fn Book.change_party<E>(edit self, id: PartyId, make_change: pure fn(edit Party) fails E)
    fails E {
  claim changes_only(id, old self, self)

  at = @parties.find_where(it => it.id == id) else return
  var changed = copy @parties[at]
  make_change(edit changed)
  if changed.id != id or not changed.guests.all(guest => @parties[at].guests.has(guest)) {
    panic("a guest has to be entered by Book.put_guest")
  }

  @parties[at] = changed
}

// Refuses a second stay that runs on from the same person's first. That's how a change of room
// might be entered by mistake, and it would count their nights from 1 again.
pub fn Book.put_guest(edit self, id: PartyId, guest: Guest) {
  // Two stays that already meet can be edited, or the owner couldn't mend them.
  spec before = (old @parties).first_where(it => it.id == id)?.guest(guest.id)
  spec is_free = meets_nobody_new(old @parties, id, guest, before)
  claim if not is_free { fails }
  claim if is_free and guest.rooms().all(room => @rooms.any(it => it.id == room)) { succeeds }
  claim if fails { identical(self, old self) }
  claim changes_only(id, old self, self)
  claim if succeeds and (old @parties).any(it => it.id == id) {
    @parties.any(it => it.id == id and it.guests.has(guest))
  }

  spec listed = PriceList { rooms: old @rooms, seasons: old @seasons }
  claim if succeeds and (old @parties).find_where(it => it.id == id) is some(at) {
    are_taken_as_listed((old @parties)[at].lettings, @parties[at].lettings, [guest], listed)
  }

  unedited = @party(id)?.guest(guest.id)
  prove identical(unedited, before)
  prove is_free == meets_nobody_new(@parties, id, guest, unedited)
  if first_met(@parties, id, guest, unedited) is some(found) { fail found }

  at = @parties.find_where(it => it.id == id) else return
  var edited = copy @parties[at]
  edited.put_guest(guest, @price_list())
  @parties[at] = edited
  proof one_guest_stays_apart(old @parties, @parties, at, guest, unedited)
}

// Like `put_guest`, this refuses to make one person's stays meet, but lets be any that already do.
// Those within the party stay as far apart as they were.
pub fn Book.shift_party(edit self, id: PartyId, arrival: Date) {
  claim if fails { identical(self, old self) }
  claim changes_only(id, old self, self) and @parties.size == (old @parties).size

  spec listed = PriceList { rooms: old @rooms, seasons: old @seasons }
  spec found = (old @parties).find_where(it => it.id == id)
  claim every place, was in old @parties {
    if succeeds and place == found {
      is_party_shifted(was, @parties[place], days_to(was, arrival), listed)
    } else {
      identical(@parties[place], was)
    }
  }

  claim if found is some(place) {
    if is_free_to_shift(old @parties, place, arrival, listed) { succeeds }
  }

  at = @parties.find_where(it => it.id == id) else return
  var shifted = copy @parties[at]
  shifted.shift_to(arrival, @price_list())
  for place, party in @parties {
    invariant every done in 0..place {
      done == at or makes_no_double_stay(@parties[done].guests, @parties[at].guests, shifted.guests)
    }

    if place == at { continue }
    if newly_met(party.guests, @parties[at].guests, shifted.guests) is some(guest) {
      proof a_free_shift_meets_nobody(@parties, at, arrival, listed, shifted.guests, place)
      fail AlreadyStaying { party: party.name, guest }
    }
  }

  @parties[at] = shifted
  proof one_shift_stays_apart(old @parties, @parties, at, days_to((old @parties)[at], arrival))
}

pub fn Book.confirm_rates(edit self) {
  claim identical(self, Book { ..old self, are_rates_confirmed: true })

  @are_rates_confirmed = true
}

pub fn Book.put_room(edit self, room: Room) {
  claim changes_only_the_price_list(old self, self)

  match @rooms.find_where(it => it.id == room.id) {
    some(at) => @rooms[at] = room
    none => @rooms.push(room)
  }
}

// Old bills still need the name of any room that someone has slept in.
pub fn Book.can_remove_room(self, id: RoomId) -> Bool {
  is_used = @parties.any(party => party.guests.any(guest => guest.rooms().has(id)))
  not is_used and @rooms.any(it => it.id != id)
}

pub fn Book.remove_room(edit self, id: RoomId) {
  claim changes_only_the_price_list(old self, self)

  if not @can_remove_room(id) { return }
  @rooms.retain(it => it.id != id)
  for edit season in @seasons { season.prices.swap_remove(id) }
}

// Adds a season, or replaces the one with the same id. Two with the same dates would tie for every
// night, with nothing to choose between them.
pub fn Book.put_season(edit self, season: Season) {
  claim changes_only_the_price_list(old self, self)
  claim fails == (old @seasons).any(
    it => it.id != season.id
      and (it.first_night, it.last_night) == (season.first_night, season.last_night)
  )
  claim if fails { identical(self, old self) } else { @seasons.has(season) }
  claim every other in @seasons { other == season or (old @seasons).has(other) }
  claim every other in old @seasons { other.id == season.id or @seasons.has(other) }

  if @seasons.first_where(it => it.id != season.id and it.has_dates_of(season)) is some(other) {
    fail DatesTaken { season: other.name }
  }

  match @seasons.find_where(it => it.id == season.id) {
    some(at) => @seasons[at] = season
    none => @seasons.push(season)
  }
}

pub fn Book.remove_season(edit self, id: SeasonId) {
  claim changes_only_the_price_list(old self, self)
  claim @seasons == (old @seasons).filter(it => it.id != id)

  @seasons.retain(it => it.id != id)
}

pub fn Book.put_offer(edit self, offer: Offer) {
  match @offers.find_where(it => it.id == offer.id) {
    some(at) => @offers[at] = offer
    none => @offers.push(offer)
  }
}

// The rooms and the tax table stay, as something to edit. If no party is left, any month that was
// marked as handed over was only a trial, and the numbers can start again.
pub fn Book.remove_samples(edit self, made_up: [Name]) {
  // The owner keeps every guest that she has entered, and is left with no made-up one to pay for.
  claim every party in old @parties {
    every guest in party.guests {
      ((old @samples).has(party.id) and made_up.has(guest.name))
        or @parties.any(
          it => it.id == party.id and it.guests.has(guest) and it.bills == party.bills
        )
    }
  }

  claim every party in @parties {
    every guest in party.guests {
      not ((old @samples).has(party.id) and made_up.has(guest.name))
    }
  }

  samples = @samples.take()
  @parties =
    @parties.map(party => if samples.has(party.id) { party.without(made_up) } else { party })
  @parties.retain(party => not samples.has(party.id) or not party.guests.is_empty())
  proof fewer_guests_stay_apart(old @parties, @parties)
  if @parties.is_empty() {
    @handovers = Map()
    @last_party_number = 0
  }
}
