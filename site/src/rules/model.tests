// Compares each bill and each month with a plain model, after every one of a series of changes to a
// party. The model keeps its own record of those changes, and calls none of the rules.
import json
import time { Date }
import ./backup { read_book }
import ./bills
import ./fixtures { adult, book_of, day, party_of, price_list, two_periods }
import ./guest { Guest, Stay }
import ./ids { BillId, ChargeId, ExtraId, GuestId, RoomId, SeasonId }
import ./letting { PriceChange }
import ./money { Euros }
import ./party { Bill, ChargeIdV1, Extra, Party, Refusal }
import ./prices { PriceList, Season, SeasonPrice }
import ./summary

type Id = Int where 1 <= it <= 4
type RoomNumber = Int where 1 <= it <= 2
type Days = Int where 1 <= it <= 9

data Rate { cents: u16, at_weekends: u16? }

type Step =
  | book(guest: Id, arrives: Days, nights: Days, turns_ten: Bool, birthday: Days, bill: Id)
  | change_room(guest: Id, night: Days, room: RoomNumber)
  | exempt(Id)
  | remove_guest(Id)
  | split(RoomNumber, Bool)
  | agree(RoomNumber, u16)
  | set_between(RoomNumber, first: Days, last: Days, cents: u16)
  | return_to_list(RoomNumber)
  | list_room(RoomNumber, Rate)
  | list_season(first: Days, nights: Id, room: RoomNumber, rate: Rate?)
  | sell(extra: Id, guest: Id?)
  | remove_extra(Id)
  | add_bill(Id)
  | remove_bill(Id)
  | move_charge(charge: Days, bill: Id)
  | shift_dates(arrives: Days)

// Stays lie around February 1, which is day 7. Both the month and the tax period change there.
fn date(days: Int) -> Date { day("2027-01-25").plus_days(days) else panic("it's in 2027") }

// `beds` has the room for each day on which they sleep here.
data Lodger {
  arrives: Int,
  beds: Map<Int, Int>,
  turns: Int,
  birthday: Int,
  bill: Int,
  is_exempt: Bool = false,
}

// `cents` has each night that has been taken.
data Terms { cents: Map<Int, Int> = Map(), agreed: Int? = none, is_split: Bool = false }

data Item { id: ChargeId, cents: Int, guest: Int? }

data Model {
  guests: Map<Int, Lodger> = Map(),
  rooms: Map<Int, Terms> = Map(),
  buyers: Map<Int, Int?> = Map(),
  bills: List<Int> = [1, 2],
  moved: Map<ChargeId, Int> = Map(),
  rates: List<Rate> = [
    Rate { cents: 10_000, at_weekends: 12_001 },
    Rate { cents: 8000, at_weekends: none },
  ],
  // Each is known by its room, its first night and its number of nights.
  seasons: Map<(Int, Int, Int), Rate> = Map(),
}

// Every night is before this day. Shifts can take a guest as late as they like.
fn Model.end_day(self) -> Int {
  (@guests.values().flat_map(it => it.beds.keys()).max() else 0) + 1
}

// Day 0 is a Monday.
fn Rate.on(self, night: Int) -> Int {
  if night % 7 is 4 | 5 { @at_weekends else @cents } else { @cents }
}

fn Model.listed(self, room: Int, night: Int) -> Int {
  for nights in 1..=4 {
    for first in reverse night - nights + 1..night + 1 {
      if @seasons.get((room, first, nights)) is some(rate) { return rate.on(night) }
    }
  }

  @rates[room - 1].on(night)
}

// Writes the model's rates as the rules take them.
fn Model.price_list(self) -> PriceList {
  var list = price_list()
  for at, rate in @rates {
    list.rooms[at].price = Euros.units(rate.cents)
    list.rooms[at].weekend_price = rate.at_weekends.map(cents => Euros.units(cents))
  }

  for (room, first, nights), rate in @seasons {
    id = SeasonId(first * 10 + nights)
    if list.seasons.all(it => it.id != id) {
      (first_night, last_night) = (date(first), date(first + nights - 1))
      list.seasons.push(Season { id, name: "Fair", first_night, last_night, prices: Map() })
    }

    edit season = list.seasons.first_where(it => it.id == id) else panic("it was just added")
    season.prices[RoomId(room)] = SeasonPrice {
      price: Euros.units(rate.cents),
      weekend_price: rate.at_weekends.map(cents => Euros.units(cents)),
    }
  }

  list
}

fn Lodger.tax_on(self, night: Int) -> Int {
  if not @beds.has(night) or @is_exempt or night >= @arrives + 5 { return 0 }
  age = if night < @birthday { @turns - 1 } else { @turns }
  rate = if night < 7 { 280 } else { 400 }
  if age < 10 { 0 } else if age < 17 { rate / 2 } else { rate }
}

fn Lodger.tax_between(self, first: Int, end: Int) -> Int {
  List.filled_by(end - first, at => @tax_on(first + at)).sum()
}

fn Model.bill_of(self, lodger: Lodger) -> Int {
  if @bills.has(lodger.bill) { lodger.bill } else { @bills[0] }
}

fn Model.room_items(self, room: Int, terms: Terms) -> List<Item> {
  var shares = Map<Int, Int>(), by_bill = Map<Int, Int>()
  for night in 0..@end_day() {
    sleepers = @guests.keys().filter(id => @guests[id].beds.get(night) == room)
    first = sleepers.first() else continue
    by_bill.get_or_insert(@bill_of(@guests[first]), 0) += terms.cents[night]

    var left = terms.cents[night]
    for at, id in sleepers {
      share = left.ceil_div(sleepers.size - at)
      shares.get_or_insert(id, 0) += share
      left -= share
    }
  }

  ids = @guests.keys().filter(id => shares.has(id))
  if terms.is_split {
    return ids.map(id => Item {
      id: :share(RoomId(room), GuestId(id)),
      cents: shares[id],
      guest: id,
    })
  }

  by_bill.map((bill, cents) => Item { id: :room(RoomId(room), BillId(bill)), cents, guest: none })
}

fn Model.items(self) -> List<Item> {
  @rooms.map((room, terms) => @room_items(room, terms)).flatten()
    + @buyers.map((id, buyer) => Item { id: :extra(ExtraId(id)), cents: 750, guest: buyer })
    + @guests.map((id, it) => Item {
      id: :tax(GuestId(id)),
      cents: it.tax_between(0, @end_day()),
      guest: id,
    })
}

fn Model.payer(self, item: Item) -> Int {
  if @moved.get(item.id) is some(bill) and @bills.has(bill) { return bill }
  if item.id is :room(_, bill) { return Int(bill) }
  if item.guest is some(id) and @guests.get(id) is some(it) and @bills.has(it.bill) {
    return it.bill
  }

  @bills[0]
}

fn Model.nights_in(self, room: Int) -> List<Int> {
  List
    .filled_by(@end_day(), night => night)
    .filter(night => @guests.any((_, it) => it.beds.get(night) == room))
}

fn Model.take_room(edit self, room: Int) {
  var terms = @rooms.get(room) else Terms {}
  for night in @nights_in(room) {
    if not terms.cents.has(night) { terms.cents[night] = terms.agreed else @listed(room, night) }
  }

  @rooms[room] = terms
}

// Lists the lines that the room has, or would have if it were joined.
fn Model.lines_of(self, room: Int) -> List<ChargeId> {
  @room_items(room, Terms { ..@rooms[room], is_split: false }).map(it => it.id)
}

// The move of a line that has gone isn't for a guest who's new to its bill, and goes when the last
// guest is removed from that bill.
fn Model.forget_gone_lines(edit self, before: Model) {
  for id, now in @guests {
    if before.guests.get(id).map(was => before.bill_of(was)) == @bill_of(now) { continue }
    for room in now.beds.values() {
      line = ChargeId.room(RoomId(room), BillId(@bill_of(now)))
      is_new = before.nights_in(room).all(night => before.line_on(room, night) != line)
      if is_new and @lines_of(room).has(line) { _ = @moved.swap_remove(line) }
    }
  }

  for id, was in before.guests {
    bill = before.bill_of(was)
    if @guests.has(id) or @guests.any((_, it) => @bill_of(it) == bill) { continue }
    for room in before.rooms.keys() { _ = @moved.swap_remove(:room(RoomId(room), BillId(bill))) }
  }
}

// A moved line stays put if one of its room's guests changes bills, and that replaces it with a new
// line.
fn Model.follow_lines(edit self, before: Model) {
  for id, was in before.guests {
    now = @guests.get(id) else continue
    for room in was.beds.values() {
      from = ChargeId.room(RoomId(room), BillId(before.bill_of(was)))
      to = ChargeId.room(RoomId(room), BillId(@bill_of(now)))
      (had, has) = (before.lines_of(room), @lines_of(room))
      if had.has(from) and not has.has(from) and has.has(to) and not had.has(to) {
        if @moved.swap_remove(from) is some(bill) { @moved[to] = bill }
      }
    }
  }
}

fn Model.first_in(self, room: Int, night: Int) -> Int? {
  @guests.keys().first_where(id => @guests[id].beds.get(night) == room)
}

fn Model.line_on(self, room: Int, night: Int) -> ChargeId? {
  ChargeId.room(RoomId(room), BillId(@bill_of(@guests[try @first_in(room, night)])))
}

fn Model.move_on(self, room: Int, night: Int) -> Int? {
  bill = try @moved.get(try @line_on(room, night))
  if @bills.has(bill) { bill } else { none }
}

// Moved nights that pass to another guest stay where they were put, unless their line has others.
fn Model.follow_nights(edit self, before: Model) {
  for room in before.rooms.keys() {
    for night in @nights_in(room) {
      if @first_in(room, night) == before.first_in(room, night) { continue }
      bill = before.move_on(room, night) else continue
      line = @line_on(room, night) else panic("someone sleeps there")
      others = @nights_in(room)
        .filter(it => @line_on(room, it) == line and before.move_on(room, it) != bill)
      if others.is_empty() { @moved[line] = bill }
    }

    // A guest who loses a line to a roommate doesn't also keep the move that went with it.
    for lodger in @guests.values() {
      own = ChargeId.room(RoomId(room), BillId(@bill_of(lodger)))
      night =
        before.nights_in(room).first_where(it => before.line_on(room, it) == own) else continue
      if lodger.beds.get(night) != room or @lines_of(room).has(own) { continue }
      if @line_on(room, night) is some(line) and @moved.get(line) == @moved.get(own) {
        _ = @moved.swap_remove(own)
      }
    }
  }
}

// Takes the step in both the party and the model.
fn apply(edit it: Party, edit model: Model, step: Step) {
  before = copy model
  match step {
    :book(id, arrives, nights, turns_ten, birthday, bill) => {
      turns = if turns_ten { 10 } else { 17 }
      born = date(birthday).plus_months(-12 * turns)
      stay = Stay { arrival: date(arrives), departure: date(arrives + nights) }
      it.put_guest(
        Guest { ..adult(id, "2027-01-01", "2027-01-02"), born, stay, bill: BillId(bill) },
        model.price_list(),
      )

      var beds = Map<Int, Int>()
      for night in arrives..arrives + nights { beds[night] = 1 }
      model.guests[id] = Lodger { arrives, beds, turns, birthday, bill }
      model.take_room(1)
    }
    :change_room(id, first_night, room) => {
      var member = it.guest(GuestId(id)) else return
      member.change_room(date(first_night), RoomId(room))
      it.put_guest(member, model.price_list())

      edit beds = model.guests[id].beds
      for night in beds.keys() {
        if first_night <= night { beds[night] = room }
      }

      model.take_room(room)
    }
    :exempt(id) => {
      member = it.guest(GuestId(id)) else return
      it.put_guest(Guest { ..member, exemption: "Resident" }, model.price_list())
      model.guests[id].is_exempt = true
    }
    :remove_guest(id) => {
      it.remove_guest(GuestId(id))
      model.guests.retain((other, _) => other != id)
    }
    :split(room, is_split) => if model.rooms.has(room) {
      it.set_split(RoomId(room), is_split)
      model.rooms[room].is_split = is_split
    }
    :agree(room, cents) => if model.rooms.has(room) {
      it.change_price(RoomId(room), :agree(Euros.units(cents)), model.price_list())
      edit terms = model.rooms[room]
      terms.agreed = cents
      for night in terms.cents.keys() { terms.cents[night] = cents }
    }
    :set_between(room, first, last, cents) => if model.rooms.has(room) {
      change = PriceChange.set_between(date(first), date(last), Euros.units(cents))
      nights = model.nights_in(room).filter(night => first <= night <= last)
      if nights.is_empty() {
        expect it.change_price(RoomId(room), change, model.price_list()) fails Refusal.no_such_night
      } else {
        it.change_price(RoomId(room), change, model.price_list())
      }

      for night in nights { model.rooms[room].cents[night] = cents }
    }
    :return_to_list(room) => if model.rooms.has(room) {
      it.change_price(RoomId(room), :return_to_list, model.price_list())
      model.rooms[room] = Terms { is_split: model.rooms[room].is_split }
      model.take_room(room)
    }
    :list_room(room, rate) => model.rates[room - 1] = rate
    :list_season(first, nights, room, some(rate)) => model.seasons[(room, first, nights)] = rate
    :list_season(first, nights, room, none) => _ = model.seasons.swap_remove((room, first, nights))
    :sell(id, buyer) => {
      it.put_extra(Extra {
        id: ExtraId(id),
        name: "Tea",
        quantity: 3,
        price: 2.50,
        guest: buyer.map(number => GuestId(number)),
      })

      model.buyers[id] = buyer
    }
    :remove_extra(id) => {
      it.remove_extra(ExtraId(id))
      model.buyers.retain((other, _) => other != id)
    }
    :add_bill(id) => {
      it.put_bill(Bill { id: BillId(id), payer: "Payer" })
      if not model.bills.has(id) { model.bills.push(id) }
    }
    :remove_bill(id) => if model.bills.size > 1 {
      it.remove_bill(BillId(id))
      model.bills.retain(other => other != id)
    }
    :move_charge(at, bill) => if model.items().get(at - 1) is some(item) {
      it.move_charge(item.id, BillId(bill))
      model.moved[item.id] = bill
    }
    :shift_dates(arrives) => {
      it.shift_to(date(arrives), model.price_list())
      days = arrives - (model.guests.values().map(lodger => lodger.arrives).min() else return)
      for id, was in before.guests {
        beds = Map.of(was.beds.keys(), night => (night + days, was.beds[night]))
        model.guests[id] = Lodger { ..was, arrives: was.arrives + days, beds }
      }

      for room in before.rooms.keys() { model.take_room(room) }
    }
  }

  if step.can_change_lines() {
    model.forget_gone_lines(before)
    model.follow_lines(before)
    model.follow_nights(before)
  }
}

fn Step.can_change_lines(self) -> Bool {
  self is :book(_, _, _, _, _, _) | :change_room(_, _, _) | :remove_guest(_) | :remove_bill(_)
}

fn compare(changed: Party, model: Model) {
  items = model.items()
  statements = bills.statements_of(two_periods(), changed)
  expect statements.map(it => Int(it.bill.id)) == model.bills
  for statement in statements {
    own = items.filter(item => model.payer(item) == Int(statement.bill.id))
    expect statement.charges.map(it => (it.id, it.amount)) == own.map(it => (it.id, it.cents))
    expect statement.total() == own.sum(it => it.cents)
    expect statement.tax() == own.filter(it => it.id is :tax(_)).sum(it => it.cents)
  }

  months = summary.by_month(book_of([changed]))
  days = List.filled_by(max(20, model.end_day()), at => at)
  for month in days.chunks_by(at => date(at).month) {
    (first, end) = (month[0], month[0] + month.size)
    entries = months.get(date(first).year_month()) else []
    due = model.guests.values().sum(it => it.tax_between(first, end))
    expect summary.total(entries) == due and summary.categories(entries).sum(it => it.tax) == due

    present = model.guests.keys()
      .filter(id => model.guests[id].beds.any((night, _) => first <= night < end))
    expect summary.visits(entries).map(it => (Int(it.first.guest), it.tax)).sorted()
      == present.map(id => (id, model.guests[id].tax_between(first, end))).sorted()
  }
}

// Three guests share a room to begin with, and the first two have different payers.
const opening: List<Step> = [
  :book(1, 1, 8, false, 1, 2),
  :book(2, 2, 7, false, 1, 1),
  :book(3, 3, 6, false, 1, 1),
]

fn compare_after_each(steps: [Step]) {
  var changed = party_of([]), model = Model {}
  for step in opening + steps {
    apply(edit changed, edit model, step)
    compare(changed, model)
  }
}

test "the bills and the summaries agree with the model" (steps: List<Step>) {
  compare_after_each(steps)
}

// The first charges are Rialto's lines. A guest who's booked again with no `bill` keeps their own.
type Turn =
  | move_charge(line: Id, bill: Id)
  | rebook(guest: Id, arrives: Id, nights: Id, bill: Id?)
  | other(Step)

test "they agree while guests with four payers come and go in a moved room" (turns: List<Turn>) {
  set_time_limit(2m)
  var changed = party_of([]), model = Model {}
  for step in opening + [Step.add_bill(3), Step.add_bill(4), Step.move_charge(1, 4)] {
    apply(edit changed, edit model, step)
  }

  for turn in turns {
    step: Step = match turn {
      :move_charge(line, bill) => :move_charge(line, bill)
      :rebook(id, arrives, nights, bill) =>
        :book(id, arrives, nights, false, 1, bill else model.guests.get(id)?.bill else id)
      :other(any_step) => any_step
    }

    apply(edit changed, edit model, step)
    compare(changed, model)
  }
}

test "they agree when a moved room is split, loses its guests' bill and is joined again" {
  compare_after_each([
    :book(1, 1, 1, false, 1, 1),
    :move_charge(1, 3),
    :split(1, true),
    :remove_bill(1),
    :add_bill(3),
    :split(1, false),
  ])
}

test "they agree when a guest with another payer takes over every night of a moved room" {
  compare_after_each([
    :move_charge(1, 1),
    :book(1, 1, 1, false, 1, 1),
    :change_room(1, 1, 2),
    :change_room(1, 2, 1),
    :book(1, 1, 8, false, 1, 2),
  ])
}

test "they agree when dropped nights are taken again after each change of price" {
  changes: List<Step> = [:agree(1, 5000), :set_between(1, 1, 9, 5000), :return_to_list(1)]
  compare_after_each([
    :change_room(1, 4, 2),
    :change_room(2, 4, 2),
    :remove_guest(3),
    :list_season(3, 4, 1, Rate { cents: 30_000, at_weekends: none }),
    changes[each(0..3)],
    :list_season(5, 2, 1, Rate { cents: 20_000, at_weekends: 25_001 }),
    :book(1, 1, 9, false, 1, 2),
  ])
}

test "they agree when a party is shifted over its own nights and back, after each change of price" {
  changes: List<Step> = [:agree(1, 5000), :set_between(1, 3, 5, 5000), :split(1, true)]
  compare_after_each([
    :change_room(2, 6, 2),
    :move_charge(1, 1),
    changes[each(0..3)],
    :list_room(1, Rate { cents: 30_000, at_weekends: 35_001 }),
    :shift_dates(each(2, 9)),
    :list_room(1, Rate { cents: 20_000, at_weekends: none }),
    :shift_dates(1),
  ])
}

test "they agree when shifts take a guest as far as March" {
  rounds = List.filled_by(5, _ => [Step.shift_dates(9), Step.book(1, 1, 1, false, 1, 1)].list())
  compare_after_each([Step.book(2, 5, 6, false, 1, 1)] + rounds.flatten())
}

test "unless a charge is moved, a bill pays only for its own guests' nights" (steps: List<Step>) {
  var changed = party_of([]), model = Model {}
  for step in opening + steps.filter(it => it is not :move_charge(_, _)) {
    apply(edit changed, edit model, step)
    for statement in bills.statements_of(two_periods(), changed) {
      own = model.guests.values().filter(it => model.bill_of(it) == Int(statement.bill.id))
      for room, terms in model.rooms {
        slept = terms.cents.filter((night, _) => own.any(it => it.beds.get(night) == room))
        billed = statement.charges.filter(it => it.id.for_room() == RoomId(room))
        expect billed.sum(it => it.amount) <= slept.values().sum()
      }
    }
  }
}

test "whatever has been done to a party, its book reads back as it was saved" (steps: List<Step>) {
  var changed = party_of([]), model = Model {}
  for step in opening + steps { apply(edit changed, edit model, step) }
  saved = book_of([changed])
  expect read_book(json.encode(saved)) == saved
}

fn old_id(id: ChargeId) -> ChargeIdV1 {
  match id {
    :room(room, _) => :room(room)
    :share(room, guest) => :share(room, guest)
    :extra(extra) => :extra(extra)
    :tax(guest) => :tax(guest)
  }
}

// A whole room used to be moved as one, and otherwise went with the first guest listed in it.
fn Model.old_payer(self, item: Item, moved: Map<ChargeIdV1, BillId>) -> Int {
  if moved.get(old_id(item.id)) is some(bill) and @bills.has(Int(bill)) { return Int(bill) }
  :room(room, _) = item.id else return @payer(item)
  @bill_of(@guests.values().filter(it => it.beds.values().has(Int(room)))[0])
}

test "a party that was saved with whole rooms keeps each bill's total" (
  steps: List<Step>,
  moves: List<(Days, Id)>,
) {
  var changed = party_of([]), model = Model {}, moved = Map<ChargeIdV1, BillId>()
  for step in opening + steps.filter(it => it is not :move_charge(_, _)) {
    apply(edit changed, edit model, step)
  }

  // It had one price for each room, too.
  for room in model.rooms.keys() { apply(edit changed, edit model, :agree(room, 9001)) }

  items = model.items()
  for (at, bill) in moves {
    if items.get(at - 1) is some(item) { moved[old_id(item.id)] = BillId(bill) }
  }

  saved = json.encode(book_of([changed]))
    .replace(`"stet_version":2,`, "")
    .replace(`"nights":{},"agreed":`, `"price":`)
    .replace(`"moved":[]`, `"moved":` + json.encode(moved))
  opened = read_book(saved) else panic("an old book still opens")
  expect bills.statements_of(two_periods(), opened.parties[0]).map(it => it.total())
    == model.bills.map(
      bill => items.filter(it => model.old_payer(it, moved) == bill).sum(it => it.cents)
    )
}
