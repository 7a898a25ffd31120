// A guest has one unbroken stay. A change of room is a note on that stay and never a second stay,
// which is why it can't restart the count of nights.
import json { Json }
import time { Date }
import ./ids { BillId, GuestId, RoomId }
import ./shifts_proofs { are_shifted, is_shifted, stays_in_calendar }

// A longer stay is almost surely a mistyped year.
pub const longest_stay = 366

pub type Name = Text where not it.is_blank(), "Enter a name."

pub data Stay is Json { arrival: Date, departure: Date }
  where 1 <= time.days_between(arrival, departure) <= longest_stay

pub data RoomChange is Json { first_night: Date, room: RoomId }

pub data Guest is Json {
  key id: GuestId,
  name: Name,
  born: Date?,
  // A reason to pay no tax at any age, such as "Lives in Venice".
  exemption: Text? = none,
  stay: Stay,
  first_room: RoomId,
  changes: List<RoomChange> = [],
  // The guest's charges go here, unless they've been moved one by one.
  bill: BillId,
}

// A night is known by the date of its evening, so the day of departure isn't one.
pub fn Stay.nights(self) -> List<Date> {
  claim result.size == time.days_between(@arrival, @departure)
  claim every i, night in result { time.days_between(@arrival, night) == i }
  claim every night: Date { result.has(night) == (@arrival <= night < @departure) }

  var dates = @arrival.through(@departure)
  dates.pop()
  dates
}

pub fn Stay.has_night(self, night: Date) -> Bool { @arrival <= night < @departure }

// Two stays meet if they overlap, or if one begins on the day that the other ends.
pub fn Stay.meets(self, other: Stay) -> Bool {
  spec first_day = if @arrival < other.arrival { other.arrival } else { @arrival }
  claim result == (first_day <= @departure and first_day <= other.departure)

  @arrival <= other.departure and other.arrival <= @departure
}

pub fn Guest.rooms(self) -> List<RoomId> { [@first_room] + @changes.map(change => change.room) }

// Returns where the guest sleeps, or none if they aren't staying that night.
pub fn Guest.room_on(self, night: Date) -> RoomId? {
  claim (result is none) == (night < @stay.arrival or @stay.departure <= night)
  claim if result is some(room) { @rooms().has(room) }

  // It's their first room until a change has been made, and then that of the latest change.
  claim if result is some(room) {
    if every change in @changes { night < change.first_night } {
      room == @first_room
    } else {
      any change in @changes { change.room == room and is_latest(@changes, change, night) }
    }
  }

  if not @stay.has_night(night) { return none }
  made = @changes.filter(change => change.first_night <= night)
  made.max_by(change => change.first_night)?.room else @first_room
}

spec fn is_latest(changes: [RoomChange], change: RoomChange, night: Date) -> Bool {
  change.first_night <= night
    and every other in changes { not (change.first_night < other.first_night <= night) }
}

pub fn Guest.nights_in(self, room: RoomId) -> List<Date> {
  claim every night: Date { result.has(night) == (@room_on(night) == room) }

  @stay.nights().filter(night => @room_on(night) == room)
}

// Puts the guest in a room from this night to the end of their stay.
pub fn Guest.change_room(edit self, first_night: Date, room: RoomId) {
  claim identical(self, Guest { ..old self, first_room: @first_room, changes: @changes })
  claim every night: Date {
    if first_night <= night and @stay.has_night(night) {
      @room_on(night) == room
    } else {
      @room_on(night) == (old self).room_on(night)
    }
  }

  @changes.retain(change => change.first_night < first_night)
  spec kept = self
  prove every night: Date {
    if night < first_night { kept.room_on(night) == (old self).room_on(night) }
  } by {
    later_changes_dont_count(old @changes, first_night, night)
  }

  if first_night <= @stay.arrival {
    @first_room = room
    @changes.clear()
  } else if @room_on(first_night) != room {
    @changes.push(RoomChange { first_night, room })
    prove every night: Date {
      if night < first_night { @room_on(night) == kept.room_on(night) }
    }
  }

  prove every night: Date {
    if @stay.arrival < first_night <= night < @stay.departure {
      @room_on(night) == @room_on(first_night)
    }
  } by {
    filter_all(@changes, it => it.first_night <= night)
    filter_all(@changes, it => it.first_night <= first_night)
  }
}

proof fn later_changes_dont_count(changes: [RoomChange], cutoff: Date, night: Date) {
  require night < cutoff
  claim changes.filter(it => it.first_night < cutoff).filter(it => it.first_night <= night)
    == changes.filter(it => it.first_night <= night)

  if changes.size > 0 {
    later_changes_dont_count(changes[..changes.size - 1], cutoff, night)
  }
}

// Returns none if one of their dates would be outside the calendar.
pub fn Guest.shifted(self, days: Int) -> Guest? {
  claim (result is not none) == stays_in_calendar(self, days)
  claim if result is some(now) { is_shifted(self, now, days) and now.rooms() == @rooms() }

  stay = Stay {
    arrival: try @stay.arrival.plus_days(days),
    departure: try @stay.departure.plus_days(days),
  }

  var changes = List<RoomChange>()
  for at, change in @changes {
    invariant are_shifted(@changes[..at], changes, days)

    changes.push(RoomChange { ..change, first_night: try change.first_night.plus_days(days) })
  }

  Guest { ..self, stay, changes }
}

// Someone is a year older on the night of their birthday. If that's February 29, then in a common
// year they're older from March 1.
pub fn age_on(born: Date, night: Date) -> Int {
  claim result >= 0
  claim if born <= night {
    has_turned(born, result, night) and not has_turned(born, result + 1, night)
  }

  is_birthday_ahead = (night.month, night.day) < (born.month, born.day)
  max(0, night.year - born.year - (if is_birthday_ahead { 1 } else { 0 }))
}

pub fn Guest.has_birthday_on(self, date: Date) -> Bool {
  born = @born else return false
  day_before = date.plus_days(-1) else return false
  age_on(born, date) > age_on(born, day_before)
}

// This compares dates as numbers such as 20270301, which needn't be in the calendar.
spec fn has_turned(born: Date, age: Int, night: Date) -> Bool {
  birthday = (born.year + age) * 10_000 + born.month * 100 + born.day
  birthday <= night.year * 10_000 + night.month * 100 + night.day
}
