// The house's price list, which says what each room costs on each night.
import json { Json }
import time { Date }
import ./guest { Name }
import ./ids { RoomId, SeasonId }
import ./money { Price }

pub data Room is Json { key id: RoomId, name: Name, price: Price, weekend_price: Price? = none }

pub data SeasonPrice is Json { price: Price, weekend_price: Price? = none }

// Both nights are included. A season has nothing to do with the tax table's periods.
pub data Season is Json {
  key id: SeasonId,
  name: Name,
  first_night: Date,
  last_night: Date,
  prices: Map<RoomId, SeasonPrice>,
} where first_night <= last_night

// What a whole room costs for one night, and where that figure came from.
pub type NightPrice =
  | usual(Price)
  | weekend(Price)
  | season(Price, name: Text)
  | season_weekend(Price, name: Text)
  | by_hand(Price)

pub NightPrice is Json

pub fn NightPrice.amount(self) -> Price {
  match self {
    :usual(price) | :weekend(price) | :by_hand(price) => price
    :season(price, _) | :season_weekend(price, _) => price
  }
}

pub data PriceList { rooms: List<Room>, seasons: List<Season> = [] }

pub fn Season.has_dates_of(self, other: Season) -> Bool {
  @first_night == other.first_night and @last_night == other.last_night
}

// A night is known by its evening, so the weekend's are Friday's and Saturday's.
fn is_weekend(night: Date) -> Bool { night.weekday() is 5 | 6 }

// Of the seasons that cover the night and price the room, the shortest counts, and in a tie the one
// that starts later.
fn PriceList.season_for(self, room: RoomId, night: Date) -> Season? {
  claim if result is some(found) { @seasons.has(found) and applies(found, room, night) }
  claim every other in @seasons {
    if applies(other, room, night) { result is some(found) and not outranks(other, found) }
  }

  @seasons
    .filter(it => it.first_night <= night <= it.last_night and it.prices.has(room))
    .min_by(it => (time.days_between(it.first_night, it.last_night), -it.first_night.day_number()))
}

spec fn applies(season: Season, room: RoomId, night: Date) -> Bool {
  season.prices.has(room) and not (night < season.first_night or season.last_night < night)
}

spec fn outranks(one: Season, other: Season) -> Bool {
  shorter_by = time.days_between(other.first_night, other.last_night)
    - time.days_between(one.first_night, one.last_night)
  shorter_by > 0 or (shorter_by == 0 and other.first_night < one.first_night)
}

// Returns none if the house has no such room.
pub fn PriceList.price_on(self, id: RoomId, night: Date) -> NightPrice? {
  claim (result is none) == @rooms.all(it => it.id != id)

  // A season's prices take the place of the room's own, even if it has none for weekends.
  spec is_friday_or_saturday = 5 <= night.weekday() <= 6
  claim if @rooms.first_where(it => it.id == id) is some(room) {
    match @season_for(id, night) {
      some(season) => season.prices.get(id) is some(own)
        and result == match own.weekend_price {
          some(price) if is_friday_or_saturday => NightPrice.season_weekend(price, season.name)
          else => NightPrice.season(own.price, season.name)
        }
      none => result == match room.weekend_price {
        some(price) if is_friday_or_saturday => NightPrice.weekend(price)
        else => NightPrice.usual(room.price)
      }
    }
  }

  room = try @rooms.first_where(it => it.id == id)
  if @season_for(id, night) is some(season) {
    own = season.prices[id]
    if is_weekend(night) and own.weekend_price is some(price) {
      return :season_weekend(price, season.name)
    }

    return :season(own.price, season.name)
  }

  if is_weekend(night) and room.weekend_price is some(price) { return :weekend(price) }
  :usual(room.price)
}
