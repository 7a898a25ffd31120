// The house's price list, which says what each room costs on each night.
import json { Json }
import time { Date }
import ./guest { Name }
import ./ids { RoomId }
import ./money { Price }

pub data Room is Json { key id: RoomId, name: Name, price: Price, weekend_price: Price? = none }

// What a whole room costs for one night, and where that figure came from.
pub type NightPrice = usual(Price) | weekend(Price)

pub fn NightPrice.amount(self) -> Price {
  match self {
    :usual(price) | :weekend(price) => price
  }
}

pub data PriceList { rooms: List<Room> }

// A night is known by its evening, so the weekend's are Friday's and Saturday's.
fn is_weekend(night: Date) -> Bool { night.weekday() is 5 | 6 }

// Returns none if the house has no such room.
pub fn PriceList.price_on(self, id: RoomId, night: Date) -> NightPrice? {
  claim (result is none) == @rooms.all(it => it.id != id)

  room = try @rooms.first_where(it => it.id == id)
  if is_weekend(night) and room.weekend_price is some(price) { return :weekend(price) }
  :usual(room.price)
}
