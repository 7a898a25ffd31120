// Each kind of record has its own type of id, so that one can't be passed for another.
import json { Json }

pub type PartyId = distinct Int
pub type GuestId = distinct Int
pub type RoomId = distinct Int
pub type SeasonId = distinct Int
pub type PeriodId = distinct Int
pub type OfferId = distinct Int
pub type ExtraId = distinct Int
pub type BillId = distinct Int

// Charges are worked out afresh after every change, so each is known by what it's for. A room
// that isn't split has a charge for each bill on which some of its nights start.
pub type ChargeId = room(RoomId, BillId) | share(RoomId, GuestId) | extra(ExtraId) | tax(GuestId)
pub ChargeId is Json

pub fn ChargeId.for_room(self) -> RoomId? {
  match self {
    :room(room, _) | :share(room, _) => room
    :extra(_) | :tax(_) => none
  }
}

pub spec fn are_distinct(ids: [Int]) -> Bool {
  every later in 0..ids.size {
    every earlier in 0..later { ids[earlier] != ids[later] }
  }
}
