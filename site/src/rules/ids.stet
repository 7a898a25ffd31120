// Each kind of record has its own type of id, so that one can't be passed for another.

pub type PartyId = distinct Int
pub type GuestId = distinct Int
pub type RoomId = distinct Int
pub type ExtraId = distinct Int
pub type BillId = distinct Int
