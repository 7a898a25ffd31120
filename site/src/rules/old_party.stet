// A party as it was saved when a room that wasn't split was one charge. The owner may have been
// paid on those figures, so each of the room's charges is moved to the bill that had it all.
part of party

pub type ChargeIdV1 = room(RoomId) | share(RoomId, GuestId) | extra(ExtraId) | tax(GuestId)
pub ChargeIdV1 is Json

type PartyV1 {
  id: PartyId,
  name: Name,
  guests: List<Guest> = [],
  lettings: List<Letting> = [],
  extras: List<Extra> = [],
  bills: List<Bill>,
  moved: Map<ChargeIdV1, BillId> = Map(),
  order: List<ChargeIdV1> = [],
}
  claim @bills.size > 0
  claim are_distinct(@bills.map(it => Int(it.id)))
  claim are_distinct(@guests.map(it => Int(it.id)))
  claim are_distinct(@extras.map(it => Int(it.id)))
  claim are_distinct(@lettings.map(it => Int(it.room)))
  // allow(slow-guard): A party has only a few rooms.
  claim every guest in @guests { are_let(@lettings, guest.rooms()) }
  // allow(slow-guard): A party has only a few rooms.
  claim every guest in @guests { are_priced(@lettings, guest) }

pub PartyV1 is Json

fn from_version_1(saved: PartyV1) -> Party {
  party = Party {
    id: saved.id,
    name: saved.name,
    guests: saved.guests,
    lettings: saved.lettings,
    extras: saved.extras,
    bills: saved.bills,
  }

  Party { ..party, moved: saved.moves_for(party), order: saved.order_for(party) }
}

fn ChargeIdV1.in_party(self, party: Party) -> List<ChargeId> {
  match self {
    :room(room) => party.starting_bills(room).map(bill => ChargeId.room(room, bill))
    :share(room, guest) => [:share(room, guest)]
    :extra(extra) => [:extra(extra)]
    :tax(guest) => [:tax(guest)]
  }
}

fn PartyV1.order_for(self, party: Party) -> List<ChargeId> {
  @order.flat_map(it => it.in_party(party))
}

fn PartyV1.moves_for(self, party: Party) -> Map<ChargeId, BillId> {
  var moved = Map<ChargeId, BillId>()

  // The room went with the first guest who was listed in it, unless it had been moved.
  for letting in @lettings {
    if letting.is_split { continue }
    first = @guests.first_where(it => not it.nights_in(letting.room).is_empty()) else continue
    for bill in party.starting_bills(letting.room) {
      if bill != party.bill_of(first) { moved[:room(letting.room, bill)] = party.bill_of(first) }
    }
  }

  for charge, bill in @moved {
    if party.bill(bill) is none { continue }
    for id in charge.in_party(party) { moved[id] = bill }
  }

  moved
}
