// Proves that a party is charged for all that it has had, and only once.
import ./charges { charges_of, even_share, extra_charge, room_charges, share_of_night, tax_charge }
import ./party { Letting, Party }
import ./tariff { Tariff }

pub proof fn nothing_is_charged_twice(tariff: Tariff, party: Party) {
  claim charges_of(tariff, party).all_distinct(charge => charge.id)
}

pub proof fn nothing_is_left_out(tariff: Tariff, party: Party) {
  spec all = charges_of(tariff, party)
  claim every guest in party.guests { all.has(tax_charge(tariff, guest)) }
  claim every extra in party.extras { all.has(extra_charge(extra)) }
  claim every letting in party.lettings {
    every charge in room_charges(party, letting) { all.has(charge) }
  }
}

// The even shares of a price add up to it exactly.
pub proof fn shares_add_up(whole: Size, people: Size) {
  require people > 0
  claim range_list(0, people).sum(place => even_share(whole, people, place)) == whole

  first_shares(whole, people, people)
}

proof fn first_shares(whole: Size, people: Size, count: Size) {
  require people > 0 and count <= people
  claim range_list(0, count).sum(place => even_share(whole, people, place))
    == count * (whole / people) + min(count, whole % people)

  if count > 0 { first_shares(whole, people, count - 1) }
}
