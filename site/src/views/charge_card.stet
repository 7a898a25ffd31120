// One charge on the board. Its menu moves it too, for those who'd rather not drag.
import icons { Icon }
import widgets/menus { Menu, MenuItem }
import ../bill_lines { Line }
import ../desk
import ../rules/ids { BillId, ChargeId, RoomId }
import ../rules/party { Extra, Party }
import ../wording { euros }

pub view ChargeCard(party: Party, line: Line, bill: BillId, on.open) {
  fn move_to(other: BillId) {
    charge = line.id
    desk.change_party(party.id, it => it.move_charge(charge, other))
  }

  <div class="charge">
    match line.id {
      :room(_, _) | :share(_, _) => <span class="kind for-room">
        <Icon name={icons.bed_double}/>
      </span>
      :extra(_) => <span class="kind for-extra"><Icon name={icons.wine}/></span>
      :tax(_) => <span class="kind for-tax"><Icon name={icons.landmark}/></span>
    }
    <span class="title">{line.title}</span>
    <small>
      for at, detail in line.details key at { <div>{detail}</div> }
    </small>
    <span class="number">{euros(line.amount)}</span>
    <Menu class="menu ghost icon small" aria-label="Options for {line.title}">
      view label() { <Icon name={icons.ellipsis_vertical}/> }
      <Actions party={party} charge={line.id} on.open={on.open()}/>
      for other in party.bills {
        <MenuItem disabled={other.id == bill} on.click={move_to(other.id)}>
          "Move to {other.payer}"
        </MenuItem>
      }
    </Menu>
  </div>
}

view Actions(party: Party, charge: ChargeId, on.open) {
  fn set_split(room: RoomId, is_split: Bool) {
    desk.change_party(party.id, it => it.set_split(room, is_split))
  }

  fn remove(extra: Extra) {
    desk.change_party(party.id, it => it.remove_extra(extra.id))
    desk.offer_undo("{extra.name} was removed.")
  }

  if charge.for_room() is some(room) and party.letting(room) is some(letting) {
    <MenuItem on.click={set_split(room, not letting.is_split)}>
      if letting.is_split { "Join the shares into one charge" } else { "Split among its guests" }
    </MenuItem>
    <MenuItem on.click={on.open()}>"Change the price…"</MenuItem>
    <hr/>
  }
  if charge is :extra(id) and party.extra(id) is some(extra) {
    <MenuItem on.click={on.open()}>"Edit…"</MenuItem>
    <MenuItem on.click={remove(extra)}>"Remove"</MenuItem>
    <hr/>
  }
}
