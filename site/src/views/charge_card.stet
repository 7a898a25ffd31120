// One charge on the board. Its menu moves it too, for those who'd rather not drag.
import icons { Icon }
import widgets/menus { Menu, MenuItem }
import ../bill_lines { Line }
import ../desk
import ../rules/ids { BillId }
import ../rules/party { Party }
import ../wording { euros }

pub view ChargeCard(party: Party, line: Line, bill: BillId) {
  fn move_to(other: BillId) {
    charge = line.id
    desk.change_party(party.id, it => it.move_charge(charge, other))
  }

  <div class="charge">
    match line.id {
      :room(_) | :share(_, _) => <span class="kind for-room"><Icon name={icons.bed_double}/></span>
      :extra(_) => <span class="kind for-extra"><Icon name={icons.wine}/></span>
      :tax(_) => <span class="kind for-tax"><Icon name={icons.landmark}/></span>
    }
    <span class="title">{line.title}</span>
    <small>{line.detail}</small>
    <span class="number">{euros(line.amount)}</span>
    <Menu class="menu ghost icon small" aria-label="Options for {line.title}">
      view label() { <Icon name={icons.ellipsis_vertical}/> }
      for other in party.bills {
        <MenuItem disabled={other.id == bill} on.click={move_to(other.id)}>
          "Move to {other.payer}"
        </MenuItem>
      }
    </Menu>
  </div>
}
