// The first screen.
import icons { Icon }
import locale
import ../desk
import ./guest_form { NewPartyForm }
import ./layout { Layout }
import ./party_list { PartyList }

view FrontDesk() at "/" in Layout {
  var is_adding = false

  <title>"Front desk · {desk.book.house.name}"</title>
  <header>
    <hgroup><h1>"Front desk"</h1><p>{locale.date(desk.today, :full)}</p></hgroup>
    <button class="primary" on.click={@is_adding = true}>
      <Icon name={icons.plus}/>"New party"
    </button>
  </header>
  if @is_adding {
    <NewPartyForm arrival={desk.today} room={desk.book.rooms[0].id} on.close={@is_adding = false}/>
  }
  <PartyList/>
}
