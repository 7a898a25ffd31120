// The first screen.
import icons { Icon }
import locale
import ../desk
import ./guest_form { NewPartyForm }
import ./layout { Layout }
import ./party_list { PartyList }
import ./room_chart { RoomChart, Vacancy }

view FrontDesk() at "/" in Layout {
  var wanted: Vacancy? = none

  <title>"Front desk · {desk.book.house.name}"</title>
  <header>
    <hgroup><h1>"Front desk"</h1><p>{locale.date(desk.today, :full)}</p></hgroup>
    <button
      class="primary"
      on.click={@wanted = Vacancy { room: desk.book.rooms[0].id, night: desk.today }}
    >
      <Icon name={icons.plus}/>"New party"
    </button>
  </header>
  if @wanted is some(vacancy) {
    <NewPartyForm
      key={vacancy}
      arrival={vacancy.night}
      room={vacancy.room}
      on.close={@wanted = none}
    />
  }
  <RoomChart on.choose={@wanted = value}/>
  <PartyList/>
}
