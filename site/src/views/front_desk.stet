// The first screen.
import locale
import ../desk
import ./layout { Layout }
import ./party_list { PartyList }

view FrontDesk() at "/" in Layout {
  <title>"Front desk · {desk.book.house.name}"</title>
  <header>
    <hgroup><h1>"Front desk"</h1><p>{locale.date(desk.today, :full)}</p></hgroup>
  </header>
  <PartyList/>
}
