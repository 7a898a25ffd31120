// The first screen.
import icons { Icon }
import locale
import ../desk
import ../rules/sample { made_up_names }
import ./guest_form { NewPartyForm }
import ./layout { Layout }
import ./party_list { PartyList }
import ./room_chart { RoomChart, Vacancy }

view FrontDesk() at "/" in Layout {
  var wanted: Vacancy? = none

  <title>"Front desk · {desk.book.house.name}"</title>
  <header class="skyline">
    <hgroup><h1>"Front desk"</h1><p>{locale.date(desk.today, :full)}</p></hgroup>
    <button
      class="primary"
      on.click={@wanted = Vacancy { room: desk.book.rooms[0].id, night: desk.today }}
    >
      <Icon name={icons.plus}/>"New party"
    </button>
  </header>
  if @wanted is some(vacancy) {
    <NewPartyForm
      key={vacancy}
      arrival={vacancy.night}
      room={vacancy.room}
      on.close={@wanted = none}
    />
  }
  if not desk.book.samples.is_empty() { <SampleNotice/> }
  <RoomChart on.choose={@wanted = value}/>
  <PartyList/>
}

view SampleNotice() {
  live largest =
    desk.book.parties.filter(it => desk.book.samples.has(it.id)).max_by(it => it.guests.size)?.id

  fn remove_samples() {
    samples = copy desk.book.samples
    made_up = made_up_names(desk.today)
    desk.change(it => it.remove_samples(made_up))

    var news = "The sample parties were removed. Now enter your own rooms and tax table."
    for kept in desk.book.parties.filter(it => samples.has(it.id)) {
      news += " “{kept.name}” stays, since it has a guest of yours, so check its bills."
    }

    desk.offer_undo(news)
  }

  <div class="panel sample">
    <p>"This is a sample house, with made-up guests and tax rates. Change anything you like."</p>
    if @largest is some(id) {
      <a class="button small" href="/parties/{Int(id)}">
        "Try a checkout"<Icon name={icons.arrow_right}/>
      </a>
    }
    <button class="small ghost" on.click={remove_samples()}>"Remove the sample parties"</button>
  </div>
}
