// Two weeks of the house's rooms. A booking's bar runs from noon to noon, so a room can show one
// party leaving and another arriving on the same day.
import icons { Icon }
import locale
import time { Date }
import ../desk
import ../rules/calendar { Booking, shift }
import ../rules/charges
import ../rules/ids { RoomId }
import ../rules/party { Party }
import ../rules/prices { Room }
import ../wording

// room_chart.css has a column for each of these days.
const days_shown = 15

pub data Vacancy { room: RoomId, night: Date }

pub view RoomChart(on.choose: Vacancy) {
  var weeks_ahead = 0
  live first = shift(desk.today, 7 * @weeks_ahead - days_shown / 2)
  live last = shift(@first, days_shown - 1)
  live days = @first.through(@last)
  live parties = desk.book.parties.filter(party => calendar.is_here_between(party, @first, @last))

  <section>
    <header>
      <h2>"Rooms " <small>"{wording.day(@first)} – {locale.date(@last)}"</small></h2>
      <div class="row">
        <button class="ghost icon" aria-label="A week earlier" on.click={@weeks_ahead -= 1}>
          <Icon name={icons.chevron_left}/>
        </button>
        <button class="ghost" disabled={@weeks_ahead == 0} on.click={@weeks_ahead = 0}>
          "Today"
        </button>
        <button class="ghost icon" aria-label="A week later" on.click={@weeks_ahead += 1}>
          <Icon name={icons.chevron_right}/>
        </button>
      </div>
    </header>
    <div class="panel">
      <div class="chart">
        <div class="days dates">
          for date in @days key date {
            <div class.today={date == desk.today}>
              <small>{locale.date(date, :short_weekday)}</small>"{date.day}"
            </div>
          }
        </div>
        for room in desk.book.rooms {
          <RoomRow room={room} days={@days} parties={@parties} on.choose={on.choose(value)}/>
        }
      </div>
    </div>
  </section>
}

view RoomRow(room: Room, days: [Date], parties: [Party], on.choose: Vacancy) {
  live prices = desk.book.price_list()
  live taken = Set.of(parties.flat_map(party => charges.nights_in(party, room.id)))

  <strong class="room-name">{room.name}</strong>
  <div class="track" role="group" aria-label={room.name}>
    <div class="days">
      // These are a shortcut for the pointer. With a keyboard, "New party" does the same.
      for night in days key night {
        price = if @taken.has(night) { none } else { @prices.price_on(room.id, night) }
        quote = price.map(it => wording.short_euros(it.amount().units))
        <button
          class="plain"
          class.today={night == desk.today}
          tabindex="-1"
          aria-label="New party in {room.name} on {wording.day(night)}"
          aria-description={quote}
          on.click={on.choose(Vacancy { room: room.id, night })}
        >
          if quote is some(text) { <span class="quote">{text}</span> }
        </button>
      }
    </div>
    <div class="bookings">
      for party in parties key party.id {
        for booking in calendar.bookings(party, room.id) key booking.arrival {
          <Bar party={party} booking={booking} first={days[0]}/>
        }
      }
    </div>
  </div>
}

// Bars lie on a grid of half days, whose lines are numbered from 1.
fn noon_line(first: Date, date: Date) -> Int {
  (2 * time.days_between(first, date) + 2).clamp(1, 2 * days_shown + 1)
}

view Bar(party: Party, booking: Booking, first: Date) {
  (start, end) = (noon_line(first, booking.arrival), noon_line(first, booking.departure))

  if start < end {
    <a
      class="booking stage-{calendar.stage_of(party, desk.today).name}"
      href="/parties/{Int(party.id)}"
      data-tip="{party.name}, {wording.days(booking.arrival, booking.departure)}"
      style.grid-column="{start} / {end}"
    >
      {party.name}
    </a>
  }
}
