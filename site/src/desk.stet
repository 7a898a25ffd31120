// The page's state, which is the saved book and today's date.
import locale
import storage
import time { Date }
import ./rules/sample { sample_book }

pub var today = local_today()

// The area :unsent survives a browser that's killed, which could otherwise lose the last minute.
live saved = storage.slot("guesthouse", sample_book(@today), area: :unsent)

pub live book = @saved.value

fn local_today() -> Date { locale.local_date(Clock.now()) else time.date(Clock.now()) }

// The page may be left open at the desk overnight.
task follow_the_date {
  loop {
    await sleep(1m)
    @today = local_today()
  }
}
