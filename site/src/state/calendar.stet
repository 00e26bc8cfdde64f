// Today's date on her device.
import locale
import ../rules/review { Day }

pub var today = date_now()

// A timer that's set for midnight would be late after the device has slept, or changed its zone. So
// the clock is read at each half minute, one of which is midnight.
const tick_ms = 30_000

task follow_the_clock {
  loop {
    _ = refresh()
    await sleep(Duration.from_ms(tick_ms - Clock.now().ms().floor_mod(tick_ms)))
  }
}

// What's saved goes by this, since `today` can be a tick behind.
pub fn refresh() -> Day {
  @today = date_now()
  @today
}

fn date_now() -> Day {
  (locale.local_date(Clock.now()) else panic("the device has no time zone")).day_number()
}
