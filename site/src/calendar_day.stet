// What day it is on this device. No plan depends on that, but the page may stay open for weeks.
import locale
import time { Date }

pub var today = read_today()

pub fn read_today() -> Date { locale.local_date(Clock.now()) else time.date(Clock.now()) }

// It looks as each minute begins, and so at midnight.
task follow_clock {
  loop {
    await sleep(1m - Duration.from_ms(Clock.now().ms().floor_mod(60_000)))
    @today = read_today()
  }
}

// A laptop's timers stop while it's shut, and she may print as soon as it's open.
task catch_up {
  loop {
    await Window.wait_for(["focus", "visibilitychange", "beforeprint"])
    @today = read_today()
  }
}
