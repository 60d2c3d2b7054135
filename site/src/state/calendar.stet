// Today's date where he is, which moves on if the page is left open overnight.
import locale
import time { Date }

pub var today = local_day()

fn local_day() -> Date {
  now = Clock.now()
  locale.local_date(now) else time.date(now)
}

task follow_the_clock {
  loop {
    await sleep(30s)
    @today = local_day()
  }
}

// A sleeping tablet runs no timers, so the date is read as soon as it wakes too.
task follow_waking {
  loop {
    await Window.wait_for(["focus", "visibilitychange"])
    @today = local_day()
  }
}
