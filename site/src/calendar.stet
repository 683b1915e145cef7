// What the date is, where the secretary is.
import locale
import time

// A change goes by this, since it can't be behind.
pub fn today() -> time.Date { locale.local_date(Clock.now()) else time.date(Clock.now()) }

// What's drawn goes by this, which may be up to a minute behind.
pub var current_date = today()

pub fn update_date() { @current_date = today() }

// A timer that was set for midnight would be late if the device slept meanwhile.
task follow_the_clock {
  loop {
    await sleep(1m)
    update_date()
  }
}
