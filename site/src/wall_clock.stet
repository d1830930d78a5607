// The date and the minute on this device.
import locale
import time
import ./rules/times { WallTime }

pub var now = read_clock()

// This looks several times a minute, so that it soon catches up after the device has been asleep.
task tick {
  loop {
    await sleep(10s)
    _ = refreshed()
  }
}

// A change has to use this. One that went by a stale `now` would replan time that has passed.
pub fn refreshed() -> WallTime {
  latest = read_clock()
  if latest != @now { @now = latest }
  latest
}

fn read_clock() -> WallTime {
  moment = Clock.now()
  local = moment + (locale.utc_offset(moment) else 0s)
  date = time.date(local)
  WallTime { date, minute: (local - date.start_of_day()).ms() / 60_000 }
}
