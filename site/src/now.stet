// The date and the time on this device, which are taken to be the stores' too.
import time
import ./rules/calendar { Day }
import ./rules/hours { ClockTime, hour }

var reading = read_clock()

pub live today = @reading.0
pub live clock = @reading.1

fn read_clock() -> (Day, ClockTime) {
  local = Clock.now() + 1m * Window.utc_offset_minutes()
  of_day = time.time_of_day(local)
  (time.date(local).day_number(), of_day.hour * hour + of_day.minute)
}

// The reading may be 20 seconds old, or far more if the device has slept. This takes a new one.
pub fn refresh() -> (Day, ClockTime) {
  @reading = read_clock()
  @reading
}

task keep_time {
  loop {
    await sleep(20s)
    @reading = read_clock()
  }
}
