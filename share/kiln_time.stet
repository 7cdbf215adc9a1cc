// Times as the clocks at the kiln show them, so that a board, a mail and a helper's phone from
// abroad all agree. Japan has no daylight saving time.
import time

const ahead_of_utc = 9h
const weekdays: [Str] = ["Mon", "Tue", "Wed", "Thu", "Fri", "Sat", "Sun"]

pub fn moment(day: time.Date, of_day: time.TimeOfDay) -> Moment { day.at(of_day) - ahead_of_utc }

pub fn day(at: Moment) -> time.Date { time.date(at + ahead_of_utc) }

// As in "03:40".
pub fn clock(at: Moment) -> Text {
  of_day = time.time_of_day(at + ahead_of_utc)
  "{of_day.hour.zero_pad(2)}:{of_day.minute.zero_pad(2)}"
}

// The minutes since the epoch. No screen or mail gives seconds, so they often mustn't count.
pub fn minute(at: Moment) -> Int {
  claim 60_000 * result <= at.ms() < 60_000 * (result + 1)  // The code and its claims share this.

  at.ms().floor_div(60_000)
}

// The start of the latest minute in which the clock showed this time. That may be yesterday's.
pub fn latest(of_day: time.TimeOfDay, now: Moment) -> Moment {
  // The code and the claims on a finish share this, so only this claim would notice a mistake in
  // it. Sums on a Moment stop at the ends of its range, so this leaves out times before 1970.
  claim if now >= Moment.epoch() {
    now - 24h < result <= now
      and (result.micros() + 9 * 3_600_000_000).floor_mod(24 * 3_600_000_000)
        == (60 * of_day.hour + of_day.minute) * 60_000_000
  }

  minutes_ago =
    (minute(now) + ahead_of_utc / 1m - 60 * of_day.hour - of_day.minute).floor_mod(24 * 60)
  now.round_down(1m) - 1m * minutes_ago
}

fn weekday(at: Moment) -> Str { weekdays[day(at).weekday() - 1] }

// As in "Tue 03:40".
pub fn weekday_and_clock(at: Moment) -> Text { "{weekday(at)} {clock(at)}" }

// As in "Tue 2 Mar".
pub fn date(at: Moment) -> Text {
  local = day(at)
  "{weekday(at)} {local.day} {time.month_names[local.month - 1].first_bytes(3)}"
}

// As in "Tue 2 Mar, 03:40".
pub fn date_and_clock(at: Moment) -> Text { "{date(at)}, {clock(at)}" }

// As in "2 h 5 min". Seconds are dropped.
pub fn span(length: Duration) -> Text {
  minutes = max(length, 0s) / 1m
  if minutes < 60 { return "{minutes} min" }
  if minutes % 60 == 0 { "{minutes / 60} h" } else { "{minutes / 60} h {minutes % 60} min" }
}

expect date_and_clock(time.parse("2027-02-28T15:05:00Z") else panic("valid")) == "Mon 1 Mar, 00:05"
expect date_and_clock(time.parse("2027-02-28T14:59:59Z") else panic("valid")) == "Sun 28 Feb, 23:59"

expect [span(-5m), span(59m + 59s), span(2h), span(26h + 5m)]
  == ["0 min", "59 min", "2 h", "26 h 5 min"]
