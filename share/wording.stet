// Phrases that several screens use, and the mail too.
import ./kiln_time

pub fn bundles(count: Int) -> Text { count.with_noun("bundle", "bundles") }

// As in "in 2 h 5 min".
pub fn countdown(to: Moment, now: Moment) -> Text {
  left = to - now
  if left < 1m { return "any moment now" }
  if left < 48h { "in {kiln_time.span(left)}" } else { "in {left / 24h} days" }
}

// As in "today at 03:40", or "Thu 4 Mar at 03:40" if it's further off than tomorrow.
pub fn when(at: Moment, now: Moment) -> Text {
  day = kiln_time.day(at)
  name = if day == kiln_time.day(now) {
    "today"
  } else if day == kiln_time.day(now + 24h) {
    "tomorrow"
  } else {
    kiln_time.date(at)
  }

  "{name} at {kiln_time.clock(at)}"
}

expect [59s, 1m, 47h + 59m, 71h].map(left => countdown(Moment.epoch() + left, Moment.epoch()))
  == ["any moment now", "in 1 min", "in 47 h 59 min", "in 2 days"]

// The epoch was at 09:00 on a Thursday in Japan.
expect [-10h, 14h, 15h, 39h].map(later => when(Moment.epoch() + later, Moment.epoch()))
  == ["Wed 31 Dec at 23:00", "today at 23:00", "tomorrow at 00:00", "Sat 3 Jan at 00:00"]
