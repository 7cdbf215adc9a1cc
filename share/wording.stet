// Phrases that several screens use, and the mail too.
import ./kiln_time

pub fn bundles(count: Int) -> Text { count.with_noun("bundle", "bundles") }

// As in "in 2 h 5 min".
pub fn countdown(to: Moment, now: Moment) -> Text {
  if to - now < 1m { "any moment now" } else { "in {kiln_time.span(to - now)}" }
}

// As in "today at 03:40", or "Thu 4 Mar at 03:40" if it's further off than tomorrow.
pub fn when(at: Moment, now: Moment) -> Text {
  day = kiln_time.day(at)
  name = if day == kiln_time.day(now) {
    "today"
  } else if day == kiln_time.day(now + 24h) {
    "tomorrow"
  } else {
    kiln_time.date(at)
  }

  "{name} at {kiln_time.clock(at)}"
}
