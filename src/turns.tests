// Who is expected when. Shifts are in shifts_model.tests, and the board's list is in board.tests.
import ./kiln_log { CheckIn, Entry }
import ./plan { Chambers, Stock }
import ./woodpile
import ./test_helpers/samples { entry, fired, lit, spring_plan, start }

test "a crew's chambers in a row are one turn" {
  var firing = lit()
  spans = of(firing, forecast.of(firing, [], start).stints, start)
    .map(it => (it.starts_at - start, it.has_begun))
  expect spans == [(0s, true), (10h, false), (16h, false)]

  firing.plan.chambers[2].rota = ["cedar"]
  [_, cedar] =
    of(firing, forecast.of(firing, [], start).stints, start) else panic("there are two turns")
  expect (cedar.first_chamber, cedar.last_chamber) == (1, 2)
  expect (cedar.starts_at, cedar.ends_at) == (start + 10h, start + 20h)
}

// The finishes needn't be in order of time, nor before now, since a server's clock can be put back.
test "no firing has a resting crew's start, or the wood running out, in the past" (
  minutes: List<i16>,
  reports: List<CheckIn>,
  now_minutes: i32,
) {
  firing = lit(minutes[..min(minutes.size, 3)].map(it => 1m * Int(it)))
  (log, now) = (reports.map(it => entry(it)), start + 1m * Int(now_minutes))
  stints = forecast.of(firing, log, now).stints
  expect of(firing, stints, now).all(turn => turn.has_begun or turn.starts_at >= now)
  expect woodpile.of(firing, log, stints, now).shortage is not some(short) or short.at >= now
}

// The claims say nothing of a call that panics, which would leave everyone without a board.
test "a kiln of any size, lit or not, has a forecast whose turns cover its unfinished chambers" (
  chambers: Chambers,
  stock: Stock,
  minutes: List<i16>,
  log: List<Entry>,
  now_minutes: i32,
) {
  finishes = minutes[..min(minutes.size, chambers.size)].map(it => start + 1m * Int(it))
  unlit = Firing { plan: Plan { ..spring_plan(), stock, chambers } }
  firing = each(unlit, fired(unlit.plan, start, finishes))
  now = start + 1m * Int(now_minutes)
  stints = forecast.of(firing, log, now).stints

  // A relief shares its first chamber with the turn before it.
  spans = of(firing, stints, now).map(turn => {
    first = if turn.has_begun { firing.current() } else { turn.first_chamber }
    turn.last_chamber - first + (if turn.has_begun or turn.relieves is none { 1 } else { 0 })
  })

  expect spans.sum() == chambers.size - firing.finishes.size
  expect woodpile.of(firing, log, stints, now).shortage is not some(short) or short.at >= now
}
