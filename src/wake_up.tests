test "a call that an older release noted isn't made again, and is given the forecast's time" {
  now = Moment.epoch()
  turn = Turn {
    number: 1,
    crew_id: "cedar",
    first_chamber: 1,
    last_chamber: 1,
    starts_at: now + 50m,
    ends_at: now + 6h,
    has_begun: false,
  }

  older = WakeUp { firing_id: "1", first_chamber: 1 }
  expect next_step(older, :same(turn), "1", turn, :one_hour, now)
    == Step { note: WakeUp { ..older, promise: :start_at(now + 50m), number: 1 } }

  begun = Turn { ..turn, starts_at: now, has_begun: true }
  expect next_step(older, :same(begun), "1", begun, :one_hour, now)
    == Step { note: WakeUp { ..older, promise: :begun(now), number: 1 } }
}

test "a turn that an older release noted is only followed up if it lasts 15 minutes or less" {
  (start, minutes) = (Moment.epoch(), each(15, 16))
  turn = Turn {
    number: 1,
    crew_id: "cedar",
    first_chamber: 1,
    last_chamber: 1,
    starts_at: start,
    ends_at: start + 1m * minutes,
    has_begun: true,
  }

  older = WakeUp { firing_id: "1", first_chamber: 1, number: 1 }
  step = next_step(older, :same(turn), "1", none, :one_hour, turn.ends_at)
  expect step.mail == if minutes == 15 { some(Mail.can_rest) } else { none }
}
