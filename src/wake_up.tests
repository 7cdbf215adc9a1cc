test "a call that an older release noted isn't made again, and is given the forecast's time" {
  now = Moment.epoch()
  turn = Turn {
    number: 1,
    crew_id: "cedar",
    first_chamber: 1,
    last_chamber: 1,
    starts_at: now + 50m,
    ends_at: now + 6h,
    has_begun: false,
  }

  older = WakeUp { firing_id: "1", first_chamber: 1 }
  expect next_step(older, :same(turn), "1", turn, :one_hour, now)
    == Step { note: WakeUp { ..older, promise: :start_at(now + 50m), number: 1 } }

  begun = Turn { ..turn, starts_at: now, has_begun: true }
  expect next_step(older, :same(begun), "1", begun, :one_hour, now)
    == Step { note: WakeUp { ..older, number: 1 } }
}
