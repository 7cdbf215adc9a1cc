import ./forecast
import ./turns
import ./wake_up
import ./wake_up { WakeUp }
import ./test_helpers/samples { fired, spring_plan }

const start = Moment.epoch()

fn starts_of(firing: Firing) -> List<(Text, Size, Duration)> {
  firing.starts.map(it => (it.crew_id else "nobody", it.chamber, it.at - start))
}

test "a rota's first crew comes on just when the crew that's on isn't in it" {
  var plan = spring_plan("pine")
  plan.chambers[0].rota = ["oak", "pine"]
  plan.chambers[1].rota = ["cedar", "oak"]
  var firing = fired(plan, start, [start + 10h])
  expect starts_of(firing) == [("oak", 0, 0s)]

  changes: List<List<Text>> = [["pine", "oak"], [], [], ["pine", "cedar"]]
  for hour, rota in changes {
    plan.chambers[1].rota = rota
    firing = firing.replanned(plan, start + 11h + 1h * hour)
  }

  for at in [16h, 20h] {
    firing = firing.finished(Finish { at: start + at, master_id: "master" })
  }

  expect starts_of(firing) == [("oak", 0, 0s), ("nobody", 1, 12h), ("pine", 1, 14h)]
}

test "an older firing's turns come from its chambers' crews" {
  finishes = [10h, 16h, 20h].map(after => Finish { at: start + after, master_id: "master" })
  (count, cedar) = (each(0..=3), each(none, some(Text("cedar")), some(Text("pine"))))
  older = FiringV1 { plan: spring_plan("pine", cedar), lit_at: start, finishes: finishes[..count] }
  all: List<(Text, Size, Duration)> = [
    ("pine", 0, 0s),
    (cedar else "nobody", 1, 10h),
    ("pine", 2, 16h),
  ]
  expect starts_of(with_turns(older)) == all[..if cedar == "pine" { 1 } else { min(count + 1, 3) }]
  expect with_turns(FiringV1 { plan: older.plan }) == Firing { plan: older.plan }
}

test "an older firing that's burning has the same crew on and starts ahead, and calls nobody again" {
  var plan = spring_plan("pine", "pine")
  plan.chambers[2].rota = ["cedar"]
  finishes = [Finish { at: start + 10h, master_id: "master" }]
  (firing, now) = (with_turns(FiringV1 { plan, lit_at: start, finishes }), start + 15h + 30m)
  left = turns.of(firing, forecast.of(firing, [], now).stints, now)
  [pine, cedar] = left else panic("there are two turns")
  expect pine.crew_id == "pine" and pine.has_begun and pine.ends_at == start + 16h
  expect cedar.crew_id == "cedar" and not cedar.has_begun and cedar.starts_at == start + 16h

  // Pine's people were last mailed in either of its chambers.
  (crew_id, turn, note) = each(
    ("pine", pine, WakeUp { firing_id: "1", first_chamber: 0 }),
    ("pine", pine, WakeUp { firing_id: "1", first_chamber: 1 }),
    ("cedar", cedar, WakeUp { firing_id: "1", first_chamber: 2, promise: :start_at(start + 16h) }),
  )

  step = wake_up.next_step(note, note.fate(firing, left, crew_id), "1", turn, :one_hour, now)
  expect step == wake_up.Step { note: wake_up.Call { firing_id: "1", turn }.noted(turn.starts_at) }
}
