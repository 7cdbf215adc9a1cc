import ./planning { spring_plan }

// A firing that was lit at this time, and whose chambers were finished at those.
pub fn fired(plan: Plan, lit_at: Moment, finished_at: [Moment] = []) -> Firing {
  var firing = Firing { plan }.lit(lit_at)
  for at in finished_at { firing = firing.finished(Finish { at, master_id: "master" }) }
  firing
}

const start = Moment.epoch()

fn starts_of(firing: Firing) -> List<(Text, Size, Duration)> {
  firing.starts.map(it => (it.crew_id else "nobody", it.chamber, it.at - start))
}

test "a rota's first crew comes on just when the crew that's on isn't in it" {
  var plan = spring_plan("pine")
  plan.chambers[0].rota = ["oak", "pine"]
  plan.chambers[1].rota = ["cedar", "oak"]
  var firing = fired(plan, start, [start + 10h])
  expect starts_of(firing) == [("oak", 0, 0s)]

  changes: List<List<Text>> = [["pine", "oak"], [], [], ["pine", "cedar"]]
  for hour, rota in changes {
    plan.chambers[1].rota = rota
    firing = firing.replanned(plan, start + 11h + 1h * hour)
  }

  for at in [16h, 20h] {
    firing = firing.finished(Finish { at: start + at, master_id: "master" })
  }

  expect starts_of(firing) == [("oak", 0, 0s), ("nobody", 1, 12h), ("pine", 1, 14h)]
}

test "an older firing's turns come from its chambers' crews" {
  finishes = [10h, 16h, 20h].map(after => Finish { at: start + after, master_id: "master" })
  (count, cedar) = (each(0..=3), each(none, some(Text("cedar")), some(Text("pine"))))
  older = FiringV1 { plan: spring_plan("pine", cedar), lit_at: start, finishes: finishes[..count] }
  all: List<(Text, Size, Duration)> = [
    ("pine", 0, 0s),
    (cedar else "nobody", 1, 10h),
    ("pine", 2, 16h),
  ]
  expect starts_of(with_turns(older)) == all[..if cedar == "pine" { 1 } else { min(count + 1, 3) }]
  expect with_turns(FiringV1 { plan: older.plan }) == Firing { plan: older.plan }
}
