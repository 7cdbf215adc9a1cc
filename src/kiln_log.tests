import ./test_helpers/samples { entry }

fn struck(report: CheckIn) -> Entry { Entry { ..entry(report), struck_by: "ann" } }

test "a chamber's wood is the sum of its own check-ins, without those that are struck out" {
  log = [
    entry(CheckIn { chamber: 0, bundles: 3 }),
    entry(CheckIn { chamber: 1, bundles: 20 }),
    struck(CheckIn { chamber: 0, bundles: 100 }),
    entry(CheckIn { chamber: 0, bundles: 3 }),
    Entry { author_id: "bo", at: Moment.epoch(), event: :delivery(50) },
  ]

  expect [burned(log, 0), burned(log, 1), burned(log, 2)] == [6, 20, 0]
  expect (all_burned(log), brought_in(log)) == (26, 50)
}

test "a chamber is ready while the latest look at each side found it bent" {
  left = entry(CheckIn { chamber: 0, left: :bent })
  right = entry(CheckIn { chamber: 0, right: :bent })
  expect is_ready([left, right], 0) and not is_ready([left, right], 1)
  expect not is_ready([], 0) and not is_ready([left, left], 0) and not is_ready([right], 0)
  expect is_ready([left, right, entry(CheckIn { chamber: 0, bundles: 2 })], 0)

  doubt = CheckIn { chamber: 0, left: each(:standing, :leaning) }
  expect not is_ready([left, right, entry(doubt)], 0)
  expect is_ready([entry(doubt), left, right], 0) and is_ready([left, right, struck(doubt)], 0)
  expect not is_ready([left, struck(CheckIn { chamber: 0, right: :bent })], 0)
}
