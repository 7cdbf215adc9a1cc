// Wood that nobody logged. The answers were worked out by hand, from a stack of 150.
import test_tabs { css }
import server/scenarios { wait }
import ./board { headline }
import ./firing { Finish }
import ./forecast
import ./kiln_log { Burned, CheckIn, entry }
import ./main { play }
import ./plan { Hours, Plan }
import ./planning { spring_plan }
import ./village { Village, burning }

// The kiln was lit at 19:00 with 150 bundles, for a plan of 200.
fn short_of_wood() -> Village {
  village = burning()
  village.replan((edit changed) => changed.stock = 150)
  village
}

test "a firebox whose wood nobody logged doesn't end the shortage" with scenarios, test_tabs {
  play(() => {
    village = short_of_wood()
    village.skip_to(10h + 10s)
    village.check_in(village.ann, CheckIn { chamber: 0, left: :bent, right: :bent })
    tab = village.bo.open_tab("/")
    for is_finished in [false, true] {
      if is_finished { village.finish(0) }
      wait(3s)
      expect headline(tab, "wood-outlook")[0] == "50 bundles short"
      expect tab.texts(css("#wood dd")) == ["0", "50", "100"]
    }
  })
}

// ## Any firing

type Few = Burned where 1 <= it <= 150
type Seconds = Int where 0 <= it <= 50_000

// One chamber's plan, and how it went.
data Story { hours: Hours, bundles: Few, burned_for: Seconds, logged: Few? }
type Stories = List<Story> where 1 <= it.size <= 4

// The fewest bundles that are as great a part of its plan as its whole minutes are.
fn Story.share(self) -> Burned {
  var share: Burned = 0
  while share < @bundles and share * @hours.units * 6 < @bundles * (@burned_for / 60) { share += 1 }
  share
}

fn outlook(firing: Firing, log: [Entry], now: Moment) -> (Int, Int, Int, Shortage?) {
  expected = forecast.of(firing, log, now)
  wood = of(firing, log, expected.stints, now)
  (expected.paces.wood, wood.left, wood.needed, wood.shortage)
}

test "the word on the wood is what it would be if each uncounted chamber's share were logged" (
  stories: Stories,
  stock: Burned,
  is_bent: Bool,
) {
  var firing = Firing { plan: Plan { ..spring_plan(), stock }, lit_at: Moment.epoch() }
  firing.plan.chambers = List.filled_by(5, id => spring_plan().chambers[id % 3])
  var log = List<Entry>(), missing = List<Entry>(), now = Moment.epoch()
  for chamber, story in stories {
    firing.plan.chambers[chamber].hours = story.hours
    firing.plan.chambers[chamber].bundles = story.bundles
    now += 1s * story.burned_for
    is_finished = chamber + 1 < stories.size
    if is_finished {
      firing.finishes.push(Finish { at: now, master_id: "master" })
    }

    // A cone can be taken back after its chamber is finished.
    logged: Burned = story.logged else 0
    right: kiln_log.Cone = if is_bent { :bent } else { :leaning }
    log.push(entry(CheckIn { chamber, bundles: logged, left: :bent, right }))
    if (is_finished or is_bent) and 2 * logged < story.share() {
      missing.push(entry(CheckIn { chamber, bundles: story.share() - logged }))
    }
  }

  expect outlook(firing, log, now) == outlook(firing, log + missing, now)
  expect outlook(firing, log, now).1 == max(stock - kiln_log.all_burned(log + missing), 0)
  expect of(firing, log, [], now).burned == stories.sum(it => it.logged else 0)
}
