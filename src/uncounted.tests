// Wood that nobody logged. The answers were worked out by hand, from a stack of 150.
import calls { Seen }
import tasks
import test_tabs { BrowserTab, css }
import server/scenarios { TestClient, checkpoint, wait }
import ./firing { Finish }
import ./forecast
import ./kiln_log { Burned, CheckIn }
import ./leading { Count }
import ./main { play, restart }
import ./plan { Hours, Plan }
import ./records
import ./stoking
import ./woodpile
import ./woodpile { Shortage }
import ./test_helpers/mailbox { lines_of }
import ./test_helpers/samples { entry, spring_plan }
import ./test_helpers/screens { headline, word_on_the_wood }
import ./test_helpers/village { Village, burning }

// The kiln was lit at 19:00 with 150 bundles, for a plan of 200.
fn short_of_wood() -> Village {
  village = burning()
  village.replan((edit changed) => changed.stock = 150)
  village
}

fn uncounted_lines(tab: BrowserTab) -> List<Text> { tab.texts(css("#uncounted p")) }

test "a firebox whose wood nobody logged doesn't end the shortage" with scenarios, test_tabs {
  play(() => {
    village = short_of_wood()
    village.skip_to(10h + 10s)
    village.report_ready(0)
    tab = village.bo.open_tab("/")
    for is_finished in [false, true] {
      if is_finished { village.finish(0) }
      wait(3s)
      expect headline(tab, "wood-outlook")[0] == "50 bundles short"
      expect tab.texts(css("#wood dd")) == ["0", "50", "100"]
      expect uncounted_lines(tab) == ["Firebox has 0 bundles logged, and 100 more taken as burned."]
    }
  })
}

test "late and struck-out check-ins change what's taken as burned at once"
    with scenarios, test_tabs {
  play(() => {
    village = short_of_wood()
    village.skip_to(10h + 10s)
    village.fire_chamber(0)
    tab = village.bo.open_tab("/")
    village.check_in(village.ann, CheckIn { chamber: 0, bundles: 30 })
    expect word_on_the_wood(tab).starts_with("30 50 100: 50 bundles short")
    expect uncounted_lines(tab) == ["Firebox has 30 bundles logged, and 70 more taken as burned."]
    village.check_in(village.ann, CheckIn { chamber: 0, bundles: 60 })
    expect word_on_the_wood(tab).starts_with("90 60 90: 30 bundles short")
    expect uncounted_lines(tab).is_empty()
    village.ann.send(Server.stoking.strike_out(village.firing_id, village.board().recent[0].id))
    expect word_on_the_wood(tab).starts_with("30 50 100: 50 bundles short")
  })
}

test "a chamber's log is believed once it has half the share for the time that it burned"
    with scenarios {
  play(() => {
    (after, logged, taken, left, needed) = each(
      (10h, 49, 51, 50, 100),
      (10h, 50, 0, 100, 50),
      (5h, 20, 30, 100, 50),
      (5h, 25, 0, 125, 50),
      (15h, 0, 100, 50, 100),
    )

    village = short_of_wood()
    village.skip_to(after + 10s)
    village.fire_chamber(0, bundles: logged)
    wood = village.board().wood
    expect (wood.burned, wood.taken_as_burned, wood.left, wood.needed)
      == (logged, taken, left, needed)
    expect wood.shortage?.bundles == if needed > left { some(50) } else { none }
  })
}

test "the log isn't blamed for a pile that only unlogged wood has emptied"
    with scenarios, test_tabs {
  play(() => {
    village = short_of_wood()
    village.skip_to(10h + 10s)
    village.fire_chamber(0)
    village.skip_to(16h + 20s)
    village.fire_chamber(1, bundles: 1)
    tab = village.bo.open_tab("/")
    expect word_on_the_wood(tab)
      == "1 0 40: 40 bundles short. With what's taken as burned, there's no wood left."
    expect not tab.has_text(css("#wood"), "More has been burned than was counted.")
    expect uncounted_lines(tab) == [
      "Firebox has 0 bundles logged, and 100 more taken as burned.",
      "Middle has 1 bundle logged, and 59 more taken as burned.",
    ]
  })
}

test "nothing is taken as burned in the log or the records, or once the firing is over"
    with scenarios {
  play(() => {
    village = short_of_wood()
    village.skip_to(10h + 10s)
    village.fire_chamber(0, bundles: 30)
    expect village.burned() == [30, 0, 0]
    expect village.bo.send(Server.records.list()).map(it => it.burned) == [30]
    expect village.bo.send(Server.records.one(village.firing_id)).log.map(it => it.bundles) == [30]

    if each(false, true) {
      village.stop()
    } else {
      for chamber in [1, 2] { village.fire_chamber(chamber) }
    }

    wood = village.board().wood
    expect (wood.burned, wood.taken_as_burned, wood.left) == (30, 0, 120)
  })
}

test "the mail tells of a shortage that unlogged wood would hide" with scenarios {
  play(() => {
    (village, since) = (short_of_wood(), checkpoint())
    village.skip_to(10h + 10s)
    village.fire_chamber(0)
    wait(45s)
    expect lines_of(since, "bo")[1] == "The wood is expected to be 50 bundles short."
  })
}

// ## Declaring a count right

const declare_firebox = "Declare the count right for Firebox"

fn declare(village: Village, who: TestClient, chamber: Size, logged: Int) {
  who.send(Server.leading.declare_count(village.firing_id, Seen.of(Count { chamber, logged })))
}

test "only a master declares a count right, and its log is believed from then on"
    with scenarios, test_tabs {
  play(() => {
    village = short_of_wood()
    village.skip_to(10h + 10s)
    village.fire_chamber(0, bundles: 30)
    anns = village.ann.open_tab("/")
    expect uncounted_lines(anns).size == 1 and not anns.is_visible(declare_firebox)
    expect declare(village, village.ann, 0, 30) fails e and e.kind is :forbidden
    expect word_on_the_wood(anns).starts_with("30 50 100: 50 bundles short")

    tab = village.master.open_tab("/")
    tab.click(declare_firebox)
    expect tab.has_text(css("dialog"), "It has 30 bundles logged.")
    tab.click("It's right")
    believed = "30 120 50: The wood should last. At this pace there will be 70 bundles to spare."
    expect word_on_the_wood(anns) == believed and uncounted_lines(anns).is_empty()

    restart()
    expect word_on_the_wood(village.bo.open_tab("/")) == believed

    village.ann.send(Server.stoking.strike_out(village.firing_id, village.board().recent[0].id))
    expect village.board().wood.left == 150
  })
}

test "a count can't be declared right until its chamber is finished, or once the firing is over"
    with scenarios, test_tabs {
  play(() => {
    village = short_of_wood()
    village.skip_to(10h + 10s)
    village.report_ready(0)
    tab = village.master.open_tab("/")
    expect uncounted_lines(tab).size == 1 and not tab.is_visible(declare_firebox)
    for chamber in [0, 1, 3] {
      expect declare(village, village.master, chamber, 0) fails e
        and e.message == "Only a finished chamber's count can be declared right."
    }

    village.finish(0)
    village.stop()
    expect declare(village, village.master, 0, 0) fails e and e.message == "This firing is over."
  })
}

test "a count that changes while the master decides isn't declared right"
    with scenarios, test_tabs {
  play(() => {
    village = short_of_wood()
    village.skip_to(10h + 10s)
    village.fire_chamber(0, bundles: 30)
    tab = village.master.open_tab("/")
    tab.click(declare_firebox)
    village.ann.send(Server.stoking.strike_out(village.firing_id, village.board().recent[0].id))
    if each(false, true) { wait(3s) }
    tab.click("It's right")
    expect word_on_the_wood(tab).starts_with("0 50 100: 50 bundles short")

    tab.click(declare_firebox)
    tab.click("It's right")
    expect word_on_the_wood(tab).starts_with("0 150 50: The wood should last")
  })
}

test "the question whether a count is right is withdrawn when the real count comes in"
    with scenarios, test_tabs {
  play(() => {
    village = short_of_wood()
    village.skip_to(10h + 10s)
    village.fire_chamber(0, bundles: 30)
    tab = village.master.open_tab("/")
    tab.click(declare_firebox)
    village.check_in(village.ann, CheckIn { chamber: 0, bundles: 60 })
    wait(3s)
    expect not tab.is_visible("It's right")
    village.ann.send(Server.stoking.strike_out(village.firing_id, village.board().recent[0].id))
    expect word_on_the_wood(tab).starts_with("30 50 100: 50 bundles short")
  })
}

test "a declaration, a check-in and the next word all count, though they come at once"
    with scenarios {
  simulate(only: [], () => play(() => {
    village = short_of_wood()
    village.skip_to(10h + 10s)
    village.fire_chamber(0, bundles: 30)
    village.report_ready(1, by: village.bo)
    were_refused = tasks.map_index(3, i => match i {
      0 => declare(village, village.master, 0, 30) fails _
      1 => village.check_in(village.ann, CheckIn { chamber: 0, bundles: 5 }) fails _
      else => village.finish(1) fails _
    })

    // The declaration is only refused if the check-in came first.
    board = village.board()
    expect not were_refused[1] and not were_refused[2] and board.fire?.chamber == 2
    expect board.chambers[0].burned == 35
    expect board.chambers[0].taken_as_burned == if were_refused[0] { 65 } else { 0 }
  }))
}

// ## Any firing

type Few = Burned where 1 <= it <= 150
type Seconds = Int where 0 <= it <= 50_000

// One chamber's plan, and how it went.
data Story { hours: Hours, bundles: Few, burned_for: Seconds, logged: Few? }
type Stories = List<Story> where 1 <= it.size <= 4

// The fewest bundles that are as great a part of its plan as its whole minutes are.
fn Story.share(self) -> Burned {
  var share: Burned = 0
  while share < @bundles and share * @hours.units * 6 < @bundles * (@burned_for / 60) { share += 1 }
  share
}

fn outlook(firing: Firing, log: [Entry], now: Moment) -> (Int, Int, Int, Shortage?) {
  expected = forecast.of(firing, log, now)
  wood = woodpile.of(firing, log, expected.stints, now)
  (expected.paces.wood, wood.left, wood.needed, wood.shortage)
}

test "the word on the wood is what it would be if each uncounted chamber's share were logged" (
  stories: Stories,
  stock: Burned,
  is_bent: Bool,
) {
  var firing = Firing { plan: Plan { ..spring_plan(), stock } }.lit(Moment.epoch())
  firing.plan.chambers = List.filled_by(5, id => spring_plan().chambers[id % 3])
  var log = List<Entry>(), missing = List<Entry>(), now = Moment.epoch()
  for chamber, story in stories {
    firing.plan.chambers[chamber].hours = story.hours
    firing.plan.chambers[chamber].bundles = story.bundles
    now += 1s * story.burned_for
    is_finished = chamber + 1 < stories.size
    if is_finished {
      firing.finishes.push(Finish { at: now, master_id: "master" })
    }

    // A cone can be taken back after its chamber is finished.
    logged: Burned = story.logged else 0
    right: kiln_log.Cone = if is_bent { :bent } else { :leaning }
    log.push(entry(CheckIn { chamber, bundles: logged, left: :bent, right }))
    if (is_finished or is_bent) and 2 * logged < story.share() {
      missing.push(entry(CheckIn { chamber, bundles: story.share() - logged }))
    }
  }

  expect outlook(firing, log, now) == outlook(firing, log + missing, now)
  expect outlook(firing, log, now).1 == max(stock - kiln_log.all_burned(log + missing), 0)
  expect woodpile.of(firing, log, [], now).burned == stories.sum(it => it.logged else 0)
}
