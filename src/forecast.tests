// Every answer here was worked out by hand, and most from `spring_plan`: 10 hours and 100 bundles,
// then 6 and 60, and then 4 and 40, from a stack of 220.
import test_tabs
import server/scenarios { checkpoint, wait }
import ./kiln_log { CheckIn }
import ./main { play }
import ./plan
import ./woodpile { Shortage }
import ./test_helpers/mailbox { lines_of }
import ./test_helpers/samples { entry, fired, lit, pile, spring_plan, start, wood }
import ./test_helpers/screens { word_on_the_wood }
import ./test_helpers/village { burning_in_shifts }

// When each chamber ends, counted from the planned start, and the bundles that it still needs.
fn outlook(firing: Firing, log: [Entry], after: Duration) -> List<(Duration, Int)> {
  of(firing, log, start + after).stints.map(it => (it.ends_at - start, it.bundles))
}

test "until the kiln is lit, the forecast is the plan, put back if the lighting is late" {
  unlit = Firing { plan: spring_plan() }
  expect outlook(unlit, [], -5h) == [(10h, 100), (16h, 60), (20h, 40)]
  expect outlook(unlit, [], 3h) == [(13h, 100), (19h, 60), (23h, 40)]
}

test "a firing that's on plan is forecast to stay on it" {
  expect outlook(lit(), [wood(0, 40)], 4h) == [(10h, 60), (16h, 60), (20h, 40)]
  expect outlook(lit([10h]), [wood(0, 100), wood(1, 10)], 11h) == [(16h, 50), (20h, 40)]
}

test "finished chambers set the pace of the rest, for time and wood separately" {
  expect outlook(lit([15h]), [wood(0, 80)], 15h) == [(24h, 48), (30h, 32)]
  expect outlook(lit([8h]), [wood(0, 125)], 8h) == [(12h + 48m, 75), (16h, 50)]

  // Together these took 12 of 16 hours, and 200 of 160 bundles.
  expect outlook(lit([10h, 12h]), [wood(0, 100), wood(1, 100)], 12h) == [(15h, 50)]
}

// Its chambers have 16, 8, 6, 6 and 5 hours, and 140, 70, 60, 55 and 50 bundles from a stack
// of 420.
test "on a kiln of five chambers, the pace and each chamber's share are rounded up" {
  firing = fired(plan.typical(spring_plan().day), start, [start + 20h, start + 27h])
  log = [wood(0, 150), wood(1, 90), wood(2, 5)]

  // 27 of 24 hours is 113%, and 240 of 210 bundles is 115%.
  expect outlook(firing, log, 28h) == [(33h + 47m, 64), (40h + 34m, 64), (46h + 13m, 58)]

  // Of the 175 that are left, 47 reach the top, where they last 47/58 of its 339 minutes.
  expect pile(firing, log, 28h).shortage is some(Shortage { bundles: 11, chamber: 4, at })
    and (at - start) / 1m == 45 * 60 + 8
}

test "a chamber that overruns slows the rest before it's finished, and still needs wood" {
  expect outlook(lit(), [wood(0, 150)], 12h) == [(12h + 15m, 4), (19h + 27m, 90), (24h + 15m, 60)]
}

test "a chamber that has used its wood early needs more for the hours that it has left" {
  expect outlook(lit(), [wood(0, 90)], 5h)[0] == (10h, 90)
  expect outlook(lit(), [wood(0, 90)], 30m)[0] == (10h, 95)
}

test "after its first hour, a chamber needs wood at the rate that its log shows" {
  var firing = lit()
  firing.plan.stock = 280
  hungry = [wood(0, 80)]
  expect outlook(firing, hungry, 2h) == [(10h, 320), (16h, 60), (20h, 40)]
  expect pile(firing, hungry, 2h).shortage == Shortage { bundles: 220, chamber: 0, at: start + 7h }
  expect of(firing, hungry, start + 2h).paces == Paces { time: 100, wood: 100 }

  expect [30m, 1h - 1s, 1h].map(after => pile(firing, [wood(0, 20)], after).needed)
    == [195, 190, 280]
  expect pile(firing, [wood(0, 20)], 1h).shortage is some(Shortage { bundles: 20, chamber: 2, .. })
}

test "a chamber's own rate goes by its own log and whole minutes, and never lowers its need" {
  // 31 bundles in 61 whole minutes, with 298 to go, come to 151.4.
  expect outlook(lit([10h]), [wood(0, 100), wood(1, 31)], 11h + 90s)[0] == (16h, 152)
  expect outlook(lit([10h]), [wood(0, 100), wood(1, 31)], 10h + 59m)[0] == (16h, 51)
  expect outlook(lit(), [wood(0, 50)], 5h)[0] == (10h, 50)
  expect outlook(lit(), [wood(0, 10)], 5h)[0] == (10h, 90)
  expect outlook(lit(), [Entry { ..wood(0, 80), struck_by: "ann" }], 2h)[0] == (10h, 100)
}

test "a hungry chamber gets no all-clear, on the board or in the mail, until its cones are bent"
    with scenarios, test_tabs {
  play(() => {
    (village, since) = (burning_in_shifts().village, checkpoint())
    village.replan((edit changed) => changed.stock = 280)
    village.skip_to(2h + 10s)
    village.check_in(village.ann, CheckIn { chamber: 0, bundles: 80 })
    tab = village.bo.open_tab("/")
    expect word_on_the_wood(tab)
      == "80 200 420: 220 bundles short. The wood should run out tomorrow at 02:00, in Firebox."
    expect (village.board().time_pace, village.board().wood_pace) == (100, 100)

    village.replan((edit changed) => changed.shift = 3.0)
    wait(35s)
    expect lines_of(since, "bo")[1] == "The wood is expected to be 220 bundles short."

    village.report_ready(0)
    expect word_on_the_wood(tab)
      == "80 200 100: The wood should last. At this pace there will be 100 bundles to spare."
  })
}

test "the pace is never under half, and only time is capped at double" {
  expect outlook(lit([1m]), [], 1m) == [(3h + 1m, 30), (5h + 1m, 20)]
  expect outlook(lit([50h]), [wood(0, 500)], 50h) == [(62h, 300), (70h, 200)]
}

test "once both cones have bent, the next chamber could start at any moment" {
  log = [entry(CheckIn { chamber: 0, bundles: 70, left: :bent, right: :bent })]
  expect outlook(lit(), log, 7h) == [(7h, 0), (13h, 60), (17h, 40)]
}

test "nothing is forecast for a firing that's over" {
  stopped = Firing { ..lit([10h]), stopped_at: start + 11h }
  expect outlook(stopped, [], 30h).is_empty() and outlook(lit([10h, 16h, 20h]), [], 30h).is_empty()
  expect of(stopped, [], start + 300h).paces.time == 100
}
