// What's left of the wood, and whether it will last. The answers were worked out by hand, from
// `spring_plan`'s stack of 220.
import test_tabs { BrowserTab, css }
import server/scenarios { wait }
import ./kiln_log { CheckIn }
import ./main { play }
import ./stoking
import ./test_helpers/samples { lit, pile, start, wood }
import ./test_helpers/screens { headline }
import ./test_helpers/village { burning, burning_in_shifts }

test "a shortage says how much is missing, and where and when the wood runs out" {
  // 90 are left. The middle chamber takes 78, and the other 12 last 12/52 of the top one's 4 hours.
  short = pile(lit([10h]), [wood(0, 130)], 10h)
  expect (short.left, short.needed) == (90, 130)
  expect short.shortage is some(Shortage { bundles: 40, chamber: 2, at })
    and (at - start) / 1m == 16 * 60 + 55
}

test "exactly enough wood isn't a shortage, and one bundle fewer is" {
  var firing = lit()
  firing.plan.stock = 200
  expect pile(firing, [], 0s).shortage is none
  firing.plan.stock = 199
  expect pile(firing, [], 0s).shortage?.bundles == 1

  delivery = Entry { author_id: "ann", at: start, event: :delivery(1) }
  expect pile(firing, [delivery], 0s).shortage is none
  expect pile(firing, [Entry { ..delivery, struck_by: "ann" }], 0s).shortage is not none
}

test "if more is logged than was stacked, the wood has run out now" {
  empty = pile(lit(), [wood(0, 300)], 5h)
  expect empty.left == 0 and empty.shortage?.at == start + 5h and empty.shortage?.chamber == 0
}

test "the board says so if more has been burned than was counted" with scenarios, test_tabs {
  play(() => {
    village = burning()
    village.check_in(village.ann, CheckIn { chamber: 0, bundles: 221 })
    tab = village.ann.open_tab("/")
    expect headline(tab, "wood-outlook")[1] == "By the log, there's no wood left."
    expect tab.has_text(css("#wood"), "More has been burned than was counted.")
  })
}

// The bundles that are left, and whether the board warns of a miscount.
fn left_and_warning(tab: BrowserTab) -> (Text, Bool) {
  wait(3s)
  (
    tab.texts(css("#wood dd"))[1],
    tab.has_text(css("#wood"), "More has been burned than was counted."),
  )
}

test "a delivery first makes up for wood that was burned beyond the stack"
    with scenarios, test_tabs {
  play(() => {
    village = burning_in_shifts().village
    village.check_in(village.ann, CheckIn { chamber: 0, bundles: 230 })
    village.bo.send(Server.stoking.bring_wood(village.firing_id, 6))
    tab = village.bo.open_tab("/")
    expect left_and_warning(tab) == ("0", true)
    village.bo.send(Server.stoking.bring_wood(village.firing_id, 24))
    expect left_and_warning(tab) == ("20", false)
    village.bo.send(Server.stoking.strike_out(village.firing_id, village.board().recent[0].id))
    expect left_and_warning(tab) == ("0", true)
  })
}

test "wood that's brought in ends a shortage" with scenarios, test_tabs {
  play(() => {
    village = burning()
    village.fire_chamber(0, bundles: 130)
    tab = village.bo.open_tab("/")
    expect tab.is_visible("40 bundles short")
    tab.type("Bundles brought in", "45")
    tab.click("Add to the pile")
    expect tab.is_visible("At this pace there will be 5 bundles to spare.")
    expect tab.texts(css("#wood dd")) == ["130", "135", "130"]
    expect tab.has_text(css("#wood"), "Started with 220 bundles, and 45 more came in.")

    village.stop()
    expect village.bo.send(Server.stoking.bring_wood(village.firing_id, 5)) fails e
      and e.message.contains("while the kiln is burning")
  })
}
