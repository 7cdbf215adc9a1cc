// These read the board's figures back from the page. The answers were worked out by hand.
import calls { Edit }
import test_tabs { BrowserTab, css, open_blank_tab }
import server/scenarios { wait }
import ./account { signed_in }
import ./kiln_log { CheckIn }
import ./main { play }
import ./people { invited }
import ./plan { Chamber }
import ./planning
import ./test_helpers/screens { headline, turn_rows }
import ./test_helpers/village { Shifts, burning, burning_in_shifts, planned, saved_plan }

test "with no firing, only the master is offered to plan one" with scenarios, test_tabs {
  play(() => {
    tab = invited("ann").0.open_tab("/")
    expect tab.is_visible("The kiln is cold") and not tab.is_visible("Plan a firing")
    expect signed_in("master").open_tab("/").is_visible("Plan a firing")
  })
}

test "before the lighting, each crew sees its planned start in the kiln's time"
    with scenarios, test_tabs {
  play(() => {
    village = planned()
    village.skip_to(-1h - 30s)
    village.bo.open_tab("/", browser: "abroad").close()
    tab = open_blank_tab("abroad")
    tab.set_time_zone("America/Denver")
    tab.visit("/")
    expect tab.is_visible("To be lit Mon 1 Mar, 19:00")
    expect headline(tab, "my-turn")
      == ["Cedar is needed in 11 h", "Middle should start tomorrow at 05:00."]
    expect turn_rows(tab) == [
      "Pine | Firebox | in 1 h | today at 19:00",
      "Cedar | Middle | in 11 h | tomorrow at 05:00",
      "Pine | Top | in 17 h | tomorrow at 11:00",
    ]
    expect headline(tab, "wood-outlook")
      == ["The wood should last", "At this pace there will be 20 bundles to spare."]
  })
}

test "while the lighting is late, the board says so, and forecasts from now"
    with scenarios, test_tabs {
  play(() => {
    village = planned()
    village.skip_to(2h)
    tab = village.bo.open_tab("/")
    expect tab.is_visible(
      "It was to be lit today at 19:00. Until it is, the forecast starts from now."
    )
    expect headline(tab, "my-turn")[1] == "Middle should start tomorrow at 07:00."
    expect tab.has_text(css("#turns"), "The firing should end tomorrow at 17:00.")
  })
}

test "a slow and hungry firebox puts the crews back, and warns of a shortage"
    with scenarios, test_tabs {
  play(() => {
    village = burning()
    village.skip_to(12h + 10s)
    village.fire_chamber(0, bundles: 130)
    village.check_in(village.bo, CheckIn { chamber: 1, bundles: 10 })
    village.skip_to(12h + 59m + 40s)

    // The middle takes 7 h 12 min and 78 bundles, and the top 4 h 48 min and 52. Of the 80 that are
    // left, the middle still needs 68, and the other 12 last 66 minutes in the top.
    tab = village.ann.open_tab("/")
    expect tab.is_visible("Lit Mon 1 Mar, 19:00 · 1 of 3 chambers finished")
    expect headline(tab, "my-turn")
      == ["Pine is needed in 6 h 12 min", "Top should start today at 14:12."]
    expect turn_rows(tab) == [
      "Cedar | Middle | stoking now | until today at 14:12",
      "Pine | Top | in 6 h 12 min | today at 14:12",
    ]
    expect headline(tab, "wood-outlook")
      == ["40 bundles short", "The wood should run out today at 15:18, in Top."]
    expect tab.texts(css("#wood dd")) == ["140", "80", "120"]
    expect tab.texts(css("#turns p, #wood p")) == [
      "The firing should end today at 19:00. The forecast allows 20% more time than planned.",
      "Started with 220 bundles. The forecast allows 30% more wood than planned.",
    ]
    expect headline(village.master.open_tab("/"), "my-turn") == headline(tab, "my-turn")
    expect headline(village.bo.open_tab("/"), "my-turn")
      == ["Cedar is stoking now", "Your turn should end today at 14:12."]
  })
}

test "a resting crew's board follows the clock and the cones" with scenarios, test_tabs {
  play(() => {
    village = burning()
    village.skip_to(8h - 45s)
    tab = village.bo.open_tab("/")
    expect tab.is_visible("Cedar is needed in 2 h")
    wait(2m + 10s)
    expect tab.is_visible("Cedar is needed in 1 h 58 min") and tab.count(css(".tone-urgent")) == 0

    village.report_ready(0)
    wait(3s)
    expect tab.is_visible("Cedar is needed any moment now") and tab.count(css(".tone-urgent")) == 1

    village.finish(0)
    village.fire_chamber(1)
    wait(3s)
    expect tab.is_visible("Cedar can rest")
    expect village.master.open_tab("/").is_visible("The last turn has begun")
  })
}

test "the picture shows where the fire is, and what each chamber has used"
    with scenarios, test_tabs {
  play(() => {
    village = burning()
    village.skip_to(12h + 10s)
    village.fire_chamber(0, bundles: 130)
    village.check_in(village.bo, CheckIn { chamber: 1, bundles: 1 })
    village.skip_to(12h + 45m + 30s)
    tab = village.ann.open_tab("/")
    expect tab.texts(css(".heat-finished strong, .heat-finished .caption"))
      == ["Firebox", "12 h · 130 bundles"]
    expect tab.texts(css(".heat-burning strong, .heat-burning .caption"))
      == ["Middle", "45 min · 1 bundle"]
    expect tab.texts(css(".heat-cold strong, .heat-cold .caption")) == ["Top", "from Tue 14:12"]

    village.stop()
    wait(3s)
    expect tab.texts(css(".caption")) == ["12 h · 130 bundles", "not finished", "not fired"]
  })
}

test "a late, quick and thrifty firing, with a long turn and a chamber that has no crew"
    with scenarios, test_tabs {
  play(() => {
    village = planned()
    seen = saved_plan(village.master)
    var changed = copy seen
    changed.chambers[2].rota = seen.chambers[1].rota
    changed.chambers.push(Chamber { id: 4, name: "Salt", hours: 5.0, bundles: 10 })
    _ = village.master.send(Server.planning.update(village.firing_id, Edit.of(seen, changed)))
    village.skip_to(2h + 10s)
    village.light()
    village.skip_to(10h + 20s)
    village.fire_chamber(0, bundles: 90)

    // At 80% of the time, Cedar's 10 hours are 8, and the last chamber's 5 are 4.
    tab = village.bo.open_tab("/")
    expect tab.is_visible("Lit Mon 1 Mar, 21:00 · 1 of 4 chambers finished")
    expect turn_rows(tab) == [
      "Cedar | Middle, Top | stoking now | until today at 13:00",
      "No crew yet | Salt | in 7 h 59 min | today at 13:00",
    ]
    expect tab.texts(css("#turns p, #wood p")) == [
      "The firing should end today at 17:00. The forecast allows 20% less time than planned.",
      "Started with 220 bundles. The forecast allows 10% less wood than planned.",
    ]
    expect tab.has_text(css(".mine"), "Cedar")
    expect village.master.open_tab("/").count(css(".mine")) == 0
    expect tab.attribute(css(".kiln li:nth-child(4)"), "style") is some(up) and up.contains("75")
  })
}

// ## Shifts

test "the board lists every turn that's expected, with whom each relieves"
    with scenarios, test_tabs {
  play(() => {
    Shifts { village, oak, .. } = burning_in_shifts()
    village.skip_to(10s)
    tab = village.bo.open_tab("/")
    expect headline(tab, "my-turn")
      == ["Cedar is needed in 3 h 59 min", "It should relieve Pine in Firebox today at 23:00."]
    expect turn_rows(tab) == [
      "Pine | Firebox | stoking now | until today at 23:00",
      "Cedar | Firebox · relieves Pine | in 3 h 59 min | today at 23:00",
      "Pine | Firebox · relieves Cedar | in 7 h 59 min | tomorrow at 03:00",
      "Oak | Middle | in 9 h 59 min | tomorrow at 05:00",
      "Cedar | Middle · relieves Oak | in 13 h 59 min | tomorrow at 09:00",
      "Pine | Top | in 15 h 59 min | tomorrow at 11:00",
    ]
    expect tab.has_text(css("#turns"), "The firing should end tomorrow at 15:00.")

    village.replan((edit changed) => changed.chambers[1].rota = [oak, village.pine])
    wait(3s)
    expect turn_rows(tab)[2..] == [
      "Pine | Firebox, Middle · relieves Cedar | in 7 h 59 min | tomorrow at 03:00",
      "Oak | Middle · relieves Pine | in 11 h 59 min | tomorrow at 07:00",
      "Pine | Top | in 15 h 59 min | tomorrow at 11:00",
    ]
  })
}

// The tone that colors their headline, and the lines that draw its icon.
fn look_of_headline(tab: BrowserTab) -> (Text?, Text?) {
  (tab.attribute(css("#my-turn"), "class"), tab.attribute(css("#my-turn path:first-child"), "d"))
}

test "a master with no crew has the relief's bell, just while it's overdue"
    with scenarios, test_tabs {
  play(() => {
    village = burning_in_shifts().village
    village.skip_to(3h + 58m)
    (masters, bos) = (village.master.open_tab("/"), village.bo.open_tab("/"))
    (moon, bell) = (look_of_headline(masters), look_of_headline(bos))
    expect moon.0 == "headline tone-calm" and bell.0 == "headline tone-urgent" and moon.1 != bell.1

    for after in [4h + 1m, 4h + 20m] {
      village.skip_to(after)
      wait(35s)
      expect headline(masters, "my-turn")[0] == "Cedar is needed any moment now"
      expect look_of_headline(masters) == bell and look_of_headline(bos) == bell
    }

    if each(false, true) { village.report_ready(0) } else { bos.click("Cedar takes over") }
    wait(3s)
    expect look_of_headline(masters) == moon
  })
}

test "a relief isn't due before its chamber starts" with scenarios, test_tabs {
  play(() => {
    Shifts { village, oak, .. } = burning_in_shifts()
    village.skip_to(10s)
    village.replan((edit changed) => {
      changed.chambers[0].rota = [village.pine]
      changed.chambers[1].rota = [village.pine, oak]
    })

    expect turn_rows(village.ann.open_tab("/")) == [
      "Pine | Firebox | stoking now | until tomorrow at 05:00",
      "Oak | Middle · relieves Pine | in 9 h 59 min | tomorrow at 05:00",
      "Pine | Middle, Top · relieves Oak | in 13 h 59 min | tomorrow at 09:00",
    ]
  })
}

test "with an empty rota, the board says that no crew is on" with scenarios, test_tabs {
  play(() => {
    (village, is_last) = (burning(), each(false, true))
    village.replan((edit changed) => {
      for chamber in 0..if is_last { 3 } else { 1 } { changed.chambers[chamber].rota = [] }
    })

    for tab in [village.master.open_tab("/"), village.ann.open_tab("/")] {
      screen = tab.screen()
      expect tab.is_visible("no crew is on")
      expect not screen.contains("stoking now") and not screen.contains("The last turn has begun")
    }

    expect (headline(village.master.open_tab("/"), "my-turn")[0] == "No crew is on") == is_last
  })
}

test "a long list is folded, but each crew's next turn shows" with scenarios, test_tabs {
  play(() => {
    village = burning_in_shifts().village
    village.skip_to(10s)
    village.replan((edit changed) => {
      changed.shift = 1.0
      changed.chambers[0].rota = [village.pine]
    })

    // Pine is on, and its next turn is the eighth of these, which is too few to fold.
    tab = village.ann.open_tab("/")
    expect turn_rows(tab).size == 8 and tab.count(css("#turns button")) == 0

    village.replan((edit changed) => changed.chambers[1].hours = 9.0)
    wait(3s)
    expect turn_rows(tab)[5..] == [
      "Oak | Middle · relieves Cedar | in 13 h 59 min | tomorrow at 09:00",
      "Pine | Top | in 18 h 59 min | tomorrow at 14:00",
    ]

    village.replan((edit changed) => changed.chambers[0].rota = [village.pine, village.cedar])
    wait(3s)
    expect turn_rows(tab)[6..]
      == ["Oak | Middle · relieves Cedar | in 9 h 59 min | tomorrow at 05:00"]
    tab.click("Show all 20 turns")
    expect turn_rows(tab).size == 20
    tab.click("Show fewer turns")
    expect turn_rows(tab).size == 7
  })
}
