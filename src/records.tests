import test_tabs { css }
import server/scenarios { wait }
import ./crews
import ./firing { Stage }
import ./kiln_log { CheckIn }
import ./leading
import ./main { play, restart }
import ./planning
import ./stoking
import ./test_helpers/screens { rows, turns_worked }
import ./test_helpers/village { burning, burning_in_shifts, planned, saved_plan }

test "a firing isn't in the records until it's lit" with scenarios, test_tabs {
  play(() => {
    tab = planned().ann.open_tab("/records")
    expect tab.is_visible("The kiln hasn't been lit yet.")
    tab.visit("/records/no-such-firing")
    expect tab.is_visible("There's no such firing. It may have been discarded.")
  })
}

test "the record sets each chamber against its plan, and outlasts a restart"
    with scenarios, test_tabs {
  play(() => {
    village = burning()
    village.skip_to(11h + 30m + 10s)
    village.fire_chamber(0, bundles: 90)
    village.check_in(village.bo, CheckIn { chamber: 1, bundles: 12 })
    village.check_in(village.bo, CheckIn { chamber: 0, bundles: 3, note: "Forgot these" })
    village.bo.send(Server.stoking.bring_wood(village.firing_id, 30))
    village.skip_to(13h + 20s)
    village.stop()
    village.skip_to(100h)
    restart()

    tab = village.ann.open_tab("/records")
    expect rows(tab, "main", 5) == ["Spring firing | Mon 1 Mar 2027 | Ended early | 13 h | 105"]
    tab.click("Spring firing")
    expect rows(tab, "#chambers", 5) == [
      "Firebox | Pine | 11 h 30 min of 10 h | 93 of 100 | Tue 06:30, by Kiln master",
      "Middle | Cedar | 1 h 30 min of 6 h | 12 of 60 | No",
      "Top | Pine | 0 min of 4 h | 0 of 40 | No",
    ]
    expect rows(tab, "#log", 5) == [
      "Tue 2 Mar, 06:30 | bo | Woodpile | Brought in 30 bundles. | ",
      "Tue 2 Mar, 06:30 | bo | Firebox | Burned 3 bundles. “Forgot these” | ",
      "Tue 2 Mar, 06:30 | bo | Middle | Burned 12 bundles. | ",
      "Tue 2 Mar, 06:30 | ann | Firebox | Burned 90 bundles. Left cone bent. Right cone bent. | ",
    ]
  })
}

test "a search of the record's log finds a word in a note" with scenarios, test_tabs {
  play(() => {
    village = burning_in_shifts().village
    village.check_in(village.ann, CheckIn { chamber: 0, bundles: 5, note: "Black smoke" })
    village.check_in(village.bo, CheckIn { chamber: 0, bundles: 7 })
    village.bo.send(Server.stoking.bring_wood(village.firing_id, 30))
    tab = village.bo.open_tab("/records/{village.firing_id}")
    expect rows(tab, "#log", 5).size == 3
    tab.type(css("#log input[type=search]"), "smoke")
    wait(1s)
    expect rows(tab, "#log", 5)
      == ["Mon 1 Mar, 19:00 | ann | Firebox | Burned 5 bundles. “Black smoke” | "]
  })
}

test "a crew that's taken out of the rota keeps its turn in the record, and can't be removed"
    with scenarios, test_tabs {
  play(() => {
    village = burning_in_shifts().village
    village.skip_to(2h)
    village.replan((edit changed) => {
      changed.chambers[0].rota = [village.cedar]
      changed.chambers[2].rota = []
    })

    expect village.master.send(Server.crews.remove(village.pine)) fails e
      and e.message == "This crew worked a turn in “Spring firing”, so it can't be removed."
    village.skip_to(3h + 50s)
    village.replan((edit changed) => changed.chambers[0].rota = [])
    village.skip_to(3h + 20m + 50s)
    village.replan((edit changed) => changed.chambers[0].rota = [village.pine])
    village.skip_to(4h + 10s)
    expect turns_worked(village) == [
      "Pine | Mon 1 Mar, 19:00 | Mon 1 Mar, 21:00",
      "Cedar | Mon 1 Mar, 21:00 | Mon 1 Mar, 22:00",
      "No crew | Mon 1 Mar, 22:00 | Mon 1 Mar, 22:20",
      "Pine | Mon 1 Mar, 22:20 | Under way",
      "Pine: 2 h 40 min",
      "Cedar: 1 h",
    ]
  })
}

test "wood from the last firing's screen stays with that firing" with scenarios, test_tabs {
  play(() => {
    village = burning()
    village.skip_to(2h + 10s)
    for chamber in 0..3 { village.fire_chamber(chamber, bundles: 10) }
    village.skip_to(3h)
    next = village.master.send(Server.planning.create(saved_plan(village.master)))
    village.master.send(Server.leading.light(next))
    village.report_ready(0, bundles: 4, by: village.bo)

    expect village.burned() == [0, 0, 0] and village.board().fire?.is_ready == false
    expect rows(village.bo.open_tab("/records"), "main", 5) == [
      "Next firing | Mon 1 Mar 2027 | Burning | 0 min | 0",
      "Spring firing | Mon 1 Mar 2027 | Reached the top | 2 h | 34",
    ]
  })
}

test "a check-in that was begun can still be sent once the next firing is planned"
    with scenarios, test_tabs {
  play(() => {
    village = burning()
    for chamber in 0..2 { village.fire_chamber(chamber) }
    tab = village.bo.open_tab("/")
    tab.type(css("#bundles"), "7")
    tab.click("Left: Bent")
    village.fire_chamber(2)
    _ = village.master.send(Server.planning.create(saved_plan(village.master)))
    wait(3s)
    expect tab.is_visible("You typed this earlier, and it hasn't been saved.")

    for target in ["Records", "Spring firing", "Check in for Top"] { tab.click(target) }
    expect rows(tab, "#chambers", 5)[2].contains("7 of 40") and village.burned() == [0, 0, 0]
  })
}

test "the page has a check-in for every chamber that a past firing reached, whatever came next"
    with scenarios, test_tabs {
  set_time_limit(5m)
  play(() => {
    (village, finished_count) = (burning(), each(0, 2, 3))
    for chamber in 0..finished_count { village.fire_chamber(chamber) }
    if finished_count < 3 { village.stop() }
    next = each(none, some(Stage.planned), some(Stage.burning))
    if next is some(stage) {
      id = village.master.send(Server.planning.create(saved_plan(village.master)))
      if stage is :burning { village.master.send(Server.leading.light(id)) }
    }

    tab = village.bo.open_tab("/records/{village.firing_id}")
    reached = ["Firebox", "Middle", "Top"][..min(finished_count + 1, 3)]
    expect tab.count(css("#check-in option")) == reached.size
    for name in reached {
      tab.type("Chamber", name)
      tab.click("One more")
      tab.click("Check in for {name}")
    }

    chambers = village.bo.send(Server.records.one(village.firing_id)).board.chambers
    expect chambers.all(it => it.burned == if it.position < reached.size { 1 } else { 0 })
    expect next is none or village.burned() == [0, 0, 0]
  })
}
