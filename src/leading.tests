import tasks
import test_tabs { BrowserTab, css }
import server/scenarios { wait }
import ./kiln_log { CheckIn }
import ./main { play }
import ./people { invited }
import ./test_helpers/village { Village, burning, planned }

fn heats(village: Village) -> List<Text> { village.board().chambers.map(it => Text(it.heat.name)) }

fn cones(tab: BrowserTab) -> List<Text> { tab.texts(css(".cone-state strong, .cone-state small")) }

test "the master lights the kiln, and finishes each chamber once it's ready"
    with scenarios, test_tabs {
  play(() => {
    village = planned()
    tab = village.master.open_tab("/")
    tab.click("Light the kiln")
    tab.click("It's lit")
    for chamber, name in ["Firebox", "Middle", "Top"] {
      village.check_in(village.ann, CheckIn { chamber, left: :bent })
      wait(3s)
      expect tab.is_disabled("Finish {name}")
      village.check_in(village.bo, CheckIn { chamber, right: :bent })
      wait(3s)
      expect heats(village)[chamber] == "burning"  // The cones alone finish nothing.
      tab.click("Finish {name}")
      tab.click("It's finished")
    }

    expect tab.has_text(css("hgroup"), "The fire has reached the top")
    expect tab.is_visible("Plan the next firing")
  })
}

test "the board shows the burning chamber's time, wood and cones" with scenarios, test_tabs {
  play(() => {
    village = burning()
    village.skip_to(9h)
    village.fire_chamber(0, bundles: 80)
    village.skip_to(10h)
    village.check_in(village.bo, CheckIn { chamber: 1, bundles: 45, right: :leaning })
    village.skip_to(10h + 30m + 10s)
    tab = village.ann.open_tab("/")
    expect tab.texts(css(".gauge p")) == ["1 h 30 min of 6 h", "45 bundles of 60"]
    for (gauge, width) in [(1, "25%"), (2, "75%")] {
      expect tab.attribute(css(".gauge:nth-child({gauge}) [style]"), "style") is some(style)
        and style.contains(width)
    }

    expect cones(tab) == ["Left: no report", "Right: leaning", "bo, 30 min ago"]
  })
}

test "the question before finishing gives the count, and a low one doesn't stop the word"
    with scenarios, test_tabs {
  play(() => {
    village = burning()
    village.skip_to(10h)
    village.fire_chamber(0, bundles: 90)
    village.skip_to(16h)
    bundles = each(0, 75)
    village.report_ready(1, bundles: bundles, by: village.bo)
    tab = village.master.open_tab("/")
    tab.click("Finish Middle")
    expect tab.has_text(css("dialog"), "It has {bundles} bundles logged, of 60 planned.")
    tab.click("It's finished")
    expect heats(village) == ["finished", "finished", "burning"]
  })
}

test "a stoker has none of the master's buttons, and can't call them" with scenarios, test_tabs {
  play(() => {
    village = planned()
    (ann, id, tab) = (copy village.ann, copy village.firing_id, village.ann.open_tab("/"))
    expect not tab.is_visible("Light the kiln") and not tab.is_visible("More for the master")
    expect ann.send(Server.leading.light(id)) fails e and e.kind is :forbidden

    village.light()
    village.report_ready(0)
    wait(3s)
    expect tab.has_text(css("#fire"), "Both sides are ready")
      and tab.count(css("#fire button")) == 0
    expect ann.send(Server.leading.finish(id, 0)) fails e
      and e.message == "Only the kiln master can finish a chamber."
    expect ann.send(Server.leading.stop(id)) fails e and e.kind is :forbidden
  })
}

test "the master is told why a chamber can't be finished" with scenarios {
  play(() => {
    village = planned()
    expect village.finish(0) fails e and e.message == "The kiln hasn't been lit yet."
    village.light()
    expect village.light() fails e and e.message == "The kiln has already been lit."

    village.check_in(village.ann, CheckIn { chamber: 0, left: :bent, right: :leaning })
    expect village.finish(0) fails e and e.message.contains("both sides")
    village.check_in(village.ann, CheckIn { chamber: 0, right: :bent })
    for wrong in [-1, 1, 3] {
      expect village.finish(wrong) fails e and e.message.contains("finish in order")
    }

    village.finish(0)
    expect village.finish(0) fails e and e.message == "Firebox has already been finished."
    expect village.finish(1) fails e and e.message.contains("both sides")
  })
}

test "a cone that's taken back while the master decides stops the word" with scenarios, test_tabs {
  play(() => {
    village = burning()
    village.report_ready(0)
    tab = village.master.open_tab("/")
    tab.click("Finish Firebox")
    village.check_in(village.bo, CheckIn { chamber: 0, left: :leaning })
    tab.click("It's finished")
    expect tab.screen().contains("The cones on both sides have to be reported bent first.")
    expect heats(village) == ["burning", "cold", "cold"]
  })
}

test "a question that was left open can't finish the next chamber" with scenarios, test_tabs {
  play(() => {
    village = burning()
    village.report_ready(0)
    tab = invited("deputy", :master).0.open_tab("/")
    tab.click("Finish Firebox")
    village.finish(0)
    village.report_ready(1, by: village.bo)
    wait(3s)
    tab.click("It's finished")
    expect tab.screen().contains("Firebox has already been finished.")
    expect heats(village) == ["finished", "burning", "cold"]
  })
}

test "two masters who give the word at once finish one chamber" with scenarios {
  simulate(only: [], () => play(() => {
    village = burning()
    masters = [copy village.master, invited("deputy", :master).0]
    village.report_ready(0)
    word = Server.leading.finish(village.firing_id, 0)
    were_refused = tasks.map_index(2, i => masters[i].send(word) fails _)
    expect were_refused.count(it => it) == 1 and heats(village) == ["finished", "burning", "cold"]
  }))
}

test "a firing that's ended early keeps its unfinished chambers" with scenarios, test_tabs {
  play(() => {
    village = burning()
    village.fire_chamber(0)
    village.report_ready(1)
    tab = village.master.open_tab("/")
    tab.click("More for the master")
    tab.click("End the firing early")
    tab.click("End it")
    expect tab.has_text(css("hgroup"), "Ended early, with 1 of 3 chambers finished")
    expect village.finish(1) fails e and e.message == "This firing is over."
    expect heats(village) == ["finished", "unfinished", "cold"]
  })
}
