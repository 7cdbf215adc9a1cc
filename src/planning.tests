import test_tabs { BrowserTab, css }
import time
import server/scenarios
import ./account { signed_in }
import ./board
import ./crews
import ./main { play }
import ./people { invited }
import ./plan { Chamber, Rota }
import ./test_helpers/samples { spring_plan }
import ./test_helpers/village { Shifts, Village, burning, burning_in_shifts, planned, saved_plan }
import ./test_helpers/wandering { Absence, wander }

fn add_crew(tab: BrowserTab, crew: Str, chamber: Int) {
  tab.click("Add a crew to chamber {chamber}")
  tab.click(css("[role=menuitem]", text: crew))
}

test "the master plans a firing, starting from a typical kiln" with scenarios, test_tabs {
  play(() => {
    master = signed_in("master")
    pine = master.send(Server.crews.add("Pine"))
    tab = master.open_tab("/plan")
    expect tab.value("Day to light") == "2027-03-02"
    expect tab.texts(css("output")) == ["In all: 41 h and 375 bundles"]

    tab.click("Remove chamber 2")
    tab.click("Add a chamber")
    tab.type("Name of chamber 5", "Salt chamber")
    tab.type("Hours for chamber 5", "0.2")
    tab.type("Bundles for chamber 5", "20")
    add_crew(tab, "Pine", 5)
    tab.click("Put it on the board")
    expect tab.is_visible("Enter from 0.5 to 99 hours.")

    tab.type("Hours for chamber 5", "2.5")
    expect tab.texts(css("output")) == ["In all: 35 h 30 min and 325 bundles"]
    tab.click("Put it on the board")
    chambers = saved_plan(master).chambers
    expect chambers.map(it => it.minutes()) == [960, 360, 360, 300, 150]
    expect chambers[4].rota == [pine] and chambers[3].rota.is_empty()
  })
}

test "a firing can't be planned for a day that has passed in Japan" with scenarios, test_tabs {
  play(() => {
    master = signed_in("master")
    scenarios.move_clock(7h)  // It's still 1 March in UTC.
    tab = master.open_tab("/plan")
    tab.type("Day to light", "2027-03-01")
    tab.click("Put it on the board")
    expect tab.is_visible("That day has already passed.")
  })
}

test "the kiln takes one plan at a time" with scenarios, test_tabs {
  play(() => {
    master = signed_in("master")
    _ = master.send(Server.planning.create(spring_plan()))
    expect master.send(Server.planning.create(spring_plan())) fails e
      and e.message.contains("one at a time")

    tab = master.open_tab("/plan")
    tab.click("Discard the plan")
    tab.click("Discard")
    expect tab.is_visible("Plan the next firing")
    _ = master.send(Server.planning.create(spring_plan()))
  })
}

test "an old copy of the plan can't undo another master's change" with scenarios {
  play(() => {
    (master, (deputy, _), seen) = (signed_in("master"), invited("deputy", :master), spring_plan())
    id = master.send(Server.planning.create(seen))
    _ = deputy.send(Server.planning.update(id, Edit.of(seen, Plan { ..seen, stock: 300 })))
    renaming = Edit.of(seen, Plan { ..seen, name: "Plum firing" })
    expect master.send(Server.planning.update(id, renaming)) fails _
    expect master.send(Server.planning.discard(id, Seen.of(seen))) fails _
    expect saved_plan(master).stock == 300
  })
}

test "a plan only names crews that exist, and keeps them from being removed" with scenarios {
  play(() => {
    master = signed_in("master")
    expect master.send(Server.planning.create(spring_plan("gone"))) fails e
      and e.message.contains("has been removed")

    pine = master.send(Server.crews.add("Pine"))
    _ = master.send(Server.planning.create(spring_plan(pine)))
    expect master.send(Server.crews.remove(pine)) fails e and e.message.contains("Spring firing")
  })
}

test "once the kiln is lit, only what's ahead of the fire can be replanned" with scenarios {
  play(() => {
    village = burning()
    village.fire_chamber(0)
    (master, id) = (copy village.master, copy village.firing_id)
    seen = saved_plan(master)
    var (shorter, swapped, rewritten) = (copy seen, copy seen, copy seen)
    shorter.chambers.truncate(2)
    swapped.chambers.swap(1, 2)
    rewritten.chambers[0].bundles = 1
    for (changed, why) in [(shorter, "been lit"), (swapped, "been lit"), (rewritten, "finished")] {
      expect master.send(Server.planning.update(id, Edit.of(seen, changed))) fails e
        and e.message.contains(why)
    }

    later = Plan { ..seen, day: time.Date { year: 2027, month: 3, day: 9 } }
    expect master.send(Server.planning.update(id, Edit.of(seen, later))) fails e
      and e.message.contains("time to light it")
    expect master.send(Server.planning.discard(id, Seen.of(seen))) fails e
      and e.message.contains("been lit")
    village.stop()
    expect master.send(Server.planning.update(id, Edit.of(seen, seen))) fails e
      and e.message.contains("is over")
    expect saved_plan(master).chambers == seen.chambers  // The next plan starts from this one.
  })
}

test "the plan can be saved on a later day, though a chamber finished while it was being changed"
    with scenarios, test_tabs {
  play(() => {
    village = burning()
    village.skip_to(10h)
    tab = village.master.open_tab("/plan")
    tab.type("Bundles for chamber 1", "111")
    tab.type("Bundles for chamber 2", "75")
    village.fire_chamber(0, bundles: 100)
    scenarios.wait(3s)
    expect tab.is_disabled("Bundles for chamber 1") and not tab.is_visible("Add a chamber")
    tab.click("Save the plan")
    expect saved_plan(village.master).chambers.map(it => Int(it.bundles)) == [100, 75, 40]
    expect tab.texts(css("#wood dd")) == ["100", "120", "115"]
  })
}

test "the plan can be saved, though the kiln was lit while a chamber was being added"
    with scenarios, test_tabs {
  play(() => {
    village = planned()
    tab = village.master.open_tab("/plan")
    tab.click("Add a chamber")
    village.light()
    scenarios.wait(3s)
    tab.type("Bundles stacked at the start", "250")
    tab.click("Save the plan")
    expect saved_plan(village.master).stock == 250 and village.board().chambers.size == 3
  })
}

test "a plan for the last day that a calendar has doesn't break the board"
    with scenarios, test_tabs {
  play(() => {
    master = signed_in("master")
    distant = Plan { ..spring_plan(), day: time.Date { year: 9999, month: 12, day: 31 } }
    _ = master.send(Server.planning.create(distant))
    expect master.open_tab("/").is_visible("To be lit Fri 31 Dec, 19:00")
  })
}

test "a half-made plan is still there after the master goes to add a crew"
    with scenarios, test_tabs {
  play(() => {
    master = signed_in("master")
    tab = master.open_tab("/plan")
    tab.type("Hours for chamber 1", "9")
    tab.click("Remove chamber 5")
    tab.click("added crews")
    tab.type("New crew", "Pine")
    tab.click("Add crew")
    tab.click("Plan")
    add_crew(tab, "Pine", 1)
    tab.click("Put it on the board")
    expect saved_plan(master).chambers.map(it => it.minutes()) == [540, 480, 360, 360]
  })
}

test "every kind of change to a plan, new or saved, outlasts any way of leaving the screen"
    with scenarios, test_tabs {
  set_time_limit(5m)
  play(() => {
    (village, is_new) = (burning(), each(true, false))
    village.stop()
    seen = saved_plan(village.master)
    if not is_new { _ = village.master.send(Server.planning.create(seen)) }

    var tab = village.master.open_tab("/plan")
    tab.type("Day to light", "2027-03-09")
    tab.type("Bundles stacked at the start", "150")
    tab.click("Remove chamber 1")
    tab.click("Add a chamber")
    for (field, text) in [("Name of", "Salt"), ("Hours for", "2"), ("Bundles for", "9")] {
      tab.type("{field} chamber 3", text)
    }

    add_crew(tab, "Cedar", 3)
    wander(village.master, edit tab, "Plan", each(Absence.all), () => {})
    tab.click(if is_new { "Put it on the board" } else { "Save the plan" })
    saved = saved_plan(village.master)
    expect (saved.day.day, saved.stock) == (9, 150) and saved.chambers[..2] == seen.chambers[1..]
    expect saved.chambers[2..].map(it => (it.name, it.minutes(), it.bundles, it.rota))
      == [("Salt", 120, 9, seen.chambers[1].rota)]
  })
}

test "changes that were left unsaved can be discarded, even if the fire has overtaken them"
    with scenarios, test_tabs {
  play(() => {
    village = planned()
    tab = village.master.open_tab("/plan")
    tab.type("Bundles for chamber 1", "111")
    tab.click("Remove chamber 2")
    tab.click("Crews")
    village.light()
    if each(false, true) { village.fire_chamber(0) }
    tab.click("Plan")
    tab.click("Discard")
    tab.type("Bundles for chamber 3", "45")
    tab.click("Save the plan")
    saved = saved_plan(village.master)
    expect saved.stock == 220 and saved.chambers.map(it => Int(it.bundles)) == [100, 60, 45]
  })
}

test "a plan that was only looked at, or has been saved, leaves nothing unsaved behind"
    with scenarios, test_tabs {
  play(() => {
    village = burning()
    village.fire_chamber(0)
    tab = village.master.open_tab("/plan")
    if each(false, true) {
      tab.type("Bundles for chamber 3", "45")
      tab.click("Save the plan")
    }

    for link in ["Crews", "Plan"] { tab.click(link) }
    expect not tab.screen().contains("hasn't been saved") and not tab.is_visible("Discard")
  })
}

test "a change that was left unsaved doesn't undo another master's" with scenarios, test_tabs {
  play(() => {
    village = burning()
    tab = invited("deputy", :master).0.open_tab("/plan")
    tab.type("Bundles for chamber 3", "45")
    tab.click("Crews")
    village.replan((edit changed) => changed.stock = 300)
    tab.click("Plan")
    tab.click("Save the plan")
    scenarios.wait(1s)
    if tab.is_visible("Save the plan") { tab.click("Save the plan") }
    saved = saved_plan(village.master)
    expect saved.stock == 300 and saved.chambers[2].bundles == 45
  })
}

// ## Rotas

fn rota_names(village: Village) -> List<Text> {
  village.board().chambers.map(it => it.rota.join(", "))
}

test "the master changes the shift and an unfinished chamber's rota, on a phone"
    with scenarios, test_tabs {
  play(() => {
    village = burning()
    _ = village.master.send(Server.crews.add("Oak"))
    village.fire_chamber(0)
    var tab = village.master.open_tab("/plan")
    tab.resize(360, 800)
    expect tab.value("Hours in a shift") == "4.0" and not tab.is_visible("Add a crew to chamber 1")
    for crew in ["Oak", "Pine"] { add_crew(tab, crew, 2) }
    expect not tab.is_visible("Add a crew to chamber 2")
    tab.click("Take Pine out of chamber 3")
    tab.click("Move Oak")
    tab.press("arrowleft")
    tab.press("enter")
    if each(false, true) {
      wander(village.master, edit tab, "Plan", :reload, () => {})
    }

    for hours in ["0.5", "12.5"] {
      tab.type("Hours in a shift", hours)
      tab.click("Save the plan")
      expect tab.is_visible("Enter from 1 to 12 hours.")
    }

    tab.type("Hours in a shift", "2.5")
    tab.click("Save the plan")
    expect rota_names(village) == ["Pine", "Oak, Cedar, Pine", ""]
    expect saved_plan(village.master).shift == 2.5
  })
}

test "a rota that was left unsaved doesn't quietly undo another master's"
    with scenarios, test_tabs {
  play(() => {
    village = burning()
    tab = invited("deputy", :master).0.open_tab("/plan")
    add_crew(tab, "Cedar", 3)
    village.replan((edit changed) => changed.chambers[2].rota = [])
    scenarios.wait(3s)
    tab.click("Save the plan")
    expect rota_names(village)[2] == "" and tab.address() == "/plan"
  })
}

test "a crew that's removed while it's in an unsaved rota has to be taken out before saving"
    with scenarios, test_tabs {
  play(() => {
    village = burning_in_shifts().village
    elm = village.master.send(Server.crews.add("Elm"))
    tab = village.master.open_tab("/plan")
    add_crew(tab, "Elm", 3)
    tab.type("Bundles for chamber 3", "45")
    village.master.send(Server.crews.remove(elm))
    scenarios.wait(3s)
    expect tab.texts(css("[aria-label='Rota for chamber 3'] .name")) == ["Pine", "A removed crew"]
    tab.click("Save the plan")
    expect tab.is_visible("One of those crews has been removed. Choose another.")

    tab.click("Take A removed crew out of chamber 3")
    tab.click("Save the plan")
    top = saved_plan(village.master).chambers[2]
    expect top.rota == [village.pine] and top.bundles == 45
  })
}

test "the form offers no seventh crew for a rota" with scenarios, test_tabs {
  play(() => {
    master = signed_in("master")
    ids = List.filled_by(7, i => master.send(Server.crews.add("Crew {i}")))
    var draft = spring_plan()
    draft.chambers[0].rota = ids[..6].list()
    draft.chambers[1].rota = ids[..5].list()
    _ = master.send(Server.planning.create(draft))
    tab = master.open_tab("/plan")
    expect not tab.is_visible("Add a crew to chamber 1")
      and tab.is_visible("Add a crew to chamber 2")
  })
}

test "the server refuses a crew twice, seven crews, and a shift that's too short or long"
    with scenarios {
  play(() => {
    master = signed_in("master")
    ids = List.filled_by(7, i => master.send(Server.crews.add("Crew {i}")))
    (rota, shift, is_allowed) = each(
      (ids[..6].list(), "12.0", true),
      (ids[..0].list(), "1.0", true),
      (ids[..2] + ids[..1], "4.0", false),
      (copy ids, "4.0", false),
      (ids[..2].list(), "0.5", false),
      (ids[..2].list(), "12.5", false),
    )

    // No Plan can hold these, so they're written into the request.
    var call = master.new_call(Server.planning.create(spring_plan(cedar: "CREWS")))
    call.body = call.body
      .replace(`"CREWS"`, rota.map(id => "\"{id}\"").join(","))
      .replace(`"shift":4.0`, "\"shift\":{shift}")
    expect call.send().status() == if is_allowed { 200 } else { 400 }
    expect (master.send(Server.board.latest()) is not none) == is_allowed
  })
}

// ## A chamber that's finished with changes unsaved

type RowChange = add_oak | drop_cedar | reorder | hours | bundles | blank_name

fn change_row(tab: BrowserTab, chamber: Int, change: RowChange) {
  match change {
    :add_oak => add_crew(tab, "Oak", chamber)
    :drop_cedar => tab.click("Take Cedar out of chamber {chamber}")
    :reorder => {
      tab.click(css("[aria-label='Rota for chamber {chamber}'] [aria-label='Move Cedar']"))
      for key in ["arrowleft", "enter"] { tab.press(key) }
    }
    :hours => tab.type("Hours for chamber {chamber}", "11")
    :bundles => tab.type("Bundles for chamber {chamber}", "111")
    :blank_name => tab.type("Name of chamber {chamber}", "")
  }
}

test "the plan can be saved, though a chamber finished with a change to its rota unsaved"
    with scenarios, test_tabs {
  set_time_limit(2m)
  play(() => {
    village = burning_in_shifts().village
    tab = village.master.open_tab("/plan")
    change_row(tab, 1, each(:add_oak, :drop_cedar, :reorder))
    tab.type("Bundles for chamber 3", "45")
    tab.click("Board")
    village.fire_chamber(0)
    tab.click("Plan")
    if each(false, true) { tab.reload() }
    expect tab.texts(css("[aria-label='Rota for chamber 1'] .muted")) == ["Pine, Cedar"]

    tab.type("Hours for chamber 2", "8")
    tab.click("Save the plan")
    expect saved_plan(village.master).chambers.map(it => (it.minutes(), Int(it.bundles)))
      == [(600, 100), (480, 60), (240, 45)]
    expect rota_names(village)[0] == "Pine, Cedar"
  })
}

// With no absence, the form is open as the chamber finishes.
test "whatever was unsaved, a finished chamber shows its plan, and no other change is lost" (
  change: RowChange,
  absence: Absence?,
) with scenarios, test_tabs {
  set_time_limit(10m)
  play(() => {
    Shifts { village, oak, .. } = burning_in_shifts()
    var tab = village.master.open_tab("/plan"), expected = saved_plan(village.master)
    for (chamber, made) in [(1, change), (2, :reorder), (3, :add_oak), (3, :bundles)] {
      change_row(tab, chamber, made)
    }

    match absence {
      some(way) => wander(village.master, edit tab, "Plan", way, () => village.fire_chamber(0))
      none => village.fire_chamber(0)
    }

    scenarios.wait(3s)
    expect first_row(tab) == ["Firebox", "10.0", "100", "Pine, Cedar"]
    expect tab.texts(css("output")) == ["In all: 20 h and 271 bundles"]
    tab.click("Save the plan")
    expected.chambers[1].rota = [village.cedar, oak]
    expected.chambers[2] = Chamber {
      ..expected.chambers[2],
      bundles: 111,
      rota: [village.pine, oak],
    }

    expect saved_plan(village.master) == expected
  })
}

fn first_row(tab: BrowserTab) -> List<Text> {
  ["Name of", "Hours for", "Bundles for"].map(field => tab.value("{field} chamber 1"))
    + tab.texts(css("[aria-label='Rota for chamber 1'] .muted"))
}

test "a finished chamber shows its plan, even if another master changed it before finishing it" (
  change: RowChange,
  is_away: Bool,
) with scenarios, test_tabs {
  set_time_limit(5m)
  play(() => {
    Shifts { village, oak, .. } = burning_in_shifts()
    tab = invited("deputy", :master).0.open_tab("/plan")
    change_row(tab, 1, change)
    tab.type("Bundles for chamber 3", "45")
    if is_away { tab.click("Crews") }
    village.replan((edit changed) => {
      changed.chambers[0] = Chamber { ..changed.chambers[0], hours: 9.0, rota: [oak, village.pine] }
    })

    village.fire_chamber(0)
    if is_away { tab.click("Plan") }
    scenarios.wait(3s)
    expect first_row(tab) == ["Firebox", "9.0", "100", "Oak, Pine"]

    // A kept draft that clashes with the other master's change may only be listed.
    is_listed = tab.value("Bundles for chamber 3") == "40"
    if is_listed {
      expect is_away and tab.texts(css("form.plan"))[0].contains("Bundles for chamber 3 45")
    }

    // The first press may be stopped, to point out the other master's change.
    tab.click("Save the plan")
    scenarios.wait(1s)
    if tab.is_visible("Save the plan") { tab.click("Save the plan") }
    expect tab.address() == "/"
    expect saved_plan(village.master).chambers.map(it => Int(it.bundles))
      == [100, 60, if is_listed { 40 } else { 45 }]
  })
}
