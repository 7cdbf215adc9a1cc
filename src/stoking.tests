import tasks
import test_tabs { BrowserTab, css }
import server/scenarios { move_clock, wait }
import ./main { play, restart }
import ./test_helpers/check_in_form { Entering, enter, press_check_in }
import ./test_helpers/village { Village, burning, planned }

test "a stoker checks in with wood, a cone and a note" with scenarios, test_tabs {
  play(() => {
    village = burning()
    tab = village.ann.open_tab("/")
    tab.click("Check in for Firebox")
    expect tab.is_visible("Count some bundles, look at a cone or leave a note first.")

    for button in ["One fewer", "One more", "One more", "One more", "One fewer", "Right: Leaning"] {
      tab.click(button)
    }

    tab.type("Note", "Black smoke")
    tab.click("Check in for Firebox")
    expect tab.texts(css(".report")) == ["Burned 2 bundles. Right cone leaning. “Black smoke”"]
    expect tab.is_visible("Checked in for Firebox, with 2 bundles.")
    expect village.burned() == [2, 0, 0]
    expect village.board().fire is some(fire) and fire.left is none and fire.right?.cone == :leaning
    expect tab.value(css("#bundles")) == "0"
    expect tab.attribute("Right: Didn't look", "aria-pressed") == "true"
  })
}

test "a count that can't be right isn't sent" with scenarios, test_tabs {
  play(() => {
    village = burning()
    (tab, count) = (village.ann.open_tab("/"), each("-3", "1000", "7.5", "a few"))
    is_cone_first = each(true, false)
    if is_cone_first { tab.click("Left: Bent") }
    tab.type(css("#bundles"), count)
    if not is_cone_first { tab.click("Left: Bent") }
    tab.click("Check in for Firebox")
    expect village.burned() == [0, 0, 0] and village.board().fire?.left is none
    expect tab.value(css("#bundles")) == count and tab.count(css("#check-in .field-error")) == 1

    tab.type(css("#bundles"), "7")
    tab.click("Check in for Firebox")
    expect tab.texts(css(".report")) == ["Burned 7 bundles. Left cone bent."]
  })
}

test "a count that can't be right stays in its field, whatever happens around it"
    with scenarios, test_tabs {
  play(() => {
    village = burning()
    tab = village.bo.open_tab("/")
    tab.type(css("#bundles"), "1000")
    tab.type("Note", "Roaring")
    for button in ["One more", "One fewer"] { tab.click(button) }
    village.fire_chamber(0)
    wait(40s)
    tab.type("Chamber", "Middle")
    tab.click("Check in for Middle")
    expect tab.is_visible("Enter from 0 to 999 bundles.") and tab.value(css("#bundles")) == "1000"
    expect village.board().recent.all(line => line.author == "ann")
  })
}

test "a note that's too long is refused, and isn't dropped from the check-in"
    with scenarios, test_tabs {
  play(() => {
    village = burning()
    tab = village.ann.open_tab("/")
    tab.type("Note", "炎".repeat(301))
    tab.click("Left: Bent")
    tab.click("Check in for Firebox")
    expect tab.is_visible("Keep the note to 300 characters.") and village.board().recent.is_empty()

    tab.type("Note", "炎".repeat(300))
    tab.click("Check in for Firebox")
    expect village.board().recent.map(line => line.note.char_count()) == [300]
  })
}

test "a count may be blank, or in a Japanese keyboard's wide digits" with scenarios, test_tabs {
  play(() => {
    village = burning()
    tab = village.ann.open_tab("/")
    for count in ["", "７", "999"] {
      tab.type(css("#bundles"), count)
      tab.click("Left: Leaning")
      tab.click("Check in for Firebox")
    }

    tab.type(css("#bundles"), "")
    tab.click("One more")
    tab.click("Check in for Firebox")
    tab.type(css("#bundles"), "７")
    tab.click("One more")
    tab.click("Check in for Firebox")
    expect village.board().recent.map(line => line.bundles) == [8, 1, 999, 7, 0]
  })
}

test "wood from a screen that's out of date stays with the chamber that it showed"
    with scenarios, test_tabs {
  play(() => {
    village = burning()
    tab = village.bo.open_tab("/")
    tab.set_network(:offline)
    village.fire_chamber(0, bundles: 90)
    tab.type(css("#bundles"), "7")
    tab.click("Check in for Firebox")
    tab.set_network(:ok)
    wait(20s)
    expect village.burned() == [97, 0, 0] and tab.is_visible("Check in for Middle")
  })
}

test "a check-in that's half made stays with its chamber when the board moves on"
    with scenarios, test_tabs {
  play(() => {
    village = burning()
    tab = village.bo.open_tab("/")
    enter(tab, each(Entering.all))
    village.fire_chamber(0)
    wait(3s)
    expect tab.is_visible("Firebox is no longer burning. This check-in will still count for it.")
    tab.type(css("#bundles"), "7")
    tab.click("Left: Bent")
    tab.click("Right: Bent")
    tab.click("Check in for Firebox")
    expect village.burned() == [7, 0, 0]
    expect village.board().fire is some(fire) and fire.left is none and not fire.is_ready
  })
}

test "a count from before a reload doesn't come back under another chamber"
    with scenarios, test_tabs {
  play(() => {
    village = burning()
    tab = village.bo.open_tab("/")
    tab.type(css("#bundles"), "7")
    wait(2s)
    village.fire_chamber(0)
    tab.reload()
    wait(2s)
    expect tab.is_visible("Check in for Firebox") and tab.value(css("#bundles")) == "7"

    tab.click("Discard")
    tab.reload()
    expect tab.is_visible("Check in for Middle") and tab.value(css("#bundles")) == "0"
  })
}

test "a count that Back brings up again is still for its own chamber" with scenarios, test_tabs {
  play(() => {
    village = burning()
    tab = village.bo.open_tab("/")
    tab.type(css("#bundles"), "7")
    tab.click("Crews")
    village.fire_chamber(0)
    move_clock(6m)
    tab.back()
    wait(2s)
    press_check_in(tab)
    expect village.burned() == [7, 0, 0]
  })
}

test "a tally and a cone are still there after a look at another screen" with scenarios, test_tabs {
  play(() => {
    village = burning()
    tab = village.bo.open_tab("/")
    for button in ["One more", "One more", "Left: Bent", "Crews", "Board"] { tab.click(button) }
    tab.click("Check in for Firebox")
    expect tab.texts(css(".report")) == ["Burned 2 bundles. Left cone bent."]
  })
}

test "moving a check-in to another chamber keeps its wood, and drops its cones"
    with scenarios, test_tabs {
  play(() => {
    village = burning()
    tab = village.bo.open_tab("/")
    tab.type(css("#bundles"), "7")
    tab.click("Left: Bent")
    village.fire_chamber(0)
    wait(3s)
    tab.type("Chamber", "Middle")
    tab.click("Check in for Middle")
    expect village.burned() == [0, 7, 0] and village.board().fire?.left is none
  })
}

test "wood still counts if it's logged after the firing is over" with scenarios {
  play(() => {
    village = burning()
    for chamber in 0..3 { village.fire_chamber(chamber) }
    village.check_in(village.bo, CheckIn { chamber: 2, bundles: 4 })
    expect village.burned() == [0, 0, 4]
    expect village.check_in(village.bo, CheckIn { chamber: 3, bundles: 4 }) fails e
      and e.message == "The fire hasn't reached that chamber."
  })
}

test "nobody checks in ahead of the fire" with scenarios {
  play(() => {
    village = planned()
    expect village.check_in(village.ann, CheckIn { chamber: 0, bundles: 1 }) fails e
      and e.message == "The kiln hasn't been lit yet."
    village.light()
    expect village.check_in(village.ann, CheckIn { chamber: 1, left: :bent }) fails e
      and e.message == "The fire hasn't reached that chamber."
  })
}

test "stokers who check in at once all count, even as the chamber is finished" with scenarios {
  simulate(only: [], () => play(() => {
    village = burning()
    village.report_ready(0)
    same = CheckIn { chamber: 0, bundles: 5 }
    _ = tasks.map_index(5, i => match i {
      0 => village.finish(0)
      1 | 2 => village.check_in(village.ann, same)
      else => village.check_in(village.bo, same)
    })

    expect village.burned() == [20, 0, 0] and village.board().fire?.chamber == 1
  }))
}

test "a check-in whose reply is lost counts once" with scenarios, test_tabs {
  play(() => {
    village = burning()
    tab = village.ann.open_tab("/")
    tab.type(css("#bundles"), "6")
    tab.set_network(:lost_reply(1), only: "/_calls/stoking/check_in")
    tab.click("Check in for Firebox")
    wait(40s)
    expect village.burned() == [6, 0, 0] and tab.value(css("#bundles")) == "0"
  })
}

test "a check-in that may have been saved isn't put back in the form by a reload"
    with scenarios, test_tabs {
  play(() => {
    village = burning()
    tab = village.ann.open_tab("/")
    tab.type(css("#bundles"), "6")
    tab.set_network(:lost_reply(100), only: "/_calls/stoking/check_in")
    tab.click("Check in for Firebox")
    tab.reload()
    tab.set_network(:ok)
    wait(15s)
    expect tab.value(css("#bundles")) == "0"
    tab.click("It was saved")
    expect village.burned() == [6, 0, 0] and tab.value(css("#bundles")) == "0"
  })
}

test "a check-in that never arrived can be sent after a reload, for its own chamber"
    with scenarios, test_tabs {
  play(() => {
    village = burning()
    tab = village.ann.open_tab("/")
    tab.type(css("#bundles"), "6")
    tab.set_network(:lost_request(100), only: "/_calls/stoking/check_in")
    tab.click("Check in for Firebox")
    village.fire_chamber(0)
    tab.reload()
    tab.set_network(:ok)
    wait(15s)
    tab.click("Check in for Firebox")
    expect village.burned() == [6, 0, 0]
  })
}

// The server has saved Bo's 5 bundles, and he has had no signal for the minute since.
fn cut_off_after_five(village: Village) -> BrowserTab {
  tab = village.bo.open_tab("/")
  tab.type(css("#bundles"), "5")
  tab.set_network(:lost_reply(1))
  tab.click("Check in for Firebox")
  tab.set_network(:offline)
  wait(1m)
  tab
}

const more_wood_and_cones: [Str] = [
  "One more", "One more", "One more", "One more", "Left: Bent", "Right: Bent",
]

type WhileCutOff = waits | presses_again | reloads

test "wood and cones are refused while a check-in waits for its reply, and taken after"
    with scenarios, test_tabs {
  play(() => {
    village = burning()
    tab = cut_off_after_five(village)
    expect more_wood_and_cones.all(it => tab.is_disabled(it)) and tab.is_disabled(css("#bundles"))
    expect tab.has_text(css("#check-in"), "can't take anything more")
    match each(WhileCutOff.all) {
      :waits => {}
      :presses_again => tab.click("Check in for Firebox")
      :reloads => tab.reload()
    }

    tab.set_network(:ok)
    wait(1m)
    expect village.burned() == [5, 0, 0] and tab.value(css("#bundles")) == "0"
    for button in more_wood_and_cones { tab.click(button) }
    tab.click("Check in for Firebox")
    expect village.burned() == [9, 0, 0] and village.board().fire?.is_ready == true
  })
}

test "a note from an outage doesn't come back under the next chamber" with scenarios, test_tabs {
  play(() => {
    village = burning()
    tab = cut_off_after_five(village)
    expect tab.is_disabled("Note") and tab.is_disabled("Chamber")
    village.fire_chamber(0)
    tab.set_network(:ok)
    wait(1m)
    expect village.burned() == [5, 0, 0]
    expect tab.is_visible("Check in for Middle") and tab.value("Note") == ""
  })
}

test "a check-in that may have been saved can't be added to, and so sent twice"
    with scenarios, test_tabs {
  play(() => {
    village = burning()
    tab = village.bo.open_tab("/")
    tab.type(css("#bundles"), "5")
    tab.set_network(each(:lost_reply(100), :lost_request(100)), only: "/_calls/stoking/check_in")
    tab.click("Check in for Firebox")
    wait(1m)
    expect tab.is_disabled("One more") and tab.has_text(css("#check-in"), "Press the button again")

    tab.set_network(:ok)
    tab.click("Check in for Firebox")
    wait(3s)
    expect village.burned() == [5, 0, 0]
    expect tab.value(css("#bundles")) == "0" and tab.is_enabled("One more")
  })
}

test "a check-in that never left the phone can be added to" with scenarios, test_tabs {
  play(() => {
    village = burning()
    tab = village.bo.open_tab("/")
    tab.type(css("#bundles"), "5")
    tab.set_network(:offline)
    tab.click("Check in for Firebox")
    wait(1m)
    for button in more_wood_and_cones { tab.click(button) }
    tab.set_network(:ok)
    wait(1m)
    tab.click("Check in for Firebox")
    expect village.burned() == [9, 0, 0] and village.board().fire?.is_ready == true
  })
}

test "a delivery that's typed while another waits for its reply is kept" with scenarios, test_tabs {
  play(() => {
    village = burning()
    tab = village.bo.open_tab("/")
    tab.type("Bundles brought in", "20")
    tab.set_network(:lost_reply(1))
    tab.click("Add to the pile")
    tab.set_network(:offline)
    wait(1m)
    tab.type("Bundles brought in", "30")
    tab.set_network(:ok)
    wait(1m)
    tab.click("Add to the pile")
    expect village.board().wood.brought_in == 50
  })
}

test "a check-in outlasts a crash, and counts once if it's sent again" with scenarios {
  play(() => {
    village = burning()
    same_call = village.ann.with_header("idempotency-key", "k1")
    village.check_in(same_call, CheckIn { chamber: 0, bundles: 6 })
    restart()
    expect village.burned() == [6, 0, 0]
    village.check_in(same_call, CheckIn { chamber: 0, bundles: 6 })
    expect village.burned() == [6, 0, 0]
  })
}

test "a mistake that's struck out stays in the log, and no longer counts"
    with scenarios, test_tabs {
  play(() => {
    village = burning()
    village.check_in(village.bo, CheckIn { chamber: 0, bundles: 4, right: :bent, note: "Windy" })
    village.skip_to(1h + 10s)
    village.check_in(village.ann, CheckIn { chamber: 0, bundles: 55, left: :bent })
    tab = village.ann.open_tab("/")
    expect tab.count(css("#recent button")) == 1 and village.board().fire?.is_ready == true
    tab.click("Strike out ann's entry of Mon 20:00")
    tab.click("Strike it out")
    expect tab.texts(css("#recent .report, #recent small")) == [
      "Burned 55 bundles. Left cone bent. Struck out by ann.",
      "ann · Mon 20:00 · Firebox",
      "Burned 4 bundles. Right cone bent. “Windy”",
      "bo · Mon 19:00 · Firebox",
    ]
    expect village.burned() == [4, 0, 0] and tab.count(css("#recent button")) == 0
    expect village.finish(0) fails e and e.message.contains("both sides")
  })
}

test "only the master strikes out someone else's entry, and a finished chamber stays so"
    with scenarios {
  play(() => {
    village = burning()
    village.fire_chamber(0, bundles: 90)
    striking = Server.stoking.strike_out(village.firing_id, village.board().recent[0].id)
    expect village.bo.send(striking) fails e
      and e.message == "Only the kiln master can strike out someone else's entry."
    village.master.send(striking)
    village.ann.send(striking)
    expect village.board().recent[0].struck_by == "Kiln master"
    expect village.burned() == [0, 0, 0] and village.board().fire?.chamber == 1
  })
}
