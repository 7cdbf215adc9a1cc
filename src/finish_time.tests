import test_tabs { BrowserTab, css, open_blank_tab }
import server/scenarios { checkpoint, wait }
import ./kiln_log { CheckIn }
import ./leading
import ./main { play, restart }
import ./records
import ./stoking
import ./test_helpers/mailbox { first_line, subjects }
import ./test_helpers/screens { finishes, turns_worked }
import ./test_helpers/village { Shifts, Village, burning_in_shifts, time_of }

// The handovers were at 23:00 and 03:00, and Cy was mailed at 04:00. It's 04:50, and Ann has just
// reported 100 bundles and both cones bent.
fn firebox_ready() -> Shifts {
  (shifts, since) = (burning_in_shifts(), checkpoint())
  village = shifts.village
  village.skip_to(4h)
  village.hand_over(village.bo, village.cedar)
  village.skip_to(8h)
  village.hand_over(village.ann, village.pine)
  village.skip_to(9h + 1s)
  expect subjects(since, "cy") == ["Oak is needed today at 05:00"]
  village.skip_to(9h + 50m)
  village.report_ready(0, bundles: 100)
  shifts
}

// The reason that this time is refused for the burning chamber. Nothing is saved.
fn why_not(village: Village, given: Str) -> Text {
  before = village.board()
  chamber = before.fire?.chamber else panic("the kiln is burning")
  village.finish_at(chamber, given) catch calls.CallError(e) {
    expect village.board().fire == before.fire
    expect village.board().turns[0].turn.number == before.turns[0].turn.number
    return "{e.message}"
  }

  "It was accepted."
}

// Each turn that was worked, as in "Pine from 19:00".
fn turn_starts(village: Village) -> List<Text> {
  village.ann.send(Server.records.one(village.firing_id)).turns
    .map(it => "{it.crew else "Nobody"} from {clock(it.starts_at)}")
}

test "the pace, the turns and the mail go by a finish's given time, also after a restart"
    with scenarios {
  play(() => {
    (village, since) = (firebox_ready().village, checkpoint())
    village.skip_to(10h + 40m)
    village.finish_at(0, "05:00")
    if each(false, true) { restart() }
    expect village.board().time_pace == 100
    expect village.turn_ends() == ["Oak until 09:00", "Cedar until 11:00", "Pine until 15:00"]
    expect turn_starts(village)[2..] == ["Pine from 03:00", "Oak from 05:00"]
    expect subjects(since, "cy").is_empty()
  })
}

test "with no time given, the chamber finishes now" with scenarios {
  play(() => {
    (village, since) = (firebox_ready().village, checkpoint())
    village.skip_to(10h + 40m)
    village.finish(0)
    expect village.board().time_pace == 107 and turn_starts(village)[3] == "Oak from 05:40"
    expect village.turn_ends() == ["Oak until 09:40", "Cedar until 12:06", "Pine until 16:23"]
    expect subjects(since, "cy") == ["Oak is needed now"]
  })
}

test "a finish's time can be up to 3 hours ago by the clock's minutes, and only a master gives it"
    with scenarios {
  play(() => {
    village = firebox_ready().village
    village.skip_to(13h + 10m + each(0s, 58s))
    for given in ["08:11", "05:09"] {
      expect why_not(village, given) == "{given} isn't in the last 3 hours. It's 08:10 at the kiln."
    }

    word = Server.leading.finish(village.firing_id, 0, time_of("05:10"))
    expect village.ann.send(word) fails e and e.kind is :forbidden
    village.master.send(word)
    expect village.turn_ends() == ["Oak until 09:10", "Cedar until 11:18", "Pine until 15:23"]
  })
}

test "a finish's time from before midnight is yesterday's, and a crew that stays on keeps its turn"
    with scenarios {
  play(() => {
    village = burning_in_shifts().village
    village.skip_to(4h)
    village.hand_over(village.bo, village.cedar)
    village.skip_to(4h + 40m)
    village.report_ready(0)
    village.skip_to(5h + 20m)
    village.finish_at(0, "23:50")
    [firebox, middle, _] = village.board().chambers else panic("it has three")
    expect firebox.ends_at.map(it => kiln_time.date_and_clock(it)) == "Mon 1 Mar, 23:50"
    expect kiln_time.span(middle.time_taken) == "30 min"
    expect turn_starts(village) == ["Pine from 19:00", "Cedar from 23:00"]

    // Its share is for 290 minutes, and not for 320.
    expect firebox.taken_as_burned == 49
  })
}

test "a crew that's brought on well off its time is told, and its shift runs from then"
    with scenarios {
  play(() => {
    (village, since) = (firebox_ready().village, checkpoint())
    village.replan((edit changed) => changed.shift = 2.0)
    village.skip_to(13h)
    village.finish_at(0, "05:31")
    expect subjects(since, "cy") == ["Oak is needed now"]
    expect first_line(since, "cy") == "Middle started today at 05:31."
    expect subjects(since, "master") == ["Cedar hasn't taken over"]
    expect first_line(since, "master") == "Cedar was due to relieve Oak in Middle today at 07:31."
  })
}

test "the time up to a given finish, and since it, is in the clock's minutes" with scenarios {
  play(() => {
    village = burning_in_shifts().village
    village.skip_to(40s)
    village.fire_chamber(0)
    village.report_ready(1)
    village.skip_to(1h + each(10s, 50s))
    village.finish_at(1, "19:30")
    expect village.board().chambers.map(it => kiln_time.span(it.time_taken))
      == ["0 min", "30 min", "30 min"]
  })
}

test "a chamber can't finish before it started, but can in the same minute" with scenarios {
  play(() => {
    village = burning_in_shifts().village
    village.skip_to(1h + 30s)
    village.fire_chamber(0)
    village.report_ready(1)
    expect why_not(village, "19:59") == "Middle only started at 20:00."
    village.finish_at(1, "20:00")
    middle = village.board().chambers[1]
    expect middle.heat is :finished and middle.ends_at == middle.starts_at
  })
}

test "a chamber can't finish at a time when its cones weren't both reported bent" with scenarios {
  play(() => {
    village = burning_in_shifts().village
    for (after, report) in [
      (50m, CheckIn { chamber: 0, left: :bent }),
      (60m, CheckIn { chamber: 0, right: :bent }),
      (70m, CheckIn { chamber: 0, right: :leaning }),
      (80m, CheckIn { chamber: 0, right: :bent }),
      (90m, CheckIn { chamber: 0, right: :bent }),
      (100m, CheckIn { chamber: 0, left: :bent, right: :bent }),
    ] {
      village.skip_to(after + 30s)
      village.check_in(village.ann, report)
    }

    village.ann.send(Server.stoking.strike_out(village.firing_id, village.board().recent[2].id))
    for given in ["19:49", "19:59", "20:10", "20:29"] {
      expect why_not(village, given)
        == "The cones weren't both reported bent at {given}. Their last report was at 20:40."
    }

    given = each("20:00", "20:09", "20:30")
    village.finish_at(0, given)
    expect turn_starts(village)[1] == "Oak from {given}"
  })
}

test "cones that were bent at a finish's given time have to be bent still" with scenarios {
  play(() => {
    village = firebox_ready().village
    village.skip_to(10h + 20m)
    village.check_in(village.ann, CheckIn { chamber: 0, left: :leaning })
    expect why_not(village, "05:00") == "The cones on both sides have to be reported bent first."
  })
}

test "a finish can't end a turn before it began, so no turn that has ended is rewritten"
    with scenarios {
  play(() => {
    (Shifts { village, oak, .. }, chamber) = (burning_in_shifts(), each(0, 2))
    for below in 0..chamber { village.fire_chamber(below) }
    village.replan((edit changed) => {
      changed.chambers[chamber].rota = [village.pine, village.cedar]
      if chamber == 0 { changed.chambers[1].rota = [oak] }
    })

    village.report_ready(chamber)
    village.skip_to(1h + 30s)
    if each(false, true) {
      village.hand_over(village.bo, village.cedar)
    } else {
      village.replan((edit changed) => changed.chambers[chamber].rota = [village.cedar])
    }

    wait(10m)
    expect why_not(village, "19:59")
      == "This ends the turn that's under way, which only began at 20:00."
    before = village.ann.send(Server.records.one(village.firing_id)).turns
    village.finish_at(chamber, "20:00")
    after = village.ann.send(Server.records.one(village.firing_id))
    on = before.size - 1
    expect after.turns[..on] == before[..on] and after.turns[on].starts_at == before[on].starts_at
    expect after.turns[on].ends_at == after.board.chambers[chamber].ends_at
  })
}

test "a finish can come before a handover, if that crew stays on" with scenarios {
  play(() => {
    village = burning_in_shifts().village
    village.skip_to(3h + 40m)
    village.report_ready(0)
    village.skip_to(4h)
    village.hand_over(village.bo, village.cedar)
    village.skip_to(4h + 20m)
    village.finish_at(0, "22:50")
    expect village.board().chambers[1].starts_at.map(it => clock(it)) == "22:50"
    expect turn_starts(village) == ["Pine from 19:00", "Cedar from 23:00"]
  })
}

// ## On the page

// The master answers the question before finishing, with this in its field.
fn answer(tab: BrowserTab, chamber: Str, given: Str) {
  tab.click("Finish {chamber}")
  expect tab.value("Finished at") == ""
  tab.type("Finished at", given)
  tab.click("It's finished")
  expect tab.count(css("dialog")) == 0
}

test "the record has each finish at its time, and says when a late one was entered"
    with scenarios, test_tabs {
  set_time_limit(2m)
  play(() => {
    village = firebox_ready().village
    village.skip_to(10h + 40m)
    village.master.open_tab("/", browser: "abroad").close()
    tab = open_blank_tab("abroad")
    tab.set_time_zone("America/Denver")
    tab.visit("/")
    answer(tab, "Firebox", "05:00")
    village.skip_to(14h)
    village.hand_over(village.bo, village.cedar)
    village.skip_to(16h + 30s)
    village.report_ready(1)
    wait(3s)
    answer(tab, "Middle", each("", "11:00"))
    village.skip_to(19h + 50m)
    village.report_ready(2)
    village.skip_to(20h + 30m)
    wait(3s)
    answer(tab, "Top", "15:00")

    restart()
    expect finishes(village) == [
      "Tue 05:00, by Kiln master (entered Tue 05:40)",
      "Tue 11:00, by Kiln master",
      "Tue 15:00, by Kiln master (entered Tue 15:30)",
    ]
    expect turns_worked(village)[2..] == [
      "Pine | Tue 2 Mar, 03:00 | Tue 2 Mar, 05:00",
      "Oak | Tue 2 Mar, 05:00 | Tue 2 Mar, 09:00",
      "Cedar | Tue 2 Mar, 09:00 | Tue 2 Mar, 11:00",
      "Pine | Tue 2 Mar, 11:00 | Tue 2 Mar, 15:00",
      "Pine: 10 h",
      "Cedar: 6 h",
      "Oak: 4 h",
    ]
    expect village.ann.send(Server.records.list())[0].minutes == 20 * 60
  })
}

test "a refused finish time stays in its field with the reason, until the question is closed"
    with scenarios, test_tabs {
  play(() => {
    village = firebox_ready().village
    village.skip_to(13h + 10m)
    tab = village.master.open_tab("/")
    tab.click("Finish Firebox")
    for given in ["08:11", "05:09"] {
      tab.type("Finished at", given)
      tab.click("It's finished")
      expect tab.texts(css("dialog .field-error"))
        == ["{given} isn't in the last 3 hours. It's 08:10 at the kiln."]
      expect tab.value("Finished at") == given and tab.is_visible("Firebox is burning")
    }

    if each(false, true) { tab.click("Cancel") } else { tab.reload() }
    answer(tab, "Firebox", "05:10")
    expect village.turn_ends()[0] == "Oak until 09:10"
  })
}

test "a finish's time that's half typed isn't taken for a blank" with scenarios, test_tabs {
  play(() => {
    tab = firebox_ready().village.master.open_tab("/")
    tab.click("Finish Firebox")
    tab.press_in("Finished at", "4")
    tab.click("It's finished")
    expect tab.is_visible("Enter a time.") and tab.is_visible("Firebox is burning")
  })
}

test "a finish's typed time outlasts the board's own changes, and a lost reply"
    with scenarios, test_tabs {
  play(() => {
    village = firebox_ready().village
    village.skip_to(10h + 40m)
    tab = village.master.open_tab("/")
    tab.click("Finish Firebox")
    tab.type("Finished at", "05:00")
    village.check_in(village.bo, CheckIn { chamber: 0, bundles: 2 })
    wait(35s)
    tab.set_network(:lost_reply(1))
    tab.click("It's finished")
    wait(30s)
    expect tab.count(css("dialog")) == 0 and village.turn_ends()[0] == "Oak until 09:00"
  })
}
