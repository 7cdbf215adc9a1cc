import tasks
import test_tabs { css }
import server/scenarios { checkpoint, wait }
import ./kiln_log { CheckIn }
import ./main { play, restart }
import ./people
import ./people { id_of }
import ./test_helpers/mailbox { subjects }
import ./test_helpers/screens { headline, turn_rows, turns_worked }
import ./test_helpers/village { Shifts, burning_in_shifts }

test "the clock alone changes no crew, and the record has each turn from its press"
    with scenarios, test_tabs {
  play(() => {
    village = burning_in_shifts().village
    village.skip_to(4h + 10m)
    tab = village.bo.open_tab("/")
    expect headline(tab, "my-turn")[0] == "Cedar is needed any moment now"
    expect tab.texts(css("#handover p")) == ["Pine is on. Cedar was due today at 23:00."]
    expect turn_rows(tab)[..3] == [
      "Pine | Firebox | stoking now | until today at 23:10",
      "Cedar | Firebox · relieves Pine | any moment now | today at 23:10",
      "Pine | Firebox · relieves Cedar | in 4 h | tomorrow at 03:10",
    ]

    village.skip_to(4h + 40m)
    tab.click("Cedar takes over")
    expect headline(tab, "my-turn")
      == ["Cedar is stoking now", "Your turn should end tomorrow at 03:40."]
    expect tab.texts(css("#handover p, #handover button"))
      == ["Cedar is on. Pine is due tomorrow at 03:40."]
    village.skip_to(8h + 40m)
    village.hand_over(village.ann, village.pine)
    wait(3s)
    expect tab.texts(css("#handover p, #handover button")) == [
      "Pine is on. Cedar is next, but isn't expected before Firebox is finished.",
      "Cedar takes over",
    ]

    village.skip_to(10h)
    village.fire_chamber(0)
    village.skip_to(11h)
    village.stop()
    expect village.bo.send(Server.relieving.hand_over(village.firing_id, 3, village.pine)) fails e
      and e.message == "This firing is over."
    village.skip_to(20h)
    restart()
    expect turns_worked(village) == [
      "Pine | Mon 1 Mar, 19:00 | Mon 1 Mar, 23:40",
      "Cedar | Mon 1 Mar, 23:40 | Tue 2 Mar, 03:40",
      "Pine | Tue 2 Mar, 03:40 | Tue 2 Mar, 05:00",
      "Oak | Tue 2 Mar, 05:00 | Tue 2 Mar, 06:00",
      "Pine: 6 h",
      "Cedar: 4 h",
      "Oak: 1 h",
    ]
  })
}

test "only the relief takes over, and a master only hands the fire to another crew of the rota"
    with scenarios, test_tabs {
  play(() => {
    Shifts { village, cy, di, oak } = burning_in_shifts()
    village.skip_to(3h + 50m)
    for outsider in [copy village.ann, copy cy] {
      expect outsider.open_tab("/").count(css("#handover button")) == 0
      expect village.hand_over(outsider, village.cedar) fails e and e.kind is :forbidden
    }

    for crew_id in [copy oak, copy village.pine] {
      expect village.hand_over(village.master, crew_id) fails e
        and e.message.contains("another crew")
    }

    _ = village.master.send(Server.people.set_role(id_of(village.master, "di"), :newcomer))
    expect village.hand_over(di, village.cedar) fails e and e.kind is :forbidden

    village.replan((edit changed) => changed.chambers[0].rota = [village.pine, village.cedar, oak])
    for stoker in [copy village.bo, copy cy] {
      expect village.hand_over(stoker, oak) fails e and e.kind is :forbidden
    }

    tab = village.master.open_tab("/")
    expect tab.texts(css("#handover button")) == ["Hand the fire to Cedar", "Hand the fire to Oak"]
    tab.click("Hand the fire to Oak")
    tab.click("Hand it over")
    expect village.turn_ends()[..2] == ["Oak until 02:50", "Pine until 05:00"]
  })
}

test "two who press together make one handover, and an old screen makes none" with scenarios {
  simulate(only: [], () => play(() => {
    Shifts { village, di, .. } = burning_in_shifts()
    village.skip_to(3h + 50m)
    (relief, press) =
      ([copy village.bo, di], Server.relieving.hand_over(village.firing_id, 0, village.cedar))
    were_refused = tasks.map_index(2, i => relief[i].send(press) fails _)
    expect were_refused.count(it => it) == 1 and village.turn_ends()[0] == "Cedar until 02:50"

    village.skip_to(7h + 50m)
    village.hand_over(village.ann, village.pine)
    expect village.bo.send(press) fails e and e.message.contains("already ended")
    expect village.turn_ends()[0] == "Pine until 05:00"
      and village.board().turns[0].turn.number == 2
  }))
}

test "a question that was left open can't end the next turn" with scenarios, test_tabs {
  play(() => {
    village = burning_in_shifts().village
    tab = village.master.open_tab("/")
    tab.click("Hand the fire to Cedar")
    village.hand_over(village.bo, village.cedar)
    village.hand_over(village.ann, village.pine)
    wait(3s)
    tab.click("Hand it over")
    expect tab.screen().contains("That turn has already ended.")
    expect village.turn_ends()[0] == "Pine until 23:00"
  })
}

test "a handover leaves the chambers, cones and wood alone, and the pace stretches no shift"
    with scenarios {
  play(() => {
    village = burning_in_shifts().village
    village.check_in(village.ann, CheckIn { chamber: 0, bundles: 40, left: :bent })
    for (after, by, crew_id) in [
      (4h, copy village.bo, village.cedar),
      (8h, copy village.ann, village.pine),
    ] {
      village.skip_to(after + 5s)  // so that both looks at the board are in one minute
      before = village.board()
      village.hand_over(by, crew_id)
      now = village.board()
      expect (now.fire, now.wood) == (before.fire, before.wood)
      expect now.chambers.map(it => (it.heat, it.ends_at))
        == before.chambers.map(it => (it.heat, it.ends_at))
    }

    village.skip_to(11h + 5s)
    village.fire_chamber(0)
    expect village.turn_ends() == ["Oak until 10:00", "Cedar until 12:36", "Pine until 17:00"]
    expect village.board().turns[0].turn.has_begun
  })
}

test "no relief is expected while both cones are bent, though it can still take over"
    with scenarios, test_tabs {
  play(() => {
    (Shifts { village, cy, .. }, since) = (burning_in_shifts(), checkpoint())
    village.skip_to(3h + 1s)
    expect subjects(since, "bo") == ["Cedar is needed today at 23:00"]
    village.skip_to(3h + 50m)
    village.report_ready(0)
    expect subjects(since, "cy") == ["Oak is needed today at 22:50"]
    for name in ["bo", "di"] {
      expect subjects(since, name) == ["Cedar is needed today at 23:00", "Cedar can rest"]
    }

    later = checkpoint()
    village.skip_to(4h + 20m)
    expect headline(cy.open_tab("/"), "my-turn")
      == ["Oak is needed any moment now", "Middle should start today at 23:20."]
    expect village.turn_ends()
      == ["Pine until 23:20", "Oak until 03:20", "Cedar until 05:20", "Pine until 09:20"]
    expect ["ann", "bo", "cy", "di", "master"].all(name => subjects(later, name).is_empty())

    tab = village.bo.open_tab("/")
    expect tab.texts(css("#handover p"))
      == ["Pine is on. Cedar is next, but isn't expected before Firebox is finished."]
    tab.click("Cedar takes over")
    expect headline(tab, "my-turn")[0] == "Cedar is stoking now"
  })
}
