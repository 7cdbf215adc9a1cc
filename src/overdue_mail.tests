import calls { Edit }
import server/scenarios { Checkpoint, checkpoint, set_peer, wait }
import ./crews
import ./kiln_log { CheckIn }
import ./main { play, restart }
import ./people
import ./people { invited }
import ./test_helpers/mailbox { called_for_eleven, first_line }
import ./test_helpers/village { Break, burning, burning_in_shifts, choose_notice }

// Whoever has been told that this crew hasn't taken over, once for each mail.
fn told(since: Checkpoint, crew: Str = "Cedar") -> List<Text> {
  wait(45s)
  ["ann", "bo", "cy", "deputy", "di", "master"].flat_map(name => {
    since.outgoing_calls("MAIL {name}@")
      .filter(it => it.header("subject") == "{crew} hasn't taken over")
      .map(_ => Text(name))
  })
}

test "a relief that's 15 minutes overdue is reported once, to its people and the masters"
    with scenarios {
  play(() => {
    (village, (_, deputy_id)) = (burning_in_shifts().village, invited("deputy", :master))
    village.master.send(Server.crews.assign(deputy_id, village.cedar))
    since = checkpoint()
    village.skip_to(4h + 14m)
    expect told(since).is_empty()
    village.skip_to(4h + 15m)
    if each(false, true) { restart() }
    expect told(since) == ["bo", "deputy", "di", "master"]
    expect first_line(since, "master") == "Cedar was due to relieve Pine in Firebox today at 23:00."

    restart()
    village.skip_to(4h + 39m)
    expect told(since).size == 4 and since.outgoing_calls("MAIL master@").size == 1

    // The crew's next relief is reported afresh.
    village.hand_over(village.bo, village.cedar)
    village.skip_to(8h + 56m)
    expect told(since, "Pine") == ["ann", "deputy", "master"]
  })
}

test "whoever is shut out, or wants no mail, isn't told of an overdue relief" with scenarios {
  play(() => {
    village = burning_in_shifts().village
    (master, (_, deputy_id)) = (copy village.master, invited("deputy", :master))
    _ = master.send(Server.people.set_disabled(deputy_id, true))
    choose_notice(master, :not_at_all)
    village.set_break(each(Break.all), is_on: true)
    since = checkpoint()
    village.skip_to(4h + 15m)
    expect told(since) == ["di"]
  })
}

type Meanwhile = restarted | taken_over | chamber_finished | cones_bent | firing_ended

test "an overdue mail waits for the relay, and isn't sent once the relief is no longer overdue"
    with scenarios {
  play(() => {
    (village, since) = (burning_in_shifts().village, checkpoint())
    set_peer("smtp", :down)
    village.skip_to(4h + 15m)
    wait(45s)
    meanwhile = each(Meanwhile.all)
    match meanwhile {
      :restarted => restart()
      :taken_over => village.hand_over(village.bo, village.cedar)
      :chamber_finished => village.fire_chamber(0)
      :cones_bent => village.report_ready(0)
      :firing_ended => village.stop()
    }

    set_peer("smtp", :ok)
    wait(5m)
    expect told(since).size == if meanwhile is :restarted { 3 } else { 0 }
  })
}

test "an overdue relief is the same one in the next chamber, but not once it has been put off"
    with scenarios {
  play(() => {
    (village, since) = (burning_in_shifts().village, checkpoint())
    village.replan((edit changed) => changed.chambers[1].rota = [village.pine, village.cedar])
    village.skip_to(4h + 15m)
    expect told(since).size == 3
    village.fire_chamber(0)
    wait(45s)
    village.skip_to(5h)
    expect told(since).size == 3

    village.replan((edit changed) => changed.shift = 6.0)
    wait(45s)
    village.skip_to(6h + 15m)
    expect told(since).size == 6
  })
}

test "a rota of one has no relief, and one that's due as a chamber starts is late from then"
    with scenarios {
  play(() => {
    (village, since) = (burning(), checkpoint())
    village.replan((edit changed) => {
      changed.chambers[1].rota = changed.chambers[0].rota + changed.chambers[1].rota
    })

    village.skip_to(10h)
    expect told(since).is_empty()
    village.fire_chamber(0)
    village.skip_to(10h + 14m)
    expect told(since).is_empty()
    village.skip_to(10h + 16m)
    expect told(since) == ["bo", "master"]
  })
}

test "no relief is reported while both cones are bent, and only once if one is taken back"
    with scenarios {
  play(() => {
    (village, since) = (burning_in_shifts().village, checkpoint())
    village.skip_to(4h + 10m)
    for mail_count in [0, 3] {
      village.report_ready(0)
      wait(10m)
      expect told(since).size == mail_count
      village.check_in(village.ann, CheckIn { chamber: 0, left: :leaning })
      expect told(since) == ["bo", "di", "master"]
    }
  })
}

test "a relief that a change of plan makes overdue is reported at once" with scenarios {
  play(() => {
    (village, since) = (burning_in_shifts().village, checkpoint())
    village.replan((edit changed) => changed.chambers[0].rota = [village.pine])
    village.skip_to(6h)
    expect told(since).is_empty()
    village.replan((edit changed) => changed.chambers[0].rota = [village.pine, village.cedar])
    expect told(since) == ["bo", "di", "master"]
  })
}

test "renaming a crew mails nobody, and its overdue relief is reported by the new name"
    with scenarios {
  play(() => {
    (village, since) = called_for_eleven()
    _ = village.master.send(Server.crews.rename(village.cedar, Edit.of("Cedar", "Plum")))
    wait(45s)
    village.skip_to(4h + 14m)
    wait(45s)
    expect since.outgoing_calls("MAIL").is_empty()
    village.skip_to(4h + 15m)
    expect told(since, "Plum") == ["bo", "di", "master"] and since.outgoing_calls("MAIL").size == 3
  })
}

test "an overdue mail that the relay refuses for good is logged, and isn't sent later"
    with scenarios {
  play(() => {
    (village, since) = called_for_eleven()
    set_peer("smtp", :status(550))
    village.skip_to(4h + 15m)
    wait(5m)
    expect since.log_lines().count(it => it.contains("gave up on a wake-up mail")) == 3

    set_peer("smtp", :ok)
    after_refusals = checkpoint()
    wait(10m)
    expect after_refusals.outgoing_calls("MAIL").is_empty()
  })
}
