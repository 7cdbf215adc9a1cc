// The mail that follows a call, when its turn begins off its time or the call no longer stands.
import calls { Seen }
import server/scenarios { checkpoint, set_peer, wait }
import ./crews
import ./main { play, restart }
import ./people { id_of }
import ./plan
import ./planning
import ./test_helpers/mailbox { called_for_five, first_line, subjects, subjects_so_far }
import ./test_helpers/village {
  Break, Village, burning, burning_in_shifts, choose_notice, planned, saved_plan,
}

test "a turn that begins over 30 minutes off its time gets one more mail" with scenarios {
  set_time_limit(2m)
  play(() => {
    (village, since) = called_for_five()
    (after, is_off) = each(
      (9h + 5m, true),
      (9h + 29m + 50s, true),
      (9h + 30m, false),
      (9h + 40m, false),
      (10h + 20m, false),
      (10h + 30m + 50s, false),
      (10h + 31m, true),
      (14h, true),
    )

    village.skip_to(after - 1m)
    expect subjects(since, "bo").is_empty()
    village.skip_to(after)
    village.fire_chamber(0)
    restart()
    expected: List<Text> = if is_off { ["Cedar is needed now"] } else { [] }
    expect subjects(since, "bo") == expected
    restart()
    expect subjects(since, "bo") == expected
  })
}

test "a late lighting is told to the first crew" with scenarios {
  play(() => {
    (village, since) = (planned(), checkpoint())
    expect subjects(since, "ann") == ["Pine is needed today at 19:00"]
    village.skip_to(2h)
    village.light()
    expect subjects(since, "ann")[1..] == ["Pine is needed now"]
  })
}

test "a turn that began on time isn't late when it reaches its second chamber" with scenarios {
  play(() => {
    (village, since) = called_for_five()
    village.replan((edit changed) => changed.chambers[2].rota = changed.chambers[1].rota)
    expect subjects(since, "bo").is_empty()
    village.skip_to(10h)
    village.fire_chamber(0)
    if each(false, true) { wait(45s) }
    village.skip_to(16h)
    village.fire_chamber(1)
    expect subjects(since, "bo").is_empty()
  })
}

test "a start is measured from the time that a delayed mail really gave" with scenarios {
  play(() => {
    (village, since) = (burning(), checkpoint())
    set_peer("smtp", :down)
    village.skip_to(9h + 30m)
    wait(45s)
    village.give_firebox(11.0)
    set_peer("smtp", :ok)
    wait(3m)
    expect subjects(since, "bo") == ["Cedar is needed today at 06:00"]

    after = each(10h, 11h)
    village.skip_to(after)
    village.fire_chamber(0)
    expect subjects(since, "bo").size == if after == 10h { 2 } else { 1 }
  })
}

fn give_middle_to_pine(village: Village) {
  village.replan((edit changed) => changed.chambers[1].rota = changed.chambers[0].rota)
}

test "a crew whose turn is given away or ended is told once that it can rest" with scenarios {
  play(() => {
    (village, since) = called_for_five()
    village.skip_to(9h + 10m)
    if each(false, true) { village.stop() } else { give_middle_to_pine(village) }
    if each(false, true) { restart() }
    expect subjects(since, "bo") == ["Cedar can rest"]
    expect first_line(since, "bo") == "Cedar has no more turns in this firing."

    restart()
    village.skip_to(10h)
    expect subjects(since, "bo").size == 1
  })
}

test "a crew whose turn is put well back can rest, and is called again" with scenarios {
  play(() => {
    (village, since) = called_for_five()
    village.skip_to(9h + 10m)
    village.give_firebox(14.0)
    expect subjects(since, "bo") == ["Cedar can rest"]
    expect first_line(since, "bo") == "Cedar's next turn should start today at 09:00."

    village.skip_to(12h + 58m)
    expect subjects(since, "bo").size == 1
    village.skip_to(13h)
    expect subjects(since, "bo")[1..] == ["Cedar is needed today at 09:00"]
    village.skip_to(14h)
    village.fire_chamber(0)
    expect subjects(since, "bo").size == 2
  })
}

test "each stoker's own notice decides when they're called, and when they can rest" with scenarios {
  play(() => {
    (village, since) = (burning_in_shifts().village, checkpoint())
    choose_notice(village.bo, :half_hour)
    village.skip_to(3h)
    expect subjects(since, "di") == ["Cedar is needed today at 23:00"]
    village.skip_to(3h + 29m)
    expect subjects(since, "bo").is_empty()
    village.skip_to(3h + 30m)
    expect subjects(since, "bo") == ["Cedar is needed today at 23:00"]

    // Bo's call stands while his turn is within 90 minutes. It's put back to 00:00, then to 00:06.
    later = checkpoint()
    village.skip_to(3h + 31m)
    village.replan((edit changed) => changed.shift = 5.0)
    expect subjects(later, "bo").is_empty() and subjects_so_far(later, "di").is_empty()
    village.skip_to(3h + 32m)
    village.replan((edit changed) => changed.shift = 5.1)
    expect subjects(later, "bo") == ["Cedar can rest"] and subjects(later, "di").is_empty()
  })
}

test "a crew that's moved to a later chamber can rest, or if that's near, just gets a fresh call"
    with scenarios {
  play(() => {
    (village, since) = called_for_five()
    village.skip_to(9h + 50m)
    hours: plan.Hours = each(0.5, 6.0)
    village.replan((edit changed) => {
      changed.chambers[2].rota = changed.chambers[1].rota
      changed.chambers[1].rota = []
      changed.chambers[1].hours = hours
    })

    if hours == 0.5 {
      expect subjects(since, "bo") == ["Cedar is needed today at 05:35"]
    } else {
      expect subjects(since, "bo") == ["Cedar can rest"]
      expect first_line(since, "bo") == "Cedar's next turn should start today at 11:05."
    }
  })
}

test "the first crew can rest if the firing is deleted, whatever is on the board then"
    with scenarios {
  play(() => {
    village = planned()
    (master, draft) = (copy village.master, saved_plan(village.master))
    (has_earlier, has_next) = (each(false, true), each(false, true))
    var id = copy village.firing_id
    if has_earlier {
      village.light()
      village.stop()
      id = master.send(Server.planning.create(draft))
    }

    since = checkpoint()
    expect subjects(since, "ann") == ["Pine is needed today at 19:00"]
    master.send(Server.planning.discard(id, Seen.of(draft)))
    if has_next {
      tomorrow = draft.day.plus_days(1) else panic("there is one")
      _ = master.send(Server.planning.create(plan.Plan { ..draft, day: tomorrow }))
    }

    expect subjects(since, "ann")[1..] == ["Pine can rest"] and subjects(since, "bo").is_empty()
    expect first_line(since, "ann")
      == if has_next {
        "Pine's next turn should start tomorrow at 19:00."
      } else {
        "Pine has no more turns in this firing."
      }
  })
}

test "someone who is moved to a resting crew is told that it can rest" with scenarios {
  play(() => {
    (village, since) = called_for_five()
    oak = village.master.send(Server.crews.add("Oak"))
    village.master.send(Server.crews.assign(id_of(village.master, "bo"), oak))
    expect subjects(since, "bo") == ["Oak can rest"]
  })
}

test "a call still stands if its turn gains an earlier chamber that isn't yet near" with scenarios {
  play(() => {
    (village, since) = (burning(), checkpoint())
    village.replan((edit changed) => {
      changed.chambers[1] = plan.Chamber { ..changed.chambers[1], hours: 0.5, rota: [village.pine] }
      changed.chambers[2].rota = [village.cedar]
    })

    village.skip_to(9h + 30m)
    expect subjects(since, "bo") == ["Cedar is needed today at 05:30"]
    village.replan((edit changed) => {
      changed.chambers[0].hours = 11.0
      changed.chambers[1].rota = [village.cedar]
    })

    expect subjects(since, "bo").size == 1
    village.stop()
    expect subjects(since, "bo")[1..] == ["Cedar can rest"]
  })
}

type Ending = chamber_finished | firing_ended | given_away

test "a turn that began on time, and lasts over 15 minutes, ends without a mail" with scenarios {
  play(() => {
    (village, since) = called_for_five()
    village.skip_to(10h)
    village.fire_chamber(0)
    (ending, is_at_once) = each(
      (Ending.chamber_finished, true),
      (Ending.chamber_finished, false),
      (Ending.firing_ended, true),
      (Ending.firing_ended, false),
      (Ending.given_away, false),
    )
    if not is_at_once { wait(45s) }
    village.skip_to(10h + 16m)
    match ending {
      :chamber_finished => village.fire_chamber(1)
      :firing_ended => village.stop()
      :given_away => give_middle_to_pine(village)
    }

    expect subjects(since, "bo").is_empty()
  })
}

test "whoever gets no mail isn't told that their call has changed" with scenarios {
  set_time_limit(2m)
  play(() => {
    (village, since) = called_for_five()
    village.set_break(each(Break.all), is_on: true)
    if each(false, true) { village.stop() } else { village.fire_chamber(0) }
    expect subjects(since, "bo").is_empty()
  })
}

test "a call that never went out isn't taken back" with scenarios {
  play(() => {
    (village, since) = (burning(), checkpoint())
    set_peer("smtp", :down)
    village.skip_to(9h)
    wait(45s)
    give_middle_to_pine(village)
    wait(45s)
    set_peer("smtp", :ok)
    wait(5m)
    expect subjects(since, "bo").is_empty() and subjects(since, "ann").size == 1
  })
}

test "a call that's on its way as the firing ends is taken back" with scenarios {
  play(() => {
    village = burning()
    wait(45s)
    since = checkpoint()
    set_peer("smtp", :slow(45s))
    village.skip_to(9h)
    wait(20s)
    village.stop()
    wait(5m)
    expect subjects(since, "bo") == ["Cedar is needed today at 05:00", "Cedar can rest"]
  })
}

test "word of a changed call waits for the relay, and gives way to a fresh call" with scenarios {
  play(() => {
    (village, since) = called_for_five()
    set_peer("smtp", :down)
    village.give_firebox(14.0)
    wait(45s)
    restart()
    is_near_again = each(false, true)
    if is_near_again { village.skip_to(13h) }
    wait(45s)
    set_peer("smtp", :ok)
    wait(5m)
    expect subjects(since, "bo")
      == [if is_near_again { "Cedar is needed today at 09:00" } else { "Cedar can rest" }]
  })
}
