import calls { Edit, Seen }
import test_tabs
import server/scenarios { Checkpoint, checkpoint, set_peer, wait }
import ./crews
import ./kiln_log { CheckIn }
import ./main { play, restart }
import ./people { id_of }
import ./plan
import ./planning
import ./test_helpers/mailbox { called_for_eleven, called_for_five, first_line, lines_of, subjects }
import ./test_helpers/village {
  Break, Shifts, Village, burning, burning_in_shifts, planned, saved_plan,
}

fn give_firebox(village: Village, hours: plan.Hours) {
  village.replan((edit changed) => changed.chambers[0].hours = hours)
}

test "a resting stoker is called once, an hour before their turn" with scenarios {
  play(() => {
    (village, since) = (burning(), checkpoint())
    village.check_in(village.ann, CheckIn { chamber: 0, bundles: 130 })
    village.skip_to(8h + 55m)
    expect subjects(since, "bo").is_empty()

    village.skip_to(9h)
    expect subjects(since, "bo") == ["Cedar is needed today at 05:00"]
    expect lines_of(since, "bo")[..2]
      == ["Middle should start today at 05:00.", "The wood is expected to be 55 bundles short."]

    restart()
    village.skip_to(10h)
    village.fire_chamber(0)
    expect subjects(since, "bo").size == 1
  })
}

test "a crew is called for each of its turns, and at once if it's taken by surprise"
    with scenarios {
  play(() => {
    (village, since) = (planned(), checkpoint())
    expect subjects(since, "ann") == ["Pine is needed today at 19:00"]
    village.light()
    village.fire_chamber(0)
    expect subjects(since, "bo") == ["Cedar is needed now"]
    village.fire_chamber(1)
    expect subjects(since, "ann")[1..] == ["Pine can rest", "Pine is needed now"]
  })
}

test "a stoker is called again if their turn slips by more than an hour" with scenarios {
  play(() => {
    (village, since) = (burning(), checkpoint())
    village.skip_to(9h + 30m)
    expect subjects(since, "bo").size == 1

    give_firebox(village, 11.0)
    expect subjects(since, "bo").size == 1
    village.skip_to(10h + 30m)
    expect subjects(since, "bo").size == 1

    give_firebox(village, 14.0)
    expect subjects(since, "bo")[1..] == ["Cedar can rest"]
    village.skip_to(13h)
    expect subjects(since, "bo")[2..] == ["Cedar is needed today at 09:00"]
  })
}

test "a turn that's split in two gets a second call, however short the rest between"
    with scenarios {
  play(() => {
    village = planned()
    village.replan((edit changed) => changed.chambers[1].rota = changed.chambers[0].rota)
    since = checkpoint()
    village.skip_to(0s)
    village.light()
    expect subjects(since, "ann").size == 1

    village.replan((edit changed) => {
      changed.chambers[1] = plan.Chamber {
        ..changed.chambers[1],
        hours: 1.5,
        rota: [village.cedar],
      }
    })

    village.skip_to(10h)
    expect subjects(since, "ann").size == 1
    village.fire_chamber(0)
    expect subjects(since, "ann").size == 1
    village.skip_to(10h + 40m)
    expect subjects(since, "ann")[1..] == ["Pine is needed today at 06:30"]
  })
}

test "a crew that's relieved of the burning chamber is called again for the next" with scenarios {
  play(() => {
    village = planned()
    village.replan((edit changed) => {
      changed.chambers[1].rota = changed.chambers[0].rota
      changed.chambers[1].hours = 1.5
    })

    since = checkpoint()
    village.skip_to(0s)
    village.light()
    expect subjects(since, "ann").size == 1

    village.skip_to(10h)
    village.fire_chamber(0)
    village.replan((edit changed) => changed.chambers[1].rota = [village.cedar])
    expect subjects(since, "ann").size == 1
    village.skip_to(10h + 40m)
    expect subjects(since, "ann")[1..] == ["Pine is needed today at 06:30"]
  })
}

test "a turn that's made longer is still one turn, with one call" with scenarios {
  play(() => {
    (village, since) = (burning(), checkpoint())
    village.fire_chamber(0)
    expect subjects(since, "bo").size == 1
    village.replan((edit changed) => changed.chambers[2].rota = changed.chambers[1].rota)
    expect subjects(since, "bo").size == 1
    village.fire_chamber(1)
    expect subjects(since, "bo").size == 1
  })
}

test "a stoker chooses how much notice they get" with scenarios, test_tabs {
  play(() => {
    (village, since) = (burning(), checkpoint())
    tab = village.bo.open_tab("/account")
    tab.type("Email me", "Don't email me")
    tab.click("Save how to wake me")
    village.skip_to(9h + 50m)
    expect subjects(since, "bo").is_empty()

    give_firebox(village, 11.5)
    tab.type("Email me", "2 hours before")
    tab.click("Save how to wake me")
    expect subjects(since, "bo") == ["Cedar is needed today at 06:30"]
  })
}

test "someone who has left or been shut out isn't told about the kiln" with scenarios {
  play(() => {
    (village, since) = (burning(), checkpoint())
    id = id_of(village.master, "bo")
    _ = village.master.send(
      each(Server.people.set_disabled(id, true), Server.people.set_role(id, :newcomer))
    )
    village.fire_chamber(0)
    expect subjects(since, "bo").is_empty()
  })
}

test "someone who was disabled by mistake is called once that's put right" with scenarios {
  play(() => {
    (village, since) = (burning(), checkpoint())
    id = id_of(village.master, "bo")
    _ = village.master.send(Server.people.set_disabled(id, true))
    village.skip_to(9h + 5m)
    expect subjects(since, "bo").is_empty()
    _ = village.master.send(Server.people.set_disabled(id, false))
    expect subjects(since, "bo") == ["Cedar is needed today at 05:00"]
  })
}

test "however someone stops being wanted, they get one mail when they're wanted again"
    with scenarios {
  play(() => {
    village = burning()
    (kind, was_queued) = (each(Break.all), each(false, true))
    if was_queued {
      set_peer("smtp", :down)
      village.skip_to(9h + 5m)
      wait(45s)
    }

    village.set_break(kind, is_on: true)
    since = checkpoint()
    set_peer("smtp", :ok)
    village.skip_to(9h + 10m)
    wait(3m)
    expect subjects(since, "bo").is_empty()

    village.set_break(kind, is_on: false)
    expect subjects(since, "bo") == ["Cedar is needed today at 05:00"]
  })
}

test "a call that's held up by the mail says how things stand when it's sent" with scenarios {
  play(() => {
    village = burning()
    wait(45s)
    set_peer("smtp", :down)
    village.skip_to(9h + 30m)
    wait(45s)
    village.fire_chamber(0)
    wait(45s)
    since = checkpoint()
    set_peer("smtp", :ok)
    wait(3m)
    expect subjects(since, "bo") == ["Cedar is needed now"]
  })
}

test "a turn that slips and comes back while the mail is down still gets one mail" with scenarios {
  play(() => {
    village = burning()
    wait(45s)
    set_peer("smtp", :down)
    village.skip_to(9h + 5m)
    wait(25m)  // The mail is now only tried every few minutes.
    give_firebox(village, 12.0)
    wait(35s)
    village.fire_chamber(0)
    wait(35s)
    since = checkpoint()
    set_peer("smtp", :ok)
    wait(15m)
    expect subjects(since, "bo") == ["Cedar is needed now"]
  })
}

// ## When a call changes

test "a turn that begins over 30 minutes off its time gets one more mail" with scenarios {
  set_time_limit(2m)
  play(() => {
    (village, since) = called_for_five()
    (after, is_off) = each(
      (9h + 5m, true),
      (9h + 29m + 50s, true),
      (9h + 30m, false),
      (9h + 40m, false),
      (10h + 20m, false),
      (10h + 30m + 50s, false),
      (10h + 31m, true),
      (14h, true),
    )

    village.skip_to(after - 1m)
    expect subjects(since, "bo").is_empty()
    village.skip_to(after)
    village.fire_chamber(0)
    restart()
    expected: List<Text> = if is_off { ["Cedar is needed now"] } else { [] }
    expect subjects(since, "bo") == expected
    restart()
    expect subjects(since, "bo") == expected
  })
}

test "a late lighting is told to the first crew" with scenarios {
  play(() => {
    (village, since) = (planned(), checkpoint())
    expect subjects(since, "ann") == ["Pine is needed today at 19:00"]
    village.skip_to(2h)
    village.light()
    expect subjects(since, "ann")[1..] == ["Pine is needed now"]
  })
}

test "a turn that began on time isn't late when it reaches its second chamber" with scenarios {
  play(() => {
    (village, since) = called_for_five()
    village.replan((edit changed) => changed.chambers[2].rota = changed.chambers[1].rota)
    expect subjects(since, "bo").is_empty()
    village.skip_to(10h)
    village.fire_chamber(0)
    if each(false, true) { wait(45s) }
    village.skip_to(16h)
    village.fire_chamber(1)
    expect subjects(since, "bo").is_empty()
  })
}

test "a start is measured from the time that a delayed mail really gave" with scenarios {
  play(() => {
    (village, since) = (burning(), checkpoint())
    set_peer("smtp", :down)
    village.skip_to(9h + 30m)
    wait(45s)
    give_firebox(village, 11.0)
    set_peer("smtp", :ok)
    wait(3m)
    expect subjects(since, "bo") == ["Cedar is needed today at 06:00"]

    after = each(10h, 11h)
    village.skip_to(after)
    village.fire_chamber(0)
    expect subjects(since, "bo").size == if after == 10h { 2 } else { 1 }
  })
}

test "a mail that the relay refuses isn't tried again and again" with scenarios {
  play(() => {
    village = burning()
    wait(45s)
    set_peer("smtp", :status(550))
    since = checkpoint()
    village.skip_to(9h)
    wait(5m)
    expect since.log_lines().count(it => it.contains("gave up on a wake-up mail")) == 1

    set_peer("smtp", :ok)
    after_refusal = checkpoint()
    village.fire_chamber(0)
    expect subjects(after_refusal, "bo") == ["Cedar is needed now"]
  })
}

fn give_middle_to_pine(village: Village) {
  village.replan((edit changed) => changed.chambers[1].rota = changed.chambers[0].rota)
}

test "a crew whose turn is given away or ended is told once that it can rest" with scenarios {
  play(() => {
    (village, since) = called_for_five()
    village.skip_to(9h + 10m)
    if each(false, true) { village.stop() } else { give_middle_to_pine(village) }
    if each(false, true) { restart() }
    expect subjects(since, "bo") == ["Cedar can rest"]
    expect first_line(since, "bo") == "Cedar has no more turns in this firing."

    restart()
    village.skip_to(10h)
    expect subjects(since, "bo").size == 1
  })
}

test "a crew whose turn is put well back can rest, and is called again" with scenarios {
  play(() => {
    (village, since) = called_for_five()
    village.skip_to(9h + 10m)
    give_firebox(village, 14.0)
    expect subjects(since, "bo") == ["Cedar can rest"]
    expect first_line(since, "bo") == "Cedar's next turn should start today at 09:00."

    village.skip_to(12h + 58m)
    expect subjects(since, "bo").size == 1
    village.skip_to(13h)
    expect subjects(since, "bo")[1..] == ["Cedar is needed today at 09:00"]
    village.skip_to(14h)
    village.fire_chamber(0)
    expect subjects(since, "bo").size == 2
  })
}

test "a crew that's moved to a later chamber can rest, or if that's near, just gets a fresh call"
    with scenarios {
  play(() => {
    (village, since) = called_for_five()
    village.skip_to(9h + 50m)
    hours: plan.Hours = each(0.5, 6.0)
    village.replan((edit changed) => {
      changed.chambers[2].rota = changed.chambers[1].rota
      changed.chambers[1].rota = []
      changed.chambers[1].hours = hours
    })

    if hours == 0.5 {
      expect subjects(since, "bo") == ["Cedar is needed today at 05:35"]
    } else {
      expect subjects(since, "bo") == ["Cedar can rest"]
      expect first_line(since, "bo") == "Cedar's next turn should start today at 11:05."
    }
  })
}

test "the first crew can rest if the firing is deleted, whatever is on the board then"
    with scenarios {
  play(() => {
    village = planned()
    (master, draft) = (copy village.master, saved_plan(village.master))
    (has_earlier, has_next) = (each(false, true), each(false, true))
    var id = copy village.firing_id
    if has_earlier {
      village.light()
      village.stop()
      id = master.send(Server.planning.create(draft))
    }

    since = checkpoint()
    expect subjects(since, "ann") == ["Pine is needed today at 19:00"]
    master.send(Server.planning.discard(id, Seen.of(draft)))
    if has_next {
      tomorrow = draft.day.plus_days(1) else panic("there is one")
      _ = master.send(Server.planning.create(plan.Plan { ..draft, day: tomorrow }))
    }

    expect subjects(since, "ann")[1..] == ["Pine can rest"] and subjects(since, "bo").is_empty()
    expect first_line(since, "ann")
      == if has_next {
        "Pine's next turn should start tomorrow at 19:00."
      } else {
        "Pine has no more turns in this firing."
      }
  })
}

test "someone who is moved to a resting crew is told that it can rest" with scenarios {
  play(() => {
    (village, since) = called_for_five()
    oak = village.master.send(Server.crews.add("Oak"))
    village.master.send(Server.crews.assign(id_of(village.master, "bo"), oak))
    expect subjects(since, "bo") == ["Oak can rest"]
  })
}

test "a call still stands if its turn gains an earlier chamber that isn't yet near" with scenarios {
  play(() => {
    (village, since) = (burning(), checkpoint())
    village.replan((edit changed) => {
      changed.chambers[1] = plan.Chamber { ..changed.chambers[1], hours: 0.5, rota: [village.pine] }
      changed.chambers[2].rota = [village.cedar]
    })

    village.skip_to(9h + 30m)
    expect subjects(since, "bo") == ["Cedar is needed today at 05:30"]
    village.replan((edit changed) => {
      changed.chambers[0].hours = 11.0
      changed.chambers[1].rota = [village.cedar]
    })

    expect subjects(since, "bo").size == 1
    village.stop()
    expect subjects(since, "bo")[1..] == ["Cedar can rest"]
  })
}

test "a turn that began on time, and lasts over 15 minutes, ends without a mail" with scenarios {
  play(() => {
    (village, since) = called_for_five()
    village.skip_to(10h)
    village.fire_chamber(0)
    (ending, is_at_once) = each((0, true), (0, false), (1, true), (1, false), (2, false))
    if not is_at_once { wait(45s) }
    village.skip_to(10h + 16m)
    match ending {
      0 => village.fire_chamber(1)
      1 => village.stop()
      else => give_middle_to_pine(village)
    }

    expect subjects(since, "bo").is_empty()
  })
}

test "whoever gets no mail isn't told that their call has changed" with scenarios {
  set_time_limit(2m)
  play(() => {
    (village, since) = called_for_five()
    village.set_break(each(Break.all), is_on: true)
    if each(false, true) { village.stop() } else { village.fire_chamber(0) }
    expect subjects(since, "bo").is_empty()
  })
}

test "a call that never went out isn't taken back" with scenarios {
  play(() => {
    (village, since) = (burning(), checkpoint())
    set_peer("smtp", :down)
    village.skip_to(9h)
    wait(45s)
    give_middle_to_pine(village)
    wait(45s)
    set_peer("smtp", :ok)
    wait(5m)
    expect subjects(since, "bo").is_empty() and subjects(since, "ann").size == 1
  })
}

test "a call that's on its way as the firing ends is taken back" with scenarios {
  play(() => {
    village = burning()
    wait(45s)
    since = checkpoint()
    set_peer("smtp", :slow(45s))
    village.skip_to(9h)
    wait(20s)
    village.stop()
    wait(5m)
    expect subjects(since, "bo") == ["Cedar is needed today at 05:00", "Cedar can rest"]
  })
}

test "word of a changed call waits for the relay, and gives way to a fresh call" with scenarios {
  play(() => {
    (village, since) = called_for_five()
    set_peer("smtp", :down)
    give_firebox(village, 14.0)
    wait(45s)
    restart()
    is_near_again = each(false, true)
    if is_near_again { village.skip_to(13h) }
    wait(45s)
    set_peer("smtp", :ok)
    wait(5m)
    expect subjects(since, "bo")
      == [if is_near_again { "Cedar is needed today at 09:00" } else { "Cedar can rest" }]
  })
}

// ## Reliefs

// The subjects of their calls and what follows those, without any word of an overdue relief.
fn calls_to(since: Checkpoint, name: Str) -> List<Text> {
  subjects(since, name).filter(it => not it.ends_with("hasn't taken over"))
}

test "each turn in a chamber has its own call, and whoever presses isn't told that they're needed"
    with scenarios {
  play(() => {
    (village, since) = (burning_in_shifts().village, checkpoint())
    village.skip_to(3h)
    for name in ["bo", "di"] {
      expect calls_to(since, name) == ["Cedar is needed today at 23:00"]
      expect first_line(since, name) == "Your crew should relieve Pine in Firebox today at 23:00."
    }

    village.skip_to(4h + 40m)
    village.hand_over(village.bo, village.cedar)
    restart()
    expect calls_to(since, "di")[1..] == ["Cedar is needed now"] and calls_to(since, "bo").size == 1
    expect first_line(since, "di") == "Your crew relieved Pine in Firebox today at 23:40."

    later = checkpoint()
    village.skip_to(7h + 38m)
    expect calls_to(later, "ann").is_empty()
    village.skip_to(7h + 40m)
    expect calls_to(later, "ann") == ["Pine is needed today at 03:40"]
    village.skip_to(8h + 40m)
    village.hand_over(village.master, village.pine)
    expect calls_to(later, "ann").size == 1 and calls_to(later, "bo").is_empty()
  })
}

test "whoever presses gets no mail, though none had reached them" with scenarios {
  play(() => {
    village = burning_in_shifts().village
    (by_master, since) = (each(false, true), checkpoint())
    village.master.send(Server.crews.assign(id_of(village.master, "master"), village.cedar))
    if each(false, true) {
      set_peer("smtp", :down)
      village.skip_to(3h)
      wait(45s)
    }

    village.hand_over(if by_master { village.master } else { village.bo }, village.cedar)
    set_peer("smtp", :ok)
    wait(3m)
    expect subjects(since, if by_master { "master" } else { "bo" }).is_empty()
    expect subjects(since, if by_master { "bo" } else { "master" }) == ["Cedar is needed now"]
  })
}

// Cedar took over at 23:00, and Ann has been mailed at 02:00 for 03:00. The checkpoint is from
// after.
fn called_for_three(shifts: Shifts) -> Checkpoint {
  village = shifts.village
  village.skip_to(4h)
  village.hand_over(village.bo, village.cedar)
  wait(45s)
  since = checkpoint()
  village.skip_to(7h + 1s)
  expect subjects(since, "ann") == ["Pine is needed today at 03:00"]
  checkpoint()
}

test "a call for a relief that's no longer expected is taken back" with scenarios {
  play(() => {
    shifts = burning_in_shifts()
    (village, since) = (copy shifts.village, called_for_three(shifts))
    village.skip_to(7h + 30m + each(0s, 40s))
    village.fire_chamber(0)
    expect village.turn_ends() == ["Cedar until 03:00", "Oak until 07:00", "Pine until 10:00"]
    expect subjects(since, "cy") == ["Oak is needed today at 03:00"]
    expect subjects(since, "ann") == ["Pine can rest"] and subjects(since, "di").is_empty()
    expect first_line(since, "ann") == "Pine's next turn should start today at 07:00."
  })
}

test "another turn of the crew's doesn't stand in for that relief, however soon it is"
    with scenarios {
  play(() => {
    shifts = burning_in_shifts()
    (village, since) = (copy shifts.village, called_for_three(shifts))
    crew_id = each(copy village.cedar, copy shifts.oak)
    village.replan((edit changed) => {
      changed.chambers[1] = plan.Chamber { ..changed.chambers[1], hours: 2.0, rota: [crew_id] }
    })

    village.skip_to(7h + 30m + 5s)
    village.fire_chamber(0)
    expect subjects(since, "ann") == ["Pine can rest"]
    expect first_line(since, "ann") == "Pine's next turn should start today at 04:00."
  })
}

test "a relief that drifts into the next chamber is still the same turn" with scenarios {
  play(() => {
    shifts = burning_in_shifts()
    village = copy shifts.village
    village.replan((edit changed) => {
      for edit chamber in changed.chambers { chamber.rota = [village.pine, village.cedar] }
    })

    since = called_for_three(shifts)
    village.skip_to(7h + 30m)
    village.fire_chamber(0)
    next = village.board().turns[1]
    expect village.turn_ends()[0] == "Cedar until 03:00" and next.turn.first_chamber == 1
    restart()
    expect subjects(since, "ann").is_empty()
    village.skip_to(8h)
    village.hand_over(village.master, village.pine)
    expect subjects(since, "ann").is_empty()
  })
}

test "a turn that drifts back into a late chamber is still the same turn" with scenarios {
  play(() => {
    village = burning_in_shifts().village
    village.replan((edit changed) => {
      changed.shift = 10.5
      changed.chambers[1].rota = [village.cedar]
    })

    since = checkpoint()
    village.skip_to(9h)
    expect subjects(since, "bo") == ["Cedar is needed today at 05:00"]
    village.skip_to(10h + 20m)
    expect village.board().turns[1].turn.first_chamber == 0 and subjects(since, "bo").size == 1
    village.skip_to(10h + 30m)
    village.hand_over(village.master, village.cedar)
    expect subjects(since, "bo").size == 1
  })
}

test "a call stands when a late chamber fits in one more relief before it" with scenarios {
  play(() => {
    Shifts { village, oak, .. } = burning_in_shifts()
    village.replan((edit changed) => {
      changed.shift = 10.5
      changed.chambers[1].rota = [oak]
    })

    since = checkpoint()
    village.skip_to(9h)
    expect subjects(since, "cy") == ["Oak is needed today at 05:00"]
    village.skip_to(10h + 20m)
    expect village.turn_ends()[..2] == ["Pine until 05:30", "Cedar until 05:35"]
    expect subjects(since, "cy").size == 1
      and subjects(since, "bo") == ["Cedar is needed today at 05:30"]
    village.fire_chamber(0)
    expect subjects(since, "cy").size == 1 and subjects(since, "bo")[1..] == ["Cedar can rest"]
  })
}

test "a relief that the master skips can rest, though its next turn is in the same chamber"
    with scenarios {
  play(() => {
    (Shifts { village, oak, .. }, since) = (burning_in_shifts(), checkpoint())
    village.replan((edit changed) => {
      changed.shift = 1.0
      changed.chambers[0].rota = [village.pine, village.cedar, oak]
    })

    expect subjects(since, "bo") == ["Cedar is needed today at 20:00"]
    village.skip_to(10m)
    village.hand_over(village.master, oak)
    expect subjects(since, "bo")[1..] == ["Cedar can rest"]
    expect first_line(since, "bo") == "Cedar's next turn should start today at 21:10."
  })
}

test "a crew that a change of rota brings on is needed now" with scenarios {
  play(() => {
    (village, since) = (burning_in_shifts().village, checkpoint())
    village.skip_to(2h)
    village.replan((edit changed) => changed.chambers[0].rota = [village.cedar])
    for name in ["bo", "di"] { expect subjects(since, name) == ["Cedar is needed now"] }
    expect village.turn_ends()[..2] == ["Cedar until 05:00", "Oak until 09:00"]
  })
}

// ## A turn that's cut short

test "a crew can rest if a handover to it is taken back within 15 minutes" with scenarios {
  set_time_limit(2m)
  play(() => {
    (village, since) = called_for_eleven()
    (gap, next) = each(
      (1s, "02:10"),
      (6s, "02:10"),
      (1m, "02:11"),
      (15m, "02:25"),
      (15m + 50s, "02:25"),
      (16m, "02:26"),
    )

    village.hand_over(village.master, village.cedar)
    wait(min(gap, 1m))
    village.skip_to(3h + 10m + gap)
    village.hand_over(village.master, village.pine)
    for name in ["bo", "di"] {
      mail = subjects(since, name)
      if gap >= 1m { expect mail[0] == "Cedar is needed now" }
      expect mail.count(it => it == "Cedar can rest") == if gap < 16m { 1 } else { 0 }
      if gap < 16m {
        expect first_line(since, name) == "Cedar's next turn should start tomorrow at {next}."
      }
    }

    later = checkpoint()
    restart()
    village.skip_to(6h + 8m)
    expect subjects(later, "bo").is_empty()
    village.skip_to(6h + 11m + gap)
    expect subjects(later, "bo") == ["Cedar is needed today at {next}"]
  })
}

test "a crew can rest if its turn came and went while the relay was down" with scenarios {
  play(() => {
    (village, since) = called_for_five()
    set_peer("smtp", :down)
    (start, end) = each((9h + 1m, 9h + 3m), (9h + 1m, 9h + 25m), (11h, 13h))
    village.skip_to(start)
    village.fire_chamber(0)
    wait(45s)
    village.skip_to(end)
    village.stop()
    if each(false, true) { restart() }
    wait(1m)
    set_peer("smtp", :ok)
    wait(5m)
    expect subjects(since, "bo") == ["Cedar can rest"]
    expect first_line(since, "bo") == "Cedar has no more turns in this firing."
  })
}

test "a crew can rest if its turn is over before the time that it was given" with scenarios {
  play(() => {
    (village, since) = called_for_five()
    village.skip_to(9h + 35m)
    village.fire_chamber(0)
    expect subjects(since, "bo").is_empty()
    restart()
    end = each(9h + 55m, 9h + 59m + 50s, 10h)
    village.skip_to(end)
    village.stop()
    expected: List<Text> = if end < 10h { ["Cedar can rest"] } else { [] }
    expect subjects(since, "bo") == expected
  })
}

test "a crew can rest if its turn ends while 'needed now' is on its way" with scenarios {
  play(() => {
    (village, since) = called_for_five()
    village.report_ready(0)
    village.skip_to(9h + 25m)
    set_peer("smtp", :slow(45s))
    village.finish_at(0, "04:01")
    wait(30s)
    village.stop()
    wait(5m)
    expect subjects(since, "bo") == ["Cedar is needed now", "Cedar can rest"]
  })
}

test "a call that's held up until its turn is cut short goes as 'can rest'" with scenarios {
  play(() => {
    (village, since) = called_for_eleven()
    set_peer("smtp", :down)
    village.hand_over(village.master, village.cedar)
    wait(1s * each(30..34))
    village.replan((edit changed) => changed.shift = 1.5)
    village.hand_over(village.master, village.pine)
    set_peer("smtp", :ok)
    wait(3m)
    expect subjects(since, "bo") == ["Cedar can rest"]
  })
}

test "whoever pressed for a turn isn't told when it's cut short" with scenarios {
  play(() => {
    (village, since) = called_for_eleven()
    village.hand_over(village.bo, village.cedar)
    wait(each(1s, 1m))
    village.hand_over(village.master, village.pine)
    expect subjects(since, "di").last() == "Cedar can rest" and subjects(since, "bo").is_empty()
  })
}

test "a turn that's cut short brings just a fresh call, if the next is near" with scenarios {
  play(() => {
    (village, since) = called_for_eleven()
    village.hand_over(village.master, village.cedar)
    village.replan((edit changed) => changed.shift = 1.0)
    village.hand_over(village.master, village.pine)
    expect subjects(since, "bo") == ["Cedar is needed today at 23:10"]
  })
}

test "someone who is moved during a turn is only told if their time is still to come"
    with scenarios {
  play(() => {
    (village, since) = called_for_five()
    start = each(9h + 35m, 10h)
    village.skip_to(start)
    village.fire_chamber(0)
    wait(45s)
    oak = village.master.send(Server.crews.add("Oak"))
    village.master.send(Server.crews.assign(id_of(village.master, "bo"), oak))
    expected: List<Text> = if start < 10h { ["Oak can rest"] } else { [] }
    expect subjects(since, "bo") == expected
  })
}
