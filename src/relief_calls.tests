// The calls to a relief, whose turn begins with a handover and may drift between chambers.
import server/scenarios { Checkpoint, checkpoint, set_peer, wait }
import ./crews
import ./main { play, restart }
import ./people { id_of }
import ./plan
import ./test_helpers/mailbox { first_line, subjects }
import ./test_helpers/village { Shifts, burning_in_shifts }

// The subjects of their calls and what follows those, without any word of an overdue relief.
fn calls_to(since: Checkpoint, name: Str) -> List<Text> {
  subjects(since, name).filter(it => not it.ends_with("hasn't taken over"))
}

test "each turn in a chamber has its own call, and whoever presses isn't told that they're needed"
    with scenarios {
  play(() => {
    (village, since) = (burning_in_shifts().village, checkpoint())
    village.skip_to(3h)
    for name in ["bo", "di"] {
      expect calls_to(since, name) == ["Cedar is needed today at 23:00"]
      expect first_line(since, name) == "Your crew should relieve Pine in Firebox today at 23:00."
    }

    village.skip_to(4h + 40m)
    village.hand_over(village.bo, village.cedar)
    restart()
    expect calls_to(since, "di")[1..] == ["Cedar is needed now"] and calls_to(since, "bo").size == 1
    expect first_line(since, "di") == "Your crew relieved Pine in Firebox today at 23:40."

    later = checkpoint()
    village.skip_to(7h + 38m)
    expect calls_to(later, "ann").is_empty()
    village.skip_to(7h + 40m)
    expect calls_to(later, "ann") == ["Pine is needed today at 03:40"]
    village.skip_to(8h + 40m)
    village.hand_over(village.master, village.pine)
    expect calls_to(later, "ann").size == 1 and calls_to(later, "bo").is_empty()
  })
}

test "whoever presses gets no mail, though none had reached them" with scenarios {
  play(() => {
    village = burning_in_shifts().village
    (by_master, since) = (each(false, true), checkpoint())
    village.master.send(Server.crews.assign(id_of(village.master, "master"), village.cedar))
    if each(false, true) {
      set_peer("smtp", :down)
      village.skip_to(3h)
      wait(45s)
    }

    village.hand_over(if by_master { village.master } else { village.bo }, village.cedar)
    set_peer("smtp", :ok)
    wait(3m)
    expect subjects(since, if by_master { "master" } else { "bo" }).is_empty()
    expect subjects(since, if by_master { "bo" } else { "master" }) == ["Cedar is needed now"]
  })
}

// Cedar took over at 23:00, and Ann has been mailed at 02:00 for 03:00. The checkpoint is from
// after.
fn called_for_three(shifts: Shifts) -> Checkpoint {
  village = shifts.village
  village.skip_to(4h)
  village.hand_over(village.bo, village.cedar)
  wait(45s)
  since = checkpoint()
  village.skip_to(7h + 1s)
  expect subjects(since, "ann") == ["Pine is needed today at 03:00"]
  checkpoint()
}

test "a call for a relief that's no longer expected is taken back" with scenarios {
  play(() => {
    shifts = burning_in_shifts()
    (village, since) = (copy shifts.village, called_for_three(shifts))
    village.skip_to(7h + 30m + each(0s, 40s))
    village.fire_chamber(0)
    expect village.turn_ends() == ["Cedar until 03:00", "Oak until 07:00", "Pine until 10:00"]
    expect subjects(since, "cy") == ["Oak is needed today at 03:00"]
    expect subjects(since, "ann") == ["Pine can rest"] and subjects(since, "di").is_empty()
    expect first_line(since, "ann") == "Pine's next turn should start today at 07:00."
  })
}

test "a crew's next turn, however soon, doesn't stand in for a relief that's no longer expected"
    with scenarios {
  play(() => {
    shifts = burning_in_shifts()
    (village, since) = (copy shifts.village, called_for_three(shifts))
    crew_id = each(copy village.cedar, copy shifts.oak)
    village.replan((edit changed) => {
      changed.chambers[1] = plan.Chamber { ..changed.chambers[1], hours: 2.0, rota: [crew_id] }
    })

    village.skip_to(7h + 30m + 5s)
    village.fire_chamber(0)
    expect subjects(since, "ann") == ["Pine can rest"]
    expect first_line(since, "ann") == "Pine's next turn should start today at 04:00."
  })
}

test "a relief that drifts into the next chamber is still the same turn" with scenarios {
  play(() => {
    shifts = burning_in_shifts()
    village = copy shifts.village
    village.replan((edit changed) => {
      for edit chamber in changed.chambers { chamber.rota = [village.pine, village.cedar] }
    })

    since = called_for_three(shifts)
    village.skip_to(7h + 30m)
    village.fire_chamber(0)
    next = village.board().turns[1]
    expect village.turn_ends()[0] == "Cedar until 03:00" and next.turn.first_chamber == 1
    restart()
    expect subjects(since, "ann").is_empty()
    village.skip_to(8h)
    village.hand_over(village.master, village.pine)
    expect subjects(since, "ann").is_empty()
  })
}

test "a turn that drifts back into a late chamber is still the same turn" with scenarios {
  play(() => {
    village = burning_in_shifts().village
    village.replan((edit changed) => {
      changed.shift = 10.5
      changed.chambers[1].rota = [village.cedar]
    })

    since = checkpoint()
    village.skip_to(9h)
    expect subjects(since, "bo") == ["Cedar is needed today at 05:00"]
    village.skip_to(10h + 20m)
    expect village.board().turns[1].turn.first_chamber == 0 and subjects(since, "bo").size == 1
    village.skip_to(10h + 30m)
    village.hand_over(village.master, village.cedar)
    expect subjects(since, "bo").size == 1
  })
}

test "a call stands when a late chamber fits in one more relief before it" with scenarios {
  play(() => {
    Shifts { village, oak, .. } = burning_in_shifts()
    village.replan((edit changed) => {
      changed.shift = 10.5
      changed.chambers[1].rota = [oak]
    })

    since = checkpoint()
    village.skip_to(9h)
    expect subjects(since, "cy") == ["Oak is needed today at 05:00"]
    village.skip_to(10h + 20m)
    expect village.turn_ends()[..2] == ["Pine until 05:30", "Cedar until 05:35"]
    expect subjects(since, "cy").size == 1
      and subjects(since, "bo") == ["Cedar is needed today at 05:30"]
    village.fire_chamber(0)
    expect subjects(since, "cy").size == 1 and subjects(since, "bo")[1..] == ["Cedar can rest"]
  })
}

test "a relief that the master skips can rest, though its next turn is in the same chamber"
    with scenarios {
  play(() => {
    (Shifts { village, oak, .. }, since) = (burning_in_shifts(), checkpoint())
    village.replan((edit changed) => {
      changed.shift = 1.0
      changed.chambers[0].rota = [village.pine, village.cedar, oak]
    })

    expect subjects(since, "bo") == ["Cedar is needed today at 20:00"]
    village.skip_to(10m)
    village.hand_over(village.master, oak)
    expect subjects(since, "bo")[1..] == ["Cedar can rest"]
    expect first_line(since, "bo") == "Cedar's next turn should start today at 21:10."
  })
}

test "a crew that a change of rota brings on is needed now" with scenarios {
  play(() => {
    (village, since) = (burning_in_shifts().village, checkpoint())
    village.skip_to(2h)
    village.replan((edit changed) => changed.chambers[0].rota = [village.cedar])
    for name in ["bo", "di"] { expect subjects(since, name) == ["Cedar is needed now"] }
    expect village.turn_ends()[..2] == ["Cedar until 05:00", "Oak until 09:00"]
  })
}
