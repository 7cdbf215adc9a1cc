// The first mail that calls someone for a turn: who gets it, and when. What may follow it is in
// changed_calls.tests and short_turns.tests, and a relief's call is in relief_calls.tests.
import test_tabs
import server/scenarios { anonymous, checkpoint, set_peer, wait }
import ./account { mailed_code }
import ./crews
import ./kiln_log { CheckIn }
import ./main { play, restart }
import ./people { id_of }
import ./plan
import ./reset
import ./test_helpers/mailbox { lines_of, subjects }
import ./test_helpers/village { Break, burning, burning_in_shifts, planned }

test "a resting stoker is called once, an hour before their turn" with scenarios {
  play(() => {
    (village, since) = (burning(), checkpoint())
    village.check_in(village.ann, CheckIn { chamber: 0, bundles: 130 })
    village.skip_to(8h + 55m)
    expect subjects(since, "bo").is_empty()

    village.skip_to(9h)
    expect subjects(since, "bo") == ["Cedar is needed today at 05:00"]
    expect lines_of(since, "bo")[..2]
      == ["Middle should start today at 05:00.", "The wood is expected to be 55 bundles short."]

    restart()
    village.skip_to(10h)
    village.fire_chamber(0)
    expect subjects(since, "bo").size == 1
  })
}

test "a crew is called for each of its turns, and at once if it's taken by surprise"
    with scenarios {
  play(() => {
    (village, since) = (planned(), checkpoint())
    expect subjects(since, "ann") == ["Pine is needed today at 19:00"]
    village.light()
    village.fire_chamber(0)
    expect subjects(since, "bo") == ["Cedar is needed now"]
    village.fire_chamber(1)
    expect subjects(since, "ann")[1..] == ["Pine can rest", "Pine is needed now"]
  })
}

test "a stoker is called again if their turn slips by more than an hour" with scenarios {
  play(() => {
    (village, since) = (burning(), checkpoint())
    village.skip_to(9h + 30m)
    expect subjects(since, "bo").size == 1

    village.give_firebox(11.0)
    expect subjects(since, "bo").size == 1
    village.skip_to(10h + 30m)
    expect subjects(since, "bo").size == 1

    village.give_firebox(14.0)
    expect subjects(since, "bo")[1..] == ["Cedar can rest"]
    village.skip_to(13h)
    expect subjects(since, "bo")[2..] == ["Cedar is needed today at 09:00"]
  })
}

test "a turn that's split in two gets a second call, however short the rest between"
    with scenarios {
  play(() => {
    village = planned()
    village.replan((edit changed) => changed.chambers[1].rota = changed.chambers[0].rota)
    since = checkpoint()
    village.skip_to(0s)
    village.light()
    expect subjects(since, "ann").size == 1

    village.replan((edit changed) => {
      changed.chambers[1] = plan.Chamber {
        ..changed.chambers[1],
        hours: 1.5,
        rota: [village.cedar],
      }
    })

    village.skip_to(10h)
    expect subjects(since, "ann").size == 1
    village.fire_chamber(0)
    expect subjects(since, "ann").size == 1
    village.skip_to(10h + 40m)
    expect subjects(since, "ann")[1..] == ["Pine is needed today at 06:30"]
  })
}

test "a crew that's relieved of the burning chamber is called again for the next" with scenarios {
  play(() => {
    village = planned()
    village.replan((edit changed) => {
      changed.chambers[1].rota = changed.chambers[0].rota
      changed.chambers[1].hours = 1.5
    })

    since = checkpoint()
    village.skip_to(0s)
    village.light()
    expect subjects(since, "ann").size == 1

    village.skip_to(10h)
    village.fire_chamber(0)
    village.replan((edit changed) => changed.chambers[1].rota = [village.cedar])
    expect subjects(since, "ann").size == 1
    village.skip_to(10h + 40m)
    expect subjects(since, "ann")[1..] == ["Pine is needed today at 06:30"]
  })
}

test "a turn that's made longer is still one turn, with one call" with scenarios {
  play(() => {
    (village, since) = (burning(), checkpoint())
    village.fire_chamber(0)
    expect subjects(since, "bo").size == 1
    village.replan((edit changed) => changed.chambers[2].rota = changed.chambers[1].rota)
    expect subjects(since, "bo").size == 1
    village.fire_chamber(1)
    expect subjects(since, "bo").size == 1
  })
}

test "a stoker chooses how much notice they get" with scenarios, test_tabs {
  play(() => {
    (village, since) = (burning(), checkpoint())
    tab = village.bo.open_tab("/account")
    tab.type("Email me", "Don't email me")
    tab.click("Save how to wake me")
    village.skip_to(9h + 50m)
    expect subjects(since, "bo").is_empty()

    village.give_firebox(11.5)
    tab.type("Email me", "2 hours before")
    tab.click("Save how to wake me")
    expect subjects(since, "bo") == ["Cedar is needed today at 06:30"]
  })
}

test "someone who is invited is called before they accept, unless that's withdrawn" with scenarios {
  play(() => {
    (village, before_inviting) = (burning_in_shifts().village, checkpoint())
    master = village.master
    for name in ["eve", "fay"] {
      master.send(Server.people.invite(name, "{name}@example.com", :stoker))
      master.send(Server.crews.assign(id_of(master, name), village.cedar))
    }

    code = mailed_code("fay", before_inviting)
    master.send(Server.people.withdraw(id_of(master, "fay")))
    expect anonymous().send(Server.reset.set_password(code, "a-password")) fails e
      and e.kind is :invalid
    cedar = master.send(Server.crews.roster()).crews.first_where(it => it.name == "Cedar")
    expect cedar?.stokers.map(it => it.name) == ["bo", "di", "eve"]

    since = checkpoint()
    village.skip_to(3h)
    expect subjects(since, "eve") == ["Cedar is needed today at 23:00"]
    expect subjects(since, "fay").is_empty()
  })
}

test "someone who has left or been shut out isn't told about the kiln" with scenarios {
  play(() => {
    (village, since) = (burning(), checkpoint())
    id = id_of(village.master, "bo")
    _ = village.master.send(
      each(Server.people.set_disabled(id, true), Server.people.set_role(id, :newcomer))
    )
    village.fire_chamber(0)
    expect subjects(since, "bo").is_empty()
  })
}

test "someone who was disabled by mistake is called once that's put right" with scenarios {
  play(() => {
    (village, since) = (burning(), checkpoint())
    id = id_of(village.master, "bo")
    _ = village.master.send(Server.people.set_disabled(id, true))
    village.skip_to(9h + 5m)
    expect subjects(since, "bo").is_empty()
    _ = village.master.send(Server.people.set_disabled(id, false))
    expect subjects(since, "bo") == ["Cedar is needed today at 05:00"]
  })
}

test "however someone stops being wanted, they get one mail when they're wanted again"
    with scenarios {
  play(() => {
    village = burning()
    (kind, was_queued) = (each(Break.all), each(false, true))
    if was_queued {
      set_peer("smtp", :down)
      village.skip_to(9h + 5m)
      wait(45s)
    }

    village.set_break(kind, is_on: true)
    since = checkpoint()
    set_peer("smtp", :ok)
    village.skip_to(9h + 10m)
    wait(3m)
    expect subjects(since, "bo").is_empty()

    village.set_break(kind, is_on: false)
    expect subjects(since, "bo") == ["Cedar is needed today at 05:00"]
  })
}

test "a call that's held up by the mail says how things stand when it's sent" with scenarios {
  play(() => {
    village = burning()
    wait(45s)
    set_peer("smtp", :down)
    village.skip_to(9h + 30m)
    wait(45s)
    village.fire_chamber(0)
    wait(45s)
    since = checkpoint()
    set_peer("smtp", :ok)
    wait(3m)
    expect subjects(since, "bo") == ["Cedar is needed now"]
  })
}

test "a turn that slips and comes back while the mail is down still gets one mail" with scenarios {
  play(() => {
    village = burning()
    wait(45s)
    set_peer("smtp", :down)
    village.skip_to(9h + 5m)
    wait(25m)  // The mail is now only tried every few minutes.
    village.give_firebox(12.0)
    wait(35s)
    village.fire_chamber(0)
    wait(35s)
    since = checkpoint()
    set_peer("smtp", :ok)
    wait(15m)
    expect subjects(since, "bo") == ["Cedar is needed now"]
  })
}

test "a mail that the relay refuses isn't tried again and again" with scenarios {
  play(() => {
    village = burning()
    wait(45s)
    set_peer("smtp", :status(550))
    since = checkpoint()
    village.skip_to(9h)
    wait(5m)
    expect since.log_lines().count(it => it.contains("gave up on a wake-up mail")) == 1

    set_peer("smtp", :ok)
    after_refusal = checkpoint()
    village.fire_chamber(0)
    expect subjects(after_refusal, "bo") == ["Cedar is needed now"]
  })
}
