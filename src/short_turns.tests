// The mail for a turn that has begun, and is then cut short or taken from someone.
import server/scenarios { checkpoint, set_peer, wait }
import ./crews
import ./main { play, restart }
import ./people { id_of }
import ./test_helpers/mailbox { called_for_eleven, called_for_five, first_line, subjects }

test "a crew can rest if a handover to it is taken back within 15 minutes" with scenarios {
  set_time_limit(2m)
  play(() => {
    (village, since) = called_for_eleven()
    (gap, next) = each(
      (1s, "02:10"),
      (6s, "02:10"),
      (1m, "02:11"),
      (15m, "02:25"),
      (15m + 50s, "02:25"),
      (16m, "02:26"),
    )

    village.hand_over(village.master, village.cedar)
    wait(min(gap, 1m))
    village.skip_to(3h + 10m + gap)
    village.hand_over(village.master, village.pine)
    for name in ["bo", "di"] {
      mail = subjects(since, name)
      if gap >= 1m { expect mail[0] == "Cedar is needed now" }
      expect mail.count(it => it == "Cedar can rest") == if gap < 16m { 1 } else { 0 }
      if gap < 16m {
        expect first_line(since, name) == "Cedar's next turn should start tomorrow at {next}."
      }
    }

    later = checkpoint()
    restart()
    village.skip_to(6h + 8m)
    expect subjects(later, "bo").is_empty()
    village.skip_to(6h + 11m + gap)
    expect subjects(later, "bo") == ["Cedar is needed today at {next}"]
  })
}

test "a crew can rest if its turn came and went while the relay was down" with scenarios {
  play(() => {
    (village, since) = called_for_five()
    set_peer("smtp", :down)
    (start, end) = each((9h + 1m, 9h + 3m), (9h + 1m, 9h + 25m), (11h, 13h))
    village.skip_to(start)
    village.fire_chamber(0)
    wait(45s)
    village.skip_to(end)
    village.stop()
    if each(false, true) { restart() }
    wait(1m)
    set_peer("smtp", :ok)
    wait(5m)
    expect subjects(since, "bo") == ["Cedar can rest"]
    expect first_line(since, "bo") == "Cedar has no more turns in this firing."
  })
}

test "a crew can rest if its turn is over before the time that it was given" with scenarios {
  play(() => {
    (village, since) = called_for_five()
    village.skip_to(9h + 35m)
    village.fire_chamber(0)
    expect subjects(since, "bo").is_empty()
    restart()
    end = each(9h + 55m, 9h + 59m + 50s, 10h)
    village.skip_to(end)
    village.stop()
    expected: List<Text> = if end < 10h { ["Cedar can rest"] } else { [] }
    expect subjects(since, "bo") == expected
  })
}

test "a crew can rest if its turn ends while 'needed now' is on its way" with scenarios {
  play(() => {
    (village, since) = called_for_five()
    village.report_ready(0)
    village.skip_to(9h + 25m)
    set_peer("smtp", :slow(45s))
    village.finish_at(0, "04:01")
    wait(30s)
    village.stop()
    wait(5m)
    expect subjects(since, "bo") == ["Cedar is needed now", "Cedar can rest"]
  })
}

test "a call that's held up until its turn is cut short goes as 'can rest'" with scenarios {
  play(() => {
    (village, since) = called_for_eleven()
    set_peer("smtp", :down)
    village.hand_over(village.master, village.cedar)
    wait(1s * each(30..34))
    village.replan((edit changed) => changed.shift = 1.5)
    village.hand_over(village.master, village.pine)
    set_peer("smtp", :ok)
    wait(3m)
    expect subjects(since, "bo") == ["Cedar can rest"]
  })
}

test "whoever pressed for a turn isn't told when it's cut short" with scenarios {
  play(() => {
    (village, since) = called_for_eleven()
    village.hand_over(village.bo, village.cedar)
    wait(each(1s, 1m))
    village.hand_over(village.master, village.pine)
    expect subjects(since, "di").last() == "Cedar can rest" and subjects(since, "bo").is_empty()
  })
}

test "a turn that's cut short brings just a fresh call, if the next is near" with scenarios {
  play(() => {
    (village, since) = called_for_eleven()
    village.hand_over(village.master, village.cedar)
    village.replan((edit changed) => changed.shift = 1.0)
    village.hand_over(village.master, village.pine)
    expect subjects(since, "bo") == ["Cedar is needed today at 23:10"]
  })
}

test "someone who is moved during a turn is only told if their time is still to come"
    with scenarios {
  play(() => {
    (village, since) = called_for_five()
    start = each(9h + 35m, 10h)
    village.skip_to(start)
    village.fire_chamber(0)
    wait(45s)
    oak = village.master.send(Server.crews.add("Oak"))
    village.master.send(Server.crews.assign(id_of(village.master, "bo"), oak))
    expected: List<Text> = if start < 10h { ["Oak can rest"] } else { [] }
    expect subjects(since, "bo") == expected
  })
}
