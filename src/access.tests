import calls { Edit, Seen }
import server/access_test { Customer }
import server/request_search
import server/scenarios { TestClient, anonymous }
import server/two_worlds
import ./account { joined, signed_in }
import ./board
import ./crews
import ./kiln_log { CheckIn }
import ./leading { Count }
import ./main { play }
import ./people { id_of, invited }
import ./planning
import ./relieving
import ./stoking
import ./waking { Waking }
import ./test_helpers/samples { spring_plan }
import ./test_helpers/village { Village, burning }

// The village shares one board, so this tests the roles. It finds each export by itself, and fails
// if a visitor, a newcomer, a stoker or someone who has left can use one that isn't listed for
// them.
test "each route keeps users apart" with scenarios {
  set_time_limit(5m)
  access_test.run(play, set_up_users, [:shared("/*")])
}

test "no request breaks a rule or gets a 500" (seed: request_search.Seed) with scenarios {
  set_time_limit(10m)
  request_search.run(play, seed, set_up_users)
}

// The first test lets a `:shared` route send anything. Each of the next three plays a scene twice,
// changing only a secret, and fails if any route then sends an outsider something different.
test "only a master can tell what a stoker's email address is" with scenarios {
  set_time_limit(5m)
  two_worlds.run(play, worlds => {
    village = burning()
    (master, outsiders) = (copy village.master, [copy village.bo, anonymous()])
    for outsider in outsiders { try_writes(village, outsider) }
    _ = worlds.secretly_either(
      owner: master,
      outsiders: outsiders,
      () => master.post_call(Server.people.invite("Cy", "cy@example.com", :stoker)),
      () => master.post_call(Server.people.invite("Cy", "cz@example.com", :stoker)),
    )
  })
}

test "other stokers can't tell what a stoker's phone number is" with scenarios {
  set_time_limit(5m)
  two_worlds.run(play, worlds => {
    village = burning()
    (ann, outsiders) = (copy village.ann, [copy village.bo, anonymous()])
    for outsider in outsiders { try_writes(village, outsider) }
    blank = ann.send(Server.waking.mine())
    _ = worlds.secretly_either(
      owner: ann,
      outsiders: outsiders,
      () => ann.post_call(Server.waking.update(Edit.of(blank, Waking { ..blank, phone: "111" }))),
      () => ann.post_call(Server.waking.update(Edit.of(blank, Waking { ..blank, phone: "222" }))),
    )
  })
}

test "a newcomer or a visitor can't tell how the firing is going" with scenarios {
  set_time_limit(5m)
  two_worlds.run(play, worlds => {
    village = burning()
    (ann, outsiders) = (copy village.ann, [joined("cy"), anonymous()])
    for outsider in outsiders { try_writes(village, outsider) }
    report = CheckIn { chamber: 0, bundles: 300, left: :bent, right: :bent, note: "Roaring" }
    _ = worlds.secretly(
      owner: ann,
      outsiders: outsiders,
      () => ann.post_call(Server.stoking.check_in(village.firing_id, report)),
    )
  })
}

// Sends the writes that two_worlds can't make up arguments for.
fn try_writes(village: Village, outsider: TestClient) {
  id = village.firing_id
  _ = outsider.post_call(Server.planning.update(id, Edit.of(spring_plan(), spring_plan())))
  _ = outsider.post_call(Server.stoking.check_in(id, CheckIn { chamber: 0, bundles: 1 }))
  _ = outsider.post_call(Server.leading.finish(id, 0))
  _ = outsider.post_call(Server.relieving.hand_over(id, 0, "crew"))
  _ = outsider.post_call(Server.leading.declare_count(id, Seen.of(Count { chamber: 0, logged: 0 })))
}

// What a role may use comes after `except`, so that a route that's added later is refused too.
const not_for_newcomers = """
  /_calls/* except /_calls/account/* /_calls/reset/* /_calls/session /_calls/sign_out /_calls/waking/*
  """

const not_for_stokers = """
  /_calls/* except /_calls/account/* /_calls/reset/* /_calls/session /_calls/sign_out /_calls/waking/*
  /_calls/board/* /_calls/crews/roster /_calls/records/* /_calls/relieving/* /_calls/stoking/*
  """

// This is called for each of two users, on one server. If the test can't make an export work, it
// prints a line to add here.
fn set_up_users(name: Str) -> Customer {
  (master, newcomer) = (signed_in("master"), joined("new-{name}"))
  (stoker, stoker_id) = invited(name)
  rota = ["First {name}", "Crew {name}"].map(crew => master.send(Server.crews.add(crew)))
  master.send(Server.crews.assign(stoker_id, rota[1]))
  (signed_out, _) = invited("old-{name}")
  expect signed_out.post("/_calls/sign_out", "").status() == 204
  (leaver, leaver_id) = invited("left-{name}", :master)
  _ = master.send(Server.people.set_disabled(leaver_id, true))
  master.send(Server.people.invite("Unsure", "unsure-{name}@example.com", :stoker))
  master.send(Server.people.withdraw(id_of(master, "unsure-{name}")))
  fire_a_chamber(master, stoker, rota)
  Customer {
    people: [copy stoker],
    staff: [master],
    staff_only: ["/_calls/people/*"],
    refused: [
      (signed_out, "/_calls/account/me /_calls/crews/*"),
      (leaver, "/_calls/account/me /_calls/crews/* /_calls/people/*"),
      (newcomer, not_for_newcomers),
      (stoker, not_for_stokers),
    ],
  }
}

// Sends each call that only works at the right moment, and leaves the kiln free for the next user.
fn fire_a_chamber(master: TestClient, stoker: TestClient, rota: [Text]) {
  discarded = master.send(Server.planning.create(spring_plan()))
  master.send(Server.planning.discard(discarded, Seen.of(spring_plan())))
  id = master.send(Server.planning.create(spring_plan()))
  var with_crews = spring_plan()
  with_crews.chambers[0].rota = rota
  _ = master.send(Server.planning.update(id, Edit.of(spring_plan(), with_crews)))
  master.send(Server.leading.light(id))
  stoker.send(Server.relieving.hand_over(id, 0, rota[1]))
  stoker.send(Server.stoking.check_in(id, CheckIn { chamber: 0, left: :bent, right: :bent }))
  stoker.send(Server.stoking.bring_wood(id, 20))
  delivery = master.send(Server.board.latest())?.recent[0].id else panic("it's on the board")
  stoker.send(Server.stoking.strike_out(id, delivery))
  master.send(Server.leading.finish(id, 0))
  master.send(Server.leading.declare_count(id, Seen.of(Count { chamber: 0, logged: 0 })))
  master.send(Server.leading.stop(id))
}
