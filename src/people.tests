import tasks
import test_tabs { becomes_true, open_tab }
import server/scenarios { TestClient, anonymous, checkpoint, wait }
import ./account { joined, mailed_code, signed_in }
import ./board
import ./crews
import ./leading
import ./main { play }
import ./people
import ./reset
import ./roles { Role }
import ./test_helpers/village { Shifts, burning_in_shifts }

// Returns someone whom the master has invited, and their account's id.
pub fn invited(name: Str, role: Role = :stoker) -> (TestClient, Text) {
  (master, since) = (signed_in("master"), checkpoint())
  master.send(Server.people.invite(name, "{name}@example.com", role))
  anonymous().send(Server.reset.set_password(mailed_code(name, since), "a-password"))
  (signed_in(name), id_of(master, name))
}

pub fn id_of(master: TestClient, name: Str) -> Text {
  everyone = master.send(Server.people.list())
  copy (everyone.first_where(it => it.email == "{name}@example.com") else panic("not listed")).id
}

test "a master invites another, demotes them, and disables them" with scenarios, test_tabs {
  play(() => {
    (office, since) = (signed_in("master").open_tab("/"), checkpoint())
    office.click("People")
    office.type("Their name", "ann")
    office.type("Their email", "ann@example.com")
    office.type("Their role", "master")
    office.click("Invite")
    anonymous().send(Server.reset.set_password(mailed_code("ann", since), "a-password"))

    ann = signed_in("ann")
    expect ann.send(Server.people.list()).size == 2
    office.click("Change ann@example.com")
    office.click("Make stoker")
    expect ann.send(Server.people.list()) fails e and e.kind is :forbidden
    office.click("Change ann@example.com")
    office.click("Disable")
    expect ann.send(Server.people.list()) fails e and e.kind is :signed_out
  })
}

test "a stoker can't invite anyone, give a role or disable anyone" with scenarios {
  play(() => {
    ((ann, _), (_, bo_id)) = (invited("ann"), invited("bo"))
    for call in [
      Server.people.invite("cy", "cy@example.com", :stoker),
      Server.people.let_in(bo_id),
    ] {
      expect ann.send(call) fails e and e.kind is :forbidden
    }

    for call in [Server.people.set_role(bo_id, :master), Server.people.set_disabled(bo_id, true)] {
      expect ann.send(call) fails e and e.kind is :forbidden
    }
  })
}

test "a newcomer waits until the master lets them in" with scenarios, test_tabs {
  play(() => {
    ann = joined("ann")
    tab = ann.open_tab("/")
    expect tab.is_visible("Ask the kiln master to let you in.")

    signed_in("master").open_tab("/people").click("Let ann@example.com in")
    expect ann.send(Server.account.me()).role is :stoker
    expect becomes_true(5s, () => tab.is_visible("Crews"))
  })
}

test "letting in someone who has become a master doesn't demote them" with scenarios {
  play(() => {
    (ann, ann_id) = invited("ann", :master)
    signed_in("master").send(Server.people.let_in(ann_id))
    expect ann.send(Server.account.me()).role is :master
  })
}

test "a master can disable another, even the first, but not themselves" with scenarios {
  play(() => {
    ((ann, ann_id), first) = (invited("ann", :master), signed_in("master"))
    _ = ann.send(Server.people.set_disabled(id_of(ann, "master"), true))
    expect first.send(Server.people.list()) fails e and e.kind is :signed_out
    expect ann.send(Server.people.set_disabled(ann_id, true)) fails e and e.kind is :forbidden
  })
}

// ## Invitations as a master

test "an invitation as a master becomes one as a stoker when a master is disabled or demoted"
    with scenarios, test_tabs {
  play(() => {
    Shifts { village, oak, .. } = burning_in_shifts()
    ((deputy, _), since) = (invited("deputy", :master), checkpoint())
    deputy.send(Server.people.invite("Eve", "eve@example.com", :master))
    village.master.send(Server.crews.assign(id_of(deputy, "eve"), oak))
    code = mailed_code("eve", since)

    office = village.master.open_tab("/people")
    office.click("Change deputy@example.com")
    office.click(each("Disable", "Make stoker"))
    anonymous().send(Server.reset.set_password(code, "a-password"))
    (eve, first_id) = (signed_in("eve"), id_of(village.master, "master"))
    expect eve.send(Server.account.me()).role is :stoker
    expect eve.send(Server.board.latest())?.my_crew == "Oak"
    wait(1m)
    expect office.is_visible("Eve's invitation (eve@example.com) is now as a stoker.")

    village.report_ready(0)
    expect eve.send(Server.leading.finish(village.firing_id, 0)) fails e and e.kind is :forbidden
    expect eve.send(Server.people.set_disabled(first_id, true)) fails e and e.kind is :forbidden
    office.click("Change eve@example.com")
    office.click("Make kiln master")
    expect eve.send(Server.account.me()).role is :master
  })
}

test "disabling a stoker leaves an invitation as a master as it was" with scenarios, test_tabs {
  play(() => {
    ((deputy, _), _) = (invited("deputy", :master), invited("bo"))
    deputy.send(Server.people.invite("Eve", "eve@example.com", :master))
    office = signed_in("master").open_tab("/people")
    office.click("Change bo@example.com")
    office.click("Disable")
    expect office.is_visible("Kiln master · eve@example.com · invited")
    expect not office.screen().contains("is now as a stoker")
  })
}

test "a master who invites another while being removed leaves no invitation as a master"
    with scenarios {
  simulate(only: [], () => play(() => {
    ((deputy, deputy_id), first) = (invited("deputy", :master), signed_in("master"))
    is_demoted = each(false, true)
    were_refused = tasks.map_index(2, i => match i {
      0 => deputy.send(Server.people.invite("Eve", "eve@example.com", :master)) fails _
      1 if is_demoted => first.send(Server.people.set_role(deputy_id, :stoker)) fails _
      else => first.send(Server.people.set_disabled(deputy_id, true)) fails _
    })

    expected: List<Role> = if were_refused[0] { [] } else { [:stoker] }
    expect not were_refused[1]
    expect first.send(Server.people.list()).filter(it => it.is_invited).map(it => it.role)
      == expected
  }))
}
