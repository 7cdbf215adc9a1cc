// Makes generated changes to accounts, on the server and on a plain list, and compares them after
// each one.
import server/scenarios { anonymous, checkpoint }
import ./account { mailed_code, signed_in }
import ./main { play }
import ./people { Invitee, id_of }
import ./roles { Role }
import ./reset

type Who = ann | bo | cy
type Change = accept | set_role(Role) | set_disabled(Bool) | invite_again(Role)
type Changes = List<(Who, Change)> where it.size <= 10

data Account { role: Role = :master, is_invited: Bool = true, is_disabled: Bool = false }

fn Account.has_lost_power(self, was: Account) -> Bool {
  was.role is :master
    and not was.is_invited
    and (@role is not :master or (@is_disabled and not was.is_disabled))
}

// All three begin with an invitation as a master, and Ann accepts hers.
fn run(changes: [(Who, Change)]) {
  (master, since) = (signed_in("master"), checkpoint())
  for who in Who.all {
    master.send(Server.people.invite(who.name, "{who.name}@example.com", :master))
  }

  var accounts = List.filled(3, Account {})
  var codes: List<Text?> = Who.all.map(who => some(mailed_code(who.name, since)))
  for (who, change) in [(Who.ann, Change.accept)] + changes {
    (at, id) = (Int(who), id_of(master, who.name))
    was = copy accounts[at]
    var named = List<Invitee>()
    match change {
      :accept => if codes[at].take() is some(code) {
        anonymous().send(Server.reset.set_password(code, "a-password"))
        accounts[at].is_invited = false
      }
      :set_role(role) => {
        named = master.send(Server.people.set_role(id, role))
        accounts[at].role = role
      }
      :set_disabled(is_disabled) => {
        named = master.send(Server.people.set_disabled(id, is_disabled))
        accounts[at].is_disabled = is_disabled
        if is_disabled { codes[at] = none }
      }
      :invite_again(role) => if was.is_invited and not was.is_disabled {
        before_mail = checkpoint()
        master.send(Server.people.invite(who.name, "{who.name}@example.com", role))
        accounts[at].role = role
        codes[at] = mailed_code(who.name, before_mail)
      }
    }

    demoted = Who.all.filter(other => {
      account = accounts[Int(other)]
      accounts[at].has_lost_power(was) and account.is_invited and account.role is :master
    })

    for other in demoted { accounts[Int(other)].role = :stoker }
    expect named.map(it => it.name).sorted() == demoted.map(it => Text(it.name))
    listed = master.send(Server.people.list()).filter(it => it.may_change).sorted_by(it => it.name)
    expect listed.map(it => Account {
      role: it.role,
      is_invited: it.is_invited,
      is_disabled: it.is_disabled,
    }) == accounts
  }
}

test "invitations as a master last just until a master who has joined loses their power" (
  changes: Changes,
) with scenarios {
  set_time_limit(5m)
  play(() => run(changes))
}

test "disabling a disabled master changes no invitation, but demoting them does" with scenarios {
  play(() => run([
    (:ann, :set_disabled(true)),
    (:bo, :invite_again(:master)),
    (:ann, :set_disabled(true)),
    (:ann, :set_role(:stoker)),
  ]))
}

test "a disabled invitation as a master is demoted too, whenever a master loses their power"
    with scenarios {
  play(() => run([
    (:cy, :set_disabled(true)),
    (:ann, :set_disabled(true)),
    (:cy, :set_disabled(false)),
    (:cy, :invite_again(:master)),
    (:bo, :accept),
    (:bo, :set_role(:master)),
    (:bo, :set_role(:newcomer)),
    (:cy, :accept),
  ]))
}
