// What the server saves, and the rules that it follows. Rows are held in memory, and each change is
// synced to a log on disk before the reply is sent.
import server/members
import server/saved_state
import server/store
import ./firing { Firing }
import ./plan { Plan }
import ./roles { Role }

// A form shows the message that follows each `where`.
pub type UserName = Text
  where not it.is_blank() and it.char_count() <= 100, "Enter a name of up to 100 characters."

pub type CrewName = Text
  where not it.is_blank() and it.char_count() <= 30, "Enter a name of up to 30 characters."

pub data CrewIndexes { crew: store.Index<Text> }

pub CrewIndexes is store.Indexes<Text, Text> {
  fn add_keys(edit self, _user_id: Text, crew_id: Text) { @crew.add(crew_id) }
}

pub type State {
  // By user id. Show these to others, and not email addresses.
  pub names: store.Table<Text, UserName> = store.Table(),
  pub crews: store.Table<Text, CrewName> = store.Table(),  // by id

  // The id of each person's crew, by user id.
  pub crew_of: store.Table<Text, Text, store.InMemory, CrewIndexes> = store.Table(),
  pub firings: store.Table<Text, Firing> = store.Table(),  // by id, so the oldest is first
}

pub State is store.Tables

pub const database = saved_state.Database<State>.new()

// Users sign in with an email address that they've shown is theirs. Their session is in a cookie.
pub const store_options: saved_state.Options = saved_state.Options {
  members: members.Options {
    token_transport: :cookie,
    names: :confirmed_emails,
    // So that a master who leaves can be removed by another.
    top_role: Role.master.rank(),
  },
}

pub State is saved_state.Stored {
  keeps_members = true
  keeps_jobs = true
  staff_role = Role.master.rank()  // The lowest rank for an export that takes `Staff`.

  // This runs after every change, whichever mutation, job or sign-up made it. If a rule is broken,
  // nothing is saved. To add a rule, copy one of these, and test it in state.tests.
  fn rules(before: State, after: State, edit tx: saved_state.Tx) {
    // A new table won't compile until it's listed here. Give it a rule, or write `name: _`.
    State { names, crews, crew_of, firings } = after

    is_master = tx.role >= Role.master.rank()

    only_own_name = names.all_changes(before.names, (member_id, _, _) => member_id == tx.user_id)
    tx.guard_rule("only a master can set someone else's name", only_own_name or is_master)

    crews_unchanged = crews.all_changes(before.crews, (_, _, _) => false)
      and crew_of.all_changes(before.crew_of, (_, _, _) => false)
    tx.guard_rule("only a master arranges the crews", crews_unchanged or is_master)

    firings_unchanged = firings.all_changes(before.firings, (_, _, _) => false)
    tx.guard_rule("only a master plans or changes a firing", firings_unchanged or is_master)
  }
}

pub fn State.has_crews_for(self, plan: Plan) -> Bool {
  plan.chambers.all(chamber => chamber.crew_id is not some(id) or @crews.has(id))
}
