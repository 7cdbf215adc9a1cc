// What the server saves, and the rules that it follows. Rows are held in memory, and each change is
// synced to a log on disk before the reply is sent.
import server/members
import server/private_rows { Private }
import server/saved_state
import server/store
import ./firing { Firing }
import ./kiln_log
import ./kiln_log { Entry }
import ./plan { Plan }
import ./roles { Role }
import ./rules
import ./wake_up { Notice, WakeUp }

// A form shows the message that follows each `where`.
pub type UserName = Text
  where not it.is_blank() and it.char_count() <= 100, "Enter a name of up to 100 characters."

pub type CrewName = Text
  where not it.is_blank() and it.char_count() <= 30, "Enter a name of up to 30 characters."

pub type Phone = Text
  where 3 <= it.size <= 24 and it.bytes.all(c => c is '0'..='9' | '+' | '-' | ' ' | '(' | ')'),
    "Enter a number such as 090-1234-5678."

pub data CrewIndexes { crew: store.Index<Text> }

pub CrewIndexes is store.Indexes<Text, Text> {
  fn add_keys(edit self, _user_id: Text, crew_id: Text) { @crew.add(crew_id) }
}

pub type State {
  // By user id. Show these to others, and not email addresses.
  pub names: store.Table<Text, UserName> = store.Table(),
  pub crews: store.Table<Text, CrewName> = store.Table(),  // by id

  // The id of each person's crew, by user id.
  pub crew_of: store.Table<Text, Text, store.InMemory, CrewIndexes> = store.Table(),
  pub firings: store.Table<Text, Firing> = store.Table(),         // by id, so the oldest is first
  pub log: store.Table<(Text, Text), Entry> = store.Table(),      // by firing, oldest first
  pub notices: store.Table<Text, Notice> = store.Table(),         // by user id
  pub phones: store.Table<Text, Private<Phone>> = store.Table(),  // by user id
  pub wake_ups: store.Table<Text, WakeUp> = store.Table(),        // by user id
}

pub State is store.Tables

pub const database = saved_state.Database<State>.new()

// Users sign in with an email address that they've shown is theirs. Their session is in a cookie.
pub const store_options: saved_state.Options = saved_state.Options {
  members: members.Options {
    token_transport: :cookie,
    names: :confirmed_emails,
    // So that a master who leaves can be removed by another.
    top_role: Role.master.rank(),
  },
}

pub State is saved_state.Stored {
  keeps_members = true
  keeps_jobs = true
  staff_role = Role.master.rank()  // The lowest rank for an export that takes `Staff`.

  // This runs after every change, whichever mutation, job or sign-up made it. If a rule is broken,
  // nothing is saved. To add a rule, copy one of these, and test it in state.tests.
  fn rules(before: State, after: State, edit tx: saved_state.Tx) {
    // A new table won't compile until it's listed here. Give it a rule, or write `name: _`.
    State { names, crews, crew_of, firings, log, notices, phones, wake_ups: _ } = after

    is_master = tx.role >= Role.master.rank()

    only_own_name = names.all_changes(before.names, (member_id, _, _) => member_id == tx.user_id)
    tx.guard_rule("only a master can set someone else's name", only_own_name or is_master)

    own_notice = notices.all_changes(before.notices, (user_id, _, _) => user_id == tx.user_id)
    own_phone = phones.all_changes(before.phones, (user_id, _, phone) => {
      user_id == tx.user_id and (phone is none or phone?.owner == user_id)
    })

    tx.guard_rule("only you choose how you're woken", own_notice and own_phone)

    crews_unchanged = crews.all_changes(before.crews, (_, _, _) => false)
      and crew_of.all_changes(before.crew_of, (_, _, _) => false)
    tx.guard_rule("only a master arranges the crews", crews_unchanged or is_master)

    firings_unchanged = firings.all_changes(before.firings, (_, _, _) => false)
    tx.guard_rule("only a master plans or changes a firing", firings_unchanged or is_master)

    in_order = firings.all_changes(before.firings, (_, was, is_now) => {
      rules.finishes_in_order(was, is_now)
    })

    tx.guard_rule("chambers finish one at a time, in order, and stay finished", in_order)

    only_when_ready = firings.all_changes(before.firings, (id, was, is_now) => {
      chamber = rules.finish_count(was)
      rules.finish_count(is_now) <= chamber or kiln_log.is_ready(before.log_of(id), chamber)
    })

    tx.guard_rule("a chamber only finishes once both sides are reported bent", only_when_ready)

    history_kept =
      firings.all_changes(before.firings, (_, was, is_now) => { rules.keeps_history(was, is_now) })
    tx.guard_rule("what has been fired isn't replanned or deleted", history_kept)

    one_at_a_time = firings.all_changes(before.firings, (id, _, _) => {
      before.firings.has(id) or not before.has_open_firing()
    })

    tx.guard_rule("a firing is only added once the others are over", one_at_a_time)

    own_entries = log.all_new_values(
      before.log,
      entry => entry.author_id,
      id => { id == tx.user_id and tx.role >= Role.stoker.rank() },
    )
    tx.guard_rule("only a stoker writes in the log, and only in their own name", own_entries)

    entries_kept = log.all_changes(before.log, (_, was, is_now) => {
      rules.keeps_entry(was, is_now, tx.user_id, is_master)
    })

    tx.guard_rule("an entry is only ever struck out, by its author or a master", entries_kept)

    within_reach = log.all_changes(before.log, (key, was, is_now) => {
      entry = is_now else return true
      was is not none
        or (firings.get(key.0) is some(firing) and rules.is_within_reach(entry, firing))
    })

    tx.guard_rule("a check-in is for a chamber that the fire has reached", within_reach)
  }
}

pub fn State.has_crews_for(self, plan: Plan) -> Bool {
  plan.chambers.all(chamber => chamber.crew_id is not some(id) or @crews.has(id))
}

pub fn State.has_open_firing(self) -> Bool { @firings.all().values().any(it => it.is_open()) }

// Only this one can be open.
pub fn State.latest_firing(self) -> (Text, Firing)? {
  @firings.all().reversed().limit(1).to_list().first()
}

pub fn State.notice_for(self, user_id: Str) -> Notice { @notices.get(user_id) else :one_hour }

pub fn State.log_of(self, firing_id: Str) -> List<Entry> { @log.all().under(firing_id).values() }

pub fn State.crew_name(self, crew_id: Text?) -> Text? { Text(try @crews.get(try crew_id)) }
