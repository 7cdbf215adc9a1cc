// What the server saves, and the rules that it follows. Rows are held in memory, and each change is
// synced to a log on disk before the reply is sent.
import server/members
import server/private_rows { Private }
import server/saved_state
import server/store
import ./firing { Firing }
import ./kiln_log { Entry }
import ./overdue { Awaited }
import ./plan { Plan }
import ./roles { Role }
import ./rules
import ./wake_up { Notice, WakeUp }

// A form shows the message that follows each `where`.
pub type UserName = Text
  where not it.is_blank() and it.char_count() <= 100, "Enter a name of up to 100 characters."

pub type CrewName = Text
  where not it.is_blank() and it.char_count() <= 30, "Enter a name of up to 30 characters."

pub type Phone = Text
  where 3 <= it.size <= 24 and it.bytes.all(c => c is '0'..='9' | '+' | '-' | ' ' | '(' | ')'),
    "Enter a number such as 090-1234-5678."

pub data CrewIndexes { crew: store.Index<Text> }

pub CrewIndexes is store.Indexes<Text, Text> {
  fn add_keys(edit self, _user_id: Text, crew_id: Text) { @crew.add(crew_id) }
}

pub type State {
  // By user id. Show these to others, and not email addresses.
  pub names: store.Table<Text, UserName> = store.Table(),
  pub crews: store.Table<Text, CrewName> = store.Table(),  // by id

  // The id of each person's crew, by user id.
  pub crew_of: store.Table<Text, Text, store.InMemory, CrewIndexes> = store.Table(),
  pub firings: store.Table<Text, Firing> = store.Table(),         // by id, so the oldest is first
  pub log: store.Table<(Text, Text), Entry> = store.Table(),      // by firing, oldest first
  pub notices: store.Table<Text, Notice> = store.Table(),         // by user id
  pub phones: store.Table<Text, Private<Phone>> = store.Table(),  // by user id
  pub wake_ups: store.Table<Text, WakeUp> = store.Table(),        // by user id
  pub told_overdue: store.Table<Text, Awaited> = store.Table(),   // by user id
}

pub State is store.Tables

pub const database = saved_state.Database<State>.new()

// Users sign in with an email address that they've shown is theirs. Their session is in a cookie.
pub const store_options: saved_state.Options = saved_state.Options {
  members: members.Options {
    token_transport: :cookie,
    names: :confirmed_emails,
    // So that a master who leaves can be removed by another.
    top_role: Role.master.rank(),
  },
}

pub State is saved_state.Stored {
  keeps_members = true
  keeps_jobs = true
  staff_role = Role.master.rank()  // The lowest rank for an export that takes `Staff`.

  // This runs after every change, whichever mutation, job or sign-up made it, and if a rule is
  // broken nothing is saved. Each `proved require` says that no change can break that rule.
  fn rules(before: State, after: State, edit tx: saved_state.Tx) {
    // A new table won't compile until it's listed here. Give it a rule, and test that in
    // state.tests. Only the last two have none, since they're just the mail's memory.
    State {
      names: _,
      crews: _,
      crew_of: _,
      firings: _,
      log: _,
      notices: _,
      phones: _,
      wake_ups: _,
      told_overdue: _,
    } = after

    kept_names = tx.keeps_rule(
      "only a master can set someone else's name",
      rules.sets_own_name(before, after, tx),
    )
    proved require kept_names

    kept_waking =
      tx.keeps_rule("only you choose how you're woken", rules.sets_own_waking(before, after, tx))
    proved require kept_waking

    kept_crews = tx.keeps_rule(
      "only a master arranges the crews",
      rules.master_arranges_crews(before, after, tx),
    )
    proved require kept_crews

    kept_named_crews = tx.keeps_rule(
      "a crew that a plan names is there, and stays",
      rules.keeps_named_crews(before, after),
    )
    proved require kept_named_crews

    kept_working_crews = tx.keeps_rule(
      "a crew that has worked a turn stays",
      rules.keeps_crews_that_worked(before, after),
    )
    proved require kept_working_crews

    kept_masters_word = tx.keeps_rule(
      "only a master plans or changes a firing, except that its relief can take over",
      rules.master_leads(before, after, tx),
    )
    proved require kept_masters_word

    kept_order = tx.keeps_rule(
      "chambers finish one at a time, in order, and stay finished",
      rules.finishes_in_order(before, after),
    )
    proved require kept_order

    kept_cones = tx.keeps_rule(
      "a chamber only finishes once both sides are reported bent",
      rules.finishes_when_ready(before, after),
    )
    proved require kept_cones

    kept_finish_times = tx.keeps_rule(
      "a finish is now, or at a time in the last 3 hours when it was possible",
      rules.finishes_at_a_possible_time(before, after, tx),
    )
    proved require kept_finish_times

    kept_counts = tx.keeps_rule(
      "only a finished chamber's count is declared right, and it stays so",
      rules.declares_finished_counts(before, after),
    )
    proved require kept_counts

    kept_history = tx.keeps_rule(
      "what has been fired isn't replanned or deleted",
      rules.keeps_history(before, after),
    )
    proved require kept_history

    kept_turns = tx.keeps_rule(
      "a turn begins as the last one ends, and is never rewritten",
      rules.keeps_turns(before, after, tx),
    )
    proved require kept_turns

    kept_rota = tx.keeps_rule(
      "the crew only changes as the rota says, or by a handover",
      rules.changes_crews_by_the_rota(before, after, tx),
    )
    proved require kept_rota

    kept_one_firing = tx.keeps_rule(
      "a firing is only added once the others are over",
      rules.one_firing_at_a_time(before, after),
    )
    proved require kept_one_firing

    kept_authors = tx.keeps_rule(
      "only a stoker writes in the log, and only in their own name",
      rules.logs_in_own_name(before, after, tx),
    )
    proved require kept_authors

    kept_entries = tx.keeps_rule(
      "an entry is only ever struck out, by its author or a master",
      rules.keeps_entries(before, after, tx),
    )
    proved require kept_entries

    kept_reach = tx.keeps_rule(
      "a check-in is for a chamber that the fire has reached",
      rules.logs_behind_the_fire(before, after),
    )
    proved require kept_reach
  }
}

// The rules and the code share this and the next, so each has a claim of its own.
pub fn State.has_crews_for(self, plan: Plan) -> Bool {
  claim result == every chamber in plan.chambers {
    every id in chamber.rota { @crews.row(id) is not none }
  }

  plan.chambers.all(chamber => chamber.rota.all(id => @crews.has(id)))
}

pub fn State.has_open_firing(self) -> Bool {
  claim result == any id: Text { @firings.row(id) is some(saved) and saved.is_open() }

  @firings.all().values().any(it => it.is_open())
}

// Only this one can be open.
pub fn State.latest_firing(self) -> (Text, Firing)? {
  claim match result {
    some((id, saved)) => @firings.row(id) == saved and @firings.entries().last()?.0 == id
    none => @firings.entries().is_empty()
  }

  @firings.all().reversed().limit(1).to_list().first()
}

pub fn State.notice_for(self, user_id: Str) -> Notice { @notices.get(user_id) else :one_hour }

pub fn State.log_of(self, firing_id: Str) -> List<Entry> {
  // It has all of this firing's entries and no other's, once each, in the order of their ids.
  claim result == @log.entries().filter(row => row.0.0 == firing_id).map(row => row.1)

  rows = @log.all().under(firing_id).to_list()

  // The walk and the filter find the same rows, and both are in order, so they're the same list.
  spec own = @log.entries().filter(row => row.0.0 == firing_id)
  prove every row in rows {
    any other in own { identical(row, other) }
  }

  proof same_members_sorted(rows, own, (a, b) => a.0 < b.0)
  rows.map(row => row.1)
}

pub fn State.crew_name(self, crew_id: Text?) -> Text? { Text(try @crews.get(try crew_id)) }

// This firing is saved, and nothing else changes.
pub spec fn saves_only(before: State, after: State, id: Text, firing: Firing) -> Bool {
  after.firings.row(id) == firing
    and after.firings.differs_only_at(before.firings, id)
    and identical(after, State { ..before, firings: after.firings })
}
