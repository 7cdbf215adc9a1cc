// The tests that `State.rules` makes of each firing and each entry that a change touches. A row is
// none before it's added, and after it's removed.
import ./firing { Firing }
import ./kiln_log { Entry }

pub fn finish_count(firing: Firing?) -> Int { firing?.finishes.size else 0 }

// Every finish that was there stays as it was, and at most one is added.
pub fn finishes_in_order(before: Firing?, after: Firing?) -> Bool {
  earlier = before else return finish_count(after) == 0
  later = after else return earlier.current() == 0
  earlier.current() <= later.current() <= earlier.current() + 1
    and later.finishes[..earlier.current()] == earlier.finishes[..]
}

pub fn keeps_history(before: Firing?, after: Firing?) -> Bool {
  earlier = before else return true
  later = after else return earlier.lit_at is none
  if not earlier.is_open() { return later == earlier }
  (earlier.lit_at is none or later.lit_at == earlier.lit_at)
    and earlier.keeps_chambers(later.plan)
    and earlier.keeps_finished_plans(later.plan)
}

// All that can happen to an entry is to be struck out, once.
pub fn keeps_entry(before: Entry?, after: Entry?, user_id: Str, is_master: Bool) -> Bool {
  earlier = before else return after?.struck_by is none
  later = after else return false
  later == earlier
    or (earlier.struck_by is none
      and later == Entry { ..earlier, struck_by: user_id }
      and (is_master or earlier.author_id == user_id))
}

pub fn is_within_reach(entry: Entry, firing: Firing) -> Bool {
  entry.event is not :check_in(report) or firing.has_reached(report.chamber)
}
