// The log's entries as the page shows them.
import fields
import server/backend { User }
import ./access
import ./account
import ./firing { Firing }
import ./kiln_log { Cone, Entry }
import ./state { State }

// `chamber` is none for wood that was brought in.
pub data Line {
  key id: Text,
  at: Moment,
  author: Text,
  chamber: Text? = none,
  bundles: Int = 0,
  left: Cone? = none,
  right: Cone? = none,
  note: Text = "",
  struck_by: Text?,
  may_strike: Bool,
}

pub Line is fields.Fields

// Newest first. With no `count`, this has the whole log.
pub fn newest(db: State, user: User, firing_id: Str, count: Size? = none) -> List<Line> {
  saved = access.firing(db, user.role, firing_id, :look)
  var newest_first = access.entries_with_ids(db, user.role, firing_id).reversed()
  if count is some(most) { newest_first.truncate(most) }
  newest_first.map(((id, entry)) => line(db, user, saved, id, entry))
}

fn line(db: State, user: User, saved: Firing, id: Str, entry: Entry) -> Line {
  common = Line {
    id,
    at: entry.at,
    author: account.name_of(db, entry.author_id),
    struck_by: entry.struck_by.map(by => account.name_of(db, by)),
    may_strike: entry.struck_by is none and access.may_strike(user.id, user.role, entry),
  }

  match entry.event {
    :delivery(bundles) => Line { ..common, bundles }
    :check_in(report) => Line {
      ..common,
      chamber: saved.plan.chambers[report.chamber].name,
      bundles: report.bundles,
      left: report.left,
      right: report.right,
      note: report.note,
    }
  }
}
