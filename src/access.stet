// Who may do what. Queries and mutations get their rows from these functions, and don't test the
// user themselves. A query passes `user.role`. A mutation passes `tx.role`, which the rules see.
import calls
import ./roles { Role }
import ./state { CrewName, State }

pub table Action | least: Role | refusal: Str {
  look           | :stoker     | "Ask the kiln master to let you in."
  arrange_crews  | :master     | "Only the kiln master can arrange the crews."
}

pub fn may(rank: Int, action: Action) -> Bool { rank >= action.least.rank() }

pub fn permit(rank: Int, action: Action) {
  if not may(rank, action) { fail calls.forbidden(action.refusal) }
}

// In the order that they were added.
pub fn crews(db: State, rank: Int) -> List<(Text, CrewName)> {
  permit(rank, :look)
  db.crews.all().to_list()
}
