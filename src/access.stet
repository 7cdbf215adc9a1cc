// Who may do what. Queries and mutations get their rows from these functions, and don't test the
// user themselves.
import server/backend { User }
import ./state { CrewName, State }

pub fn crews(db: State, _user: User) -> List<(Text, CrewName)> { db.crews.all().to_list() }
