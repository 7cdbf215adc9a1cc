// Who may do what. Queries and mutations get their rows from these functions, and don't test the
// user themselves. A query passes `user.role`. A mutation passes `tx.role`, which the rules see.
import calls
import server/backend { User }
import server/members { Member }
import server/private_rows { Private }
import ./firing { Firing }
import ./kiln_log { Entry }
import ./roles { Role }
import ./state { CrewName, Phone, State }

pub table Action | least: Role | refusal: Str {
  look           | :stoker     | "Ask the kiln master to let you in."
  stoke          | :stoker     | "Ask the kiln master to let you in."
  arrange_crews  | :master     | "Only the kiln master can arrange the crews."
  plan           | :master     | "Only the kiln master can plan a firing."
  light          | :master     | "Only the kiln master can light the kiln."
  finish         | :master     | "Only the kiln master can finish a chamber."
  declare_count  | :master     | "Only the kiln master can declare a count right."
  hand_over      | :master     | "Only the relief or the kiln master can hand the fire over."
  stop           | :master     | "Only the kiln master can end a firing."
  strike_others  | :master     | "Only the kiln master can strike out someone else's entry."
  see_phones     | :master     | "Only the kiln master can see phone numbers."
}

pub fn may(rank: Int, action: Action) -> Bool { rank >= action.least.rank() }

pub fn permit(rank: Int, action: Action) {
  if not may(rank, action) { fail calls.forbidden(action.refusal) }
}

pub fn can_stoke(member: Member) -> Bool {
  // The mail and its claims both call this, so only this claim would notice a mistake in it.
  claim result == (not member.disabled and member.role >= Role.stoker.rank())

  not member.disabled and may(member.role, :look)
}

// In the order that they were added.
pub fn crews(db: State, rank: Int) -> List<(Text, CrewName)> {
  permit(rank, :look)
  db.crews.all().to_list()
}

pub fn crew(db: State, rank: Int, id: Str, action: Action) -> CrewName {
  permit(rank, action)
  db.crews.get(id) else fail calls.not_found("That crew has been removed.")
}

// Oldest first.
pub fn firings(db: State, rank: Int) -> List<(Text, Firing)> {
  permit(rank, :look)
  db.firings.all().to_list()
}

pub fn latest_firing(db: State, rank: Int) -> (Text, Firing)? {
  permit(rank, :look)
  db.latest_firing()
}

pub fn firing(db: State, rank: Int, id: Str, action: Action) -> Firing {
  permit(rank, action)
  db.firings.get(id)
    else fail calls.not_found("There's no such firing. It may have been discarded.")
}

pub fn entries(db: State, rank: Int, firing_id: Str) -> List<Entry> {
  permit(rank, :look)
  db.log_of(firing_id)
}

pub fn entries_with_ids(db: State, rank: Int, firing_id: Str) -> List<(Text, Entry)> {
  permit(rank, :look)
  db.log.all().under(firing_id).map(row => (row.key().1, row.value()))
}

pub fn may_strike(user_id: Str, rank: Int, entry: Entry) -> Bool {
  may(rank, if entry.author_id == user_id { :stoke } else { :strike_others })
}

pub fn entry_to_strike(db: State, user_id: Str, rank: Int, key: (Text, Text)) -> Entry {
  permit(rank, :stoke)
  entry = db.log.get(key) else fail calls.not_found("There's no such entry in the log.")
  if not may_strike(user_id, rank, entry) { fail calls.forbidden(Action.strike_others.refusal) }
  entry
}

// Anyone in the relief may take the fire over, and a master may hand it to whichever crew.
pub fn may_hand_to(db: State, user_id: Str, rank: Int, firing: Firing, crew_id: Str) -> Bool {
  is_in_relief = firing.relief_id() == crew_id and db.crew_of.get(user_id) == crew_id
  may(rank, if is_in_relief { :stoke } else { :hand_over })
}

// This is the only way to read a number. It's none for anyone but its owner and the masters.
pub fn phone(user: User, stored: Private<Phone>) -> Phone? {
  claim if result is not none { stored.owner == user.id or user.role >= Role.master.rank() }

  if stored.owner != user.id and not may(user.role, :see_phones) { return none }
  copy stored.read(private_rows.read_as(stored.owner))
}

pub fn phone_of(db: State, user: User, owner_id: Str) -> Phone? {
  phone(user, try db.phones.get(owner_id))
}
