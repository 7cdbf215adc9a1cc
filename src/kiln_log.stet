// What the stokers report during a firing. Every total and every cone's state is read from these
// entries, so there's no running total that one stoker could overwrite for another.
import ../share/kiln_time { minute }
import ./plan { Bundles }

pub type Side = left | right

// A test cone stands until the heat softens it. Its side is ready once it has bent right over.
pub type Cone = standing | leaning | bent

pub type Burned = Int where 0 <= it <= 999, "Enter from 0 to 999 bundles."
pub type Note = Text where it.char_count() <= 300, "Keep the note to 300 characters."

// `chamber` is the one that the stoker's screen showed. A cone that they didn't look at is none.
pub data CheckIn {
  chamber: Size,
  bundles: Burned = 0,
  left: Cone? = none,
  right: Cone? = none,
  note: Note = "",
}

pub type Event = check_in(CheckIn) | delivery(Bundles)

// An entry that has been struck out stays in the log, and no longer counts.
pub data Entry { author_id: Text, at: Moment, event: Event, struck_by: Text? = none }

fn Entry.burned_in(self, chamber: Int) -> Burned {
  match @event {
    :check_in(report) if report.chamber == chamber and @struck_by is none => report.bundles
    else => 0
  }
}

pub fn Entry.cone(self, chamber: Int, side: Side) -> Cone? {
  match @event {
    :check_in(report) if report.chamber == chamber and @struck_by is none => if side is :left {
      report.left
    } else {
      report.right
    }
    else => none
  }
}

// Here and below, `log` has one firing's entries, oldest first.
pub fn burned(log: [Entry], chamber: Int) -> Int { log.sum(entry => Int(entry.burned_in(chamber))) }

pub fn all_burned(log: [Entry]) -> Int {
  log.sum(entry => match entry.event {
    :check_in(report) if entry.struck_by is none => Int(report.bundles)
    else => 0
  })
}

pub fn brought_in(log: [Entry]) -> Int {
  log.sum(entry => match entry.event {
    :delivery(bundles) if entry.struck_by is none => Int(bundles)
    else => 0
  })
}

// The latest check-in that looked at this cone.
pub fn last_look(log: [Entry], chamber: Int, side: Side) -> Entry? {
  log.last_where(entry => entry.cone(chamber, side) is not none)
}

pub fn is_ready(log: [Entry], chamber: Int) -> Bool {
  // The rules and the code both call this, so only this claim would notice a mistake in it.
  claim result == (last_seen_bent(log, chamber, :left) and last_seen_bent(log, chamber, :right))

  is_bent(log, chamber, :left) and is_bent(log, chamber, :right)
}

// This goes by the reports that had come in by the end of that minute.
pub fn was_ready_at(log: [Entry], chamber: Int, at: Moment) -> Bool {
  // The rules and the code share this too.
  claim result == (seen_bent_by(log, chamber, :left, at) and seen_bent_by(log, chamber, :right, at))

  was_bent_at(log, chamber, :left, at) and was_bent_at(log, chamber, :right, at)
}

fn was_bent_at(log: [Entry], chamber: Int, side: Side, at: Moment) -> Bool {
  look = log.last_where(it => minute(it.at) <= minute(at) and it.cone(chamber, side) is not none)
  look?.cone(chamber, side) == :bent
}

fn is_bent(log: [Entry], chamber: Int, side: Side) -> Bool {
  last_look(log, chamber, side) is some(entry) and entry.cone(chamber, side) == :bent
}

// ## What's proved

// Someone reported this cone bent, and nobody has reported on it since.
spec fn last_seen_bent(log: [Entry], chamber: Int, side: Side) -> Bool {
  any i in 0..log.size {
    reported(log[i], chamber, side) == :bent
      and every later in i + 1..log.size { reported(log[later], chamber, side) is none }
  }
}

// The same, of the entries from that minute or before.
spec fn seen_bent_by(log: [Entry], chamber: Int, side: Side, at: Moment) -> Bool {
  any i in 0..log.size {
    minute(log[i].at) <= minute(at)
      and reported(log[i], chamber, side) == :bent
      and every later in i + 1..log.size {
        minute(log[later].at) > minute(at) or reported(log[later], chamber, side) is none
      }
  }
}

spec fn reported(entry: Entry, chamber: Int, side: Side) -> Cone? {
  Entry { event: :check_in(report), struck_by: none, .. } = entry else return none
  if report.chamber != chamber { return none }
  match side {
    :left => report.left
    :right => report.right
  }
}

// Whatever is in the log already, a check-in adds all its wood to its own chamber and to the total,
// and none to any other chamber.
pub proof fn each_check_in_counts(log: [Entry], report: CheckIn, chamber: Int) {
  require log.last() is some(last) and last.event == :check_in(report) and last.struck_by is none

  spec earlier = log[..log.size - 1]
  claim burned(log, chamber)
    == burned(earlier, chamber) + (if chamber == report.chamber { report.bundles } else { 0 })
  claim all_burned(log) == all_burned(earlier) + report.bundles
  claim brought_in(log) == brought_in(earlier)
}

// A delivery adds all its wood to the pile, and burns none.
pub proof fn each_delivery_counts(log: [Entry], bundles: Bundles, chamber: Int) {
  require log.last() is some(last) and last.event == :delivery(bundles) and last.struck_by is none

  spec earlier = log[..log.size - 1]
  claim brought_in(log) == brought_in(earlier) + bundles
  claim burned(log, chamber) == burned(earlier, chamber) and all_burned(log) == all_burned(earlier)
}

// Wherever an entry that's struck out stands, each sum is that of the entries around it.
pub proof fn a_struck_entry_counts_for_nothing(log: [Entry], at: Size, chamber: Int) {
  require at < log.size and log[at].struck_by is not none

  spec below = log[..at]
  spec above = log[at + 1..]
  claim burned(log, chamber) == burned(below, chamber) + burned(above, chamber)
  claim all_burned(log) == all_burned(below) + all_burned(above)
  claim brought_in(log) == brought_in(below) + brought_in(above)
}

pub proof fn an_empty_log_has_no_wood(log: [Entry], chamber: Int) {
  require log.is_empty()

  claim burned(log, chamber) == 0 and all_burned(log) == 0 and brought_in(log) == 0
}
