// What the stokers report during a firing. Every total and every cone's state is read from these
// entries, so there's no running total that one stoker could overwrite for another.
import ./plan { Bundles }

pub type Side = left | right

// A test cone stands until the heat softens it. Its side is ready once it has bent right over.
pub type Cone = standing | leaning | bent

pub type Burned = Int where 0 <= it <= 999, "Enter from 0 to 999 bundles."
pub type Note = Text where it.char_count() <= 300, "Keep the note to 300 characters."

// `chamber` is the one that the stoker's screen showed. A cone that they didn't look at is none.
pub data CheckIn {
  chamber: Size,
  bundles: Burned = 0,
  left: Cone? = none,
  right: Cone? = none,
  note: Note = "",
}

pub type Event = check_in(CheckIn) | delivery(Bundles)

// An entry that has been struck out stays in the log, and no longer counts.
pub data Entry { author_id: Text, at: Moment, event: Event, struck_by: Text? = none }

fn Entry.burned_in(self, chamber: Int) -> Burned {
  match @event {
    :check_in(report) if report.chamber == chamber and @struck_by is none => report.bundles
    else => 0
  }
}

pub fn Entry.cone(self, chamber: Int, side: Side) -> Cone? {
  match @event {
    :check_in(report) if report.chamber == chamber and @struck_by is none => if side is :left {
      report.left
    } else {
      report.right
    }
    else => none
  }
}

// Here and below, `log` has one firing's entries, oldest first.
pub fn burned(log: [Entry], chamber: Int) -> Int { log.sum(entry => Int(entry.burned_in(chamber))) }

pub fn all_burned(log: [Entry]) -> Int {
  log.sum(entry => match entry.event {
    :check_in(report) if entry.struck_by is none => Int(report.bundles)
    else => 0
  })
}

pub fn brought_in(log: [Entry]) -> Int {
  log.sum(entry => match entry.event {
    :delivery(bundles) if entry.struck_by is none => Int(bundles)
    else => 0
  })
}

// The latest check-in that looked at this cone.
pub fn last_look(log: [Entry], chamber: Int, side: Side) -> Entry? {
  log.last_where(entry => entry.cone(chamber, side) is not none)
}

pub fn is_ready(log: [Entry], chamber: Int) -> Bool {
  is_bent(log, chamber, :left) and is_bent(log, chamber, :right)
}

pub fn is_bent(log: [Entry], chamber: Int, side: Side) -> Bool {
  last_look(log, chamber, side) is some(entry) and entry.cone(chamber, side) == :bent
}
