// The master's plan for a firing. A form shows the message that follows each `where`.
import time
import server/store
import ../share/kiln_time

pub type Name = Text
  where not it.is_blank() and it.char_count() <= 40, "Enter a name of up to 40 characters."

pub type Hours = Decimal(1) where 0.5 <= it <= 99.0, "Enter from 0.5 to 99 hours."
pub type Bundles = Int where 1 <= it <= 9_999, "Enter from 1 to 9,999 bundles."
pub type Stock = Int where 0 <= it <= 99_999, "Enter from 0 to 99,999 bundles."
pub type Shift = Decimal(1) where 1.0 <= it <= 12.0, "Enter from 1 to 12 hours."

// The ids of the crews that take turns at a chamber, in order.
pub type Rota = List<Text>
  where it.size <= 6 and it.all(id => it.count(other => other == id) == 1),
    "A rota has up to six different crews."

// `id` only tells the rows of the plan's form apart. Everything else goes by a chamber's position.
pub data Chamber { key id: Int, name: Name, hours: Hours, bundles: Bundles, rota: Rota = [] }

pub Chamber is store.Row {
  version = 2

  fn upgrade(take old: ChamberV1) -> Chamber {
    rota: Rota = if old.crew_id is some(id) { [id] } else { [] }
    Chamber { id: old.id, name: old.name, hours: old.hours, bundles: old.bundles, rota }
  }
}

// This is how a chamber was saved while it had one crew.
data ChamberV1 { key id: Int, name: Name, hours: Hours, bundles: Bundles, crew_id: Text? = none }

pub ChamberV1 is store.Row

// From the bottom of the hill to the top.
pub type Chambers = List<Chamber> where 1 <= it.size <= 20, "A kiln has from 1 to 20 chambers."

pub data Plan {
  name: Name,
  day: time.Date,
  time: time.TimeOfDay,
  stock: Stock,
  chambers: Chambers,
  shift: Shift = 4.0,
}

pub fn Plan.start(self) -> Moment { kiln_time.moment(@day, @time) }

pub fn Chamber.minutes(self) -> Int {
  claim result * 10 == @hours.units * 60  // A unit is a tenth of an hour.

  @hours.units * 6
}

// Whether this crew stays on while this chamber burns. None does, if its rota is empty.
pub fn Chamber.keeps_on(self, crew_id: Text?) -> Bool {
  // The claims and the code share this and the next, so each has a claim of its own.
  claim result == ((any id in @rota { id == crew_id }) or (crew_id is none and @rota.size == 0))

  match crew_id {
    some(id) => @rota.has(id)
    none => @rota.is_empty()
  }
}

// The next crew in the rota, going round.
pub fn Chamber.relief_for(self, crew_id: Text?) -> Text? {
  claim (result is none) == (@rota.size < 2 or not @keeps_on(crew_id))
  claim if result is not none {
    any i, id in @rota {
      id == crew_id and result == @rota[if i + 1 < @rota.size { i + 1 } else { 0 }]
    }
  }

  if @rota.size < 2 { return none }
  at = try @rota.find(try crew_id)
  @rota[(at + 1) % @rota.size]
}

pub fn Plan.shift_length(self) -> Duration { 6m * @shift.units }

pub fn Plan.gives_work_to(self, crew_id: Str) -> Bool {
  @chambers.any(chamber => chamber.rota.has(crew_id))
}

// What the master starts from if the kiln has never been fired.
pub fn typical(day: time.Date) -> Plan {
  Plan {
    name: "First firing",
    day,
    time: time.TimeOfDay { hour: 6, minute: 0, second: 0, ms: 0 },
    stock: 420,
    chambers: [
      Chamber { id: 1, name: "Firebox", hours: 16.0, bundles: 140 },
      Chamber { id: 2, name: "Second chamber", hours: 8.0, bundles: 70 },
      Chamber { id: 3, name: "Third chamber", hours: 6.0, bundles: 60 },
      Chamber { id: 4, name: "Fourth chamber", hours: 6.0, bundles: 55 },
      Chamber { id: 5, name: "Top chamber", hours: 5.0, bundles: 50 },
    ],
  }
}
