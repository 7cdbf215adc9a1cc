// The plan, and the plain firings and entries, that tests start from.
import time
import ../firing { Finish, Firing }
import ../forecast
import ../kiln_log { Burned, CheckIn, Entry }
import ../plan { Chamber, Plan, Rota }
import ../woodpile
import ../woodpile { Woodpile }

// Scenes begin at 18:00 on Monday 1 March at the kiln. This is to be lit an hour later, and takes
// 20 hours and 200 bundles.
pub fn spring_plan(pine: Text? = none, cedar: Text? = none) -> Plan {
  Plan {
    name: "Spring firing",
    day: time.Date { year: 2027, month: 3, day: 1 },
    time: time.TimeOfDay { hour: 19, minute: 0, second: 0, ms: 0 },
    stock: 220,
    chambers: [
      Chamber { id: 1, name: "Firebox", hours: 10.0, bundles: 100, rota: alone(pine) },
      Chamber { id: 2, name: "Middle", hours: 6.0, bundles: 60, rota: alone(cedar) },
      Chamber { id: 3, name: "Top", hours: 4.0, bundles: 40, rota: alone(pine) },
    ],
  }
}

fn alone(crew_id: Text?) -> Rota {
  if crew_id is some(id) { [id] } else { [] }
}

// A firing that was lit at this time, and whose chambers were finished at those.
pub fn fired(plan: Plan, lit_at: Moment, finished_at: [Moment] = []) -> Firing {
  var firing = Firing { plan }.lit(lit_at)
  for at in finished_at { firing = firing.finished(Finish { at, master_id: "master" }) }
  firing
}

pub fn entry(report: CheckIn) -> Entry {
  Entry { author_id: "ann", at: Moment.epoch(), event: :check_in(report) }
}

pub const start = spring_plan().start()

// A firing that was lit on time, and whose chambers were finished this long after that.
pub fn lit(finished_after: [Duration] = []) -> Firing {
  fired(spring_plan("pine", "cedar"), start, finished_after.map(after => start + after))
}

pub fn wood(chamber: Size, bundles: Burned) -> Entry { entry(CheckIn { chamber, bundles }) }

// The woodpile this long after the planned start.
pub fn pile(firing: Firing, log: [Entry], after: Duration) -> Woodpile {
  woodpile.of(firing, log, forecast.of(firing, log, start + after).stints, start + after)
}
