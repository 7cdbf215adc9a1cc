// Has a stoker make check-ins on the real page while they wander off and the fire moves on, and
// compares the form and the log with a plain record after each step.
import test_tabs { BrowserTab, css }
import server/scenarios { wait }
import ./main { play }
import ./records
import ./test_helpers/village { Village, burning }
import ./test_helpers/wandering { Absence, wander }

type Entering = one_more | type_count | bent_cone | note

// The master may finish the chamber while the stoker is away.
type Step = enter(Entering) | wander(Absence, is_finished: Bool) | finish_chamber | discard | send
type Steps = List<Step> where it.size <= 6

const names: [Str] = ["Firebox", "Middle", "Top"]

data Begun { chamber: Int, bundles: Int = 0, is_bent: Bool = false, note: Text = "" }
data Model { finished: Size = 0, begun: Begun? = none, sent: List<Begun> = [] }

fn Model.shown(self) -> Begun { @begun else Begun { chamber: min(@finished, 2) } }

fn enter(tab: BrowserTab, edit begun: Begun, entering: Entering) {
  match entering {
    :one_more => {
      tab.click("One more")
      begun.bundles += 1
    }
    :type_count => {
      tab.type(css("#bundles"), "7")
      begun.bundles = 7
    }
    :bent_cone => {
      tab.click("Left: Bent")
      begun.is_bent = true
    }
    :note => {
      tab.type("Note", "Smoke")
      begun.note = "Smoke"
    }
  }
}

// The top chamber is left burning, so that its cones can still be chosen.
fn finish_chamber(village: Village, edit model: Model) {
  if model.finished == 2 { return }
  village.fire_chamber(model.finished)
  model.finished += 1
}

fn run(steps: [Step]) {
  village = burning()
  var tab = village.bo.open_tab("/"), model = Model {}
  for step in steps + [Step.send] {
    match step {
      :enter(entering) => {
        var begun = model.shown()
        enter(tab, edit begun, entering)
        model.begun = begun
      }
      :wander(absence, is_finished) => wander(
        village.bo,
        edit tab,
        "Board",
        absence,
        () => if is_finished { finish_chamber(village, edit model) },
      )
      :finish_chamber => finish_chamber(village, edit model)
      :discard => if model.begun.take() is not none {
        tab.reload()
        tab.click("Discard")
      }
      :send => if model.begun.take() is some(begun) {
        tab.click(css("#check-in button.primary"))
        model.sent.push(begun)
      }
    }

    wait(3s)
    expect form_in(tab) == model.shown()
  }

  lines = village.bo.send(Server.records.one(village.firing_id)).log.reversed()
  expect lines
      .filter(it => it.author == "bo")
      .map(it => (it.chamber, it.bundles, it.left == :bent, it.note))
    == model.sent.map(it => (some(Text(names[it.chamber])), it.bundles, it.is_bent, it.note))
}

fn form_in(tab: BrowserTab) -> Begun {
  Begun {
    chamber: names.find_where(name => tab.is_visible("Check in for {name}")) else panic("no form"),
    bundles: tab.value(css("#bundles")).to_int() else panic("the count is a number"),
    is_bent: tab.attribute("Left: Bent", "aria-pressed") == "true",
    note: tab.value("Note"),
  }
}

test "whatever a stoker enters is logged once, for the chamber that they began it in" (
  first: Entering,
  steps: Steps,
) with scenarios, test_tabs {
  set_time_limit(10m)
  play(() => run([Step.enter(first)] + steps))
}
