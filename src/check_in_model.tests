// Has a stoker make check-ins on the real page while they wander off and the fire moves on, and
// compares the form and the log with a plain record after each step.
import test_tabs
import server/scenarios { wait }
import ./main { play }
import ./test_helpers/check_in_form {
  Entering, Report, enter, form_in, logged_by_bo, press_check_in, typed_count,
}
import ./test_helpers/village { Village, burning }
import ./test_helpers/wandering { Absence, wander }

// The master may finish the chamber while the stoker is away.
type Step = enter(Entering) | wander(Absence, is_finished: Bool) | finish_chamber | discard | send
type Steps = List<Step> where it.size <= 6

data Model { finished: Size = 0, begun: Report? = none, sent: List<Report> = [] }

fn Model.shown(self) -> Report { @begun else Report { chamber: min(@finished, 2) } }

fn Model.enter(edit self, entering: Entering) {
  var begun = @shown()
  match entering {
    :one_more => begun.bundles += 1
    :type_count => begun.bundles = typed_count
    :bent_cone => begun.is_bent = true
    :note => begun.note += "x"
  }

  @begun = begun
}

// The top chamber is left burning, so that its cones can still be chosen.
fn finish_chamber(village: Village, edit model: Model) {
  if model.finished == 2 { return }
  village.fire_chamber(model.finished)
  model.finished += 1
}

fn run(steps: [Step]) {
  village = burning()
  var tab = village.bo.open_tab("/"), model = Model {}
  for step in steps + [Step.send] {
    match step {
      :enter(entering) => {
        enter(tab, entering)
        model.enter(entering)
      }
      :wander(absence, is_finished) => wander(
        village.bo,
        edit tab,
        "Board",
        absence,
        () => if is_finished { finish_chamber(village, edit model) },
      )
      :finish_chamber => finish_chamber(village, edit model)
      :discard => if model.begun.take() is not none {
        tab.reload()
        tab.click("Discard")
      }
      :send => if model.begun.take() is some(begun) {
        press_check_in(tab)
        model.sent.push(begun)
      }
    }

    wait(3s)
    expect form_in(tab) == model.shown()
  }

  expect logged_by_bo(village) == model.sent
}

test "whatever a stoker enters is logged once, for the chamber that they began it in" (
  first: Entering,
  steps: Steps,
) with scenarios, test_tabs {
  set_time_limit(10m)
  play(() => run([Step.enter(first)] + steps))
}
