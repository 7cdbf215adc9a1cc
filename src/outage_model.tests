// Has a stoker go on using the real page while their check-ins meet a bad network. Whatever the
// form took has to end up in the log once, under its chamber, and whatever it didn't, it has to
// refuse.
import test_tabs { BrowserTab, css }
import server/scenarios { wait }
import ./main { play }
import ./test_helpers/check_in_form {
  Entering, Report, enter, form_in, logged_by_bo, press_check_in,
}
import ./test_helpers/village { Village, burning }
import ./test_helpers/wandering { Absence, wander }

type Fault = cut_off_after_saving | offline | replies_lost | requests_lost

// A typed count replaces wood that the form had taken, and this only adds up.
type Adding = Entering where it is not :type_count
type Step = enter(Adding) | send(Fault?) | reconnect | wander(Absence) | finish_chamber

// What was taken for one chamber. `notes` counts their letters.
data Taken { bundles: Int = 0, cones: Int = 0, notes: Int = 0 }

fn logged(village: Village) -> List<Taken> {
  reports = logged_by_bo(village)
  List.filled_by(3, chamber => {
    here = reports.filter(it => it.chamber == chamber)
    Taken {
      bundles: here.sum(it => it.bundles),
      cones: here.count(it => it.is_bent),
      notes: here.sum(it => it.note.size),
    }
  })
}

fn enter_unless_locked(tab: BrowserTab, edit taken: List<Taken>, entering: Adding) {
  if tab.is_disabled(entering.control) {
    expect tab.has_text(css("#check-in"), "can't take anything more")
    return
  }

  shown = form_in(tab)
  edit here = taken[shown.chamber]
  match entering {
    :one_more => here.bundles += 1
    :bent_cone => if not shown.is_bent { here.cones += 1 }
    :note => here.notes += 1
    :type_count => panic("it isn't an Adding")
  }

  enter(tab, entering)
}

fn send(tab: BrowserTab, fault: Fault?) {
  path = "/_calls/stoking/check_in"
  match fault {
    none => {}
    some(:cut_off_after_saving) => tab.set_network(:lost_reply(1), optional: true)
    some(:offline) => tab.set_network(:offline)
    some(:replies_lost) => tab.set_network(:lost_reply(1000), only: path, optional: true)
    some(:requests_lost) => tab.set_network(:lost_request(1000), only: path, optional: true)
  }

  press_check_in(tab)
  if fault == :cut_off_after_saving { tab.set_network(:offline) }
  wait(1m)
}

// A page that was left with a check-in on its way may ask what became of it. `earlier` is the log
// from before that was sent.
fn say_if_saved(tab: BrowserTab, village: Village, earlier: [Taken]) {
  wait(15s)
  if tab.is_visible("It was saved") {
    tab.click(if logged(village) == earlier { "It wasn't saved" } else { "It was saved" })
  }
}

fn run(steps: [Step]) {
  village = burning()
  var tab = village.bo.open_tab("/"), taken = List.filled(3, Taken {}), earlier = logged(village)
  var finished: Size = 0, is_offline = false
  for step in steps {
    match step {
      :enter(entering) => enter_unless_locked(tab, edit taken, entering)
      :send(fault) => {
        say_if_saved(tab, village, earlier)
        if tab.is_enabled("One more") { earlier = logged(village) }
        send(tab, fault)
        if fault is some(kind) { is_offline = kind is :cut_off_after_saving | :offline }
      }
      :reconnect => {
        tab.set_network(:ok)
        is_offline = false
        wait(15s)
      }
      :wander(absence) => {
        // No other screen loads without a signal.
        if replace(edit is_offline, false) { tab.set_network(:ok) }
        wander(village.bo, edit tab, "Board", absence, () => {})
      }
      :finish_chamber => if finished < 2 {
        village.fire_chamber(finished)
        finished += 1
        wait(3s)
      }
    }
  }

  tab.set_network(:ok)
  say_if_saved(tab, village, earlier)

  // The form may have set one draft aside for another.
  for _ in 0..2 {
    shown = form_in(tab)
    if shown != Report { chamber: shown.chamber } { send(tab, none) }
    if tab.count("Continue here") > 0 { tab.click(css("#check-in button", text: "Continue here")) }
  }

  expect logged(village) == taken
}

test "whatever the form takes in an outage is logged once, for its chamber" (
  fault: Fault,
  step: Step,
) with scenarios, test_tabs {
  set_time_limit(10m)
  entering: List<Step> = [:enter(:one_more), :enter(:bent_cone), :enter(:note)]
  play(() => run([Step.enter(:one_more), :send(fault)] + entering + [step] + entering))
}
