// The screens at the width of a small phone, which is what a stoker has at the kiln.
import calls { Edit }
import test_tabs { css }
import server/scenarios
import ./account
import ./crews
import ./kiln_log { CheckIn }
import ./main { play }
import ./people { id_of }
import ./test_helpers/village { burning }

test "a chamber's long name stays inside its buttons" with scenarios, test_tabs {
  play(() => {
    village = burning()
    village.replan(
      (edit changed) => changed.chambers[0].name = "The great firebox at the foot of a hill"
    )
    tab = village.master.open_tab("/")
    tab.resize(360, 800)
    for button in ["#check-in button.primary", "#fire > button"] {
      expect not tab.overflows_horizontally(css(button))
    }
  })
}

test "the question before finishing fits, with a long name and a refusal"
    with scenarios, test_tabs {
  play(() => {
    (village, name) = (burning(), "m".repeat(40))
    village.replan((edit changed) => changed.chambers[0].name = name)
    village.report_ready(0)
    tab = village.master.open_tab("/")
    tab.resize(360, 800)
    tab.click("Finish {name}")
    tab.type("Finished at", "18:59")
    tab.click("It's finished")
    expect tab.is_visible("{name} only started at 19:00.")
    expect not tab.overflows_horizontally(css("dialog"))
  })
}

test "no screen scrolls sideways, though every name is as long as it can be"
    with scenarios, test_tabs {
  set_time_limit(5m)
  play(() => {
    (village, letter) = (burning(), each("m", "窯"))
    (master, pine) = (copy village.master, copy village.pine)
    _ = master.send(Server.account.rename(Edit.of("Kiln master", letter.repeat(100))))
    _ = master.send(Server.crews.rename(pine, Edit.of("Pine", letter.repeat(30))))
    master.send(Server.crews.assign(id_of(master, "master"), pine))
    others = List.filled_by(4, i => master.send(Server.crews.add("{letter.repeat(29)}{i}")))
    village.replan((edit changed) => {
      changed.name = letter.repeat(40)
      for edit chamber in changed.chambers { chamber.name = letter.repeat(40) }
      changed.chambers[1].rota = changed.chambers[1].rota + others + [pine]
    })

    village.skip_to(10h)
    village.fire_chamber(0)
    village.hand_over(master, others[3])
    village.check_in(master, CheckIn {
      chamber: 1,
      bundles: 100,
      left: :bent,
      note: letter.repeat(300),
    })

    tab = master.open_tab("/")
    tab.resize(360, 800)
    var too_wide = List<Text>()
    for address in [
      "/",
      "/plan",
      "/crews",
      "/people",
      "/account",
      "/records",
      "/records/{village.firing_id}",
    ] {
      tab.visit(address)
      if tab.overflows_horizontally(css("html")) { too_wide.push(address) }
    }

    expect too_wide == []
  })
}
