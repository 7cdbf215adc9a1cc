// The screens at the width of a small phone, which is what a stoker has at the kiln.
import test_tabs { css }
import server/scenarios
import ./main { play }
import ./village { burning }

test "a chamber's long name stays inside its buttons" with scenarios, test_tabs {
  play(() => {
    village = burning()
    village.replan(
      (edit changed) => changed.chambers[0].name = "The great firebox at the foot of a hill"
    )
    tab = village.master.open_tab("/")
    tab.resize(360, 800)
    for button in ["#check-in button.primary", "#fire > button"] {
      expect not tab.overflows_horizontally(css(button))
    }
  })
}
