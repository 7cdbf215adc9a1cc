// Wood that nobody logged. The answers were worked out by hand, from a stack of 150.
import test_tabs { css }
import server/scenarios { wait }
import ./board { headline }
import ./kiln_log { CheckIn }
import ./main { play }
import ./village { Village, burning }

// The kiln was lit at 19:00 with 150 bundles, for a plan of 200.
fn short_of_wood() -> Village {
  village = burning()
  village.replan((edit changed) => changed.stock = 150)
  village
}

test "a firebox whose wood nobody logged doesn't end the shortage" with scenarios, test_tabs {
  play(() => {
    village = short_of_wood()
    village.skip_to(10h + 10s)
    village.check_in(village.ann, CheckIn { chamber: 0, left: :bent, right: :bent })
    tab = village.bo.open_tab("/")
    for is_finished in [false, true] {
      if is_finished { village.finish(0) }
      wait(3s)
      expect headline(tab, "wood-outlook")[0] == "50 bundles short"
      expect tab.texts(css("#wood dd")) == ["0", "50", "100"]
    }
  })
}
