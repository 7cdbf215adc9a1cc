import test_tabs { css }
import server/scenarios
import ./account { signed_in }
import ./main { play }

test "crews are listed in the order that they were added" with scenarios, test_tabs {
  play(() => {
    tab = signed_in("master").open_tab("/")
    for name in ["Pine", "Cedar"] {
      tab.type("New crew", name)
      tab.click("Add crew")
    }

    expect tab.texts(css("main li")) == ["Pine", "Cedar"]
  })
}
