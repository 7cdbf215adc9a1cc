// Follows README.md's first firing, press by press, so that its figures stay true.
import test_tabs { css, open_tab }
import server/scenarios { wait }
import ./account { sign_in_by_form }
import ./main { play }
import ./test_helpers/screens { headline }

test "README.md's first firing gives the figures that it says" with scenarios, test_tabs {
  play(() => {
    tab = open_tab("/")
    sign_in_by_form(tab, "master", "a-password")
    tab.click("Crews")
    for crew in ["Pine", "Cedar"] {
      tab.type("New crew", crew)
      tab.click("Add crew")
    }

    tab.click("Plan")
    for (chamber, crew) in [(1, "Pine"), (2, "Cedar")] {
      tab.click("Add a crew to chamber {chamber}")
      tab.click(css("[role=menuitem]", text: crew))
    }

    tab.click("Put it on the board")
    expect headline(tab, "wood-outlook")
      == ["The wood should last", "At this pace there will be 45 bundles to spare."]

    tab.click("Light the kiln")
    tab.click("It's lit")
    expect tab.is_visible("Firebox is burning")
    expect headline(tab, "my-turn")[0] == "Cedar is needed in 15 h 59 min"

    wait(1m)
    tab.type("Bundles since your last check-in", "175")
    for button in ["Left: Bent", "Right: Bent", "Check in for Firebox"] { tab.click(button) }
    expect headline(tab, "my-turn")[0] == "Cedar is needed any moment now"

    tab.click("Finish Firebox")
    tab.click("It's finished")
    expect tab.is_visible("Second chamber is burning")
    expect tab.texts(css("#turns li:first-child strong")) == ["Cedar", "stoking now"]
    expect tab.texts(css("#wood dd")) == ["175", "245", "295"]
    expect headline(tab, "wood-outlook")[0] == "50 bundles short"
    expect tab.has_text(css("#wood"), "The forecast allows 25% more wood than planned.")
    expect tab.has_text(css("#turns"), "The forecast allows 50% less time than planned.")
  })
}
