// Reads back what the board and a firing's record show.
import test_tabs { BrowserTab, css }
import server/scenarios { wait }
import ./village { Village }

pub fn headline(tab: BrowserTab, id: Str) -> List<Text> { tab.texts(css("#{id} h2, #{id} p")) }

pub fn turn_rows(tab: BrowserTab) -> List<Text> {
  tab.texts(css("#turns li strong, #turns li small")).chunks(4).map(row => row.join(" | "))
}

// The bundles burned, left and still needed, and the headline.
pub fn word_on_the_wood(tab: BrowserTab) -> Text {
  wait(3s)
  "{tab.texts(css("#wood dd")).join(" ")}: {headline(tab, "wood-outlook").join(". ")}"
}

// A table's rows, with their cells joined.
pub fn rows(tab: BrowserTab, within: Str, columns: Int) -> List<Text> {
  tab.texts(css("{within} tbody td")).chunks(columns).map(cells => cells.join(" | "))
}

// What the record says of each chamber's finish.
pub fn finishes(village: Village) -> List<Text> {
  village.ann.open_tab("/records/{village.firing_id}").texts(css("#chambers tbody td:last-child"))
}

// Each turn, and then each crew's total.
pub fn turns_worked(village: Village) -> List<Text> {
  tab = village.ann.open_tab("/records/{village.firing_id}")
  rows(tab, "#worked", 3)
    + tab.texts(css("#worked dt, #worked dd")).chunks(2).map(it => it.join(": "))
}
