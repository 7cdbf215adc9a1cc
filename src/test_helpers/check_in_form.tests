// Works the check-in form, and reads back what it holds and what it has sent.
import test_tabs { BrowserTab, css }
import ../records
import ./village { Village }

pub table Entering | control: Str {
  one_more         | "One more"
  type_count       | "Bundles since your last check-in"
  bent_cone        | "Left: Bent"
  note             | "Note"
}

pub const typed_count = 12

// A count replaces what's in its field. A note grows by one "x", so that notes can be added up.
pub fn enter(tab: BrowserTab, entering: Entering) {
  control = entering.control
  match entering {
    :one_more | :bent_cone => tab.click(control)
    :type_count => tab.type(control, "{typed_count}")
    :note => tab.type(control, tab.value(control) + "x")
  }
}

pub fn press_check_in(tab: BrowserTab) { tab.click(css("#check-in button.primary")) }

// A check-in, in the form or in the log. `is_bent` is for the left cone.
pub data Report { chamber: Int, bundles: Int = 0, is_bent: Bool = false, note: Text = "" }

const chambers: [Str] = ["Firebox", "Middle", "Top"]

pub fn form_in(tab: BrowserTab) -> Report {
  Report {
    chamber: chambers.find_where(it => tab.is_visible("Check in for {it}")) else panic("no form"),
    bundles: tab.value(css("#bundles")).to_int() else panic("the count is a number"),
    is_bent: tab.attribute("Left: Bent", "aria-pressed") == "true",
    note: tab.value("Note"),
  }
}

// Oldest first.
pub fn logged_by_bo(village: Village) -> List<Report> {
  lines = village.bo.send(Server.records.one(village.firing_id)).log.reversed()
  lines.filter(it => it.author == "bo").map(line => Report {
    chamber: chambers.find_where(it => line.chamber == it) else panic("it's a check-in"),
    bundles: line.bundles,
    is_bent: line.left == :bent,
    note: line.note,
  })
}
