// The ways in which someone leaves a screen and comes back to it.
import test_tabs { BrowserTab }
import server/scenarios { TestClient, move_clock }

pub type Absence = link | back | back_much_later | reload | new_tab

// `link` is the screen's name in the header.
pub fn wander(who: TestClient, edit tab: BrowserTab, link: Str, absence: Absence, meanwhile: fn()) {
  address = tab.address()
  match absence {
    :link | :back | :back_much_later => tab.click("Crews")
    :reload => {}
    :new_tab => tab.close()
  }

  meanwhile()
  if absence is :back_much_later { move_clock(20m) }
  match absence {
    :link => tab.click(link)
    :back | :back_much_later => tab.back()
    :reload => tab.reload()
    :new_tab => tab = who.open_tab(address)
  }
}
