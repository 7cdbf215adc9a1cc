import test_tabs { BrowserTab, css }
import server/scenarios
import ./account { joined, signed_in }
import ./main { play }
import ./people { id_of, invited }

fn names_in(tab: BrowserTab, crew: Str) -> List<Text> {
  tab.texts(css("article[aria-label='{crew}'] .name"))
}

test "the master adds, fills, renames and removes crews" with scenarios, test_tabs {
  play(() => {
    _ = (invited("bo"), invited("ann"), joined("newcomer"))
    tab = signed_in("master").open_tab("/crews")
    for name in ["Pine", "Cedar"] {
      tab.type("New crew", name)
      tab.click("Add crew")
    }

    for (stoker, crew) in [("bo", "Cedar"), ("ann", "Pine"), ("bo", "Pine")] {
      tab.click("Move {stoker}")
      tab.click("To {crew}")
    }

    expect names_in(tab, "Pine") == ["ann", "bo"] and names_in(tab, "Cedar").is_empty()
    expect names_in(tab, "Not in a crew") == ["Kiln master"]

    tab.click("Change Cedar")
    tab.click("Rename")
    tab.type("Crew's name", "Plum")
    tab.click("Save")
    tab.click("Change Pine")
    tab.click("Remove")
    tab.click("Remove crew")
    expect tab.texts(css("article h2")) == ["Plum", "Not in a crew"]
    expect names_in(tab, "Not in a crew") == ["ann", "bo", "Kiln master"]
  })
}

test "two crews can't share a name" with scenarios {
  play(() => {
    master = signed_in("master")
    (_, cedar) = (master.send(Server.crews.add("Pine")), master.send(Server.crews.add("Cedar")))
    expect master.send(Server.crews.add(" pine")) fails e and e.message.contains("already a crew")
    expect master.send(Server.crews.rename(cedar, Edit.of("Cedar", "PINE"))) fails e
      and e.message.contains("already a crew")
    expect master.send(Server.crews.rename(cedar, Edit.of("Cedar", "CEDAR"))) == "CEDAR"
  })
}

test "a crew only has people who have been let in and haven't left" with scenarios {
  play(() => {
    (master, (_, ann_id), _) = (signed_in("master"), invited("ann"), joined("bo"))
    pine = master.send(Server.crews.add("Pine"))
    expect master.send(Server.crews.assign(id_of(master, "bo"), pine)) fails e
      and e.message == "Only someone who has been let in can join a crew."

    master.send(Server.crews.assign(ann_id, pine))
    _ = master.send(Server.people.set_disabled(ann_id, true))
    expect master.send(Server.crews.roster()).crews[0].stokers.is_empty()
  })
}

test "a stoker sees the crews, but can't arrange them" with scenarios, test_tabs {
  play(() => {
    (ann, ann_id) = invited("ann")
    pine = signed_in("master").send(Server.crews.add("Pine"))
    tab = ann.open_tab("/crews")
    expect tab.is_visible("Pine") and tab.count(css("main button")) == 0
    expect ann.send(Server.crews.assign(ann_id, pine)) fails e
      and e.message == "Only the kiln master can arrange the crews."
  })
}

test "a stoker's phone number is shown to them and the master, until they take it away"
    with scenarios, test_tabs {
  play(() => {
    ((ann, _), (bo, _), master) = (invited("ann"), invited("bo"), signed_in("master"))
    own = ann.open_tab("/account")
    own.type("Your phone", "ring the temple")
    own.click("Save how to wake me")
    expect own.is_visible("Enter a number such as 090-1234-5678.")
    own.type("Your phone", "090-1111-2222")
    own.click("Save how to wake me")

    expect master.open_tab("/crews").attribute("090-1111-2222", "href") == "tel:090-1111-2222"
    expect not bo.open_tab("/crews").received_text().contains("1111-2222")
    own.type("Your phone", "")
    own.click("Save how to wake me")
    expect not master.open_tab("/crews").is_visible("090-1111-2222")
  })
}
