// The crews, and who is in each.
import avatar { Avatar }
import editing { Draft }
import icons { Icon }
import widgets/dialog
import widgets/menus
import ../../src/crews { Crew, Roster, Stoker }
import ./layout { Field, Shell }

view CrewsScreen() at "/crews" in Shell {
  live roster = await Server.crews.roster()

  <title>"Crews"</title>
  <header>
    <h1>"Crews"</h1>
    if @roster.may_arrange { <NewCrewForm/> }
  </header>
  if @roster.crews.is_empty() {
    <p class="empty">"There are no crews yet. The kiln master adds them here."</p>
  }
  <div class="crews">
    for crew in @roster.crews { <CrewCard crew={crew} roster={@roster}/> }
    if not @roster.without_crew.is_empty() {
      <article class="card stack" aria-label="Not in a crew">
        <h2 class="muted">"Not in a crew"</h2>
        <StokerList stokers={@roster.without_crew} crew_id={none} roster={@roster}/>
      </article>
    }
  </div>
}

view NewCrewForm() {
  <form
    class="row"
    on.submit={
      _ = await Server.crews.add(form)
      form.reset()
    }
  >
    <div><input name="name" aria-label="New crew" placeholder="New crew" required/></div>
    <button class="primary">"Add crew"</button>
  </form>
}

view CrewCard(crew: Crew, roster: Roster) {
  var is_renaming = false

  <article class="card stack" aria-label={crew.name}>
    <div class="row">
      <h2>{crew.name}</h2>
      if roster.may_arrange {
        <menus.Menu class="ghost icon end" aria-label="Change {crew.name}">
          view label() { <Icon name={icons.ellipsis}/> }
          <menus.MenuItem on.click={@is_renaming = true}>"Rename"</menus.MenuItem>
          <menus.MenuItem on.click={await ask_to_remove(crew)}>"Remove"</menus.MenuItem>
        </menus.Menu>
      }
    </div>
    if crew.stokers.is_empty() { <p class="muted">"Nobody is in this crew yet."</p> }
    <StokerList stokers={crew.stokers} crew_id={crew.id} roster={roster}/>
    if @is_renaming {
      <RenameDialog crew={crew} on.close={@is_renaming = false}/>
    }
  </article>
}

fn ask_to_remove(take crew: Crew) {
  detail = "Its stokers will be left without a crew."
  if await dialog.confirm("Remove {crew.name}?", detail, "Remove crew", is_destructive: true) {
    await Server.crews.remove(crew.id)
  }
}

view RenameDialog(crew: Crew, on.close) {
  var draft = Draft.of(crew.name)

  <dialog.Dialog aria-label="Rename {crew.name}" on.close={on.close()}>
    <form
      edits={edit @draft}
      key={crew.id}
      on.submit={
        await Server.crews.rename(crew.id, form)
        on.close()
      }
    >
      <Field label="Crew's name" value={edit @draft} required autofocus/>
      <footer>
        <button type="button" on.click={on.close()}>"Cancel"</button>
        <button class="primary">"Save"</button>
      </footer>
    </form>
  </dialog.Dialog>
}

view StokerList(stokers: [Stoker], crew_id: Text?, roster: Roster) {
  <ul class="list">
    for stoker in stokers {
      <li>
        <Avatar name={stoker.name}/>
        <div>
          <span class="name">{stoker.name}</span>
          if stoker.phone is some(number) {
            <small><a href="tel:{number.replace(" ", "")}">{number}</a></small>
          }
        </div>
        if roster.may_arrange and not roster.crews.is_empty() {
          <MoveMenu stoker={stoker} crew_id={crew_id} all_crews={roster.crews}/>
        }
      </li>
    }
  </ul>
}

view MoveMenu(stoker: Stoker, crew_id: Text?, all_crews: [Crew]) {
  <menus.Menu class="ghost small" aria-label="Move {stoker.name}">
    view label() { "Move" }
    for crew in all_crews if crew_id != crew.id {
      <menus.MenuItem on.click={await Server.crews.assign(stoker.id, crew.id)}>
        "To {crew.name}"
      </menus.MenuItem>
    }
    if crew_id is not none {
      <menus.MenuItem on.click={await Server.crews.assign(stoker.id, none)}>
        "Out of this crew"
      </menus.MenuItem>
    }
  </menus.Menu>
}
