// Where the master plans the next firing, or changes the plan of the one that's open.
import calls
import drafts
import editing { Draft }
import icons { Icon }
import router
import widgets/dialog
import ../../src/plan { Plan }
import ../../src/planning { PlanSheet }
import ./layout { Shell }
import ./plan_fields { PlanFields }

view PlanScreen() at "/plan" in Shell {
  live sheet = await Server.planning.sheet()

  <title>"The plan"</title>
  if @sheet.firing_id is some(id) {
    <PlanEditor key={id} id={id} sheet={@sheet}/>
  } else {
    <NewPlan sheet={@sheet}/>
  }
}

view NewPlan(sheet: PlanSheet) {
  var draft = Draft<Plan>.blank().preset((edit new) => new.set(sheet.plan))

  <h1>"Plan the next firing"</h1>
  <form
    class="plan"
    edits={edit @draft}
    key={1}
    on.submit={
      _ = await Server.planning.create(form)
      router.push("/")
    }
  >
    <PlanFields plan={edit @draft} sheet={sheet}/>
    <drafts.Autosave name="new plan"/>
    <footer><button class="primary">"Put it on the board"</button></footer>
  </form>
}

// The form starts over if the kiln is lit meanwhile, since it may hold rows that can no longer be
// added or removed.
view PlanEditor(id: Text, sheet: PlanSheet) {
  var draft = Draft.of(sheet.plan)
  live decision = calls.deciding_on(sheet.plan)

  fn ask_to_discard() {
    detail = "It comes off everyone's board."
    if await dialog.confirm("Discard this plan?", detail, "Discard", is_destructive: true) {
      await Server.planning.discard(id, @decision.seen)
    }
  }

  <header>
    <h1>"The plan"</h1>
    if not sheet.is_lit {
      <button class="ghost" on.click={await ask_to_discard()}>
        <Icon name={icons.trash_2}/>"Discard the plan"
      </button>
    }
  </header>
  <form
    class="plan"
    edits={edit @draft}
    key="{id} {sheet.is_lit}"
    on.submit={
      await Server.planning.update(id, form)
      router.push("/")
    }
  >
    <PlanFields plan={edit @draft} sheet={sheet}/>
    <drafts.Autosave name="plan {id}"/>
    <footer><button class="primary">"Save the plan"</button></footer>
  </form>
}
