// Where the master plans the next firing, or changes the plan of the one that's open.
import editing { Draft }
import icons { Icon }
import router
import widgets/dialog
import ../../src/plan { Plan }
import ../../src/planning { PlanSheet }
import ./layout { Shell }
import ./plan_fields { PlanFields }

view PlanScreen() at "/plan" in Shell {
  live sheet = await Server.planning.sheet()

  <title>"The plan"</title>
  if @sheet.firing_id is some(id) {
    <PlanEditor id={id} sheet={@sheet}/>
  } else {
    <NewPlan sheet={@sheet}/>
  }
}

view NewPlan(sheet: PlanSheet) {
  var draft = Draft<Plan>.blank().preset((edit new) => new.set(sheet.plan))

  <h1>"Plan the next firing"</h1>
  <form
    class="plan"
    edits={edit @draft}
    key={1}
    on.submit={
      _ = await Server.planning.create(form)
      router.push("/")
    }
  >
    <PlanFields plan={edit @draft} sheet={sheet}/>
    <footer><button class="primary">"Put it on the board"</button></footer>
  </form>
}

view PlanEditor(id: Text, sheet: PlanSheet) {
  var draft = Draft.of(sheet.plan)

  <header>
    <h1>"The plan"</h1>
    if not sheet.is_lit {
      <button class="ghost" on.click={await ask_to_discard(id)}>
        <Icon name={icons.trash_2}/>"Discard the plan"
      </button>
    }
  </header>
  <form
    class="plan"
    edits={edit @draft}
    key={id}
    on.submit={
      await Server.planning.update(id, form)
      router.push("/")
    }
  >
    <PlanFields plan={edit @draft} sheet={sheet}/>
    <footer><button class="primary">"Save the plan"</button></footer>
  </form>
}

fn ask_to_discard(take id: Text) {
  detail = "It comes off everyone's board."
  if await dialog.confirm("Discard this plan?", detail, "Discard", is_destructive: true) {
    await Server.planning.discard(id)
  }
}
