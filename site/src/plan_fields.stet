// The fields of a plan, for a new firing or one that's being changed.
import editing { Draft }
import icons { Icon }
import ../../share/kiln_time
import ../../share/wording
import ../../src/plan { Chamber, Plan }
import ../../src/planning { CrewChoice, PlanSheet }
import ./layout { Field }
import ./rota_field { RotaField }

pub view PlanFields(edit plan: Draft<Plan>, sheet: PlanSheet) {
  live finished = sheet.plan.chambers[..sheet.finished_count].list()
  live overtaken = List
    .filled_by(min(@finished.size, @plan.chambers.size), i => i)
    .filter(i => @plan.chambers[i].value() != @finished[i])

  // An id only has to differ from the other rows', and this range makes a clash too rare to meet.
  fn add_chamber() { @plan.chambers.add().id.set(Random.below(1 << 50)) }

  // This goes by the chamber's id, since its row may have moved during a drag.
  fn set_rota(id: Int?, take crew_ids: List<Text>) {
    at = @plan.chambers.find_where(it => it.id.value() == id) else return
    @plan.chambers[at].rota.set(crew_ids)
  }

  // A chamber may be finished with a change to it unsaved. That has to go, or the plan could never
  // be saved. This watches the draft, since a kept one is only put back after the form has
  // appeared.
  task restore_finished_chambers {
    restart on @overtaken

    for i in copy @overtaken { @plan.chambers[i].set(@finished[i]) }
  }

  <div class="plan-basics">
    <Field label="Name" value={edit @plan.name} required/>
    <Field
      label="Day to light"
      type="date"
      value={edit @plan.day}
      required
      disabled={sheet.is_lit}
    />
    <Field
      label="Time, in Japan"
      type="time"
      value={edit @plan.time}
      required
      disabled={sheet.is_lit}
    />
    <Field
      label="Bundles stacked at the start"
      inputmode="numeric"
      value={edit @plan.stock}
      required
    />
    <Field label="Hours in a shift" inputmode="decimal" value={edit @plan.shift} required/>
  </div>
  <h2>"Chambers, from the bottom of the hill"</h2>
  <ol class="plan-chambers">
    for i, chamber in @plan.chambers {
      <li>
        <span class="position">"{i + 1}"</span>
        if @finished.get(i) is some(fired) {
          // allow(old-index): it only words the labels
          <FinishedChamber chamber={fired} number={i + 1} crews={sheet.crews}/>
        } else {
          <ChamberFields chamber={edit @plan.chambers[i]} number={i + 1}>
            <div form-part={edit @plan.chambers[i].rota}>
              // allow(old-index): it only words the labels, and a change goes by id
              <RotaField
                ids={chamber.rota.map(id => Text(id.text()))}
                number={i + 1}
                crews={sheet.crews}
                on.change={set_rota(chamber.id.value(), value)}
              />
            </div>
          </ChamberFields>
        }
        if not sheet.is_lit {
          <button
            type="button"
            class="ghost icon"
            aria-label="Remove chamber {i + 1}"
            disabled={@plan.chambers.size == 1}
            on.click={_ = @plan.chambers.remove(i)}
          >
            <Icon name={icons.x}/>
          </button>
        }
      </li>
    }
  </ol>
  <div class="row">
    if sheet.is_lit {
      <p class="muted">"The kiln is lit, so only the chambers that aren't finished can change."</p>
    } else {
      <button type="button" on.click={add_chamber()}>
        <Icon name={icons.plus}/>"Add a chamber"
      </button>
    }
    <Totals plan={@plan}/>
  </div>
  if sheet.crews.is_empty() {
    <p class="muted">
      "Once you've " <a href="/crews">"added crews"</a> ", you can put them in each chamber's rota."
    </p>
  }
}

view ChamberFields(edit chamber: Draft<Chamber>, number: Int, children: view()) {
  <fieldset>
    <Field label="Name" aria-label="Name of chamber {number}" value={edit @chamber.name} required/>
    <Field
      label="Hours"
      aria-label="Hours for chamber {number}"
      inputmode="decimal"
      value={edit @chamber.hours}
      required
    />
    <Field
      label="Bundles"
      aria-label="Bundles for chamber {number}"
      inputmode="numeric"
      value={edit @chamber.bundles}
      required
    />
    children()
  </fieldset>
}

// This is drawn from the saved plan. If its locked fields were tied to the draft, one change to
// them would stop a kept draft from being put back at all.
view FinishedChamber(chamber: Chamber, number: Int, crews: [CrewChoice]) {
  <fieldset disabled>
    <Field label="Name" aria-label="Name of chamber {number}" value={chamber.name}/>
    <Field label="Hours" aria-label="Hours for chamber {number}" value="{chamber.hours}"/>
    <Field label="Bundles" aria-label="Bundles for chamber {number}" value="{chamber.bundles}"/>
    <RotaField ids={chamber.rota} number={number} crews={crews} is_locked/>
  </fieldset>
}

view Totals(plan: Draft<Plan>) {
  live tenths_of_hours = plan.chambers.sum(chamber => chamber.hours.value()?.units else 0)
  live bundles = plan.chambers.sum(chamber => chamber.bundles.value() else 0)

  <output class="end">
    "In all: {kiln_time.span(6m * @tenths_of_hours)} and {wording.bundles(@bundles)}"
  </output>
}
