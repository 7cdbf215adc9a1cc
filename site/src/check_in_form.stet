// A stoker's report of the wood that they've burned, and of the cones.
import editing { Draft }
import icons { Icon }
import widgets/toasts
import ../../share/wording
import ../../src/board { Board }
import ../../src/kiln_log { Burned, CheckIn, Cone, Note, Side }
import ../../src/stoking
import ./cones { ConePicture, cone_name, side_name }

// What the stoker types. It's kept in a draft, where text that doesn't fit stays and stops the
// form. A plain var would lose it at the next redraw, and the check-in would then go without it.
data Typed { bundles: Burned? = 0, note: Note = "" }

// The board moves on by itself when a chamber is finished. So the form holds on to the chamber
// that it showed when the stoker began, or their wood and cones would go to the wrong one. For the
// same reason, the browser mustn't put back what was typed before a reload.
pub view CheckInForm(board: Board) {
  var held_chamber: Size? = none
  var draft = Draft.of(Typed {})
  var left: Cone? = none
  var right: Cone? = none
  live reached = board.chambers.filter(it => it.heat is not :cold)
  live highest = @reached.last()?.position else 0
  live chamber = board.chambers[@held_chamber else @highest]

  fn hold() { @held_chamber = @chamber.position }

  fn count(change: Int) {
    hold()
    so_far = if @draft.bundles.text().is_blank() { 0 } else { @draft.bundles.value() else return }
    @draft.bundles.set(Burned.of(so_far + change) else return)
  }

  // What was seen of one chamber's cones says nothing about another's.
  fn move_to(position: Size) { (@held_chamber, @left, @right) = (position, none, none) }

  fn send(typed: Typed) {
    name = copy @chamber.name
    report = CheckIn {
      chamber: @chamber.position,
      bundles: typed.bundles else 0,
      left: @left,
      right: @right,
      note: typed.note,
    }

    await Server.stoking.check_in(board.firing_id, report)
    (@held_chamber, @left, @right) = (none, none, none)
    toasts.show("Checked in for {name}, with {wording.bundles(report.bundles)}.", kind: :success)
  }

  <form
    id="check-in"
    data-never-store=""
    edits={edit @draft}
    key={board.firing_id}
    on.submit={
      await send(form)
      form.reset()
    }
  >
    <div class="row">
      <h2>"Check in"</h2>
      <select class="end" aria-label="Chamber" value={@chamber.position} on.change={move_to(value)}>
        for choice in @reached { <option value="{choice.position}">{choice.name}</option> }
      </select>
    </div>
    if @chamber.heat is not :burning {
      <p class="alert warning" role="status">
        "{@chamber.name} is no longer burning. This check-in will still count for it."
      </p>
    }
    <div class="counter">
      <label for="bundles">"Bundles since your last check-in"</label>
      <button type="button" aria-label="One fewer" on.click={count(-1)}>
        <Icon name={icons.minus}/>
      </button>
      <input id="bundles" inputmode="numeric" value={edit @draft.bundles} on.input={hold()}/>
      <button type="button" aria-label="One more" on.click={count(1)}>
        <Icon name={icons.plus}/>
      </button>
    </div>
    if board.stage is :burning {
      <ConeChoice side={:left} chosen={edit @left} on.choose={hold()}/>
      <ConeChoice side={:right} chosen={edit @right} on.choose={hold()}/>
    }
    <input
      aria-label="Note"
      placeholder="A note on the flame, the smoke or the wind"
      value={edit @draft.note}
      on.input={hold()}
    />
    <button class="primary">"Check in for {@chamber.name}"</button>
  </form>
}

view ConeChoice(side: Side, edit chosen: Cone?, on.choose) {
  live choices: List<Cone?> = [none, :standing, :leaning, :bent]

  <fieldset class="cone-choice">
    <legend>"{side_name(side)} cone"</legend>
    for i, cone in @choices key i {
      name = if cone is some(seen) { cone_name(seen) } else { "Didn't look" }
      <button
        type="button"
        aria-label="{side_name(side)}: {name}"
        aria-pressed={@chosen == cone}
        on.click={
          @chosen = cone
          on.choose()
        }
      >
        <ConePicture cone={cone}/>
        {name}
      </button>
    }
  </fieldset>
}
