// A stoker's report of the wood that they've burned, and of the cones.
import icons { Icon }
import widgets/toasts
import ../../share/wording
import ../../src/board { Board }
import ../../src/kiln_log { Burned, CheckIn, Cone, Note, Side }
import ../../src/stoking
import ./cones { ConePicture, cone_name, side_name }

// The board moves on by itself when a chamber is finished. So the form holds on to the chamber
// that it showed when the stoker began, or their wood and cones would go to the wrong one. For the
// same reason, the browser mustn't put back what was typed before a reload.
pub view CheckInForm(board: Board) {
  var held_chamber: Size? = none
  var bundles: Burned? = 0
  var left: Cone? = none
  var right: Cone? = none
  var note: Note = ""
  live reached = board.chambers.filter(it => it.heat is not :cold)
  live highest = @reached.last()?.position else 0
  live chamber = board.chambers[@held_chamber else @highest]

  fn hold() { @held_chamber = @chamber.position }

  fn count(change: Int) {
    hold()
    @bundles = Burned.of((@bundles else 0) + change) else return
  }

  // What was seen of one chamber's cones says nothing about another's.
  fn move_to(position: Size) { (@held_chamber, @left, @right) = (position, none, none) }

  fn send() {
    name = copy @chamber.name
    report = CheckIn {
      chamber: @chamber.position,
      bundles: @bundles else 0,
      left: @left,
      right: @right,
      note: @note,
    }

    await Server.stoking.check_in(board.firing_id, report)
    (@held_chamber, @bundles, @left, @right, @note) = (none, 0, none, none, "")
    toasts.show("Checked in for {name}, with {wording.bundles(report.bundles)}.", kind: :success)
  }

  <form id="check-in" data-never-store="" on.submit={await send()}>
    <div class="row">
      <h2>"Check in"</h2>
      <select class="end" aria-label="Chamber" value={@chamber.position} on.change={move_to(value)}>
        for choice in @reached { <option value="{choice.position}">{choice.name}</option> }
      </select>
    </div>
    if @chamber.heat is not :burning {
      <p class="alert warning" role="status">
        "{@chamber.name} is no longer burning. This check-in will still count for it."
      </p>
    }
    <div class="counter">
      <label for="bundles">"Bundles since your last check-in"</label>
      <button type="button" aria-label="One fewer" on.click={count(-1)}>
        <Icon name={icons.minus}/>
      </button>
      <input id="bundles" inputmode="numeric" value={edit @bundles} on.input={hold()}/>
      <button type="button" aria-label="One more" on.click={count(1)}>
        <Icon name={icons.plus}/>
      </button>
    </div>
    if board.stage is :burning {
      <ConeChoice side={:left} chosen={edit @left} on.choose={hold()}/>
      <ConeChoice side={:right} chosen={edit @right} on.choose={hold()}/>
    }
    <input
      aria-label="Note"
      placeholder="A note on the flame, the smoke or the wind"
      value={edit @note}
      on.input={hold()}
    />
    <button class="primary">"Check in for {@chamber.name}"</button>
  </form>
}

view ConeChoice(side: Side, edit chosen: Cone?, on.choose) {
  live choices: List<Cone?> = [none, :standing, :leaning, :bent]

  <fieldset class="cone-choice">
    <legend>"{side_name(side)} cone"</legend>
    for i, cone in @choices key i {
      name = if cone is some(seen) { cone_name(seen) } else { "Didn't look" }
      <button
        type="button"
        aria-label="{side_name(side)}: {name}"
        aria-pressed={@chosen == cone}
        on.click={
          @chosen = cone
          on.choose()
        }
      >
        <ConePicture cone={cone}/>
        {name}
      </button>
    }
  </fieldset>
}
