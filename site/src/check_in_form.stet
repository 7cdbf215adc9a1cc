// A stoker's report of the wood that they've burned, and of the cones.
import drafts
import editing { Draft }
import icons { Icon }
import widgets/toasts
import ../../share/wording
import ../../src/board { Board }
import ../../src/kiln_log { Burned, CheckIn, Cone, Note, Side }
import ../../src/stoking
import ./cones { ConePicture, cone_name, side_name }

// A check-in that's being made. The board moves on by itself when a chamber is finished, so this
// has the chamber that the form showed when the stoker began. It's all one draft, which is kept on
// the device, so that wood and cones never come back without their chamber. Text that doesn't fit
// stays in a draft too, and stops the form.
data Begun {
  chamber: Size? = none,
  bundles: Burned? = 0,
  left: Cone? = none,
  right: Cone? = none,
  note: Note = "",
}

// Whether the server has what's in the form. It's `unknown` if the page has given up finding out.
type Progress = unsent | sending | unknown

pub view CheckInForm(board: Board) {
  var draft = Draft.of(Begun {})
  var progress = Progress.unsent
  live reached = board.chambers.filter(it => it.heat is not :cold)
  live highest = @reached.last()?.position else 0
  live chamber = board.chambers[@draft.chamber.value() else @highest]

  fn hold() { @draft.chamber.set(@chamber.position) }

  fn count(change: Int) {
    hold()
    so_far = if @draft.bundles.text().is_blank() { 0 } else { @draft.bundles.value() else return }
    @draft.bundles.set(Burned.of(so_far + change) else return)
  }

  // What was seen of one chamber's cones says nothing about another's.
  fn move_to(position: Size) {
    @draft.chamber.set(position)
    @draft.left.set(none)
    @draft.right.set(none)
  }

  fn send(begun: Begun) {
    name = copy @chamber.name
    Begun { bundles, left, right, note, .. } = begun
    report = CheckIn { chamber: @chamber.position, bundles: bundles else 0, left, right, note }
    @progress = :sending
    await Server.stoking.check_in(board.firing_id, report) catch e {
      @progress = if e.kind is :uncertain { :unknown } else { :unsent }
      fail e
    }

    @progress = :unsent
    toasts.show("Checked in for {name}, with {wording.bundles(report.bundles)}.", kind: :success)
  }

  <form
    id="check-in"
    edits={edit @draft}
    key={board.firing_id}
    on.submit={
      await send(form)
      form.reset()
    }
  >
    // Anything that was added to a check-in that may be saved would be cleared with it, or else
    // would have it sent a second time.
    <fieldset disabled={@progress is not :unsent}>
      <div class="row">
        <h2>"Check in"</h2>
        <select
          class="end"
          aria-label="Chamber"
          value={@chamber.position}
          on.change={move_to(value)}
        >
          for choice in @reached { <option value="{choice.position}">{choice.name}</option> }
        </select>
      </div>
      if @chamber.heat is not :burning {
        <p class="alert warning" role="status">
          "{@chamber.name} is no longer burning. This check-in will still count for it."
        </p>
      }
      <div class="counter">
        <label for="bundles">"Bundles since your last check-in"</label>
        <button type="button" aria-label="One fewer" on.click={count(-1)}>
          <Icon name={icons.minus}/>
        </button>
        <input id="bundles" inputmode="numeric" value={edit @draft.bundles} on.input={hold()}/>
        <button type="button" aria-label="One more" on.click={count(1)}>
          <Icon name={icons.plus}/>
        </button>
      </div>
      if board.stage is :burning {
        <ConeChoice side={:left} chosen={edit @draft.left} on.choose={hold()}/>
        <ConeChoice side={:right} chosen={edit @draft.right} on.choose={hold()}/>
      }
      <input
        aria-label="Note"
        placeholder="A note on the flame, the smoke or the wind"
        value={edit @draft.note}
        on.input={hold()}
      />
    </fieldset>

    // The slash makes it the same draft on the board and in the firing's record.
    <drafts.Autosave name="/check-in {board.firing_id}"/>
    <button class="primary">"Check in for {@chamber.name}"</button>
    if @progress is not :unsent {
      <p class="alert" role="status">
        "The form can't take anything more until this check-in is confirmed."
        if @progress is :unknown { " Press the button again to confirm it." }
      </p>
    }
  </form>
}

view ConeChoice(side: Side, edit chosen: Draft<Cone?>, on.choose) {
  live choices: List<Cone?> = [none, :standing, :leaning, :bent]

  <fieldset class="cone-choice">
    <legend>"{side_name(side)} cone"</legend>
    for i, cone in @choices key i {
      name = if cone is some(seen) { cone_name(seen) } else { "Didn't look" }
      <button
        type="button"
        aria-label="{side_name(side)}: {name}"
        aria-pressed={@chosen.value() == cone}
        on.click={
          @chosen.set(cone)
          on.choose()
        }
      >
        <ConePicture cone={cone}/>
        {name}
      </button>
    }
  </fieldset>
}
