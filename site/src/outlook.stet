// The figures behind the headlines: every crew's turn, and the sums for the wood.
import widgets/toasts
import ../../share/wording
import ../../src/board { Board, CrewTurn }
import ../../src/stoking
import ../../src/turns { Turn }

pub view TurnList(board: Board) {
  var is_unfolded = false
  live few = folded(board.turns)
  live last_end = board.turns.last()?.turn.ends_at else board.now

  <section id="turns">
    <h2>"Who's on when"</h2>
    <ol class="list">
      for shown in if @is_unfolded { board.turns } else { @few } key shown.turn.number {
        <TurnRow shown={shown} board={board}/>
      }
    </ol>
    if @few.size < board.turns.size {
      <button class="small" aria-expanded={@is_unfolded} on.click={@is_unfolded = not @is_unfolded}>
        if @is_unfolded {
          "Show fewer turns"
        } else {
          "Show all {board.turns.size.with_commas()} turns"
        }
      </button>
    }
    <p class="muted">
      "The firing should end {wording.when(@last_end, board.now)}. "
      {pace_sentence(board.time_pace, "time")}
    </p>
    if board.my_crew is not none { <a href="/account">"Choose how you're woken"</a> }
  </section>
}

// Of a long list, this keeps the first few turns and each crew's next.
fn folded(all: [CrewTurn]) -> List<CrewTurn> {
  if all.size <= 8 { return all }
  var kept = List<CrewTurn>(), listed = Set<Text?>()
  for i, shown in all {
    if i < 6 or not listed.has(shown.turn.crew_id) { kept.push(shown) }
    if not shown.turn.has_begun { listed.add(shown.turn.crew_id) }
  }

  kept
}

view TurnRow(shown: CrewTurn, board: Board) {
  turn = shown.turn
  chambers = chambers_left(turn, board).join(", ")

  <li class.mine={shown.is_mine}>
    <div>
      <strong>{shown.crew else "No crew yet"}</strong>
      <small>
        {chambers} if shown.relieves is some(crew) and not turn.has_begun { " · relieves {crew}" }
      </small>
    </div>
    <div class="due">
      if turn.has_begun {
        <strong class="primary">
          {if shown.crew is none { "no crew is on" } else { "stoking now" }}
        </strong>
        <small>"until {wording.when(turn.ends_at, board.now)}"</small>
      } else {
        <strong>{wording.countdown(turn.starts_at, board.now)}</strong>
        <small>{wording.when(turn.starts_at, board.now)}</small>
      }
    </div>
  </li>
}

// This leaves out a chamber in which the crew is to be relieved as soon as it starts.
fn chambers_left(turn: Turn, board: Board) -> List<Text> {
  board.chambers[turn.first_chamber..turn.last_chamber + 1]
    .filter(it => it.heat is :burning or (it.heat is :cold and it.starts_at != turn.ends_at))
    .map(it => it.name)
}

pub view WoodFigures(board: Board) {
  wood = board.wood

  <section id="wood">
    <h2>"The wood"</h2>
    <dl class="stats">
      <div><dt>"Burned"</dt><dd>{wood.burned.with_commas()}</dd></div>
      <div><dt>"Left"</dt><dd>{wood.left.with_commas()}</dd></div>
      if not board.turns.is_empty() {
        <div><dt>"Still needed"</dt><dd>{wood.needed.with_commas()}</dd></div>
      }
    </dl>
    <p class="muted">
      "Started with {wording.bundles(wood.stacked)}"
      if wood.brought_in > 0 { ", and {wood.brought_in.with_commas()} more came in" }
      ". "
      if board.stage is :burning { {pace_sentence(board.wood_pace, "wood")} }
    </p>
    if wood.burned > wood.stacked + wood.brought_in {
      <p class="alert warning">
        "More has been burned than was counted. Look for a mistake in the log, or for wood that came in and wasn't logged."
      </p>
    }
    if board.stage is :burning { <DeliveryForm firing_id={board.firing_id}/> }
  </section>
}

view DeliveryForm(firing_id: Text) {
  <form
    class="row"
    on.submit={
      await Server.stoking.bring_wood(firing_id, form)
      form.reset()
      toasts.show("The wood has been added to the pile.", kind: :success)
    }
  >
    <div>
      <input
        name="bundles"
        inputmode="numeric"
        aria-label="Bundles brought in"
        placeholder="Bundles brought in"
        required
      />
    </div>
    <button>"Add to the pile"</button>
  </form>
}

fn pace_sentence(percent: Int, what: Str) -> Text {
  if percent == 100 { return "" }
  direction = if percent > 100 { "more" } else { "less" }
  "The forecast allows {(percent - 100).abs()}% {direction} {what} than planned."
}
