// The chambers whose log the word on the wood doesn't believe.
import calls
import widgets/dialog
import ../../share/wording
import ../../src/board { Board, ChamberRow }
import ../../src/leading { Count }

pub view UncountedList(board: Board) {
  live chambers = board.chambers.filter(it => it.taken_as_burned > 0)

  if not @chambers.is_empty() {
    <ul id="uncounted" aria-label="Uncounted chambers">
      for chamber in @chambers { <UncountedRow board={board} chamber={chamber}/> }
    </ul>
  }
}

view UncountedRow(board: Board, chamber: ChamberRow) {
  live decision = calls.deciding_on(Count { chamber: chamber.position, logged: chamber.burned })

  <li class="alert warning">
    <p>
      "{chamber.name} has {wording.bundles(chamber.burned)} logged, "
      "and {chamber.taken_as_burned.with_commas()} more taken as burned."
    </p>
    if board.may_lead and chamber.heat is :finished {
      <button
        class="small"
        aria-label="Declare the count right for {chamber.name}"
        on.click={
          detail = "It has {wording.bundles(chamber.burned)} logged. From now on its log will be believed. This can't be undone."
          if await dialog.confirm("Is {chamber.name}'s count right?", detail, "It's right") {
            await Server.leading.declare_count(board.firing_id, @decision.seen)
          }
        }
      >
        "Declare the count right"
      </button>
    }
  </li>
}
