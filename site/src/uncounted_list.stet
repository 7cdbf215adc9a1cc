// The chambers whose log the word on the wood doesn't believe.
import ../../share/wording
import ../../src/board { Board, ChamberRow }

pub view UncountedList(board: Board) {
  live chambers = board.chambers.filter(it => it.taken_as_burned > 0)

  if not @chambers.is_empty() {
    <ul id="uncounted" aria-label="Uncounted chambers">
      for chamber in @chambers { <UncountedRow chamber={chamber}/> }
    </ul>
  }
}

view UncountedRow(chamber: ChamberRow) {
  <li class="alert warning">
    <p>
      "{chamber.name} has {wording.bundles(chamber.burned)} logged, "
      "and {chamber.taken_as_burned.with_commas()} more taken as burned."
    </p>
  </li>
}
