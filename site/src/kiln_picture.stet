// The kiln from the side, with its chambers climbing the hill and the fire in one of them.
import icons { Icon }
import ../../share/kiln_time
import ../../share/wording
import ../../src/board { Board, ChamberRow }

pub view KilnPicture(board: Board) {
  <figure
    class="kiln"
    class.crowded={board.chambers.size > 6}
    class.smoking={board.stage is :burning}
    aria-label="The kiln's chambers"
  >
    <svg class="ridges" viewBox="0 0 100 30" preserveAspectRatio="none" aria-hidden="true">
      <path d="M0 15Q6 7 12 12T24 9T38 11T52 5T68 8T84 3T100 5V30H0Z"/>
      <path d="M0 22Q9 15 18 19T36 16T56 15T78 11T100 10V30H0Z"/>
    </svg>
    <ol>
      for chamber in board.chambers {
        <ChamberPicture
          chamber={chamber}
          percent_up={chamber.position * 100 / board.chambers.size}
        />
      }
    </ol>
    <div class="flue" aria-hidden="true">
      <div class="chimney"><i></i><i></i><i></i></div>
      <div class="ground"></div>
    </div>
  </figure>
}

view ChamberPicture(chamber: ChamberRow, percent_up: Int) {
  <li class="heat-{chamber.heat.name}" style.--up={percent_up}>
    <div class="vault" role="img" aria-label={chamber.heat.name}>
      <div class="stoke-hole">
        match chamber.heat {
          :burning => <Icon name={icons.flame}/>
          :finished => <Icon name={icons.check}/>
          :cold | :unfinished => {}
        }
      </div>
    </div>
    <div class="ground">
      <strong>{chamber.name}</strong>
      <span class="caption">{caption(chamber)}</span>
    </div>
  </li>
}

fn caption(chamber: ChamberRow) -> Text {
  used = "{kiln_time.span(chamber.time_taken)} · {wording.bundles(chamber.burned)}"
  match (chamber.heat, chamber.starts_at) {
    (:cold, some(start)) => "from {kiln_time.weekday_and_clock(start)}"
    (:cold, none) => "not fired"
    (:unfinished, _) => "not finished"
    (:burning | :finished, _) => used
  }
}
