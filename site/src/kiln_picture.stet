// The kiln from the side, with its chambers climbing the hill and the fire in one of them.
import icons { Icon }
import ../../share/kiln_time
import ../../share/wording
import ../../src/board { Board, ChamberRow, Heat }

data Vault { heat: Heat, name: Text = "", caption: Text = "" }

pub view KilnPicture(board: Board) {
  <Hillside
    vaults={board.chambers.map(it => Vault { heat: it.heat, name: it.name, caption: caption(it) })}
    aria-label="The kiln's chambers"
  />
}

// A kiln with no names on it, for a screen that has no firing to show.
pub view PlainKiln(is_lit: Bool) {
  live heats: List<Heat> = if is_lit {
    [:finished, :finished, :burning, :cold, :cold]
  } else {
    List.filled(5, Heat.cold)
  }

  <Hillside vaults={@heats.map(heat => Vault { heat })} aria-hidden="true"/>
}

view Hillside(vaults: [Vault], ...figure) {
  <figure
    class="kiln"
    class.crowded={vaults.size > 6}
    class.smoking={vaults.any(it => it.heat is :burning)}
    ...
  >
    <svg class="ridges" viewBox="0 0 100 30" preserveAspectRatio="none" aria-hidden="true">
      <path d="M0 16C6 8 10 9 16 13S28 5 36 8S48 13 56 6S70 7 78 4S92 0 100 4V30H0Z"/>
      <path d="M0 23C8 16 14 17 22 19S38 12 48 15S66 9 76 11S92 7 100 9V30H0Z"/>
    </svg>
    <ol>
      for i, vault in vaults key i {
        <VaultPicture vault={vault} percent_up={i * 100 / vaults.size}/>
      }
    </ol>
    <div class="flue" aria-hidden="true">
      <div class="chimney"><i></i><i></i><i></i></div>
      <div class="ground"></div>
    </div>
  </figure>
}

view VaultPicture(vault: Vault, percent_up: Int) {
  <li class="heat-{vault.heat.name}" style.--up={percent_up}>
    <div class="vault" role="img" aria-label={vault.heat.name}>
      <div class="stoke-hole">
        match vault.heat {
          :burning => <Icon name={icons.flame}/>
          :finished => <Icon name={icons.check}/>
          :cold | :unfinished => {}
        }
      </div>
    </div>
    <div class="ground">
      <strong>{vault.name}</strong>
      <span class="caption">{vault.caption}</span>
    </div>
  </li>
}

fn caption(chamber: ChamberRow) -> Text {
  used = "{kiln_time.span(chamber.time_taken)} · {wording.bundles(chamber.burned)}"
  match (chamber.heat, chamber.starts_at) {
    (:cold, some(start)) => "from {kiln_time.weekday_and_clock(start)}"
    (:cold, none) => "not fired"
    (:unfinished, _) => "not finished"
    (:burning | :finished, _) => used
  }
}
