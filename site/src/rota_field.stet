// A chamber's crews, in the order in which they relieve each other.
import icons { Icon }
import extra/sortable { Sortable }
import widgets/menus
import ../../src/plan { Rota }
import ../../src/planning { CrewChoice }

pub view RotaField(
  ids: [Text],
  number: Int,
  crews: [CrewChoice],
  is_locked: Bool = false,
  on.change: List<Text>,
) {
  // A Rota has no room for a crew that's in it already, or for any once it's full.
  live addable = crews.filter(crew => Rota.of(ids + [crew.id]) is not none)

  fn name_of(id: Str) -> Text {
    crews.first_where(it => it.id == id)?.name else "A removed crew"
  }

  fn reorder(move: sortable.Move<Text>) {
    var moved = ids.list()
    move.apply(edit moved, id => id)
    on.change(moved)
  }

  <div class="rota" role="group" aria-label="Rota for chamber {number}">
    <span>"Rota"</span>
    if ids.is_empty() {
      <span class="muted">"No crew yet"</span>
    } else if is_locked {
      <span class="muted">{ids.map(id => name_of(id)).join(", ")}</span>
    } else {
      <Sortable
        items={ids}
        id={id => id}
        name={id => name_of(id)}
        label="Crews of chamber {number}"
        flow={:across}
        on.move={reorder(value)}
      >
        view row(id) {
          <span class="name">{name_of(id)}</span>
          <button
            type="button"
            class="ghost icon small"
            aria-label="Take {name_of(id)} out of chamber {number}"
            on.click={on.change(ids.filter(other => other != id))}
          >
            <Icon name={icons.x}/>
          </button>
        }
      </Sortable>
    }
    if not is_locked and not @addable.is_empty() {
      <menus.Menu class="small" aria-label="Add a crew to chamber {number}">
        view label() { <Icon name={icons.plus}/>"Add a crew" }
        for crew in @addable {
          <menus.MenuItem on.click={on.change(ids + [crew.id])}>{crew.name}</menus.MenuItem>
        }
      </menus.Menu>
    }
  </div>
}
