// Who is on, and the buttons that hand the fire to another crew.
import widgets/dialog
import ../../share/wording
import ../../src/board { Board, Handover, Taker }
import ../../src/relieving

pub view HandoverPanel(board: Board) {
  fire = board.fire else return
  chamber = board.chambers[fire.chamber].name

  if board.turns.first()?.crew is not some(crew) {
    <p id="handover" class="alert warning">"No crew is on. The rota for {chamber} is empty."</p>
  } else if board.handover is some(next) {
    <div id="handover" class="card">
      <p><strong>"{crew} is on. "</strong>{relief_sentence(next, board, fire.chamber)}</p>
      for taker in next.takers {
        if taker.is_my_relief {
          <button
            class="primary"
            on.click={await Server.relieving.hand_over(board.firing_id, next.turn, taker.id)}
          >
            "{taker.name} takes over"
          </button>
        } else {
          <button on.click={await ask_to_hand_over(board.firing_id, next.turn, taker)}>
            "Hand the fire to {taker.name}"
          </button>
        }
      }
    </div>
  }
}

fn relief_sentence(next: Handover, board: Board, chamber: Size) -> Text {
  due = wording.when(next.due_at, board.now)
  if next.is_overdue { return "{next.relief} was due {due}." }
  if board.turns.get(1)?.turn.first_chamber == chamber { return "{next.relief} is due {due}." }
  "{next.relief} is next, but isn't expected before {board.chambers[chamber].name} is finished."
}

// This takes its own copies, since the board may move on while the question is open.
fn ask_to_hand_over(take firing_id: Text, turn: Size, take taker: Taker) {
  detail = "Its shift starts now, and the turn that's under way ends."
  if await dialog.confirm("Hand the fire to {taker.name}?", detail, "Hand it over") {
    await Server.relieving.hand_over(firing_id, turn, taker.id)
  }
}
