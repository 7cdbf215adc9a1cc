// The two things that someone who is resting wants to know: when they're needed, and whether the
// wood will last.
import icons { Icon }
import ../../share/wording
import ../../src/board { Board, CrewTurn }

type Tone = calm | good | urgent | alarm

view Headline(id: HtmlName, icon: icons.Drawing, tone: Tone, title: Str, detail: Str) {
  <article id={id} class="headline tone-{tone.name}">
    <Icon name={icon}/>
    <div><h2>{title}</h2><p>{detail}</p></div>
  </article>
}

pub view CrewHeadline(board: Board) {
  live message = crew_message(board)
  live icon = if @message.tone is :calm { icons.moon } else { icons.bell_ring }

  <Headline
    id="my-turn"
    icon={@icon}
    tone={@message.tone}
    title={@message.title}
    detail={@message.detail}
  />
}

data Message { title: Text, detail: Text, tone: Tone = :calm }

fn crew_message(board: Board) -> Message {
  crew = board.my_crew else return message_for_anyone(board)
  mine = board.turns.first_where(it => it.is_mine) else return Message {
    title: "{crew} can rest",
    detail: "Your crew has no more turns in this firing.",
  }

  if mine.turn.has_begun {
    detail = "Your turn should end {wording.when(mine.turn.ends_at, board.now)}."
    return Message { title: "{crew} is stoking now", detail, tone: :urgent }
  }

  is_soon = mine.turn.starts_at - board.now <= 1h
  Message { ..call_for(mine, board), tone: if is_soon { :urgent } else { :calm } }
}

// Someone who has no crew, as the master often hasn't, is told of the next change of crews.
fn message_for_anyone(board: Board) -> Message {
  if board.turns.first_where(it => not it.turn.has_begun) is some(next) {
    is_overdue = board.handover?.is_overdue == true
    return Message { ..call_for(next, board), tone: if is_overdue { :urgent } else { :calm } }
  }

  end = board.turns.last()?.turn.ends_at else board.now
  if board.turns.first()?.crew is none {
    return Message {
      title: "No crew is on",
      detail: "The firing should end {wording.when(end, board.now)}.",
      tone: :urgent,
    }
  }

  Message {
    title: "The last turn has begun",
    detail: "It should end {wording.when(end, board.now)}.",
  }
}

fn call_for(next: CrewTurn, board: Board) -> Message {
  (start, chamber) = (next.turn.starts_at, board.chambers[next.turn.first_chamber].name)
  Message {
    title: "{next.crew else "A crew"} is needed {wording.countdown(start, board.now)}",
    detail: match next.relieves {
      some(crew) => "It should relieve {crew} in {chamber} {wording.when(start, board.now)}."
      none => "{chamber} should start {wording.when(start, board.now)}."
    },
  }
}

pub view WoodHeadline(board: Board) {
  wood = board.wood

  if wood.shortage is some(short) {
    chamber = board.chambers[short.chamber].name
    <Headline
      id="wood-outlook"
      icon={icons.triangle_alert}
      tone={:alarm}
      title="{wording.bundles(short.bundles)} short"
      detail={
        if wood.left == 0 and wood.burned < wood.stacked + wood.brought_in {
          "With what's taken as burned, there's no wood left."
        } else if wood.left == 0 {
          "By the log, there's no wood left."
        } else {
          "The wood should run out {wording.when(short.at, board.now)}, in {chamber}."
        }
      }
    />
  } else {
    <Headline
      id="wood-outlook"
      icon={icons.circle_check}
      tone={:good}
      title="The wood should last"
      detail="At this pace there will be {wording.bundles(wood.left - wood.needed)} to spare."
    />
  }
}
