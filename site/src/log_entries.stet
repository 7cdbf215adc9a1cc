// The log's entries, in words.
import icons { Icon }
import widgets/dialog
import ../../share/kiln_time
import ../../share/wording
import ../../src/board { Board }
import ../../src/log_lines { Line }
import ../../src/stoking

pub view RecentEntries(board: Board) {
  <section id="recent">
    <h2>"Latest in the log"</h2>
    if board.recent.is_empty() { <p class="muted">"Nobody has checked in yet."</p> }
    <ul class="list">
      for line in board.recent {
        <li tabindex="-1">
          <div>
            <Report line={line}/>
            <small>
              "{line.author} · {kiln_time.weekday_and_clock(line.at)}"
              if line.chamber is some(name) { " · {name}" }
            </small>
          </div>
          <StrikeButton firing_id={board.firing_id} line={line}/>
        </li>
      }
    </ul>
    <a href="/records/{board.firing_id}">"Read the whole log"</a>
  </section>
}

pub view Report(line: Line) {
  <p class="report">
    if line.struck_by is some(name) {
      <del><ReportText line={line}/></del>
      " Struck out by {name}."
    } else {
      <ReportText line={line}/>
    }
  </p>
}

view ReportText(line: Line) {
  {summary(line)}
  if not line.note.is_blank() { " " <i>"“{line.note}”"</i> }
}

pub fn summary(line: Line) -> Text {
  if line.chamber is none { return "Brought in {wording.bundles(line.bundles)}." }
  var sentences = List<Text>()
  if line.bundles > 0 { sentences.push("Burned {wording.bundles(line.bundles)}.") }
  if line.left is some(cone) { sentences.push("Left cone {cone.name}.") }
  if line.right is some(cone) { sentences.push("Right cone {cone.name}.") }
  sentences.join(" ")
}

pub view StrikeButton(firing_id: Text, line: Line) {
  if line.may_strike {
    <button
      class="ghost icon"
      data-tip="Strike out"
      aria-label="Strike out {line.author}'s entry of {kiln_time.weekday_and_clock(line.at)}"
      on.click={await ask_to_strike(firing_id, line)}
    >
      <Icon name={icons.eraser}/>
    </button>
  }
}

fn ask_to_strike(take firing_id: Text, take line: Line) {
  detail = "{line.author}: {summary(line)} It will stay in the log, but no longer count."
  if await dialog.confirm("Strike this entry out?", detail, "Strike it out", is_destructive: true) {
    await Server.stoking.strike_out(firing_id, line.id)
  }
}
