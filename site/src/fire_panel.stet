// The chamber that's being stoked, and the master's buttons.
import icons { Icon }
import widgets/dialog
import widgets/menus
import ../../share/kiln_time
import ../../share/wording
import ../../src/board { Board, ChamberRow, Fire, Look }
import ../../src/kiln_log { Side }
import ../../src/leading
import ./cones { ConePicture, cone_name, side_name }
import ./layout { Field }

pub view FirePanel(board: Board, fire: Fire) {
  // The question keeps its chamber, since the board may move on while it's open.
  var asked_about: Size? = none
  chamber = board.chambers[fire.chamber]

  <div id="fire" class="stack">
    <h2>"{chamber.name} is burning"</h2>
    <div class="pair">
      <Gauge
        used={kiln_time.span(chamber.time_taken)}
        planned={kiln_time.span(chamber.planned_time)}
        percent={chamber.time_taken * 100 / chamber.planned_time}
      />
      <Gauge
        used={wording.bundles(chamber.burned)}
        planned={chamber.planned_bundles.with_commas()}
        percent={chamber.burned * 100 / chamber.planned_bundles}
      />
      <ConeState side={:left} look={fire.left} now={board.now}/>
      <ConeState side={:right} look={fire.right} now={board.now}/>
    </div>
    if board.may_lead {
      <button
        class.primary={fire.is_ready}
        disabled={not fire.is_ready}
        on.click={@asked_about = fire.chamber}
      >
        <Icon name={icons.check}/>"Finish {chamber.name}"
      </button>
    }
    <p class={if fire.is_ready { "alert success" } else { "muted" }}>
      if fire.is_ready {
        "Both sides are ready. It's for the kiln master to give the word."
      } else {
        "It can be finished once the cones on both sides are reported bent."
      }
    </p>
  </div>
  if @asked_about is some(position) {
    <FinishDialog
      firing_id={board.firing_id}
      chamber={board.chambers[position]}
      on.close={@asked_about = none}
    />
  }
}

view Gauge(used: Str, planned: Str, percent: Int) {
  <div class="gauge" class.over={percent > 100}>
    <p><strong>{used}</strong>" of {planned}"</p>
    <div><div style.width="{min(percent, 100)}%"></div></div>
  </div>
}

view ConeState(side: Side, look: Look?, now: Moment) {
  <div class="cone-state">
    <ConePicture cone={look?.cone}/>
    <div>
      if look is some(seen) {
        <strong>"{side_name(side)}: {cone_name(seen.cone).lower_ascii()}"</strong>
        <small>"{seen.by}, {kiln_time.span(now - seen.at)} ago"</small>
      } else {
        <strong>"{side_name(side)}: no report"</strong>
      }
    </div>
  </div>
}

// The time isn't kept on the device, where it could come back for another chamber or another day.
view FinishDialog(firing_id: Text, chamber: ChamberRow, on.close) {
  logged = wording.bundles(chamber.burned)

  <dialog.AlertDialog aria-label="Is {chamber.name} finished?" on.close={on.close()}>
    <form
      data-never-store=""
      on.submit={
        await Server.leading.finish(firing_id, chamber.position, form)
        on.close()
      }
    >
      <h2>"Is {chamber.name} finished?"</h2>
      <p class="muted">
        "It has {logged} logged, of {chamber.planned_bundles.with_commas()} planned. This can't be undone."
      </p>
      <Field
        label="Finished at"
        name="finished_at"
        type="time"
        aria-describedby="finished-at-hint"
      />
      <small id="finished-at-hint" class="muted">
        "By the kiln's clock, up to 3 hours ago. Left blank, it means now."
      </small>
      <footer>
        <button type="button" on.click={on.close()} autofocus>"Cancel"</button>
        <button class="primary">"It's finished"</button>
      </footer>
    </form>
  </dialog.AlertDialog>
}

pub view BeforeLighting(board: Board) {
  <div class="card stack">
    <h2>"The kiln hasn't been lit"</h2>
    <p class="muted">
      if board.start < board.now {
        "It was to be lit {wording.when(board.start, board.now)}. Until it is, the forecast starts from now."
      } else {
        "Stokers can check in once the kiln master has lit it."
      }
    </p>
    if board.may_lead {
      <button class="primary" on.click={await ask_to_light(board.firing_id)}>
        <Icon name={icons.flame}/>"Light the kiln"
      </button>
    }
  </div>
}

fn ask_to_light(take firing_id: Text) {
  detail = "The clock starts now, and chambers can no longer be added or removed."
  if await dialog.confirm("Is the fire lit?", detail, "It's lit") {
    await Server.leading.light(firing_id)
  }
}

pub view MasterMenu(board: Board) {
  <menus.Menu class="icon" aria-label="More for the master">
    view label() { <Icon name={icons.ellipsis}/> }
    <menus.MenuLink href="/plan">"Change the plan"</menus.MenuLink>
    if board.stage is :burning {
      <menus.MenuItem on.click={await ask_to_stop(board.firing_id)}>
        "End the firing early"
      </menus.MenuItem>
    }
  </menus.Menu>
}

fn ask_to_stop(take firing_id: Text) {
  detail = "The chambers that aren't finished will stay that way. This can't be undone."
  if await dialog.confirm("End the firing early?", detail, "End it", is_destructive: true) {
    await Server.leading.stop(firing_id)
  }
}
