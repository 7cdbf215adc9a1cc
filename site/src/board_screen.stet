// The first screen, which follows the latest firing.
import ../../share/kiln_time
import ../../src/account
import ../../src/board { Board }
import ./check_in_form { CheckInForm }
import ./fire_panel { BeforeLighting, FirePanel, MasterMenu }
import ./handover_panel { HandoverPanel }
import ./headlines { CrewHeadline, WoodHeadline }
import ./kiln_picture { KilnPicture, PlainKiln }
import ./layout { Shell }
import ./log_entries { RecentEntries }
import ./outlook { TurnList, WoodFigures }
import ./uncounted_list { UncountedList }

view BoardScreen() at "/" in Shell {
  live latest = await Server.board.latest()
  live me = await Server.account.me()

  // The forecast moves with the clock, even while nobody checks in.
  task keep_time {
    loop {
      await sleep(30s)
      Server.refresh()
    }
  }

  if @latest is some(board) {
    <FiringBoard board={board} key={board.firing_id}/>
  } else {
    <PlainKiln is_lit={false}/>
    <div class="empty">
      <h1>"The kiln is cold"</h1>
      <p>"Once the kiln master has planned a firing, it will be here."</p>
      if @me.role is :master { <a class="button primary" href="/plan">"Plan a firing"</a> }
    </div>
  }
}

view FiringBoard(board: Board) {
  live is_open = board.stage is :planned | :burning

  <header>
    <hgroup><h1>{board.name}</h1><p>{progress(board)}</p></hgroup>
    if board.stage is :burning {
      <a class="button narrow-only" href="#check-in">"Check in"</a>
    }
    if board.may_lead and @is_open {
      <MasterMenu board={board}/>
    } else if board.may_lead {
      <a class="button" href="/plan">"Plan the next firing"</a>
    }
  </header>
  if @is_open {
    <div class="headlines"><CrewHeadline board={board}/><WoodHeadline board={board}/></div>
    <UncountedList board={board}/>
    <HandoverPanel board={board}/>
  }
  <KilnPicture board={board}/>
  <div class="board">
    if board.stage is :planned {
      <div class="stack"><BeforeLighting board={board}/><WoodFigures board={board}/></div>
      <TurnList board={board}/>
    } else {
      <div class="card stack">
        if board.fire is some(fire) { <FirePanel board={board} fire={fire}/> }
        <CheckInForm board={board}/>
      </div>
      <div class="stack">
        if @is_open { <TurnList board={board}/> }
        <WoodFigures board={board}/>
        <RecentEntries board={board}/>
      </div>
    }
  </div>
}

pub fn progress(board: Board) -> Text {
  start = kiln_time.date_and_clock(board.start)
  count = "{board.chambers.count(it => it.heat is :finished)} of {board.chambers.size}"
  match board.stage {
    :planned => "To be lit {start}"
    :burning => "Lit {start} · {count} chambers finished"
    :finished => "Lit {start} · The fire has reached the top"
    :stopped => "Lit {start} · Ended early, with {count} chambers finished"
  }
}
