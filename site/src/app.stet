// The page's frame. The rules are in rules/, the state in state/ and the views in screens/.
import icons { Icon }
import widgets/dialog
import ./keys
import ./rules/drill { Drill }
import ./rules/drive { Drive }
import ./screens/help { Help }
import ./screens/panel { Panel }
import ./screens/progress { Progress }
import ./screens/report { Report }
import ./screens/stage { Stage }
import ./state/dialogs
import ./state/gentle
import ./state/save
import ./state/session

// Progress is only ever erased after she has said yes.
claim before session.start_over() { dialog.confirm returned true }

// All that's ever recorded is the attempt that a roll has just ended with.
claim before Drill.record(_, attempt, _) { Drive.finish returned some(attempt) }
claim never uses Drive.finish except [session.finish_roll]

// The same goes for a second steer.
claim before Drill.record_second(_, steer, _) { Drive.finish_second returned some(steer) }
claim never uses Drive.finish_second except [session.finish_roll]

// There's no other way to change what's saved.
claim never uses Storage.set except [
  save.record,
  save.record_second,
  session.start_over,
  gentle.switch,
]

view Page() {
  <div class="app dark" on.keydown={keys.press(event)}>
    <TopBar/>
    <main class="drill"><Stage/><Panel/></main>
    if dialogs.shown == :findings { <Report on.close={dialogs.close()}/> }
    if dialogs.shown == :help { <Help on.close={dialogs.close()}/> }
    <dialog.ConfirmDialog/>
  </div>
}

view TopBar() {
  live is_rolling = session.phase == :rolling

  <header>
    <img src="/icon.svg" alt="" width="26" height="26" class="wide-only"/>
    <h1>"Backing the Trailer"</h1>
    <Progress/>
    <button
      class="ghost"
      aria-label="Findings"
      disabled={@is_rolling}
      on.click={dialogs.open(:findings)}
    >
      <Icon name={icons.clipboard_list}/>
      <span class="wide-only">"Findings"</span>
    </button>
    <button class="ghost" aria-label="Help" disabled={@is_rolling} on.click={dialogs.open(:help)}>
      <Icon name={icons.circle_question_mark}/>
      <span class="wide-only">"Help"</span>
    </button>
  </header>
}
