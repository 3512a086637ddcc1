import icons { Icon }
import widgets/dialog
import ./screens/panel { Panel }
import ./screens/progress { Progress }
import ./screens/report { Report }
import ./screens/stage { Stage }
import ./session

// Progress is only ever erased after she has said yes.
claim before session.start_over() { dialog.confirm returned true }

view Page() {
  var shows_report = false

  <div class="app dark">
    <header>
      <h1>"Backing the Trailer"</h1>
      <Progress/>
      <button
        class="ghost"
        aria-label="Findings"
        disabled={session.phase == :rolling}
        on.click={@shows_report = true}
      >
        <Icon name={icons.clipboard_list}/>
        <span class="wide-only">"Findings"</span>
      </button>
    </header>
    <main class="drill"><Stage/><Panel on.round_end={@shows_report = true}/></main>
    if @shows_report { <Report on.close={@shows_report = false}/> }
    <dialog.ConfirmDialog/>
  </div>
}
