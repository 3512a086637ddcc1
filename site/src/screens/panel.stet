// The column beside the picture. Its one main button stays in place, and so keeps the focus.
import ../rules/drill { round_size }
import ../state/playback
import ../state/presses
import ../state/save
import ../state/session
import ../words
import ./controls { Controls }
import ./review { Review }

pub view Panel() {
  <section class="panel" aria-label="The drill">
    // The key scrolls the panel back to its top for each new situation and each result.
    <div class="content" key={(session.aim, session.phase == :reviewing)}>
      if save.is_lost {
        <p class="alert warning lost-save" role="alert">
          "Your saved rolls couldn't be read, so a new drill has started."
        </p>
      }
      <hgroup class.second={session.aim == :line_up}>
        <p class="place">
          "Situation {session.place_in_round + 1} of {round_size}"
          if session.card.twist is some(twist) {
            " " <span class="returned">"Back again, {words.twist_name(twist)}"</span>
          }
        </p>
        <h2>{session.card.layout.title}</h2>
      </hgroup>
      if session.phase == :reviewing { <Review/> } else { <Controls/> }
    </div>
    <div class="buttons">
      if session.can_line_up or session.can_skip { <SideButton/> }
      <MainButton/>
    </div>
  </section>
}

// It appears where the main button was, so a press that was meant for that mustn't count. Nor may a
// double click on "Line it up" go on to skip it.
view SideButton() {
  <button
    id="side"
    class.offer={session.can_line_up}
    on.click={
      if event.click_count > 1 or (session.can_line_up and playback.is_settling) { return }
      Window.focus("go")
      if session.can_line_up { session.line_up() } else { session.skip_second() }
    }
  >
    if session.can_line_up { "Line it up" } else { "Skip it" }
  </button>
}

view MainButton() {
  <button
    id="go"
    class="primary"
    autofocus
    aria-disabled={session.steering is none}
    on.pointerdown={presses.pointer_down(event)}
    on.mousedown={presses.mouse_down(event)}
    on.click={presses.click(event)}
    on.keydown={presses.key_down(event)}
  >
    match session.phase {
      :choosing => if session.steering is none { "Turn the wheel first" } else { "Roll back" }
      :rolling if session.is_awaiting_call => "Straighten at {session.call_mark} m"
      :rolling => "Skip to the end"
      :reviewing if session.ends_round => "Finish the round"
      :reviewing => "Next situation"
    }
  </button>
}
