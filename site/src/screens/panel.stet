// The column beside the picture. Its one main button stays in place, and so keeps the focus.
import ../keys
import ../rules/drill { round_size }
import ../state/playback
import ../state/save
import ../state/session
import ../words
import ./controls { Controls }
import ./review { Review }

pub view Panel() {
  <section class="panel" aria-label="The drill">
    // The key scrolls the panel back to its top for each new situation and each result.
    <div class="content" key={(session.aim, session.phase == :reviewing)}>
      if save.is_lost {
        <p class="alert warning lost-save" role="alert">
          "Your saved rolls couldn't be read, so a new drill has started."
        </p>
      }
      <hgroup class.second={session.aim == :line_up}>
        <p class="place">
          "Situation {session.place_in_round + 1} of {round_size}"
          if session.card.twist is some(twist) {
            " " <span class="returned">"Back again, {words.twist_name(twist)}"</span>
          }
        </p>
        <h2>{session.card.layout.title}</h2>
      </hgroup>
      if session.phase == :reviewing { <Review/> } else { <Controls/> }
    </div>
    <div class="buttons">
      if session.can_line_up or session.can_skip { <SideButton/> }
      <MainButton/>
    </div>
  </section>
}

// It appears where the main button was, so a press that was meant for that mustn't count. Nor may a
// double click on "Line it up" go on to skip it.
view SideButton() {
  <button
    id="side"
    class.offer={session.can_line_up}
    on.click={
      if event.click_count > 1 or (session.can_line_up and playback.is_settling) { return }
      Window.focus("go")
      if session.can_line_up { session.line_up() } else { session.skip_second() }
    }
  >
    if session.can_line_up { "Line it up" } else { "Skip it" }
  </button>
}

// The button changes its job as it's pressed, so a double click or a held key counts only once.
// A call is taken as she presses, since a click only comes when she lets go.
view MainButton() {
  var has_pointer_called = false

  <button
    id="go"
    class="primary"
    autofocus
    aria-disabled={session.steering is none}
    on.pointerdown={
      @has_pointer_called = event.button == 0 and session.is_awaiting_call
      if @has_pointer_called { session.call_by_pointer() }
    }
    on.mousedown={session.decide_call(event.click_count)}
    on.click={
      is_by_key = event.click_count == 0
      if is_by_key or (event.click_count == 1 and not @has_pointer_called) { session.go_on() }
    }
    on.keydown={
      keys.ignore_if_held(event)
      if event.key == " " and not event.repeat and session.is_awaiting_call {
        event.prevent_default()
        session.go_on()
      }
    }
  >
    match session.phase {
      :choosing => if session.steering is none { "Turn the wheel first" } else { "Roll back" }
      :rolling if session.is_awaiting_call => "Straighten at {session.call_mark} m"
      :rolling => "Skip to the end"
      :reviewing if session.ends_round => "Finish the round"
      :reviewing => "Next situation"
    }
  </button>
}
