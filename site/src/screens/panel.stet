// The column beside the picture. Its one main button stays in place, and so keeps the focus.
import ../rules/drill { round_size }
import ../session
import ../words
import ./controls { Controls }
import ./review { Review }

pub view Panel() {
  <section class="panel" aria-label="The drill">
    // The key scrolls the panel back to its top for each new situation and each result.
    <div class="content" key={session.phase == :reviewing}>
      <hgroup>
        <p class="place">
          "Situation {session.turn % round_size + 1} of {round_size}"
          if session.card.twist is some(twist) {
            " " <span class="returned">"Back again, {words.twist_name(twist)}"</span>
          }
        </p>
        <h2>{session.card.layout.title}</h2>
      </hgroup>
      if session.phase == :reviewing { <Review/> } else { <Controls/> }
    </div>
    <MainButton/>
  </section>
}

// The button changes its job as it's pressed, so a double click or a held key counts only once.
view MainButton() {
  <button
    id="go"
    class="primary"
    autofocus
    aria-disabled={session.steering is none}
    on.click={if event.click_count <= 1 { session.go_on() }}
    on.keydown={if event.repeat and event.key == "Enter" { event.prevent_default() }}
  >
    match session.phase {
      :choosing => if session.steering is none { "Turn the wheel first" } else { "Roll back" }
      :rolling if session.is_awaiting_call => "Straighten now"
      :rolling => "Skip to the end"
      :reviewing if session.ends_round => "Finish the round"
      :reviewing => "Next situation"
    }
  </button>
}
