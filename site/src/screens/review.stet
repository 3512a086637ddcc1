// What the page has to say once a roll has ended.
import ../session
import ../words

pub view Review() {
  <div class="verdict" class.passed={session.diagnosis is none} role="status">
    <h3>
      if session.diagnosis is some(found) { {words.fault_name(found.fault)} } else { "Passed" }
    </h3>
    <p>"{words.choice_name(session.choice)}. {words.outcome(session.roll)}."</p>
  </div>
  if not session.was_counted {
    <p class="alert">"This roll wasn't counted, since the drill has moved on in another tab."</p>
  }
}
