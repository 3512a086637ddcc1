// What the page has to say once a roll has ended.
import icons { Icon }
import ../rules/diagnosis { Diagnosis }
import ../session
import ../words
import ./choice_map { ChoiceMap }

pub view Review() {
  <div class="verdict" class.passed={session.diagnosis is none} role="status">
    <h3>
      if session.diagnosis is some(found) { {words.fault_name(found.fault)} } else { "Passed" }
    </h3>
    <p>"{words.choice_name(session.choice)}. {words.outcome(session.roll)}."</p>
  </div>
  if session.diagnosis is some(found) { <Advice found={found}/> }
  if not session.was_counted {
    <p class="alert">"This roll wasn't counted, since the drill has moved on in another tab."</p>
  }
  <ChoiceMap/>
}

view Advice(found: Diagnosis) {
  <p class="advice">
    {words.explanation(session.situation.yard.start, session.choice, found)}
    if session.was_counted and session.card.returned(found.fault).twist is some(twist) {
      " " <span class="muted">"It will come back {words.twist_name(twist)}."</span>
    }
  </p>
  <button class="fix" on.click={session.watch(found.fix)}>
    <Icon name={icons.play}/>
    "Watch what works: {words.choice_name(found.fix)}"
  </button>
}
