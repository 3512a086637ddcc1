// What the page has to say once a roll has ended.
import icons { Icon }
import ../rules/diagnosis { Diagnosis }
import ../rules/results { result_in }
import ../session
import ../words
import ./choice_map { ChoiceMap }

pub view Review() {
  <div class="verdict" class.passed={session.roll.passes()} role="status">
    <h3>{words.result_name(result_in(session.situation, session.choice))}</h3>
    <p>{words.summary(session.roll, session.situation.aim)}</p>
  </div>
  if session.is_second and not session.was_counted {
    <p class="alert">"This second steer wasn't counted, since its roll is no longer saved."</p>
  }
  if session.diagnosis is some(found) {
    if not session.roll.passes() { <Advice found={found}/> }
    <button class="fix" on.click={session.watch(found.fix)}>
      <Icon name={icons.play}/>
      "Watch what {if session.is_second { "lines it up" } else { "works" }}: {words.choice_name(found.fix)}"
    </button>
  }
  if not session.is_second and not session.was_counted {
    <p class="alert">"This roll wasn't counted, since the drill has moved on in another tab."</p>
  }
  <ChoiceMap/>
}

view Advice(found: Diagnosis) {
  live will_return = session.was_counted and not session.is_second

  <p class="advice">
    {words.explanation(
      session.situation.yard.start,
      session.choice,
      found,
      aim: session.situation.aim,
    )}
    if @will_return and session.card.returned(found.fault).twist is some(twist) {
      " " <span class="muted">"It will come back {words.twist_name(twist)}."</span>
    }
  </p>
}
