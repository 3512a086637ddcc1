// What the page has to say once a roll has ended.
import icons { Icon }
import ../rules/results { result_in }
import ../state/session
import ../words
import ./choice_map { ChoiceMap }

pub view Review() {
  <div class="verdict" class.passed={session.roll.passes()} role="status">
    <h3>{words.result_name(result_in(session.situation, session.choice))}</h3>
    <p>{words.summary(session.roll, session.aim)}</p>
  </div>
  match session.aim {
    :pass => {
      <Advice will_return={session.was_counted}/>
      if not session.was_counted {
        <p class="alert">
          "This roll wasn't counted, since the drill has moved on in another tab."
        </p>
      }
    }
    :line_up => {
      if not session.was_counted {
        <p class="alert">"This second steer wasn't counted, since its roll is no longer saved."</p>
      }
      <Advice will_return={false}/>
    }
  }
  <ChoiceMap/>
}

// A second steer that passes but is still bent has something to watch, and no mistake to explain.
view Advice(will_return: Bool) {
  found = session.diagnosis else return

  if not session.roll.passes() {
    <p class="advice">
      {words.explanation(session.situation.yard.start, session.choice, found, aim: session.aim)}
      if will_return and session.card.returned(found.fault).twist is some(twist) {
        " " <span class="muted">"It will come back {words.twist_name(twist)}."</span>
      }
    </p>
  }
  <button class="fix" on.click={session.watch(found.fix)}>
    <Icon name={icons.play}/>
    {words.offer_to_watch(found.fix, session.aim)}
  </button>
}
