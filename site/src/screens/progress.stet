// A light for each roll of the round.
import ../rules/drill { round_size }
import ../rules/findings { score }
import ../state/save
import ../state/session

pub view Progress() {
  live attempts = save.drill.round(session.round)
  live so_far = score(@attempts)

  <div
    class="progress"
    role="img"
    aria-label="Round {session.round + 1}: {@so_far.passed} of {@so_far.total} passed"
  >
    <span class="wide-only">"Round {session.round + 1}"</span>
    for place in 0..round_size {
      passes = @attempts.get(place)?.passes()
      <i
        class.passed={passes == true}
        class.failed={passes == false}
        class.current={place == session.place_in_round}
      ></i>
    }
  </div>
}
