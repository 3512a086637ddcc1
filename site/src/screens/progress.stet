// A light for each roll of the round.
import ../rules/drill { round_size }
import ../rules/findings { score }
import ../session

pub view Progress() {
  live round = session.turn / round_size
  live attempts = session.drill.round(@round)
  live so_far = score(@attempts)

  <div
    class="progress"
    role="img"
    aria-label="Round {@round + 1}: {@so_far.passed} of {@so_far.total} passed"
  >
    <span class="wide-only">"Round {@round + 1}"</span>
    for place in 0..round_size {
      passes = @attempts.get(place)?.passes()
      <i
        class.passed={passes == true}
        class.failed={passes == false}
        class.current={place == session.turn % round_size}
      ></i>
    }
  </div>
}
