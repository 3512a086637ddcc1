// What a press of the main button means. The button changes its job as it's pressed, so a double
// click or a held key counts only once. A call is taken as she presses, since a click only comes
// when she lets go.
//
// In the first half meter, a press may be the second half of a double click on "Roll back". It's
// left undecided, and is a call unless the browser says otherwise before the rig passes 1 m.
import ../keys
import ../rules/rig { steps_per_meter }
import ./playback
import ./session

const end_of_double_click = F64(steps_per_meter) / 2.0
const first_mark = F64(steps_per_meter)

var is_call_undecided = false

// Whether the latest press was meant as a call, so that its click has nothing left to do.
var has_pointer_called = false

pub fn pointer_down(event: PointerEvent) {
  @has_pointer_called = event.button == 0 and session.is_awaiting_call
  if not @has_pointer_called { return }
  if playback.position > end_of_double_click {
    session.straighten()
  } else {
    @is_call_undecided = true
  }
}

// The browser counts a mouse's clicks as it goes down, but a finger's only as it lifts.
pub fn mouse_down(event: PointerEvent) { decide(event.click_count < 2) }

// A finger may still be down as the rig comes to 1 m, and her call can't wait any longer.
pub fn before_rig_moves_to(position: F64) {
  if position > first_mark { decide(true) }
}

fn decide(is_call: Bool) {
  if @is_call_undecided and is_call { session.straighten() }
  @is_call_undecided = false
}

pub fn click(event: PointerEvent) {
  is_by_key = event.click_count == 0
  if is_by_key or (event.click_count == 1 and not @has_pointer_called) { session.go_on() }
}

pub fn key_down(event: KeyEvent) {
  keys.ignore_if_held(event)
  if event.key == " " and not event.repeat and session.is_awaiting_call {
    event.prevent_default()
    session.go_on()
  }
}

// A press that's still undecided when its roll is over mustn't call the next one.
pub fn reset() { @is_call_undecided = false }
