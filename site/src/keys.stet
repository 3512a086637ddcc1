// The keyboard. The arrows pick a choice before a roll, and one to compare with after it.
import widgets/shortcuts { Command }
import ./rules/choice { Choice, Mark, Steering, last_mark }
import ./state/dialogs
import ./state/gentle
import ./state/playback
import ./state/session

pub type Action =
  | left
  | right
  | earlier
  | later
  | call
  | gentle
  | go_on
  | line_up
  | replay
  | findings
  | help

pub const commands: List<Command<Action>> = [
  Command { id: :left, label: "Steer further left", keys: "left" },
  Command { id: :right, label: "Steer further right", keys: "right" },
  Command { id: :earlier, label: "Straighten earlier", keys: "up" },
  Command { id: :later, label: "Straighten later", keys: "down" },
  Command { id: :call, label: "Call it as it rolls", keys: "c" },
  Command { id: :gentle, label: "Gentle steering on or off", keys: "g" },
  Command { id: :go_on, label: "Roll, straighten or go on", keys: "space" },
  Command { id: :line_up, label: "Line it up", keys: "l" },
  Command { id: :replay, label: "Replay", keys: "r" },
  Command { id: :findings, label: "Findings", keys: "f" },
  Command { id: :help, label: "Help", keys: "?" },
]

var listener = shortcuts.Listener()

fn action_for(event: KeyEvent) -> Action? {
  // Space belongs to whichever control has the focus, if one does.
  if event.key == " " and (event.repeat or not event.target_is_self) { return none }
  @listener.press(event, commands)
}

pub fn press(event: KeyEvent) {
  action = action_for(event) else return
  if action == :line_up and not session.can_line_up { return }
  if action == :gentle and (event.repeat or not session.is_choosing_first_roll) { return }
  Window.focus("go")
  is_comparing = session.phase == :reviewing
  match action {
    :left => if is_comparing { compare_across(-1) } else { turn_wheel(-1) }
    :right => if is_comparing { compare_across(1) } else { turn_wheel(1) }
    :earlier => if is_comparing { compare_down(-1) } else { move_mark(-1) }
    :later => if is_comparing { compare_down(1) } else { move_mark(1) }
    :call => session.plan(none)
    :gentle => gentle.switch(session.range != :gentle)
    :go_on => session.go_on()
    :line_up => session.line_up()
    :replay => playback.play_or_pause()
    :findings => dialogs.open(:findings)
    :help => dialogs.open(:help)
  }
}

// For a control that has its own use for the arrow keys.
pub fn keep_arrows(event: KeyEvent) {
  if event.key.starts_with("Arrow") { event.stop_propagation() }
}

// For the viewpoint tabs, which keep the focus if she uses them during a second steer. Space has to
// go on driving the rig, or her call would be lost.
pub fn pass_on_space(event: KeyEvent) {
  if event.key != " " or event.repeat or session.phase == :reviewing { return }
  event.prevent_default()
  Window.focus("go")
  session.go_on()
}

// For a button that can get the focus while a key is down, and would take its repeats for a press.
pub fn ignore_if_held(event: KeyEvent) {
  if event.repeat and event.key is "Enter" | " " { event.prevent_default() }
}

fn turn_wheel(steps: Int) {
  session.steer(steering_moved(session.choice.steering, steps))
}

// If she was going to call it, the arrows go on from the last mark.
fn move_mark(meters: Int) {
  session.plan(mark_moved(session.planned_mark else last_mark, meters))
}

fn compare_across(steps: Int) {
  session.compare(Choice(steering_moved(session.shown.choice.steering, steps), session.map_row))
}

// The straight wheel's cell has nothing above or below it.
fn compare_down(meters: Int) {
  steering = session.shown.choice.steering
  if steering != :straight {
    session.compare(Choice(steering, mark_moved(session.map_row, meters)))
  }
}

// The arrows stop at each end of the wheel, and of the marks.
fn steering_moved(from: Steering, steps: Int) -> Steering {
  wheel = session.range.steps()
  wheel[(session.range.place_of(from) + steps).clamp(0, wheel.size - 1)]
}

fn mark_moved(from: Mark, meters: Int) -> Mark { (from + meters).clamp(1, last_mark) }
