// The keyboard. The arrows pick a choice before a roll, and one to compare with after it.
import widgets/shortcuts { Command }
import ./rules/choice { Choice, last_mark }
import ./state/dialogs
import ./state/gentle
import ./state/playback
import ./state/session

pub type Action =
  | left
  | right
  | earlier
  | later
  | call
  | gentle
  | go_on
  | line_up
  | replay
  | findings
  | help

pub const commands: List<Command<Action>> = [
  Command { id: :left, label: "Steer further left", keys: "left" },
  Command { id: :right, label: "Steer further right", keys: "right" },
  Command { id: :earlier, label: "Straighten earlier", keys: "up" },
  Command { id: :later, label: "Straighten later", keys: "down" },
  Command { id: :call, label: "Call it as it rolls", keys: "c" },
  Command { id: :gentle, label: "Gentle steering on or off", keys: "g" },
  Command { id: :go_on, label: "Roll, straighten or go on", keys: "space" },
  Command { id: :line_up, label: "Line it up", keys: "l" },
  Command { id: :replay, label: "Replay", keys: "r" },
  Command { id: :findings, label: "Findings", keys: "f" },
  Command { id: :help, label: "Help", keys: "?" },
]

var listener = shortcuts.Listener()

fn action_for(event: KeyEvent) -> Action? {
  // Space belongs to whichever control has the focus, if one does.
  if event.key == " " and (event.repeat or not event.target_is_self) { return none }
  @listener.press(event, commands)
}

pub fn press(event: KeyEvent) {
  action = action_for(event) else return
  if action == :line_up and not session.can_line_up { return }
  if action == :gentle and (event.repeat or not session.is_choosing_first_roll) { return }
  Window.focus("go")
  match action {
    :left => nudge(-1, 0)
    :right => nudge(1, 0)
    :earlier => nudge(0, -1)
    :later => nudge(0, 1)
    :call => session.plan(none)
    :gentle => gentle.switch(session.range != :gentle)
    :go_on => session.go_on()
    :line_up => session.line_up()
    :replay => playback.play_or_pause()
    :findings => dialogs.open(:findings)
    :help => dialogs.open(:help)
  }
}

// For a control that has its own use for the arrow keys.
pub fn keep_arrows(event: KeyEvent) {
  if event.key.starts_with("Arrow") { event.stop_propagation() }
}

// For the viewpoint tabs, which keep the focus if she uses them during a second steer. Space has to
// go on driving the rig, or her call would be lost.
pub fn pass_on_space(event: KeyEvent) {
  if event.key != " " or event.repeat or session.phase == :reviewing { return }
  event.prevent_default()
  Window.focus("go")
  session.go_on()
}

// For a button that can get the focus while a key is down, and would take its repeats for a press.
pub fn ignore_if_held(event: KeyEvent) {
  if event.repeat and event.key is "Enter" | " " { event.prevent_default() }
}

fn nudge(steps: Int, meters: Int) {
  from = session.shown.choice.steering
  wheel = session.range.steps()
  steering = wheel[(session.range.place_of(from) + steps).clamp(0, wheel.size - 1)]
  if session.phase == :reviewing {
    if from == :straight and steps == 0 { return }
    session.compare(Choice(steering, (session.map_row + meters).clamp(1, last_mark)))
  } else if steps != 0 {
    session.steer(steering)
  } else {
    session.plan(((session.planned_mark else last_mark) + meters).clamp(1, last_mark))
  }
}
