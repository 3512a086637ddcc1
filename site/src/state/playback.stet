// The clock that moves the rig along the roll that's shown, as she drives it or in a replay.
import ../rules/rig { steps_per_meter, turns_at }
import ./presses
import ./session

const meters_per_second = 2.0

// How many steps along the shown roll the picture is.
pub var position = 0.0
pub var is_playing = false
pub live is_at_end = @position >= F64(session.shown.last_step())
pub live pose = session.shown.pose_at(@position)
pub live wheel_turns = turns_at(session.shown.choice, @position.floor().to_int_clamped())

pub fn play() { @is_playing = true }

pub fn play_or_pause() {
  claim never uses Storage.set

  if session.phase != :reviewing { return }
  if @is_at_end { @position = 0.0 }
  @is_playing = not @is_playing
}

pub fn seek(step: Int) {
  claim never uses Storage.set

  if session.phase != :reviewing { return }
  @is_playing = false
  @position = F64(step)
}

pub fn reset() {
  @position = 0.0
  @is_playing = false
}

task move_rig {
  run while @is_playing

  var last_frame = await Window.next_frame()
  while not @is_at_end {
    now = await Window.next_frame()

    // A hidden tab gets no frames, so a long gap counts as a short one.
    seconds = min(now - last_frame, 100.0) / 1000.0
    last_frame = now
    next = @position + seconds * meters_per_second * F64(steps_per_meter)
    presses.before_rig_moves_to(next)
    @position = min(next, F64(session.shown.last_step()))
  }

  @is_playing = false
  if session.phase == :rolling { settle() }
  session.finish_roll()
}

// A press that was meant to straighten can land just after a crash, and mustn't dismiss the result.
action settle() {
  restart if running

  await sleep(600ms)
}

pub live is_settling = settle.running
