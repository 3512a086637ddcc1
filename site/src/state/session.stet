// The situation on the screen, as the driver goes from choosing to rolling to looking back at it.
// The files beside this one each keep a part of the state that follows it.
import ../rules/call { mark_after }
import ../rules/choice { Choice, Mark, Steering, SteeringRange }
import ../rules/diagnosis { diagnose }
import ../rules/drill { Attempt, Continuation, Drill, from_saved, round_size }
import ../rules/drive { Drive }
import ../rules/lining_up { second_situation }
import ../rules/rig
import ./dialogs
import ./gentle
import ./playback
import ./presses
import ./save
import ./viewpoints

var drive = Drive()
pub live phase = @drive.phase
pub live aim = @drive.aim
pub live is_choosing_first_roll = @drive.is_choosing_first_roll()

// The steps that are offered now. They lag behind the setting if another tab changes it mid-roll.
pub live range = @drive.range

live deal = @drive.deal(save.drill)
pub live card = @deal.card

// Both of these count from 0.
pub live round = @deal.turn / round_size
pub live place_in_round = @deal.turn % round_size
pub live ends_round = @place_in_round == round_size - 1

live first_situation = @card.situation(range: @range)
live first_choice = @drive.first?.attempt.choice

live from_her_mark = if @first_choice is some(it) {
  second_situation(@first_situation, it)
} else {
  none
}

pub live situation = match @aim {
  :pass => @first_situation
  :line_up => @from_her_mark else panic("it was offered")
}

pub live can_line_up = @aim == :pass and @was_counted and @from_her_mark is not none
pub live can_skip = @aim == :line_up and @phase == :choosing

pub live steering = @drive.steering
pub live planned_mark = @drive.planned_mark
pub live mark = @drive.mark()
pub live choice = @drive.choice()
pub live is_awaiting_call = @phase == :rolling and @mark is none and playback.wheel_turns != 0.0

// Where a call would be made if she pressed now, and where it would straighten the wheel.
live call_step: Size = playback.position.ceil().to_int_clamped(0, rig.last_step)
pub live call_mark = mark_after(@call_step)

// Her own roll, which stays the same while another is shown.
pub live roll = @situation.roll(@choice)
pub live diagnosis = diagnose(@choice, @situation.answers())

// False if another tab answered this card while it was rolling here, or erased the roll that a
// second steer continues.
pub var was_counted = true

// Which drill the first roll was saved in.
var restarts: Size = 0

pub live shown = @situation.roll(@drive.shown())
pub live map_row = @drive.map_row()

// What the main button does.
pub fn go_on() {
  match @phase {
    :choosing => start_roll()
    :rolling if @is_awaiting_call => straighten()
    :rolling => finish_roll()
    :reviewing => if not playback.is_settling { move_on() }
  }
}

fn move_on() {
  if @ends_round { dialogs.open(:findings) }
  clear_for_next_card()
}

pub fn line_up() {
  claim never uses Storage.set

  if not @can_line_up { return }
  @drive.line_up()
  reset_stage()
}

pub fn skip_second() {
  claim never uses Storage.set

  if @can_skip { move_on() }
}

pub fn set_range(range: SteeringRange) { @drive.set_range(range) }

pub fn steer(steering: Steering) { @drive.steer(steering) }

pub fn plan(mark: Mark?) { @drive.plan(mark) }

fn start_roll() {
  if @drive.start(save.drill) { playback.play() }
}

pub fn straighten() {
  claim if old @drive.phase == :rolling and old @drive.mark() is none {
    @drive.mark() == old @call_mark
  }

  @drive.straighten(@call_step)
}

// A replay ends here too, with nothing to save.
pub fn finish_roll() {
  claim if old @drive.phase == :rolling {
    if old @drive.aim == :pass { save.record called } else { save.record_second called }
  }

  match @aim {
    :pass => {
      attempt = @drive.finish(@situation) else return
      @was_counted = save.record(attempt, @range)
      @restarts = save.drill.restarts
    }
    :line_up => {
      steer = @drive.finish_second(@situation) else return
      @was_counted = save.record_second(steer, @restarts)
    }
  }

  playback.seek(@shown.last_step())
}

// Shows where another choice would have ended.
pub fn compare(other: Choice) {
  claim never uses Storage.set

  @drive.compare(other)
  playback.seek(@shown.last_step())
}

pub fn watch(other: Choice) {
  claim never uses Storage.set

  compare(other)
  playback.play_or_pause()
}

// Lets go of the card on the screen, so that the one that's due in the drill takes its place.
fn clear_for_next_card() {
  @drive.clear(gentle.range)
  reset_stage()
}

fn reset_stage() {
  presses.reset()
  viewpoints.reset()
  playback.reset()
}

// Another tab has changed the save. A roll that has set off here keeps its card.
pub fn follow_other_tab() {
  if @is_choosing_first_roll { clear_for_next_card() }
}

pub fn start_over() {
  save.erase()
  clear_for_next_card()
}
