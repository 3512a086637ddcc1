// The page's state, as the driver goes from choosing to rolling to looking back at the roll.
import storage
import ./rules/card { Card }
import ./rules/choice { Choice, Mark, Steering }
import ./rules/diagnosis { diagnose }
import ./rules/drill { Attempt, Drill }
import ./rules/rig { steps_per_meter, turns_at }

const meters_per_second = 2.0

pub type Phase = choosing | rolling | reviewing

// The card on the screen stays there after the drill has moved on, until she asks for the next.
data Deal { turn: Size, card: Card }

live saved = storage.slot("drill", Drill(), on.outside_change: if @phase == :choosing { deal() })
pub live drill = @saved.value

pub var phase = Phase.choosing
var held: Deal? = none
pub live turn: Size = @held?.turn else @drill.turn
pub live card = @held?.card else @drill.current
pub live situation = @card.situation()

// There's no steering until she has chosen some, so a stray press can't spend a turn.
pub var steering: Steering? = none
pub var mark: Mark = 4
pub live choice = Choice(@steering else :straight, @mark)
pub live roll = @situation.roll(@choice)
pub live diagnosis = diagnose(@choice, @situation.answers())

// False if another tab answered this card while it was rolling here.
pub var was_counted = true

// How many steps along the roll the picture is.
pub var position = 0.0
pub live pose = @roll.pose_at(@position)
pub live turns = turns_at(@choice, @position.floor().to_int_clamped())

pub fn steer(steering: Steering) {
  if @phase == :choosing { @steering = steering }
}

pub fn set_mark(mark: Mark) {
  if @phase == :choosing { @mark = mark }
}

pub fn start_roll() {
  if @phase != :choosing or @steering is none { return }
  @held = Deal { turn: @turn, card: @card }
  @phase = :rolling
}

task play {
  run while @phase == :rolling

  var last_frame = await Window.next_frame()
  while @position < F64(@roll.last_step()) {
    now = await Window.next_frame()

    // A hidden tab gets no frames, so a long gap counts as a short one.
    seconds = min(now - last_frame, 100.0) / 1000.0
    last_frame = now
    @position += seconds * meters_per_second * F64(steps_per_meter)
  }

  finish_roll()
}

pub fn finish_roll() {
  if @phase != :rolling { return }
  (ending, fault) = (@roll.ending, @diagnosis?.fault)
  attempt = Attempt { turn: @turn, card: @card, choice: @choice, ending, fault }
  @was_counted = @saved.change(drill => drill.record(attempt))
  @position = F64(@roll.last_step())
  @phase = :reviewing
}

// Sets the card that's due.
pub fn deal() {
  @held = none
  @steering = none
  @position = 0.0
  @phase = :choosing
}
