// One go at a card: what she chose, and whether she's choosing, rolling or looking back at it.
import ./call { mark_after }
import ./card { Card }
import ./choice { Choice, Mark, Steering, last_mark }
import ./diagnosis { diagnose }
import ./drill { Attempt, Drill }
import ./situation { Situation }

pub type Phase = choosing | rolling | reviewing

pub data Deal { turn: Size, card: Card }

pub type Drive {
  pub readonly phase: Phase = :choosing,

  // The card on the screen stays there after the drill has moved on, until she asks for the next.
  held: Deal? = none,

  // There's no steering until she has chosen some, so a stray press can't spend a turn.
  pub readonly steering: Steering? = none,

  // With no planned mark, she calls it as the rig rolls.
  pub readonly planned_mark: Mark? = 4,
  called_mark: Mark? = none,

  // The picture shows her own roll, unless she has picked another to compare it with.
  compared: Choice? = none,
}

pub fn Drive.new() -> Drive { Drive {} }

pub fn Drive.deal(self, drill: Drill) -> Deal {
  @held else Deal { turn: drill.turn, card: drill.current }
}

pub fn Drive.mark(self) -> Mark? {
  if @planned_mark is none { @called_mark } else { @planned_mark }
}

pub fn Drive.choice(self) -> Choice { Choice(@steering else :straight, @mark() else last_mark) }

pub fn Drive.shown(self) -> Choice { @compared else @choice() }

pub fn Drive.steer(edit self, steering: Steering) {
  if @phase == :choosing { @steering = steering }
}

pub fn Drive.plan(edit self, mark: Mark?) {
  if @phase == :choosing { @planned_mark = mark }
}

// Returns false if the rig doesn't set off.
pub fn Drive.start(edit self, drill: Drill) -> Bool {
  if @phase != :choosing or @steering is none { return false }
  @held = @deal(drill)
  @phase = :rolling
  true
}

// Her call, made when the rig has gone this many steps.
pub fn Drive.straighten(edit self, step: Size) {
  if @phase == :rolling and @mark() is none { @called_mark = mark_after(step) }
}

// Ends the roll, and returns what there is to save. That's nothing if no roll is under way.
pub fn Drive.finish(edit self, situation: Situation) -> Attempt? {
  if @phase != :rolling { return none }
  Deal { turn, card } = @held else panic("a rolling rig has a card")

  // If she never called, she held the wheel for as long as the roll lasted, and no longer.
  @straighten(situation.roll(@choice()).last_step())
  @phase = :reviewing

  choice = @choice()
  fault = diagnose(choice, situation.answers())?.fault
  Attempt { turn, card, choice, ending: situation.roll(choice).ending, fault }
}

pub fn Drive.compare(edit self, other: Choice) {
  if @phase == :reviewing { @compared = other }
}

// Only her planned mark carries over to the next card.
pub fn Drive.clear(edit self) { self = Drive { planned_mark: @planned_mark } }
