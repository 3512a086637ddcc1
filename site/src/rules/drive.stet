// One go at a card: what she chose, and whether she's choosing, rolling or looking back at it.
import ./call { ends_alike, mark_after }
import ./card { Card }
import ./choice { Choice, Mark, Steering, last_mark }
import ./diagnosis { diagnose }
import ./drill { Attempt, Drill }
import ./situation { Situation }
import ./yard { ends_at, succeeds_in }

pub type Phase = choosing | rolling | reviewing

pub data Deal { turn: Size, card: Card }

pub type Drive {
  pub readonly phase: Phase = :choosing,

  // The card on the screen stays there after the drill has moved on, until she asks for the next.
  held: Deal? = none,

  // There's no steering until she has chosen some, so a stray press can't spend a turn.
  pub readonly steering: Steering? = none,

  // With no planned mark, she calls it as the rig rolls.
  pub readonly planned_mark: Mark? = 4,
  called_mark: Mark? = none,

  // The picture shows her own roll, unless she has picked another to compare it with.
  compared: Choice? = none,
}
  claim (@held is none) == (@phase == :choosing)
  claim if @phase == :choosing { @called_mark is none } else { @steering is not none }

  // Until the roll is over, the rig that she watches is her own.
  claim @phase == :reviewing or @compared is none

  // Once the rig has set off there's no going back, and no changing the card, the steering or a
  // mark that she has given.
  claim every method except [clear] {
    if old @phase != :choosing {
      @phase != :choosing
        and @held == old @held
        and @steering == old @steering
        and (old @mark() is none or @mark() == old @mark())
    }
  }

  // Whatever she looks at afterward, it's still the same roll, and it can't be finished again.
  claim every method except [clear] {
    if old @phase == :reviewing { @phase == :reviewing and @choice() == old @choice() }
  }

  // A roll can't be over without giving its attempt.
  claim every method except [finish] { @phase != :reviewing or old @phase == :reviewing }

pub fn Drive.new() -> Drive { Drive {} }

pub fn Drive.deal(self, drill: Drill) -> Deal {
  claim if @phase == :choosing { result.turn == drill.turn and result.card == drill.current }
  claim if @phase != :choosing { result == @held }

  @held else Deal { turn: drill.turn, card: drill.current }
}

pub fn Drive.mark(self) -> Mark? {
  if @planned_mark is none { @called_mark } else { @planned_mark }
}

pub fn Drive.choice(self) -> Choice {
  claim if @steering is some(steering) { result.steering == steering }
  claim if result.steering != :straight { result.mark == (@planned_mark else @called_mark else 8) }

  Choice(@steering else :straight, @mark() else last_mark)
}

pub fn Drive.shown(self) -> Choice {
  claim @phase == :reviewing or result == @choice()

  @compared else @choice()
}

pub fn Drive.steer(edit self, steering: Steering) {
  claim if old @phase == :choosing { self == Drive { ..old self, steering } }

  if @phase == :choosing { @steering = steering }
}

pub fn Drive.plan(edit self, mark: Mark?) {
  claim if old @phase == :choosing { self == Drive { ..old self, planned_mark: mark } }

  if @phase == :choosing { @planned_mark = mark }
}

// Returns false if the rig doesn't set off.
pub fn Drive.start(edit self, drill: Drill) -> Bool {
  claim result == (old @phase == :choosing and old @steering is not none)
  claim if result {
    self == Drive { ..old self, phase: :rolling, held: old @deal(drill) }
  }

  claim if not result { self == old self }

  if @phase != :choosing or @steering is none { return false }
  @held = @deal(drill)
  @phase = :rolling
  true
}

// Her call, made when the rig has gone this many steps.
pub fn Drive.straighten(edit self, step: Size) {
  claim if old @phase == :rolling and old @mark() is none {
    self == Drive { ..old self, called_mark: mark_after(step) }
  } else {
    self == old self
  }

  if @phase == :rolling and @mark() is none { @called_mark = mark_after(step) }
}

// Ends the roll, and returns what there is to save. That's nothing if no roll is under way.
pub fn Drive.finish(edit self, situation: Situation) -> Attempt? {
  proved require if @held is some(deal) { identical(situation.yard, deal.card.yard()) }
  proved require situation.aim == :pass

  claim (result is not none) == (old @phase == :rolling)
  claim if result is none { self == old self } else { @phase == :reviewing }

  // The attempt has the card that she set off on, and the choice that she made.
  spec stop = situation.roll(old @choice()).last_step()
  claim if result is some(it) {
    old @held == Deal { turn: it.turn, card: it.card }
      and it.choice == @choice()
      and it.choice == Choice(old @choice().steering, old @mark() else mark_after(stop))
  }

  // Its verdict is the one that that choice earns on that card.
  claim if result is some(it) {
    ends_at(it.card.yard(), it.choice, stop, it.ending)
      and it.passes() == succeeds_in(it.card.yard(), it.choice)
      and it.fault == diagnose(it.choice, situation.answers())?.fault
  }

  // She's never marked for a roll that ends differently from the one that she watched.
  claim if result is some(it) { ends_at(it.card.yard(), old @choice(), stop, it.ending) }

  if @phase != :rolling { return none }
  Deal { turn, card } = @held else panic("a rolling rig has a card")

  // If she never called, she held the wheel for as long as the roll lasted, and no longer.
  seen = situation.roll(@choice())
  @straighten(seen.last_step())
  @phase = :reviewing

  choice = @choice()
  roll = situation.roll(choice)
  proof if old @mark() is none {
    ends_alike(situation.yard, choice.steering, stop, seen.ending, roll.last_step(), roll.ending)
  }

  fault = diagnose(choice, situation.answers())?.fault
  Attempt { turn, card, choice, ending: roll.ending, fault }
}

pub fn Drive.compare(edit self, other: Choice) {
  if @phase == :reviewing { @compared = other }
}

// Only her planned mark carries over to the next card.
pub fn Drive.clear(edit self) { self = Drive { planned_mark: @planned_mark } }
