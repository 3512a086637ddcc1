// One go at a card: what she chose, and whether she's choosing, rolling or looking back at it.
// A second steer takes her through those phases once more.
import ./aim { Aim, lines_up_in }
import ./call { ends_alike, keeps_the_past, mark_after }
import ./card { Card }
import ./choice { Choice, Mark, Steering, SteeringRange, last_mark }
import ./diagnosis { diagnose }
import ./drill { Attempt, Continuation, Drill }
import ./lining_up { SecondSteer, can_be_lined_up, judge, yard_at_mark }
import ./situation { Situation }
import ./yard { ends_at, succeeds_in }

pub type Phase = choosing | rolling | reviewing

pub data Deal { turn: Size, card: Card }

pub data FirstRoll { attempt: Attempt, planned_mark: Mark? }

pub type Drive {
  pub readonly phase: Phase = :choosing,
  pub readonly aim: Aim = :pass,
  pub readonly range: SteeringRange = :full,

  // This is kept from the moment that it's over, for a second steer to continue.
  pub readonly first: FirstRoll? = none,

  // The card on the screen stays there after the drill has moved on, until she asks for the next.
  held: Deal? = none,

  // There's no steering until she has chosen some, so a stray press can't spend a turn.
  pub readonly steering: Steering? = none,

  // With no planned mark, she calls it as the rig rolls.
  pub readonly planned_mark: Mark? = 4,
  called_mark: Mark? = none,

  // The picture shows her own roll, unless she has picked another to compare it with.
  compared: Choice? = none,

  // The row of the map that she was in before she picked that one.
  remembered_row: Mark = 1,
}
  claim (@held is none) == (@phase == :choosing and @aim == :pass)
  claim (@first is none) == (@phase != :reviewing and @aim == :pass)
  claim if @first is some(it) {
    @held == Deal { turn: it.attempt.turn, card: it.attempt.card }
  }
  claim if @phase == :choosing { @called_mark is none } else { @steering is not none }

  // Until the roll is over, the rig that she watches is her own.
  claim @phase == :reviewing or @compared is none
  claim @compared is not none or @remembered_row == 1

  // With gentle steering, she can't pick, roll or look at a whole turn, or be left on a card that
  // needs one.
  claim if @steering is some(it) { @range.allows(it) }
  claim if @compared is some(it) { @range.allows(it.steering) }
  claim if @first is some(it) { @range.allows(it.attempt.choice.steering) }
  claim if @held is some(it) { it.card.suits(@range) }

  // A roll keeps the steps that it set off with, through its comparison and its second steer.
  claim every method except [clear] {
    @range == old @range or (old @phase == :choosing and old @aim == :pass)
  }

  // She's never in a second steer that can't be lined up.
  claim if @aim == :line_up and @first is some(it) {
    can_be_lined_up(it.attempt.card.yard(), it.attempt.choice, @range)
  }

  // The first roll is never changed, and she gets one second steer, once it's over.
  claim every method except [clear] {
    (old @first is none or @first == old @first)
      and (@aim == old @aim or (old @aim == :pass and old @phase == :reviewing))
  }

  // Once a steer has set off there's no going back, and no changing the card, the steering or a
  // mark that she has given.
  claim every method except [clear] {
    if old @phase != :choosing and @aim == old @aim {
      @phase != :choosing
        and @held == old @held
        and @steering == old @steering
        and (old @mark() is none or @mark() == old @mark())
    }
  }

  // Whatever she looks at afterward, it's still the same roll, and it can't be finished again.
  claim every method except [clear] {
    if old @phase == :reviewing and @aim == old @aim {
      @phase == :reviewing and @choice() == old @choice()
    }
  }

  // A roll can't be over without giving what there is to save.
  claim every method except [finish, finish_second] {
    @phase != :reviewing or old @phase == :reviewing
  }

pub fn Drive.new(range: SteeringRange = :full) -> Drive { Drive { range } }

// Nothing is settled yet, so the card and the steps on offer may still change.
pub fn Drive.is_choosing_first_roll(self) -> Bool { @phase == :choosing and @aim == :pass }

pub fn Drive.deal(self, drill: Drill) -> Deal {
  claim if @phase == :choosing and @aim == :pass {
    result.turn == drill.turn and result.card == drill.current.suited_to(@range)
  }

  claim if @phase != :choosing or @aim == :line_up { result == @held }
  claim result.card.suits(@range)

  @held else Deal { turn: drill.turn, card: drill.current.suited_to(@range) }
}

pub fn Drive.mark(self) -> Mark? {
  if @planned_mark is none { @called_mark } else { @planned_mark }
}

pub fn Drive.choice(self) -> Choice {
  claim if @steering is some(steering) { result.steering == steering }
  claim if result.steering != :straight { result.mark == (@planned_mark else @called_mark else 8) }

  Choice(@steering else :straight, @mark() else last_mark)
}

pub fn Drive.shown(self) -> Choice {
  claim @phase == :reviewing or result == @choice()

  @compared else @choice()
}

// The row of the map that the arrow keys go on from. The straight wheel's cell spans them all.
pub fn Drive.map_row(self) -> Mark {
  claim if @shown().steering != :straight { result == @shown().mark }

  // A comparison starts in her own roll's row, and takes nothing from an earlier one.
  claim if @compared is none and @choice().steering == :straight { result == 1 }

  if @shown().steering == :straight { @remembered_row } else { @shown().mark }
}

// What she has picked stays, unless it's no longer offered.
pub fn Drive.set_range(edit self, range: SteeringRange) {
  spec is_dropped = range == :gentle and old @steering is some(:full_left | :full_right)
  claim if old @phase == :choosing and old @aim == :pass {
    self == Drive { ..old self, range, steering: if is_dropped { none } else { old @steering } }
  } else {
    self == old self
  }

  if not @is_choosing_first_roll() { return }
  if @steering is some(it) and not range.allows(it) { @steering = none }
  @range = range
}

pub fn Drive.steer(edit self, steering: Steering) {
  claim if old @phase == :choosing and @range.allows(steering) {
    self == Drive { ..old self, steering }
  }

  if @phase == :choosing and @range.allows(steering) { @steering = steering }
}

pub fn Drive.plan(edit self, mark: Mark?) {
  claim if old @phase == :choosing { self == Drive { ..old self, planned_mark: mark } }

  if @phase == :choosing { @planned_mark = mark }
}

// Returns false if the rig doesn't set off.
pub fn Drive.start(edit self, drill: Drill) -> Bool {
  claim result == (old @phase == :choosing and old @steering is not none)
  claim if result {
    self == Drive { ..old self, phase: :rolling, held: old @deal(drill) }
  }

  claim if not result { self == old self }

  if @phase != :choosing or @steering is none { return false }
  @held = @deal(drill)
  @phase = :rolling
  true
}

// Her call, made when the rig has gone this many steps.
pub fn Drive.straighten(edit self, step: Size) {
  claim if old @phase == :rolling and old @mark() is none {
    self == Drive { ..old self, called_mark: mark_after(step) }
  } else {
    self == old self
  }

  if @phase == :rolling and @mark() is none { @called_mark = mark_after(step) }
}

// If she never called, she held the wheel for as long as the roll lasted, and no longer.
fn Drive.fix_mark(edit self, situation: Situation) {
  proved require @phase == :rolling and situation.range == @range

  spec seen = situation.roll(old @choice())
  spec mark = old @mark() else mark_after(seen.last_step())
  claim self == Drive { ..old self, called_mark: @called_mark } and @mark() == mark

  // That choice ends just as the roll that she watched does.
  spec judged = situation.roll(Choice(old @choice().steering, mark))
  claim judged.last_step() == seen.last_step() and identical(judged.end(), seen.end())
  claim ends_at(situation.yard, old @choice(), seen.last_step(), judged.ending)

  stop = situation.roll(@choice()).last_step()
  @straighten(stop)
  proof if old @mark() is none {
    ends_alike(
      situation.yard,
      @choice().steering,
      stop,
      seen.ending,
      judged.last_step(),
      judged.ending,
    )
    keeps_the_past(situation.yard.start, @choice().steering, stop, stop)
  }
}

// Ends the first roll, and returns what there is to save. That's nothing if it isn't under way.
pub fn Drive.finish(edit self, situation: Situation) -> Attempt? {
  proved require situation.aim == @aim and situation.range == @range
  proved require if @aim == :pass and @held is some(deal) {
    identical(situation.yard, deal.card.yard())
  }

  claim (result is not none) == (old @phase == :rolling and old @aim == :pass)
  claim if result is none { self == old self } else { @phase == :reviewing }
  claim if result is some(it) { @first?.attempt == it and it.second is none }

  // The attempt has the card that she set off on, and the choice that she made.
  spec stop = situation.roll(old @choice()).last_step()
  claim if result is some(it) {
    old @held == Deal { turn: it.turn, card: it.card }
      and it.choice == @choice()
      and it.choice == Choice(old @choice().steering, old @mark() else mark_after(stop))
  }

  // Its verdict is the one that that choice earns on that card.
  claim if result is some(it) {
    ends_at(it.card.yard(), it.choice, stop, it.ending)
      and it.passes() == succeeds_in(it.card.yard(), it.choice)
      and it.fault == diagnose(it.choice, situation.answers())?.fault
  }

  // She's never marked for a roll that ends differently from the one that she watched.
  claim if result is some(it) { ends_at(it.card.yard(), old @choice(), stop, it.ending) }

  if @phase != :rolling or @aim != :pass { return none }
  Deal { turn, card } = @held else panic("a rolling rig has a card")
  @fix_mark(situation)
  choice = @choice()
  fault = diagnose(choice, situation.answers())?.fault
  attempt = Attempt { turn, card, choice, ending: situation.roll(choice).ending, fault }
  @first = FirstRoll { attempt, planned_mark: @planned_mark }
  @phase = :reviewing
  attempt
}

// Goes back to her mark, to choose afresh.
pub fn Drive.line_up(edit self) {
  proved require @phase == :reviewing and @aim == :pass
  proved require @first is some(it)
    and can_be_lined_up(it.attempt.card.yard(), it.attempt.choice, @range)

  claim @aim == :line_up and @phase == :choosing and @steering is none

  self = Drive {
    aim: :line_up,
    range: @range,
    first: @first,
    held: @held,
    planned_mark: @planned_mark,
  }
}

// Ends the second steer, and returns what there is to save. That's nothing if it isn't under way.
pub fn Drive.finish_second(edit self, situation: Situation) -> Continuation? {
  proved require situation.aim == @aim and situation.range == @range
  proved require if @aim == :line_up and @first is some(it) {
    identical(situation.yard, yard_at_mark(it.attempt.card.yard(), it.attempt.choice))
  }

  claim (result is not none) == (old @phase == :rolling and old @aim == :line_up)
  claim if result is none { self == old self } else { @phase == :reviewing }

  // It continues her own first roll, and has the choice that she made.
  spec seen = situation.roll(old @choice())
  claim if result is some(it) {
    old @first?.attempt == it.first
      and it.second.choice == @choice()
      and it.second.choice
        == Choice(old @choice().steering, old @mark() else mark_after(seen.last_step()))
  }

  // Its verdict is the one that that choice earns from her mark, and is true of what she watched.
  claim if result is some(it) {
    it.second.verdict == judge(situation, it.second.choice)
      and (it.second.verdict is :lined_up(_))
        == lines_up_in(yard_at_mark(it.first.card.yard(), it.first.choice), old @choice())
  }

  if @phase != :rolling or @aim != :line_up { return none }
  first = @first?.attempt else panic("a second steer has a first roll")
  @fix_mark(situation)
  @phase = :reviewing
  choice = @choice()
  Continuation { first, second: SecondSteer { choice, verdict: judge(situation, choice) } }
}

pub fn Drive.compare(edit self, other: Choice) {
  claim if @phase == :reviewing and @range.allows(other.steering) { @shown() == other }

  // Looking at the straight wheel never loses her place.
  claim if other.steering == :straight { @map_row() == old @map_row() }

  if @phase != :reviewing or not @range.allows(other.steering) { return }
  @remembered_row = @map_row()
  @compared = other
}

// Only the mark that she planned for the first roll carries over to the next card.
pub fn Drive.clear(edit self, range: SteeringRange) {
  claim @range == range

  planned_mark = if @first is some(it) { it.planned_mark } else { @planned_mark }
  self = Drive { range, planned_mark }
}
