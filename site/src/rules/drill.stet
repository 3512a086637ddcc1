// A driver's progress: what she has done, and which situations come next.
import json { Json }
import ./card { Card, fresh, is_return_of }
import ./choice { Choice, SteeringRange }
import ./diagnosis { Fault }
import ./lining_up { SecondSteer }
import ./yard { Ending }

pub const round_size = 10
pub const kept_attempts = 100

// Turns count from 0. A pass has no fault, and anything else has one.
pub data Attempt {
  turn: Size,
  card: Card,
  choice: Choice,
  ending: Ending,
  fault: Fault?,
  second: SecondSteer? = none,
} where (ending == :reached) == (fault is none)

pub Attempt is Json

pub fn Attempt.passes(self) -> Bool { @fault is none }

// Three cards are always waiting, so one that's mishandled comes back after two others.
pub type Drill {
  pub readonly turn: Size,
  pub readonly current: Card,
  next: Card,
  later: Card,
  new_cards: Size,
  pub readonly attempts: List<Attempt>,

  // How often she has started over, which tells a roll from the same one in an earlier drill.
  pub readonly restarts: Size = 0,
}

pub Drill is Json

pub fn Drill.new() -> Drill {
  Drill { turn: 0, current: fresh(0), next: fresh(1), later: fresh(2), new_cards: 3, attempts: [] }
}

pub fn Drill.start_over(edit self) {
  claim self == Drill { ..Drill(), restarts: old @restarts + 1 }

  self = Drill { ..Drill(), restarts: @restarts + 1 }
}

// A roll a second would take thirty years to count this high, so a save that has is damaged.
const highest_count = 1_000_000_000

// Returns none for a damaged save, including one whose counts would soon overflow.
pub fn from_saved(text: Str) -> Drill? {
  drill = try json.try_decode<Drill>(text)
  if max(max(drill.turn, drill.new_cards), drill.restarts) > highest_count { return none }
  drill
}

// Returns false, and counts nothing, if the attempt isn't at the card that's due. That happens when
// another tab has answered it first. `range` is the one that the roll set off with.
pub fn Drill.record(edit self, attempt: Attempt, range: SteeringRange = :full) -> Bool {
  claim result == (attempt.turn == old @turn and attempt.card == (old @current).suited_to(range))
  claim if not result { identical(self, old self) }
  claim if result { @turn == old @turn + 1 and @attempts.last() == attempt }
  claim @restarts == old @restarts
  claim if result { @current == old @next and @next == old @later }
  claim if result and attempt.passes() { @later.twist is none }
  claim if result and not attempt.passes() { is_return_of(@later, attempt.card) }

  // The latest 100 are kept, unchanged and in order.
  spec all = old @attempts + [attempt]
  claim if result { @attempts == all[max(all.size - 100, 0)..] }

  // She never loses an earlier roll while there's room for it.
  claim if old @attempts.size < 100 {
    every i, earlier in old @attempts { @attempts.get(i) == earlier }
  }

  if attempt.turn != @turn or attempt.card != @current.suited_to(range) { return false }
  @turn += 1
  @attempts.push(attempt)
  if @attempts.size > kept_attempts { @attempts.remove_range(0, @attempts.size - kept_attempts) }
  @current = @next
  @next = @later
  if attempt.fault is some(fault) {
    @later = attempt.card.returned(fault)
  } else {
    @later = fresh(@new_cards)
    @new_cards += 1
  }

  true
}

// A second steer, and the first roll that it continues.
pub data Continuation { first: Attempt, second: SecondSteer }

// `restarts` is that of the drill in which the first roll was recorded. Returns false, and counts
// nothing, if that roll has gone or already has its second steer.
pub fn Drill.record_second(edit self, steer: Continuation, restarts: Size) -> Bool {
  spec first = steer.first
  claim result
    == (restarts == old @restarts and first.second is none and (old @attempts).has(first))
  claim if not result { identical(self, old self) }

  // That roll gets the second steer, and nothing else changes.
  claim self == Drill { ..old self, attempts: @attempts } and @attempts.size == old @attempts.size
  claim if result {
    any at in 0..@attempts.size {
      (old @attempts)[at] == first
        and @attempts[at] == Attempt { ..first, second: steer.second }
        and every i, earlier in old @attempts { i == at or @attempts[i] == earlier }
    }
  }

  // No roll's verdict or finding changes, and she can't better a second steer by trying again.
  claim every i, earlier in old @attempts {
    @attempts[i] == Attempt { ..earlier, second: @attempts[i].second }
      and (earlier.second is none or @attempts[i] == earlier)
  }

  if restarts != @restarts or steer.first.second is not none { return false }
  at = @attempts.find(steer.first) else return false
  @attempts[at].second = steer.second
  true
}

// Rounds count from 0 too.
pub fn Drill.round(self, round: Int) -> List<Attempt> {
  @attempts.filter(attempt => attempt.turn / round_size == round)
}
