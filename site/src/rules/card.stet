// A card says which situation to set and how to show it, and how it changes when it comes back.
import json { Json }
import random
import ./choice { SteeringRange }
import ./diagnosis { Fault }
import ./layout { Layout }
import ./situation { Situation }
import ./yard { Yard }

// These go from the most helpful to the least.
pub type Viewpoint = above | cab | mirrors
pub Viewpoint is Json

pub type Twist = mirrored | new_bend | harder_view
pub Twist is Json

// A position in a layout's bends.
type BendNumber = Int where 0 <= it < 3

// `twist` is how a card that has come back differs from the one that was mishandled.
pub data Card {
  layout: Layout,
  bend: BendNumber = 0,
  is_mirrored: Bool = false,
  viewpoint: Viewpoint = :above,
  twist: Twist? = none,
}

pub Card is Json

pub fn Card.bend_degrees(self) -> Int { @layout.bends[@bend] }

pub fn Card.is_target_on_right(self) -> Bool { (@layout.across > 0.0) != @is_mirrored }

pub fn Card.yard(self) -> Yard {
  yard = @layout.yard(@bend_degrees())
  if @is_mirrored { yard.mirrored() } else { yard }
}

pub fn Card.suits(self, range: SteeringRange) -> Bool {
  range == :full or @bend_degrees() != @layout.whole_turn_bend
}

// The card that's set when this one is due. It gets another bend if it would have no answer.
pub fn Card.suited_to(self, range: SteeringRange) -> Card {
  claim result.suits(range) and result == Card { ..self, bend: result.bend }
  claim if range == :full or @suits(range) { result == self }

  if @suits(range) { self } else { Card { ..self, bend: (@bend + 1) % 3 } }
}

// There are few enough cards that a test has checked every one.
pub fn Card.situation(self, range: SteeringRange = :full) -> Situation {
  proved require @suits(range)

  claim identical(result.yard, @yard()) and result.aim == :pass and result.range == range

  situation.checked(@yard(), range: range) else panic("this card has no answer")
}

// New cards go through the layouts in order, with another bend each time around. The harder
// viewpoints come in after the first few, and shift along once every bend has had its turn.
pub fn fresh(number: Size) -> Card {
  claim result.twist is none

  layouts = Layout.all
  viewpoints = if number < 3 { 1 } else if number < 5 { 2 } else { 3 }
  var rng = random.new(number)
  Card {
    layout: layouts[number % layouts.size],
    bend: number / layouts.size % 3,
    is_mirrored: rng.chance(0.5),
    viewpoint: Viewpoint.all[(number + number / 24) % viewpoints],
  }
}

// The brief's rule: the same situation, but mirrored, differently bent or harder to see.
pub spec fn is_return_of(again: Card, card: Card) -> Bool {
  is_flipped = again.is_mirrored != card.is_mirrored
  is_rebent = again.bend_degrees() != card.bend_degrees()
  is_moved = again.viewpoint != card.viewpoint
  again.layout == card.layout and match again.twist {
    some(:mirrored) => is_flipped and not is_rebent and not is_moved
    some(:new_bend) => is_rebent and not is_flipped and not is_moved
    some(:harder_view) =>
      Int(again.viewpoint) > Int(card.viewpoint) and not is_flipped and not is_rebent
    none => false
  }
}

pub fn Card.returned(self, fault: Fault) -> Card {
  claim is_return_of(result, self)

  // Mirroring twice would only bring back a situation whose answer she has just been shown.
  claim result.twist != @twist

  twist = @twist_for(fault)
  again = Card { ..self, twist }
  match twist {
    :mirrored => Card { ..again, is_mirrored: not @is_mirrored }
    :new_bend => Card { ..again, bend: (@bend + 1) % 3 }
    :harder_view => Card { ..again, viewpoint: if @viewpoint == :above { :cab } else { :mirrors } }
  }
}

// A stand-in bend never undoes a twist. The card comes back changed from the one that she drove,
// or from that one's own stand-in if she has switched to gentle steering since.
pub proof fn comes_back_changed(card: Card, fault: Fault, range: SteeringRange) {
  spec again = card.returned(fault).suited_to(range)
  claim is_return_of(again, card)
    or (not card.suits(range) and is_return_of(again, card.suited_to(range)))

  // She isn't set the very thing whose answer she has just been shown.
  claim (again.bend_degrees(), again.is_mirrored, again.viewpoint)
    != (card.bend_degrees(), card.is_mirrored, card.viewpoint)
}

// A mirror tests the direction again, a new bend the amount, and a harder view the eye for timing.
fn Card.twist_for(self, fault: Fault) -> Twist {
  preferred: Twist = match fault {
    :wrong_way => :mirrored
    :too_much | :too_little => :new_bend
    :too_late | :too_early => if @viewpoint == :mirrors { :new_bend } else { :harder_view }
  }

  if @twist != preferred { return preferred }
  if preferred == :mirrored { :new_bend } else { :mirrored }
}
