// What a driver can choose: how to turn the wheel, and when to straighten it.
import json { Json }

// `notch` is the step's place in the row, where right is positive. `turns` is how far the steering
// wheel goes round.
pub table Steering | notch: Int | turns: F64 {
  full_left        | -3         | -1.0
  half_left        | -2         | -0.5
  quarter_left     | -1         | -0.25
  straight         | 0          | 0.0
  quarter_right    | 1          | 0.25
  half_right       | 2          | 0.5
  full_right       | 3          | 1.0
}

pub Steering is Json

pub fn Steering.mirrored(self) -> Steering {
  claim result.notch == -@notch

  match self {
    :full_left => :full_right
    :half_left => :half_right
    :quarter_left => :quarter_right
    :straight => :straight
    :quarter_right => :quarter_left
    :half_right => :half_left
    :full_right => :full_left
  }
}

// How far the wheel may go, as the last notch to either side.
pub table SteeringRange | last_notch: Int {
  full                  | 3
  gentle                | 2
}

pub fn SteeringRange.allows(self, steering: Steering) -> Bool {
  claim result == (self == :full or -0.5 <= steering.turns <= 0.5)

  steering.notch.abs() <= @last_notch
}

// The wheel's steps, from left to right.
pub fn SteeringRange.steps(self) -> List<Steering> {
  claim every steering: Steering { result.has(steering) == @allows(steering) }

  Steering.all.filter(steering => @allows(steering))
}

// Where a step is among those.
pub fn SteeringRange.place_of(self, steering: Steering) -> Int { steering.notch + @last_notch }

pub const last_mark = 8

// How many meters the truck reverses before the wheel goes back to the center.
pub type Mark = Int where 1 <= it <= last_mark

// A straight wheel has nothing to straighten, so it's one choice and not one for each mark.
pub data Choice { steering: Steering, mark: Mark } where steering != :straight or mark == 1
pub Choice is Json

pub fn Choice.new(steering: Steering, mark: Mark) -> Choice {
  Choice { steering, mark: if steering == :straight { 1 } else { mark } }
}

pub fn Choice.mirrored(self) -> Choice {
  claim result.steering.notch == -@steering.notch and result.mark == @mark

  Choice(@steering.mirrored(), @mark)
}

// Every choice that the page offers, from left to right and then from early to late.
pub fn offered(range: SteeringRange = :full) -> List<Choice> {
  claim every choice: Choice { result.has(choice) == range.allows(choice.steering) }

  all_choices().filter(choice => range.allows(choice.steering))
}

fn all_choices() -> List<Choice> {
  claim every choice: Choice { result.has(choice) }

  var choices = List<Choice>()
  for steering in Steering.all {
    latest = if steering == :straight { 1 } else { last_mark }
    for mark in 1..=latest { choices.push(Choice { steering, mark }) }
  }

  choices
}
