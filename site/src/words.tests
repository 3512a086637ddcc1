// Advice that's the wrong way round would teach her a bad habit. So where a sentence says what the
// rig does, these tests read it, do as it says and see what happens.
import ./rules/aim { lines_up }
import ./rules/card { Card, cards_and_ranges }
import ./rules/choice { offered }
import ./rules/diagnosis { diagnose }
import ./rules/layout { Layout }
import ./rules/lining_up { second_situation }
import ./rules/situation

// The words between two phrases of a sentence.
pub fn between(sentence: Str, opening: Str, closing: Str) -> Text {
  rest = sentence.cut_text(opening).1 else panic("it doesn't have the opening words")
  (found, some(_)) = rest.cut_text(closing) else panic("it doesn't have the closing words")
  found
}

// The steering whose button has this label.
pub fn steering_called(label: Str) -> Steering {
  Steering.all.first_where(it => steering_name(it) == label) else panic("there's no such button")
}

// Which side of the driver the tail has gone to, after a straight rig has reversed with this wheel.
pub fn tail_goes(steering: Steering) -> Str {
  end = rig.path(Pose {}, Choice(steering, 4))[800]
  if end.tail().frame.origin.x > 0.0 { "right" } else { "left" }
}

pub fn bend_after(degrees: F64, choice: Choice, meters: Int) -> F64 {
  rig.path(Pose { truck: degrees.to_radians() }, choice)[meters * steps_per_meter].bend_degrees()
}

test "holding the wheel where the coaching says, the tail goes the way that her hand does" {
  way = each("left", "right")
  grip = between(
    wrong_way_coaching(:away),
    "Hold the ",
    " of the wheel, and move your hand the way you want the tail to go.",
  )

  // A turn to the right is clockwise, which takes the top of the wheel right and the bottom left.
  is_clockwise = match grip[..] {
    "top" => way == "right"
    "bottom" => way == "left"
    else => panic("that's no place to hold a wheel")
  }

  steering = steering_called(if is_clockwise { "¼ turn right" } else { "¼ turn left" })
  expect (steering.turns > 0.0) == is_clockwise
  expect tail_goes(steering) == way
}

// The steering of a driver who does as the coaching says, at the start of this yard.
fn steering_coached(advice: Str, yard: Yard) -> Steering {
  is_right = if advice.ends_with("move your hand the way you want the tail to go.") {
    tail_goes(:half_right) == side(yard.target.frame.origin.x > 0.0)
  } else {
    expect advice.ends_with("steer toward the side that the trailer is on.")

    // It also says that the bend was taking the tail toward the target, and that there is one.
    expect yard.start.bend_degrees() * yard.target.frame.origin.x > 0.0
    yard.start.bend_degrees() > 0.0
  }

  if is_right { :half_right } else { :half_left }
}

test "after any roll that goes the wrong way, doing as she's coached steers the way that works" {
  (unmirrored, range) = each(cards_and_ranges())
  card = Card { ..unmirrored, is_mirrored: each(false, true) }
  situation = card.situation(range: range)
  for roll in situation.rolls {
    found = diagnose(roll.choice, situation.answers()) else continue
    if found.fault != :wrong_way { continue }
    attempt = Attempt { turn: 0, card, choice: roll.choice, ending: roll.ending, fault: :wrong_way }
    [advice] = coaching(:wrong_way, [attempt]) else panic("one roll is no tie")
    expect steering_coached(advice, situation.yard).notch * found.fix.steering.notch > 0
  }
}

test "the rest of the coaching pushes against the habit, and what it says of the rig is so" {
  expect coaching(:too_much, [])
    == ["A bend grows by itself in reverse, so start with one step less than feels right."]
  expect bend_after(5.0, Choice(:straight, 1), 4) > 8.0

  expect coaching(:too_late, [])
    == ["The trailer goes on swinging after you straighten. Do it before things look right."]
  early = Choice(:half_left, 2)
  expect bend_after(0.0, early, 6) > bend_after(0.0, early, 2) + 3.0

  expect coaching(:too_little, [])
    == ["The bigger the bend, the more wheel it takes just to stop it growing."]
  (quarter, half) = (Choice(:quarter_right, 8), Choice(:half_right, 8))
  expect bend_after(8.0, quarter, 2) < 8.0
  expect bend_after(18.0, quarter, 2) > 18.0 and bend_after(18.0, half, 2) < 18.0

  expect coaching(:too_early, [])
    == ["The trailer is slow to answer. Hold the wheel until you've seen the bend change."]
  after_a_meter = rig.path(Pose {}, half)[steps_per_meter]
  expect after_a_meter.trailer.abs() * 10.0 < after_a_meter.truck.abs()
}

test "in every situation, the explanation of each mistake is true of the choices that pass" {
  (card, range) = each(cards_and_ranges())
  yard = card.yard()
  answers = card.situation(range: range).answers()
  for choice in offered(range: range) {
    found = diagnose(choice, answers) else continue
    text = explanation(yard.start, choice, found)
    (advice, addition) = text.cut_text(" Your ")
    expect is_true_of(advice, choice, answers)
    if addition is some(sentence) { expect yard.roll(said_to_work(sentence, choice)).passes() }
    if range == :gentle { expect not text.contains("1 turn") }
  }
}

test "after every offer, the explanation of each mistake is true of the choices that line up" {
  set_time_limit(120s)
  (card, range) = each(cards_and_ranges())
  before = card.situation(range: range)
  for first in offered(range: range) {
    second = second_situation(before, first) else continue
    answers = second.rolls.filter(roll => lines_up(roll)).map(roll => roll.choice)
    for roll in second.rolls {
      if roll.passes() { continue }
      found = diagnose(roll.choice, second.answers()) else panic("it's a mistake")
      text = explanation(second.yard.start, roll.choice, found, aim: :line_up)
      (advice, addition) = text.cut_text(" Your ")
      expect not advice.contains("works here")
      expect is_true_of(advice.replace("lines it up", "works here"), roll.choice, answers)
      if addition is some(sentence) { expect answers.has(said_to_work(sentence, roll.choice)) }
    }
  }
}

// The choice that she'd make if she did as the added sentence says.
fn said_to_work(sentence: Str, hers: Choice) -> Choice {
  if sentence.starts_with("timing") {
    return Choice(steering_called(between(sentence, "timing also works with ", ".")), hers.mark)
  }

  meters = between(sentence, "steering also works if you straighten at ", " m.")
  Choice(hers.steering, meters.to_int() else panic("that's no mark"))
}

test "over the 24 unmirrored situations, 127 choices pass and 171 are told of another cure" {
  set_time_limit(120s)
  var passes = 0, told = List<Fault>()
  for layout in Layout.all {
    for degrees in layout.bends {
      yard = layout.yard(degrees)
      answers = (situation.checked(yard) else panic("there's no answer")).answers()
      passes += answers.size
      for choice in offered() {
        found = diagnose(choice, answers) else continue
        if explanation(yard.start, choice, found).contains("also works") { told.push(found.fault) }
      }
    }
  }

  expect passes == 127
  expect Fault.all.map(fault => "{fault_name(fault)} {told.count(it => it == fault)}")
    == ["Wrong way 0", "Too much 87", "Too late 38", "Too little 25", "Too early 21"]
}

const already = "The bend was already taking it that way."

test "432 first rolls are told that the bend was already taking the tail that way, and it was" {
  set_time_limit(120s)
  var told = 0
  for layout in Layout.all {
    for degrees in layout.bends {
      yard = layout.yard(degrees)
      answers = (situation.checked(yard) else panic("there's no answer")).answers()

      // The trailer starts pointing up, and its heading falls as its tail swings to her right.
      swing = rig.path(yard.start, Choice(:straight, 1))[400].trailer
      for choice in offered() {
        text = explanation(yard.start, choice, diagnose(choice, answers) else continue)
        if not text.contains(already) { continue }
        told += 1
        expect between(text, "sends the tail to your ", ".") == side(swing < 0.0)
      }
    }
  }

  expect told == 432
}

test "the bend is only mentioned if it rounds to 1° or more, on the side that the tail is sent to" {
  (degrees, is_told) = each((0.0, false), (0.49, false), (0.51, true), (10.0, true), (-10.0, false))
  start = Pose { truck: degrees.to_radians() }
  expect wrong_way(start, :half_left, :pass).contains(already) == is_told
  expect wrong_way(start.mirrored(), :half_right, :line_up).contains(already) == is_told
}

// This goes by the words alone, and doesn't look at the diagnosis.
fn is_true_of(advice: Str, hers: Choice, answers: [Choice]) -> Bool {
  turns = hers.steering.turns
  her_way = answers.filter(it => it.steering.turns * turns > 0.0).map(it => it.steering.turns.abs())
  if advice.starts_with("In reverse") {
    way = if turns > 0.0 { "right" } else { "left" }
    return her_way.is_empty()
      and between(advice, "steering ", " sends") == way
      and between(advice, "sends the tail to your ", ".") == tail_goes(hers.steering)
      and between(advice, "No turn to the ", " works here.") == way
  }

  if advice.starts_with("The steering was good") {
    meters = between(advice, "you straightened ", " m ").to_int() else return false
    mark = if advice.ends_with("m too late.") { hers.mark - meters } else { hers.mark + meters }
    return answers.any(it => it.steering == hers.steering and it.mark == mark)
  }

  match advice {
    "The direction was good, but that was more wheel than the trailer needed." =>
      her_way.any(amount => amount < turns.abs())
    "The direction was good, but the trailer needed more wheel." =>
      her_way.any(amount => amount > turns.abs())
    "The trailer was already on its way in." => answers.has(Choice(:straight, 1))
    "The trailer won't get there by itself." => turns == 0.0 and not answers.has(hers)
    else => false
  }
}

test "she's told that the trailer was on its way in when only a straight wheel passes" {
  hers = Choice(:half_left, 3)
  found = diagnose(hers, [Choice(:straight, 1)]) else panic("it doesn't pass")
  expect explanation(Pose {}, hers, found) == "The trailer was already on its way in."
}

test "each steering is named for how far the wheel goes round, and which way" {
  expect Steering.all.map(it => (it.turns, steering_name(it), short_steering_name(it))) == [
    (-1.0, "1 turn left", "1 L"),
    (-0.5, "½ turn left", "½ L"),
    (-0.25, "¼ turn left", "¼ L"),
    (0.0, "Straight", "0"),
    (0.25, "¼ turn right", "¼ R"),
    (0.5, "½ turn right", "½ R"),
    (1.0, "1 turn right", "1 R"),
  ]
}

test "each mistake, each habit and each thing that can be hit goes by its own name" {
  for fault in Fault.all {
    name = fault.name.replace("_", " ")
    expect fault_name(fault).lower_ascii() == name and habit(fault).ends_with(" {name}.")
  }

  for thing in Thing.all {
    expect ending_name(:collided(thing)) == "Hit a {thing.name.replace("_", " ")}"
  }
}

test "a miss is called a miss, with no distance" {
  expect outcome(Roll { choice: Choice(:straight, 1), path: [Pose {}], ending: :missed })
    == "Missed the target"
}

test twist_name {
  :mirrored    => "mirrored"
  :new_bend    => "with a different bend"
  :harder_view => "from a harder viewpoint"
}
