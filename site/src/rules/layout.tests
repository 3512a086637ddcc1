import ./choice { Choice, offered }
import ./geometry { Rectangle }
import ./situation

test "every layout has answers at each of its bends, but too few to guess" {
  layout = each(Layout.all)
  found = situation.checked(layout.yard(each(layout.bends))) else panic("there's no answer")
  expect 2 <= found.answers().size <= 12
}

test "a mirrored yard ends every mirrored choice in the same way" {
  layout = each(Layout.all)
  yard = layout.yard(each(layout.bends))
  mirrored = yard.mirrored()
  for choice in offered() {
    (roll, twin) = (yard.roll(choice), mirrored.roll(choice.mirrored()))
    expect (roll.ending, roll.last_step()) == (twin.ending, twin.last_step())
  }
}

test "nothing stands in the target, or in anything else" {
  yard = each(Layout.all).yard(0)
  for i, obstacle in yard.obstacles {
    expect not obstacle.outline.touches(yard.target)
    expect not yard.obstacles[..i].any(other => other.outline.touches(obstacle.outline))
  }
}

test "a roll only runs out of distance once its tail has gone past or wide of the target" {
  layout = each(Layout.all)
  yard = layout.yard(each(layout.bends))
  for choice in offered() {
    roll = yard.roll(choice)
    if roll.ending != :missed { continue }
    further = Yard { ..yard, start: roll.end() }.roll(Choice(:straight, 1))
    expect not further.passes()
  }
}

test "no one choice gets through more than a quarter of the situations" {
  yards = Layout.all.flat_map(layout => layout.bends.map(bend => layout.yard(bend)))
  both_ways = yards + yards.map(yard => yard.mirrored())
  choice = each(offered())
  expect both_ways.count(yard => yard.roll(choice).passes()) * 4 <= both_ways.size
}

// The truck is judged as a plain box. In the picture it has door mirrors, a rounded nose and a
// narrow chassis.
test "whether a choice passes never hangs on the truck's exact shape" {
  set_time_limit(120s)
  layout = each(Layout.all)
  yard = layout.yard(each(layout.bends))
  for choice in offered() {
    roll = yard.roll(choice)
    if roll.passes() {
      for pose in roll.path {
        with_mirrors = Rectangle { ..pose.truck_outline(), width: 3.24 }
        expect not yard.obstacles.any(it => it.outline.touches(with_mirrors))
      }
    } else if roll.ending is :collided(_) {
      // It would still fail if only the trailer could hit anything.
      for pose in rig.path(yard.start, choice) {
        trailer = pose.trailer_outline()
        if pose.is_jackknifed() or yard.obstacles.any(it => it.outline.touches(trailer)) { break }
        expect not yard.target.encloses(pose.tail())
      }
    }
  }
}
