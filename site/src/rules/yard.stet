// The ground that a rig reverses over, and the judge of how each roll ends.
import json { Json }
import ./choice { Choice }
import ./geometry { Bounds, Rectangle }
import ./rig { Pose, last_step, pose_after, steps_per_meter }

pub type Thing = car | cone | parked_trailer | wall | building | hedge
pub Thing is Json

pub data Obstacle { thing: Thing, outline: Rectangle }
pub data Yard { start: Pose, target: Rectangle, obstacles: List<Obstacle> }

pub fn Yard.mirrored(self) -> Yard {
  Yard {
    start: @start.mirrored(),
    target: @target.mirrored(),
    obstacles: @obstacles.map(it => Obstacle { ..it, outline: it.outline.mirrored() }),
  }
}

pub fn Obstacle.is_hit_by(self, pose: Pose) -> Bool {
  @outline.touches(pose.trailer_outline()) or @outline.touches(pose.truck_outline())
}

pub type Ending = reached | collided(Thing) | jackknifed | missed
pub Ending is Json

// A roll's path goes from the start to the pose at which it ended.
pub data Roll { choice: Choice, path: List<Pose>, ending: Ending } where path.size > 0

pub fn Roll.passes(self) -> Bool { @ending == :reached }
pub fn Roll.last_step(self) -> Int { @path.size - 1 }
pub fn Roll.end(self) -> Pose { @path[@last_step()] }

// A track is drawn, and a replay is scrubbed, by tenths of a meter. The last one may be cut short.
pub const steps_per_tenth = steps_per_meter / 10

pub fn Roll.last_tenth(self) -> Int { @last_step().ceil_div(steps_per_tenth) }
pub fn Roll.step_at(self, tenth: Int) -> Int { min(tenth * steps_per_tenth, @last_step()) }

// For drawing, the pose at any point between two steps.
pub fn Roll.pose_at(self, position: F64) -> Pose {
  step = position.floor().to_int_clamped(0, @last_step())
  if step == @last_step() { return @end() }
  (from, to, part) = (@path[step], @path[step + 1], position - F64(step))
  Pose {
    hitch: from.hitch + (to.hitch - from.hitch) * part,
    truck: from.truck + (to.truck - from.truck) * part,
    trailer: from.trailer + (to.trailer - from.trailer) * part,
  }
}

pub spec fn is_safe(yard: Yard, pose: Pose) -> Bool {
  not pose.is_jackknifed() and every obstacle in yard.obstacles { not obstacle.is_hit_by(pose) }
}

// The brief's rule: the tail gets into the target, with no collision or jackknife on the way.
pub spec fn succeeds_in(yard: Yard, choice: Choice) -> Bool {
  any step in 0..=last_step { arrives_safely(yard, choice, step) }
}

spec fn arrives_safely(yard: Yard, choice: Choice, arrival: Int) -> Bool {
  yard.target.encloses(pose_after(yard.start, choice, arrival).tail())
    and every step in 0..=arrival { is_safe(yard, pose_after(yard.start, choice, step)) }
}

pub spec fn goes_on(yard: Yard, pose: Pose) -> Bool {
  is_safe(yard, pose) and not yard.target.encloses(pose.tail())
}

// What each ending tells her about the place where the rig stopped. A hit comes before a jackknife.
spec fn is_rightly_named(yard: Yard, pose: Pose, ending: Ending) -> Bool {
  match ending {
    :reached => is_safe(yard, pose) and yard.target.encloses(pose.tail())
    :collided(thing) => any it in yard.obstacles { it.thing == thing and it.is_hit_by(pose) }
    :jackknifed => pose.is_jackknifed() and every it in yard.obstacles { not it.is_hit_by(pose) }
    :missed => goes_on(yard, pose)
  }
}

// Nothing stops this choice before `stop`, and the ending names what's so there. It's only a miss
// once the rig has gone the whole 15 m, in steps of 1 cm.
pub spec fn ends_at(yard: Yard, choice: Choice, stop: Int, ending: Ending) -> Bool {
  0 <= stop <= 15 * 100
    and (ending != :missed or stop == 15 * 100)
    and is_rightly_named(yard, pose_after(yard.start, choice, stop), ending)
    and every step in 0..stop { goes_on(yard, pose_after(yard.start, choice, step)) }
}

// Why the rig has to stop here, if it does. Harm comes first, so a crash in the target is a crash.
// `bounds` are those of the obstacles, which are worked out once for a whole roll.
fn Yard.stop_at(self, pose: Pose, bounds: [Bounds]) -> Ending? {
  proved require bounds.size == @obstacles.size
  proved require every i, box in bounds { identical(box, @obstacles[i].outline.bounds()) }

  claim (result is none) == goes_on(self, pose)
  claim (result == some(:reached)) == (is_safe(self, pose) and @target.encloses(pose.tail()))
  claim if result is some(ending) { is_rightly_named(self, pose, ending) }

  (trailer, truck) = (pose.trailer_outline().bounds(), pose.truck_outline().bounds())
  for i, box in bounds {
    if box.is_apart_from(trailer) and box.is_apart_from(truck) { continue }
    if @obstacles[i].is_hit_by(pose) { return :collided(@obstacles[i].thing) }
  }

  if pose.is_jackknifed() { return :jackknifed }
  if @target.encloses(pose.tail()) { return :reached }
  none
}

pub fn Yard.roll(self, choice: Choice) -> Roll {
  claim result.choice == choice
  claim result.passes() == succeeds_in(self, choice)
  claim ends_at(self, choice, result.last_step(), result.ending)

  // The yard decides where a path stops, and never where it goes.
  claim every step, pose in result.path { identical(pose, pose_after(@start, choice, step)) }

  // Nobody is shown driving through something, or told that they passed after they've hit it.
  claim every step in 0..result.last_step() { is_safe(self, result.path[step]) }
  claim if result.passes() {
    is_safe(self, result.end()) and @target.encloses(result.end().tail())
  }

  // Nobody is told that they hit something that isn't touching the rig where it's shown to stop.
  claim if result.ending is :collided(thing) {
    any it in @obstacles { it.thing == thing and it.is_hit_by(result.end()) }
  }

  path = rig.path(@start, choice)
  bounds = @obstacles.map(it => it.outline.bounds())
  for step, pose in path {
    invariant every earlier in 0..step { goes_on(self, pose_after(@start, choice, earlier)) }

    ending = @stop_at(pose, bounds) else continue

    // Nothing stopped the rig sooner, so this step decides whether the choice succeeds.
    prove (ending == :reached) == arrives_safely(self, choice, step)
    return Roll { choice, path: path[..step + 1], ending }
  }

  Roll { choice, path, ending: :missed }
}
