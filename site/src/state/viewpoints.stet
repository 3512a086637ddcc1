// Where she sees the yard from. The card decides until the first roll is over.
import ../rules/card { Viewpoint }
import ./session

var chosen: Viewpoint? = none
pub live current = @chosen else session.card.viewpoint
pub live can_choose = session.phase == :reviewing or session.aim == :line_up

pub fn choose(viewpoint: Viewpoint) {
  claim never uses Storage.set

  if @can_choose { @chosen = viewpoint }
}

pub fn reset() { @chosen = none }

// After a moment to see how the roll ended, she's shown the comparison, which is drawn from above.
task reveal_comparison {
  run while session.phase == :reviewing and @chosen is none

  await sleep(1s)
  choose(:above)
}
