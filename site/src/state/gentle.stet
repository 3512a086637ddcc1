// The gentle steering switch. It's saved apart from the drill, so neither can change the other.
import storage
import ../rules/choice { SteeringRange }
import ./session

live slot = storage.slot("gentle", false, on.outside_change: session.set_range(@range))

// The steps that the setting asks for. Those on offer are `session.range`.
pub live range: SteeringRange = if @slot.value { :gentle } else { :full }

// This runs before the page is first drawn.
task apply_saved_setting { session.set_range(@range) }

pub fn switch(is_on: Bool) {
  claim if old session.phase != :choosing or old session.aim == :line_up {
    Storage.set never called
  }

  if not session.is_choosing_first_roll { return }
  @slot.set(is_on)
  session.set_range(@range)
}
