// Her drill as the browser keeps it, which every tab shares.
import storage
import ../rules/choice { SteeringRange }
import ../rules/drill { Attempt, Continuation, Drill, from_saved }
import ./session

const save_key = "drill"

live slot = storage.slot(
  save_key,
  Drill(),
  from_text: from_saved,
  on.outside_change: session.follow_other_tab(),
)

pub live drill = @slot.value

// Whether a new drill stands in for a save that can't be read.
pub var is_lost = false

// A page that already has her drill keeps it when the save is damaged, so nothing is lost there.
task notice_lost_save {
  restart on @slot.is_unreadable

  @is_lost = @slot.is_unreadable and @slot.found is none
}

// Returns false if the roll wasn't counted.
pub fn record(attempt: Attempt, range: SteeringRange) -> Bool {
  claim Drill.record(attempt: attempt, range: range) returned result

  @slot.change(drill => drill.record(attempt, range: range))
}

// Returns false if the second steer wasn't counted.
pub fn record_second(steer: Continuation, restarts: Size) -> Bool {
  claim Drill.record_second(steer: steer, restarts: restarts) returned result

  @slot.change(drill => drill.record_second(steer, restarts))
}

pub fn erase() {
  // A damaged save and its notice have to go even if there's no room to save the new drill.
  if @slot.is_unreadable { _ = Storage.set(:local, save_key, none) }
  @is_lost = false
  @slot.change(drill => drill.start_over())
}
