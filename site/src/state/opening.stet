// Opening a session, which also starts over everything that pointed into the one before.
import ../samples/samples { Sample }
import ../sheets/source { Source }
import ./cursors
import ./player
import ./study
import ./timeline

// A view that keeps places of its own takes this as its key.
pub var times_opened = 0

pub fn open_sample(sample: Sample) {
  study.open_sample(sample)
  start_over()
}

pub fn open_own(source: Source) {
  study.open_own(source)
  start_over()
}

fn start_over() {
  @times_opened += 1
  player.stop()
  timeline.start_over()
  cursors.start_over()
}
