// Opening a session, which also starts over everything that pointed into the one before.
import ../samples/samples { Sample }
import ../sheets/source { Source }
import ./cursors
import ./player
import ./study
import ./timeline

pub fn open_sample(sample: Sample) {
  study.open_sample(sample)
  start_over()
}

pub fn open_own(source: Source) {
  study.open_own(source)
  start_over()
}

fn start_over() {
  player.stop()
  timeline.start_over()
  cursors.start_over()
}
