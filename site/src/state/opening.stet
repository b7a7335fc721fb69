// Opening a session, which also starts over everything that pointed into the one before.
import ../samples/samples { Sample }
import ./cursors
import ./player
import ./study
import ./timeline

pub fn open_sample(sample: Sample) {
  player.stop()
  study.open_sample(sample)
  timeline.start_over()
  cursors.start_over()
}
