// Opening a session, which also starts over everything that pointed into the one before.
import ../samples/samples { Sample }
import ./cursors
import ./study
import ./timeline

pub fn open_sample(sample: Sample) {
  study.open_sample(sample)
  timeline.start_over()
  cursors.start_over()
}
