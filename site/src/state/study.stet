// The session that's open.
import ../rules/audit { Audit }
import ../samples/samples { Sample }

pub var sample: Sample? = :before
pub var audit = audit_of(:before)

fn audit_of(sample: Sample) -> Audit {
  sample.source().audit() catch _ { panic("the samples are well formed") }
}

pub fn open_sample(chosen: Sample) {
  @sample = chosen
  @audit = audit_of(chosen)
}
