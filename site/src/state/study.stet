// The session that's open, and the auditor's own, which is kept in this browser.
import storage
import ../rules/audit { Audit }
import ../samples/samples { Sample }
import ../sheets/source { Source, Unused }

pub type Origin = sample(Sample) | own(title: Text)
data Study { origin: Origin, audit: Audit, unused: List<Unused> = [] }

live saved = storage.slot("session", Source {})
var open = own_study(@saved.value) catch _ { sample_study(:before) }

pub live origin = @open.origin
pub live audit = @open.audit
pub live unused = @open.unused
pub live own_source = @saved.value
pub live has_pages = @audit.pages.size > 1

fn sample_study(sample: Sample) -> Study {
  Study {
    origin: :sample(sample),
    audit: sample.source().audit() catch _ { panic("the samples are well formed") },
  }
}

fn own_study(source: Source) -> Study {
  Study { origin: :own(source.title), audit: source.audit(), unused: source.unused() }
}

pub fn open_sample(sample: Sample) { @open = sample_study(sample) }

// Fails with a Problem, and changes nothing, if the sheets can't be read.
pub fn open_own(source: Source) {
  @open = own_study(source)
  @saved.set(source)
}

pub fn forget_own() { @saved.set(Source {}) }
