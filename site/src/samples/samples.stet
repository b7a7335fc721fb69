// Two invented sessions: paying a tax on a town hall's site, before and after it was repaired.
import ../sheets/source { Source }

const before_page: Str = embed "before_page.csv"
const before_log: Str = embed "before_log.csv"
const after_page: Str = embed "after_page.csv"
const after_log: Str = embed "after_log.csv"

pub type Sample = before | after

pub fn Sample.source(self) -> Source {
  match self {
    :before => Source { page: before_page, log: before_log }
    :after => Source { page: after_page, log: after_log }
  }
}
