// Invented sessions of paying a tax on a town hall's site: on one page, before and after it was
// repaired, and across three pages.
import ../sheets/source { Source }

const before_site: Str = embed "before_site.csv"
const before_log: Str = embed "before_log.csv"
const after_site: Str = embed "after_site.csv"
const after_log: Str = embed "after_log.csv"
const pages_site: Str = embed "pages_site.csv"
const pages_log: Str = embed "pages_log.csv"

pub type Sample = before | after | pages

pub fn Sample.source(self) -> Source {
  match self {
    :before => Source { site: before_site, log: before_log }
    :after => Source { site: after_site, log: after_log }
    :pages => Source { site: pages_site, log: pages_log }
  }
}
