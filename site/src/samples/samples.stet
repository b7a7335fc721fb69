// Invented sessions of paying a tax on a town hall's site: on one page, before and after it was
// repaired, and across three pages.
import ../sheets/source { Source }

const before_page: Str = embed "before_page.csv"
const before_log: Str = embed "before_log.csv"
const after_page: Str = embed "after_page.csv"
const after_log: Str = embed "after_log.csv"
const pages_page: Str = embed "pages_page.csv"
const pages_log: Str = embed "pages_log.csv"

pub type Sample = before | after | pages

pub fn Sample.source(self) -> Source {
  match self {
    :before => Source { page: before_page, log: before_log }
    :after => Source { page: after_page, log: after_log }
    :pages => Source { page: pages_page, log: pages_log }
  }
}
