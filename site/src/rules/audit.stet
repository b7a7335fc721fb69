// A session with all that's been worked out from it, once, for the sums and routes to draw on.
import ./announcements { Announcements, are_announcements }
import ./findings { Finding, count_once, find_all, is_shown, miss_nothing }
import ./listening
import ./repeats
import ./session { Session }
import ./structure { Page, pages_of }

pub type Audit {
  pub readonly session: Session,
  pub readonly heard_ms: List<Size>,     // For each step.
  pub readonly repeated_ms: List<Size>,  // For each step.
  pub readonly findings: List<Finding>,
  pub readonly pages: List<Page>,
  pub readonly announcements: Announcements,
}
  claim @heard_ms.size == @session.steps.size
  claim every at in 0..@heard_ms.size { @heard_ms[at] == listening.heard_ms(@session, at) }
  claim @repeated_ms.size == @heard_ms.size
  claim every at in 0..@heard_ms.size {
    repeats.is_repeat(@session.steps, @heard_ms, at, @repeated_ms[at])
  }
  claim every finding in @findings { is_shown(@session, @heard_ms, finding) }
  claim miss_nothing(@session, @heard_ms, @findings) and count_once(@findings)
  claim are_announcements(@session, @announcements.firsts, @session.steps.size)

pub fn Audit.new(take session: Session) -> Audit {
  claim result.session == session

  heard_ms = List.filled_by(session.steps.size, at => listening.heard_ms(session, at))
  repeated_ms = repeats.repeated_ms(session.steps, heard_ms)
  findings = find_all(session, heard_ms)
  announcements = Announcements(session)
  pages = pages_of(session.atlas.site)
  Audit { session, heard_ms, repeated_ms, findings, pages, announcements }
}
