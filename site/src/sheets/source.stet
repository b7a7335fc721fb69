import ../rules/audit { Audit }
import ./log_sheet { read_session }

// A session as its auditor gave it.
pub data Source { title: Text = "", page: Text = "", log: Text = "" }

pub fn Source.audit(self) -> Audit { Audit(read_session(@page, @log)) }
