import json { Json }
import ../rules/audit { Audit }
import ./log_sheet { read_session }
import ./sheet { Sheet }

// A session as its auditor gave it.
pub data Source is Json { title: Text = "", page: Text = "", log: Text = "" }

pub fn Source.audit(self) -> Audit { Audit(read_session(@page, @log)) }

pub fn Source.text_of(self, sheet: Sheet) -> Str {
  if sheet == :page { @page } else { @log }
}
