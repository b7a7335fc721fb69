import json { Json }
import ../rules/audit { Audit }
import ./log_sheet { read_session }
import ./sheet { Sheet }

// A session as its auditor gave it.
pub data Source { title: Text = "", site: Text = "", log: Text = "" }

// The saved name stays as it was when a site had only one page, so that older sessions open.
pub Source is Json { site as "page" }

pub fn Source.audit(self) -> Audit { Audit(read_session(@site, @log)) }

pub fn Source.text_of(self, sheet: Sheet) -> Str {
  if sheet == :site { @site } else { @log }
}

pub data Unused { sheet: Sheet, columns: List<Text> }

// There's an entry for each sheet that has any.
pub fn Source.unused(self) -> List<Unused> {
  Sheet.all
    .map(sheet => Unused { sheet, columns: sheet.unused_columns(@text_of(sheet)) })
    .filter(unused => not unused.columns.is_empty())
}
