// Columns that are repeated, unknown or nameless, in either sheet.
import ../rules/fixtures { problem_of }
import ./sheet { Fault, Problem, Sheet }
import ./source { Source, Unused }

const full_source = Source {
  site: "id;role;name;level;inside;target;focusable\na;main;A;;;;\nb;heading;B;2;a;a;yes",
  log: "time;key;element;speech;duration;stopped\n0;;a;one;5;1\n2;Tab;b;two;5;3",
}

// Puts more columns at a sheet's end, with the same cells in each row.
fn with_columns(sheet: Sheet, names: Str, cells: Str) -> Source {
  lines = full_source.text_of(sheet).lines()
  text = "{lines[0]};{names}\n{lines[1..].map(line => "{line};{cells}").join("\n")}"
  if sheet == :site {
    Source { ..full_source, site: text }
  } else {
    Source { ..full_source, log: text }
  }
}

test "no column can be given twice, whatever its case or spacing" {
  sheet = each(Sheet.site, :log)
  for name in full_source.text_of(sheet).lines()[0].split(';') {
    source = with_columns(sheet, " {name.upper_ascii()}", "")
    fault = Fault.repeated_column(name.upper_ascii())
    expect problem_of(source.site, source.log) == Problem { sheet, line: 1, fault }
  }

  expect with_columns(sheet, "notes;notes", "a;b").audit() fails Problem {
    fault: :repeated_column("notes"),
    ..,
  }
}

test "columns with no name change nothing, whatever is in them" {
  source = with_columns(each(Sheet.site, :log), "; ", each(";", "x;y", "x;\n;;;;;;;note"))
  expect source.audit().session == full_source.audit().session
}

test "a column of notes is accepted, and is the only one that's unused" {
  sheet = each(Sheet.site, :log)
  source = with_columns(sheet, " Notă ;", "x;y")
  expect source.audit().session == full_source.audit().session
  expect source.unused() == [Unused { sheet, columns: ["Notă"] }]
}
