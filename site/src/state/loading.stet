// The sheets that an auditor is loading. They last as long as the tab, so closing the dialog,
// reloading or changing the language loses nothing.
import json { Json }
import storage
import ../samples/samples { Sample }
import ../sheets/sheet { Problem, Sheet }
import ../sheets/source { Source }
import ./opening
import ./study

// It's none until the form is changed, so looking at the saved session leaves no copy of it.
data Unmeasured is Json { source: Source? = none }

live unmeasured = storage.slot("unmeasured", Unmeasured {}, area: :session)

pub live draft = @unmeasured.value.source else study.own_source
pub var is_open = false
pub var problem: Problem? = none
pub var refused_files = List<Text>()

pub fn begin() {
  if @draft == Source {} { drop_changes() }
  @refused_files.clear()
  @is_open = true
}

// The saved session can't be read. That's only pointed out if the form still holds its sheets.
pub fn begin_mending(take found: Problem) {
  begin()
  if @draft == study.own_source { @problem = found }
}

pub fn close() { @is_open = false }
pub fn set_title(title: Str) { set_draft(Source { ..@draft, title }) }

pub fn set_sheet(sheet: Sheet, text: Str) {
  var changed = @draft
  if sheet == :site { changed.site = text } else { changed.log = text }
  set_draft(changed)
  @problem = none
}

fn set_draft(take source: Source) { @unmeasured.set(Unmeasured { source }) }
fn drop_changes() { @unmeasured.set(Unmeasured {}) }

pub fn fill_with_sample() {
  set_sheet(:site, Sample.before.source().site)
  set_sheet(:log, Sample.before.source().log)
}

pub action add_files(files: List<File>) {
  queue if running

  @refused_files.clear()
  for file in files {
    text = await Files.read_text(file) else ""
    if Sheet.recognize(text) is some(sheet) {
      set_sheet(sheet, text.replace("\r\n", "\n"))
    } else {
      @refused_files.push(Files.name(file))
    }
  }
}

pub fn finish() {
  opening.open_own(copy @draft) catch e {
    @problem = e
    return
  }

  drop_changes()
  close()
}

pub fn forget() {
  study.forget_own()
  drop_changes()
  @problem = none
  if study.origin is :own(_) { opening.open_sample(:before) }
  close()
}
