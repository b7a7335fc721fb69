// The sheets that an auditor is loading. They outlast the dialog, so closing it loses nothing.
import ../samples/samples { Sample }
import ../sheets/sheet { Problem, Sheet }
import ../sheets/source { Source }
import ./opening
import ./study

pub var is_open = false
pub var draft = Source {}
pub var problem: Problem? = none
pub var refused_files = List<Text>()

pub fn begin() {
  if @draft == Source {} { @draft = study.own_source }
  @refused_files.clear()
  @is_open = true
}

pub fn close() { @is_open = false }
pub fn set_title(title: Str) { @draft.title = title }

pub fn set_sheet(sheet: Sheet, text: Str) {
  if sheet == :page { @draft.page = text } else { @draft.log = text }
  @problem = none
}

pub fn fill_with_sample() {
  set_sheet(:page, Sample.before.source().page)
  set_sheet(:log, Sample.before.source().log)
}

pub action add_files(files: List<File>) {
  queue if running

  @refused_files.clear()
  for file in files {
    text = await Files.read_text(file) else ""
    if Sheet.recognize(text) is some(sheet) {
      set_sheet(sheet, text.replace("\r\n", "\n"))
    } else {
      @refused_files.push(Files.name(file))
    }
  }
}

pub fn finish() {
  opening.open_own(copy @draft) catch e {
    @problem = e
    return
  }

  close()
}

pub fn forget() {
  study.forget_own()
  (@draft, @problem) = (Source {}, none)
  if study.origin is :own(_) { opening.open_sample(:before) }
  close()
}
