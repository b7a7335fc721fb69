// The dialog for loading a session, from files or from pasted cells.
import messages
import uploads
import widgets/dialog
import ../sheets/sheet { Sheet }
import ../state/loading
import ../state/study
import ./faults { problem_text }
import ./rich_text { RichText }

table Say             | text: Literal? {
  title               | `Load a session`
  choose              | `Choose files`
  drop                | `Drop the two CSV files here, or paste cells from a spreadsheet below. They stay in this browser.`
  refused(name: Text) | `“{name}” wasn't used. It has to be a UTF-8 CSV file with a “role” or a “time” column.`
  task_name           | `Name of the task`
  site                | `Element order`
  log                 | `Session log`
  site_help           | `A row for each element, in reading order, with an <b>id</b>, an ARIA <b>role</b> and a <b>name</b>. A heading has a <b>level</b>. <b>inside</b> is the id of its container. <b>target</b> is where Enter leads or, for a modal dialog, Esc. <b>focusable</b> is yes or no, if the role would mislead. On a site of several pages, <b>page</b> names each page on its first row, and <b>opens</b> is the page that Enter opens.`
  log_help            | `A row for each key: the <b>time</b> in seconds, the <b>key</b> (Tab, Shift+H, Down, Esc, Click…), the id of the <b>element</b> reached, and the <b>speech</b>. Leave the key empty if the page acted by itself. <b>duration</b> is the speech's full length, and <b>stopped</b> is the time at which it was silenced. Both are optional. When the listener reaches another page, name it in <b>page</b>. Write yes in <b>ignore</b> to keep a row that isn't the site's doing, such as a chat message, without counting it. That row can't move the listener.`
  fill                | `Fill in with the sample`
  forget              | `Forget my session`
  forget_question     | `Remove your session from this browser?`
  remove              | `Remove`
  close               | `Close`
  measure             | `Measure it`
}

Say is translated

pub view Loader() {
  <dialog.Dialog class="loader" aria-label={say(:title)} on.close={loading.close()}>
    <h2>{say(:title)}</h2>
    <form on.submit={measure()}>
      <uploads.DropZone class="files" on.files={loading.add_files(value)}>
        <uploads.FileButton accept=".csv,.tsv,.txt" on.files={loading.add_files(value)}>
          {say(:choose)}
        </uploads.FileButton>
        <p class="muted">{say(:drop)}</p>
      </uploads.DropZone>
      for at, name in loading.refused_files key at {
        <p class="alert danger" role="alert">{say(:refused(name))}</p>
      }
      <label>
        {say(:task_name)}<input value={loading.draft.title} on.input={loading.set_title(value)}/>
      </label>
      <div class="sheets" on.drop={loading.add_files(event.files)}>
        <SheetField sheet={:site}/>
        <SheetField sheet={:log}/>
      </div>
      <Buttons/>
    </form>
  </dialog.Dialog>
}

view SheetField(sheet: Sheet) {
  <div class="sheet-field">
    <label>
      {say(if sheet == :site { :site } else { :log })}
      <textarea
        id="sheet-{sheet.name}"
        spellcheck="false"
        placeholder={sheet.columns}
        aria-describedby="help-{sheet.name}"
        aria-invalid={loading.problem?.sheet == sheet}
        value={loading.draft.text_of(sheet)}
        on.input={loading.set_sheet(sheet, value)}
      ></textarea>
    </label>
    if loading.problem is some(problem) and problem.sheet == sheet {
      <p class="alert danger" role="alert">{problem_text(problem)}</p>
    }
    <p id="help-{sheet.name}" class="note">
      <RichText parts={say_parts(if sheet == :site { :site_help } else { :log_help })}/>
    </p>
  </div>
}

view Buttons() {
  <footer>
    if loading.draft.site.is_blank() and loading.draft.log.is_blank() {
      <button type="button" class="ghost" on.click={fill()}>{say(:fill)}</button>
    }
    if not study.own_source.log.is_empty() {
      <button type="button" class="ghost" on.click={await ask_to_forget()}>{say(:forget)}</button>
    }
    <button type="button" on.click={loading.close()}>{say(:close)}</button>
    <button class="primary">{say(:measure)}</button>
  </footer>
}

// The button goes once the sheets are filled.
fn fill() {
  loading.fill_with_sample()
  Window.focus("sheet-site")
}

fn ask_to_forget() {
  if await dialog.confirm(say(:forget_question), accept: say(:remove), is_destructive: true) {
    loading.forget()
    Window.focus("load")  // The dialog may have been opened by Yours, which has now gone.
  }
}

// If a sheet has a mistake, this puts the caret on its line.
fn measure() {
  loading.finish()
  problem = loading.problem else return
  var before = ""
  for at, line in loading.draft.text_of(problem.sheet).lines() {
    if at + 1 < problem.line { before.add("{line}\n") }
  }

  Window.focus("sheet-{problem.sheet.name}")
  Window.place_caret("sheet-{problem.sheet.name}", before)
}
