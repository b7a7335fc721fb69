// The whole log as a table, which is also the timeline for someone who can't see it.
import fields
import messages
import extra/data_table
import ../state/player
import ../state/study
import ../state/timeline
import ./format { time_text }
import ./speech_lane { Speech }

table Say         | text: Literal? {
  title           | `Transcript`
  search          | `Search the transcript`
  number          | `Step`
  pressed         | `Key`
  page            | `Page`
  element         | `Element`
  speech          | `Speech`
  heard           | `Heard`
  show(step: Int) | `Show step {step} on the timeline`
}

Say is translated

data Line { number: Int, pressed: Text, page: Text, element: Text, speech: Text, heard_ms: Int }
Line is fields.Fields

fn line_at(at: Size) -> Line {
  step = study.audit.session.steps[at]
  Line {
    number: at + 1,
    pressed: step.key?.label() else "",
    page: study.audit.session.page_at(at),
    element: study.audit.session.element_at(at).id,
    speech: step.speech,
    heard_ms: study.audit.heard_ms[at],
  }
}

pub view Transcript() {
  live lines = List.filled_by(study.audit.session.steps.size, at => line_at(at))
  live columns = [
    data_table.column("number", say(:number), width: 64, searchable: false),
    data_table.column("pressed", say(:pressed), sortable: false, width: 100),
    data_table.column("page", say(:page), hidden: not study.has_pages, width: 112),
    data_table.column("element", say(:element), width: 112),
    data_table.column("speech", say(:speech), sortable: false),
    data_table.column("heard_ms", say(:heard), width: 84, numeric: true, searchable: false),
  ]
  live table = data_table.table(@lines, line => "{line.number}", @columns, is_paged: false)

  <section class="panel transcript screen-only">
    <header><h2>{say(:title)}</h2><data_table.Search table={@table} label={say(:search)}/></header>
    <data_table.Table table={@table} label={say(:title)} class="lines">
      view cell(line, field) {
        match field {
          "number" => <button
            class="link"
            aria-label={say(:show(line.number))}
            on.click={show(line.number - 1)}
          >
            "{line.number}"
          </button>
          "page" => <span class="words">{line.page}</span>
          "speech" => <span class="words"><Speech step={line.number - 1}/></span>
          "heard_ms" => "{time_text(line.heard_ms)}"
          else => "{@table.cell_text(line, field)}"
        }
      }
    </data_table.Table>
  </section>
}

fn show(step: Size) {
  player.stop()
  timeline.pick(step)
  timeline.frame(copy timeline.layout.spans[step])
  Window.scroll_into_view("stage")
}
