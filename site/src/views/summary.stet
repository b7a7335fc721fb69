// The figures for the whole session.
import locale
import messages
import ../rules/costs { total_cost }
import ../sheets/source { Unused }
import ../state/study
import ./format { keys_text, time_text }
import ./rich_text { RichText }

table Say                                 | text: Literal? {
  before                                  | `Invented sample · Paying a local tax, before repairs`
  after                                   | `Invented sample · Paying a local tax, after repairs`
  pages                                   | `Invented sample · Paying a local tax, across three pages`
  headline(time: Text, keys: Text)        | `By ear, this task took <b>{time}</b> of listening and <b>{keys}</b>.`
  repeated                                | `Heard again`
  share(percent: Text)                    | `{percent} of all listening`
  loops                                   | `Focus loops`
  traps(count: Int)                       | `{count, plural, =0 {no traps} one {# is a trap} other {# are traps}}`
  returns                                 | `Thrown to the top`
  unasked                                 | `without asking to go`
  cut_off                                 | `Speech cut off`
  not_counted                             | `never heard, so not counted`
  estimated(count: Int)                   | `{count, plural, one {# announcement has} other {# announcements have}} no duration in the log. Those are estimated at 180 words a minute.`
  unused_in_site(count: Int, names: Text) | `The element order has {count, plural, one {a column that wasn't} other {columns that weren't}} used: {names}.`
  unused_in_log(count: Int, names: Text)  | `The session log has {count, plural, one {a column that wasn't} other {columns that weren't}} used: {names}.`
  ignored(count: Int)                     | `{count, plural, one {# row of the session log was} other {# rows of the session log were}} ignored, as not the site's doing.`
  quoted(name: Text)                      | `“{name}”`
}

Say is translated

pub view Summary() {
  live total = total_cost(study.audit)
  live marks = study.audit.findings.map(finding => finding.mark())
  live traps = @marks.count(mark => mark == :trap)
  live repeated_share = F64(@total.repeated_ms) / F64(max(@total.heard_ms, 1))
  live estimated = study.audit.session.steps.count(step => step.is_estimated)
  live ignored = study.audit.session.ignored_rows
  live headline = say_parts(:headline(time_text(@total.heard_ms), keys_text(@total.keys)))

  <section class="summary">
    <hgroup>
      <p class="session-title">{title()}</p>
      <h1><RichText parts={@headline}/></h1>
      if @estimated > 0 { <p class="muted">{say(:estimated(@estimated))}</p> }
    </hgroup>
    <dl class="figures">
      <Figure
        class="mark-repeat"
        label={say(:repeated)}
        value={time_text(@total.repeated_ms)}
        note={say(:share(locale.percent(@repeated_share)))}
      />
      <Figure
        class="mark-focus_loop"
        label={say(:loops)}
        value="{@marks.count(mark => mark == :focus_loop) + @traps}"
        note={say(:traps(@traps))}
      />
      <Figure
        class="mark-sudden_return"
        label={say(:returns)}
        value="{@marks.count(mark => mark == :sudden_return)}"
        note={say(:unasked)}
      />
      <Figure label={say(:cut_off)} value={time_text(@total.cut_off_ms)} note={say(:not_counted)}/>
    </dl>
    if @ignored > 0 {
      <p class="alert" role="status">{say(:ignored(@ignored))}</p>
    }
    for unused in study.unused key unused.sheet {
      <p class="alert warning" role="status">{say(notice(unused))}</p>
    }
  </section>
}

fn notice(unused: Unused) -> Say {
  count = unused.columns.size
  names = locale.list(unused.columns.map(name => say(:quoted(name))))
  if unused.sheet == :site { :unused_in_site(count, names) } else { :unused_in_log(count, names) }
}

fn title() -> Text {
  match study.origin {
    :sample(:before) => say(:before)
    :sample(:after) => say(:after)
    :sample(:pages) => say(:pages)
    :own(name) => name
  }
}

view Figure(label: Str, value: Str, note: Str, ...div) {
  <div ...><dt>{label}</dt><dd class="value">{value}</dd><dd class="note">{note}</dd></div>
}
