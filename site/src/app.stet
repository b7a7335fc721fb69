import site
import widgets/dialog
import widgets/tooltips
import ./state/loading
import ./state/opening
import ./state/study
import ./state/voice { BrowserVoice, Voice }
import ./views/comparison { Comparison }
import ./views/findings_list { FindingsList }
import ./views/loader { Loader }
import ./views/masthead { Masthead }
import ./views/method { Method }
import ./views/page_table { PageTable }
import ./views/planner { Planner }
import ./views/stage { Stage }
import ./views/summary { Summary }
import ./views/transcript { Transcript }

const config = site.Config { base: "./" }

with Voice = BrowserVoice {}

view Page() {
  <div class="page">
    <Masthead/>
    <main>
      <Summary/>
      <Stage/>
      if study.has_pages { <PageTable/> }
      <div class="pair">
        <Comparison/>
        <FindingsList/>
      </div>
      <div class="pair">
        <Planner key={opening.times_opened}/>
        <Transcript key={opening.times_opened}/>
      </div>
      <Method/>
    </main>
    if loading.is_open { <Loader/> }
    <dialog.ConfirmDialog/>
    <tooltips.Tooltips/>
  </div>
}
