import widgets/tooltips
import ./state/voice { BrowserVoice, Voice }
import ./views/comparison { Comparison }
import ./views/findings_list { FindingsList }
import ./views/masthead { Masthead }
import ./views/stage { Stage }
import ./views/summary { Summary }

with Voice = BrowserVoice {}

view Page() {
  <div class="page">
    <Masthead/>
    <main>
      <Summary/>
      <Stage/>
      <div class="pair">
        <Comparison/>
        <FindingsList/>
      </div>
    </main>
    <tooltips.Tooltips/>
  </div>
}
