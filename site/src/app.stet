import widgets/tooltips
import ./views/masthead { Masthead }
import ./views/stage { Stage }
import ./views/summary { Summary }

view Page() {
  <div class="page">
    <Masthead/>
    <main>
      <Summary/>
      <Stage/>
    </main>
    <tooltips.Tooltips/>
  </div>
}
