import ./views/masthead { Masthead }
import ./views/summary { Summary }

view Page() {
  <div class="page">
    <Masthead/>
    <main>
      <Summary/>
    </main>
  </div>
}
