// The rules behind the figures, for a client who asks, and for the printout.
import messages

table Say        | text: Literal? {
  title          | `How it's counted`
  listening      | `Listening time`
  listening_rule | `Speech counts until it ends, or until a key, new speech or a logged stop interrupts it. Pauses don't count. Words count as heard again only as far as they were heard before.`
  route          | `The shortest way`
  route_rule     | `It uses the arrows, Tab, H and 1 to 6 for headings, and D for landmarks, as in NVDA's browse mode. Enter and Esc travel only where the page says where they lead. Outside dialogs, Ctrl+Home goes to the page's first element. Shift or Ctrl with a key is one key, and nothing wraps round the page. A route that starts on a field, or reaches one by Tab, Shift+Tab, Enter or Esc, is inside it. From there only Tab, Shift+Tab and Enter travel, and Esc leaves the field, as one key with no listening time. Each key has the words and full length of the first time that the log has it move the listener to that element, with speech there before the next key. Failing that, it has those of an arrow, Tab, or a key for headings or landmarks that did so, or else the element's name and role. Among ways with the fewest keys, the least time wins.`
  traps          | `Loops and traps`
  traps_rule     | `In a loop, going onward brings the listener back. Being pulled back to the top twice running from the same element is a loop too. A loop is a trap only if the log shows at least two failed attempts to leave, with Esc, F6 or another key that should have led out. An element inside a field, such as a listbox's option, counts as that field, here and for throws to the top. On a field, Esc counts only straight after another Esc there, since the first just leaves the field. An Enter that moves the listener onto a field never counts, since a form may be showing what to mend. A form that refuses without moving the focus looks like a button that fails. Ctrl+Home never counts. Nor does a key that may have freed Tab, because Tab then got out, with no click between and without going astray again. If Tab leaves a trap straight after a click, the click was the way out. If Tab leaves the listener in the loop, and they're then taken out with no key, the site moved them out and that Tab excuses nothing, unless they land where it leads. A lap of the whole page is never a trap.`
  pages          | `Several pages`
  pages_rule     | `A route changes page only by Enter on an element that opens one, and never by the browser's Back. A visit is an unbroken stay on one page, and each loop, trap or throw to the top lies within one. Arriving on another page is never a throw to the top, and a key hasn't failed if another page comes before the next key. Words are heard again whichever page first spoke them. Each step counts wholly toward the page that it ends on, so before rounding the pages add up to the whole task.`
  ignored        | `Ignored rows`
  ignored_rule   | `The auditor can write yes in the log's “ignore” column for a row that isn't the site's doing, such as a chat message or a look at the time. Such a row isn't a step, and can't move the listener. Its own key and speech are never counted, and make nothing later a repeat. It's no part of a finding, and a loop or a repeated block carries on across it. Its key or speech still interrupts any speech before it, since the rest wasn't heard.`
}

Say is translated

pub view Method() {
  <section class="method">
    <h2>{say(:title)}</h2>
    <dl>
      <div><dt>{say(:listening)}</dt><dd>{say(:listening_rule)}</dd></div>
      <div><dt>{say(:route)}</dt><dd>{say(:route_rule)}</dd></div>
      <div><dt>{say(:traps)}</dt><dd>{say(:traps_rule)}</dd></div>
      <div><dt>{say(:pages)}</dt><dd>{say(:pages_rule)}</dd></div>
      <div><dt>{say(:ignored)}</dt><dd>{say(:ignored_rule)}</dd></div>
    </dl>
  </section>
}
