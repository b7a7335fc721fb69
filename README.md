# The Long Way by Ear

A screen reader's journey through a website, laid out in listening time, for accessibility
auditors to show their clients. It marks repeated speech, focus loops, traps and sudden returns to
the top, and compares the way that was taken with the shortest one. It's in English and Romanian
(`index.ro.html`), has no server, and opens on an invented sample.

It's written in Stet, whose pages are experimental, and has been tried only in Chromium.

    stet run --watch    # serves the page, and prints its address
    stet test           # needs Chromium
    stet prove
    stet release        # writes the site to site/dist

## Limits

- **A log doesn't say whether the listener was inside a field.** So the first Esc on one is taken to
  leave it, even if they were already outside. That can miss a real failed attempt.
- **An option is only part of its field if `inside` says so,** directly or through a group. Where
  fields are nested, the outermost is the one that counts.
- **A route guesses when the listener is inside a field,** by NVDA's usual settings. With others, or
  for a listener who had already left the field at A, it can have an Esc too many or too few.
- **A route's time goes by first hearings.** If a key said something else later, or from another
  element, the same key can still differ between the two ways. A move in a row with no key is put down
  to the key before only if the page says that it leads there, or it's the first move after an Enter.
  On a field, a letter or an arrow whose own row stays put is typing, and times nothing.
- **The element order is the Tab order.** On a site that has its own, a route's Tabs may be wrong,
  and Tab going round may show as a sudden return.
- **The browser's Back isn't a move.** A route only changes page by Enter on an element with `opens`,
  so there may be a quicker way back, or a way where it finds none.
- **A trap needs a lap.** Failed Escs alone aren't one.
- **A form that refuses without moving the focus looks like a button that fails.** So does one that
  moves it to a message, or leaves it on the field where Enter was pressed. And a button that's really
  broken is excused if it puts the focus on a field.
- **A log doesn't say what a click did.** Any click is taken to be what freed Tab, even if an Esc
  before it already had.
- **A log doesn't say who moved the listener in a row with no key,** and the time since the key isn't
  looked at. A move to where the last Tab leads is taken for that Tab's, and a late Tab in an order of
  the site's own for the site's. After any other key, a move out of a loop is put down to that key.
  So if a session expires straight after an Esc, that Esc hasn't failed, and if it does so straight
  after the Tab that would have closed the first lap, there's no loop.
- **The top ends at the first control.** If a long text comes before that, being thrown back to its
  start isn't a sudden return, and can show as a loop.
- **`stopped` never lengthens an estimate.** Speech with no duration ends when its estimate does,
  even if the log has it silenced later.
- **Ignoring a row doesn't give back the speech that it interrupted.** That shortens the site's
  listening time, and the words that were cut off are new when they're next heard.
- **A block follows its first hearing.** One or two announcements that repeat a different hearing
  can be left outside it. They still count as heard again.

## Using it

- **The timeline** runs across in time and down through the page. Zoom with the buttons, a double
  click, a pinch, Ctrl and the wheel, or + and -. Click to read an announcement.
- **Drag A and B**, or use their slider, to compare the two ways between them. Choosing a finding
  puts them round it.
- **Listen** plays either way in real time. It uses only a voice that's on the device, a Romanian
  one if there is one. With no voice, it plays as captions.
- **Any two controls** finds a route between elements, whether or not the listener reached them. To
  pick one page's copy of an element, type the page's name after the element's.
- **By page** shows when the site has several pages. The timeline then has a band for each, all of
  one height, in place of the landmarks' bands, and a change of page is a dashed line to a square.
- **Print** makes a report of what's showing.
- **Load a session** takes two sheets, as UTF-8 CSV files or pasted cells. The last session is kept
  in the browser until it's forgotten, and sheets that haven't been measured until the tab is closed.
  [site/src/samples](site/src/samples) has examples, including one of three pages.
- A button that disables or removes itself hands the keyboard focus to a control nearby.

The **element order** has a row for each element, in reading order. A page's rows come together.

| Column | Holds |
|-|-|
| `page` | The name of the row's page. Empty continues the page above. If any row names one, the first must. |
| `id`, `role` | An id that's unique on its page, and an ARIA role or `text`. Only these two columns are required. |
| `name`, `level` | Its name, and the level that each heading needs. |
| `inside` | The id of the element that contains it, on the same page. A `dialog` is taken to be modal. |
| `target` | The id that Enter leads to, as for a skip link. For a dialog, where Esc leads. It's on the same page, unless the row has `opens`. |
| `opens` | The page that Enter opens, which may be its own. Enter leads to `target` there, or else to the first element that's in no dialog. It's refused if it leads nowhere, or is on a dialog's own row. |
| `focusable` | `yes` or `no`, if Tab doesn't treat it as its role suggests. |

The **session log** has a row for each key, in order of time.

| Column | Holds |
|-|-|
| `time` | Seconds, with a decimal point or comma. |
| `key` | `Tab`, `Shift+H`, `Down`, `Esc`, `Click` and so on. Empty if the page acted by itself. |
| `page` | Optional. Empty continues the page above, or in the first row means the site's first page. |
| `element` | The id reached. Empty if the listener didn't move, so a row that changes page needs one. |
| `speech` | The whole announcement, even if it was interrupted. |
| `duration` | Optional. Its length in full, which is otherwise estimated at 180 words a minute. |
| `stopped` | Optional. The time at which it was silenced. |
| `ignore` | Optional. `yes` if the row isn't the site's doing, such as a chat message or a look at the time. It takes the same words as `focusable`, and empty means `no`. |

In either sheet, a column name that's repeated is refused. An unknown column, such as one for notes,
is accepted, and a notice that stays with the results names it as unused. A column with no name is
ignored. If a saved session is refused, the page opens on the sample, and **Yours** opens its sheets
to be mended.

## The rules, and how they're checked

A **field** is a textbox, searchbox, combobox, listbox, spinbutton or slider. A **visit** is an unbroken
run of log rows on one page, so a link that opens its own page doesn't begin another.

For loops, traps and sudden returns, **an element inside a field counts as that field,** as a listbox's
option does. It keeps its own `target`, if it has one, and a dialog inside a field is judged by
itself. Routes still go by the element's own role.

The proofs show that the figures, routes and findings follow the rules below. They don't show that
those rules are fair to every site, and [REVIEWS.md](REVIEWS.md) has cases where they aren't. No proof
says that the page can't panic, and two jobs are only tested:
- **Reading the sheets.** That decides which roles are controls, fields, landmarks or a widget's items,
  which page, dialog and field a row is in, and where an `opens` with no `target` leads. It also
  decides which key a name means, and whether that's typing or goes backward. A name that it doesn't
  know, such as `PgUp`, is taken for some other command, with no warning.
- **All that's drawn, worded or spoken.** That includes the count of each kind of finding, the pages
  that it names and the rounding of times.

### The shortest route uses only moves that the site allows, with an exact key count

The moves are the arrows, Tab, H, 1 to 6 and D, forward and back, and Enter and Esc where the page
gives a target. Outside dialogs, Ctrl+Home goes to the page's first element that's in none. Only
Enter on an element with `opens` changes page. Shift or Ctrl with a key is one key. Nothing wraps
round the page, or sees past a modal dialog. If the way taken has fewer keys than the shortest, the
page says that the listener did something that routes leave out.

The listener is **inside** a field if they start on it, or reach it by Tab, Shift+Tab, Enter or Esc.
Any other key leaves them outside. From inside, only Tab, Shift+Tab and Enter travel. Esc leaves the
field and stays on it, which is a step of its own with no listening time. A route ends on reaching
its goal, inside or not.

A route's key has the **words and full length** of the first time that the log has that key move the
listener to that element, with speech. Failing that, any key that travels will do, which here means
an arrow, Tab, H, 1 to 6 or D. Failing that too, it has the element's name and role. The speech is the
first on that element before the next key, so it may be in a later row. Among routes with the fewest
keys, the least time wins.

*Proved,* for the two cursors and for any two controls:
- Each key of the route goes where those rules say, and no such route through the site has fewer keys,
  or as few and less time.
- It changes page only by Enter, on an element that opens the page that it arrives on.
- It says that there's no route only when there is none. There's always one between two elements
  of one page that are in the same dialog, or in none.
- Only Enter or Esc goes into a dialog or out of one.
- Outside fields and dialogs, the page's first element that's in no dialog is never more than a key
  away.
- A key has the logged words and length that this rule gives it, wherever the log has any. Leaving a
  field takes no time, and a route's time is the sum of its keys'.

*Only tested:* the choice between routes that tie on both, and the words and time of a name and role.

### Interrupted speech counts only until the interruption

*Proved:*
- An announcement counts exactly up to the first of its own end, a logged stop, a later key and
  later speech. It's given just that much time on the timeline, and overlaps no other.
- It counts as heard again as far as the listener had ever got through that same announcement, at
  whatever pace. If they once heard it to its end, none of it is new again.
- The time heard, heard again and cut off, and the keys and clicks, are the sums over just the steps
  in question, whether that's the whole task, a finding or the stretch between the cursors.
- The whole task's listening is never longer than the time from the first step until all speech
  would have ended.

*Only tested:* estimating a missing duration, which words are shown as cut off, and when two
announcements are the same. Their whole text has to match, with its capitals and punctuation, so
"Menu, News, link" repeats nothing of "News, link". Spacing is ignored, and so are how an accent is
stored and the two ways to type ș and ț.

### An ignored row's own key and speech are never counted, or part of a finding

A row with `yes` under `ignore` isn't a step. Steps are numbered without it, it isn't on the timeline,
in the transcript or in Listen, and a loop or a repeated block carries on across it. In the other
rules here, a row, a key or an announcement is one that isn't ignored, with one exception: **an
ignored key or announcement still interrupts the speech before it,** since the listener didn't hear
the rest. That rest counts as cut off.

It can't move the listener, so its `page` and `element` are each empty or say where the listener
already is. Before the first step they're empty. Its other cells, and the order of times, are checked
as in any row. A log with every row ignored is refused. A notice that stays with the results, and
prints, says how many rows were ignored, if any were.

*Proved:*
- The steps, from which every figure, route and finding is worked out, are just the rows that aren't
  ignored, in order, each with its own time, key, element and speech. The notice's count is that of
  the other rows.
- A step's speech counts exactly up to its first interruption, even if that's an ignored row.
- If nothing is ignored, the steps are exactly the log's rows, so no figure, route or finding changes.

*Only tested:* reading the column, and refusing a row or a log. Nothing checks that an ignored key had
no effect: if the next row moves the listener with no key, that's put down to the site or to the
key before.

### The pages add up to the whole task

A log row counts wholly toward the page that it ends on.

*Proved,* of the figures in **By page**:
- There's one row for each visited page, in order of first visit.
- Its visits, keys, listening time and time heard again are those of just that page's log rows.
- Before rounding, the pages' keys and times add up to exactly the whole task's.

### A change of page is never a sudden return, a failed attempt or part of a loop

In the rules below, the top, the first and last controls and the whole page are those of the
listener's current page. A lap, its loop and a sudden return each lie within one visit. Nothing
carries over from an earlier visit: not a pull-back, an Esc on a field or a late Ctrl+Home. Only a
link that leads to the top of the page that it opens may still take effect late.

*Proved:*
- Arriving on another page is never a sudden return, by any key or none, and no return's cost takes
  in a change of page.
- No loop or trap spans a change of page.
- A key hasn't failed if the listener reaches another page before their next key.

### A loop is a trap only when the log shows failed attempts to leave

In a **lap**, the listener keeps going one way and comes back to where they were. A throw to the top
in a row of its own breaks off a lap, unless it happens twice running from the same element while
they keep going one way. Both then count as pull-backs, which can close a lap as they do lower down
the page, and both are still sudden returns.

A lap's **ring** is the elements that the listener stayed on until their next key, and the rest of
any dialog that it began in. A **loop** is a lap with all of that stay in its ring, apart from steps
that an earlier loop has. An attempt has **failed** if the listener was in the ring, pressed Esc, F6
or a key that the page says leads out, and was still in it at their next key or the log's end. These
aren't failed attempts:
- an Esc on a field, unless the key before it was an Esc on that same field;
- an Enter that has moved the listener onto a field, by their next key or the log's end;
- Ctrl+Home;
- the key that goes round, which is the one that closed the lap and any that turned back during it;
- an arrow from one item to another in a menu, a radio group or the like;
- an arrow, H, D or 1 to 6 that's pressed in a field, and whose own row is still in it;
- a key that carries on past where the page says it leads, as over a disabled button;
- a key that takes the listener out of a dialog, or into one;
- a key that may have freed Tab, because Tab itself then got out, with no click between and without
  going astray again;
- anything in a lap of the **whole page**, which is one that runs off an end of the page and isn't
  pulled back, or takes in both its first control and its last. That loop is just the lap, and
  the page says only that the focus came round.

A trap that's left by Tab straight after a click gives the click as its way out. If a Tab leaves the
listener in the ring, by its own row or a pull-back, and a row with no key then takes them out, **the
site moved them out**. The finding says so, and that Tab excuses no earlier key. But if the row takes
them to where that Tab leads, or round from the page's end, it's the Tab taking effect late.

*Proved:*
- Each loop is such a lap and stay, every lap in the log overlaps a loop, and no two loops overlap.
- A loop lists exactly its failed attempts, and is marked as a trap just when it has two or more.
- A click, Ctrl+Home or a key that was read as typing is never an attempt. Nor is a first Esc in a
  field or on its options, or an Enter onto either. Going round with one key is never a trap.
- A key that travels hasn't failed if it reached or passed the place where the page says it leads.
- A failed key is excused as having freed Tab only if Tab itself then got out, with no click between.
- A loop is marked as one that the site moved the listener out of just when that rule says so.
- A trap never takes in all of a page's controls, if it has any outside its dialogs.
- There's no loop, trap or sudden return if **every** row of the log went where the page says, was a
  click, or left the listener where they were without being Tab or Shift+Tab.

That last proof says nothing of a log in which even one key wraps round, takes effect late or moves
the listener in a way that routes don't, such as Space. So **a sound dialog or widget can still be
called a trap**, as when Up opens suggestions that aren't `inside` their search box, or Esc closes a
menu inside a dialog.

*Only tested:* that a banner's two pull-backs do make a lap, with the failed attempts that it would
have lower down the page. So is telling typing from travel: H, D and 1 to 6 are read as typing on a
field itself, and not in a menu. On a field's options they're no attempt, but aren't counted as typing.
So is naming a click as the way out, and that a log which names options gets the same findings as one
which names their fields.

### Repeated blocks and sudden returns

A **repeated block** is three or more announcements that were heard before in the same order. It
goes on for as long as it follows the first hearing of its first three. Repeats go by the words,
across pages. Here an announcement was heard if any of it was, and a block's time is all of its
listening, so that can be much more than the time heard again.

*Proved:* each block is such a run, and names that first hearing. Whenever three announcements repeat
an earlier three in order, the first of them is in a block. No two blocks overlap.

A **sudden return** lands at or above the page's first control from lower down, other than by
Ctrl+Home, a click, a backward key, an arrow among a widget's items, a key that the page says leads
there or running off the page's end. Ctrl+Home, a key that leads there or a Tab off the end may take
effect in a later row that has no key. The backward keys include Shift with any letter, Left, Home
and Page Up. If the listener leaves the page before getting that far down again, the return says so,
and costs only its own step. Only Enter follows a button's `target`, so Space on "Back to top" counts
as a sudden return.

*Proved:* each such step is reported once, and no other is. A return names the place that was lost,
and the first step of that visit that was as far down again. If there's none, it says whether the
listener left the page.

### Not tried

The tests use a fake voice, so real sound hasn't been tried. Nor has the page been tried with a real
screen reader, and no native speaker has read the Romanian.

## The code

In site/src, `rules/` has the rules, `sheets/` reads the CSV and `chart/` has the timeline's
geometry. None of them has a var or a view. `state/` has the vars, and `views/` draws them.
`roles.stet` has the plain words for each role, which both the views and the voice use.

In `rules/`, the files named `*_rules.stet` define laps, loops and returns for the proofs, apart from
the code that finds them. `fairness.stet` says what must never be said of a site, and `Audit`'s
claims carry all of it to the views. `recording.stet` leaves the ignored rows out, so no other rule
sees them. Those definitions go by each element's *host*, which is the field that it's inside, or else
itself. `announcements.stet` says what each key of a route would say.

It uses Stet's look, data table, tree view, gestures, range slider, combobox, dialog, tooltips,
uploads and icons. It leaves out these parts:
- **zoomable** scales a picture both ways, where the timeline stretches only time.
- **code_view**'s field takes the Tab key, which would damage pasted cells and hold the focus.
- **shortcuts** would compete with a screen reader's own single-letter keys.
- **tabs** and **panes** would hide or cut off parts of the printed report.
- **toasts** fade, where a mistake in a sheet should stay beside its field.
