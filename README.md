# The Long Way by Ear

This page shows how long a website takes for someone who hears it read aloud by a screen reader. It's
for accessibility auditors to show their clients. You give it the site's elements in reading order,
and a log of the keys that a listener pressed and the words that they heard. It lays that journey out
in listening time, marks repeated speech, focus loops, traps and sudden returns to the top, and
compares the way that was taken with the shortest one.

It's in English and Romanian (`index.ro.html`). It has no server, so a session stays in your browser.

## Run it, and measure a session

The page is written in Stet.

    stet run --watch    # serves the page, and prints its address
    stet test           # runs the tests, which need Chromium
    stet prove          # proves the claims
    stet release        # writes the site to site/dist

The page opens on an invented sample. To measure a session of your own, press **Load a session**,
and paste this into **Element order**:

```csv
id;role;name;level
logo;link;Town hall
news;link;News
jobs;link;Jobs
contact;link;Contact
taxes;heading;Local taxes;1
pay;button;Pay
```

Paste this into **Session log**, and press **Measure it**:

```csv
time;key;element;speech;duration
0;;logo;Town hall, link;1
2;Tab;news;News, link;1
4;Tab;jobs;Jobs, link;1
6;Tab;contact;Contact, link;2
7;Tab;pay;Pay, button;1
```

The page says that the task took **5.0 s** of listening and **4 keys**. Another **1.0 s** of speech was
cut off, because the last Tab interrupted "Contact, link". The cursors A and B are on the first step
and the last. Between them, the way taken is **4 keys · 4.0 s**, and the shortest way is
**2 keys · about 2.0 s**: **H** to the heading "Local taxes", and then **Tab** to "Pay".

## What's proved, and what's only tested

Once the sheets have been read, these are proved:
- A route uses only moves that the site allows. None has fewer keys, or as few and less time, and the
  page says that there's no route only when there is none.
- Speech counts exactly until it ends or is interrupted. Each total is the sum of just its own steps,
  and an ignored row is never a step.
- Each finding follows its rule below, and no lap, sudden return or repeated block goes unmarked. A
  loop is a trap just when it has two or more failed attempts to leave.
- There's no loop, trap or sudden return if every step went where the page says, was a click, or left
  the listener where they were without being Tab or Shift+Tab.

Reading the sheets is only tested, and that decides what each role and key name means, what's typing,
and which page, dialog and field an element is in. So is all that's drawn, worded, rounded or spoken.
So are estimated times, which announcements are the same, ties between routes, naming a click as the
way out, and that findings are alike for a field and its options, or for a banner at the top and one
lower down.

No proof says that the page can't panic, or that the rules are fair to every site, and
[Limits](#limits) has cases where they aren't. Stet's pages are experimental, and this one has been
tried only in Chromium, with a fake voice and no real screen reader. No native speaker has read the
Romanian.

## Reading the results

- **The timeline** runs across in time and down through the page. Zoom with the buttons, a double
  click, a pinch, Ctrl and the wheel, or + and -. Click to read an announcement.
- **A and B** open round the first of the longest stretches in which the listener only travelled.
  Drag them, use their slider or choose a finding to compare the two ways somewhere else.
- **Listen** plays either way in real time. It uses only a voice that's on the device, a Romanian
  one if there is one. With no voice, it plays as captions.
- **Any two controls** finds a route between elements, whether or not the listener reached them. To
  pick one page's copy of an element, type the page's name after the element's.
- **By page** shows when the site has several pages. The timeline then has a band for each, all of
  one height, in place of the landmarks' bands, and a change of page is a dashed line to a square.
- **Print** makes a report of what's showing.

A button that disables or removes itself hands the keyboard focus to a control nearby.

## The two sheets

Each sheet is a UTF-8 CSV file or pasted cells, and [site/src/samples](site/src/samples) has longer
examples. The last session is kept in the browser until it's forgotten, and sheets that haven't been
measured are kept until the tab is closed. If a saved session is refused, the page opens on the
sample, and **Yours** opens its sheets to be mended.

A column name that's repeated is refused, and a column with no name is ignored. An unknown column,
such as one for notes, is accepted, and a notice that stays with the results names it as unused.

The **element order** has a row for each element, in reading order. A page's rows come together.

| Column | Holds |
|-|-|
| `page` | The name of the row's page. Empty continues the page above. If any row names one, the first must. |
| `id`, `role` | An id that's unique on its page, and an ARIA role or `text`. Only these two columns are required. |
| `name`, `level` | Its name, and the level that each heading needs. |
| `inside` | The id of the element that contains it, on the same page. A `dialog` is taken to be modal. |
| `target` | The id that Enter leads to, as for a skip link. For a dialog, where Esc leads. It's on the same page, unless the row has `opens`. |
| `opens` | The page that Enter opens, which may be its own. Enter leads to `target` there, or else to the first element that's in no dialog. It's refused if it leads nowhere, or is on a dialog's own row. |
| `focusable` | `yes` or `no`, if Tab doesn't treat it as its role suggests. `da`, `nu`, `true` and `false` will do too. |

The **session log** has a row for each key, in order of time.

| Column | Holds |
|-|-|
| `time` | Seconds, with a decimal point or comma, up to 10,000,000,000. |
| `key` | `Tab`, `Shift+H`, `Down`, `Esc`, `Click` and so on. Empty if the page acted by itself. |
| `page` | Optional. Empty continues the page above, or in the first row means the site's first page. |
| `element` | The id reached. Empty if the listener didn't move, so a row that changes page needs one. |
| `speech` | The whole announcement, even if it was interrupted. |
| `duration` | Optional. Its length in full, up to a day, which is otherwise estimated at 180 words a minute. |
| `stopped` | Optional. The time at which it was silenced. |
| `ignore` | Optional. `yes` if the row isn't the site's doing, such as a chat message or a look at the time. It takes the same words as `focusable`, and empty means `no`. |

## The rules

A **step** is a row of the log that isn't ignored. A **visit** is an unbroken run of steps on one
page, so a link that opens its own page doesn't begin another. A **field** is a textbox, searchbox,
combobox, listbox, spinbutton or slider. The keys that **travel** are the up and down arrows, Tab, H,
1 to 6 and D, forward and back.

On a field itself, a key that travels is read as **typing**, unless it's Tab or Shift+Tab, or its own
row shows that it jumped to an element of the kind that it looks for. On a field's option, or in a
menu, it isn't. A key name that the page doesn't know is taken for some other command.

### Listening time

An announcement counts up to the first of its own end, a logged stop, a later key and later speech,
and the rest of it is **cut off**. Announcements never overlap, so the task's listening is never
longer than the time from its first step until all speech would have ended.

An announcement is **heard again** as far as the listener had ever got through it, at whatever pace
and on whatever page. Its whole text has to match, with its capitals and punctuation. Spacing is
ignored, and so are how an accent is stored and the two ways to type ș and ț.

A step counts wholly toward the page that it ends on. **By page** lists the visited pages in order of
first visit, and before rounding their keys and times add up to the whole task's.

### Ignored rows

An ignored row's own key and speech are never counted, or part of a finding. Steps are numbered
without it, it isn't on the timeline, in the transcript or in Listen, and a loop or a repeated block
carries on across it. Its only effect is that its key or speech **still interrupts the speech before
it,** since the listener didn't hear the rest.

It can't move the listener, so its `page` and `element` are each empty or say where the listener
already is. Before the first step they're empty. Its other cells, and the order of times, are checked
as in any row. A log with every row ignored is refused. A notice that stays with the results, and
prints, says how many rows were ignored, if any were.

### The shortest route

A route uses the keys that travel, and Enter and Esc where the page gives a target. Outside dialogs,
Ctrl+Home goes to the page's first element that's in none. Shift or Ctrl with a key is one key.
Nothing wraps round the page, only Enter or Esc goes into a dialog or out of one, and only Enter on
an element with `opens` changes page. There's always a route between two elements of one page that
are in the same dialog, or in none.

The listener is **inside** a field if they start on it, or reach it by Tab, Shift+Tab, Enter or Esc.
Any other key leaves them outside. From inside, only Tab, Shift+Tab and Enter move them. Esc leaves
the field and stays on it, which is a key of its own with no listening time. A route ends on reaching
its goal, inside or not.

A route's key has the **words and full length** of the first time that the log has that key move the
listener to that element, with speech. Failing that, any key that travels will do, and failing that
too, it has the element's name and role. The speech is the first on that element before the next key,
so it may be in a later row. A move in a row with no key times the key before only if the page says
that the key leads there, or it's the first move after an Enter. Typing times nothing.

A route's time is the sum of its keys', and among routes with the fewest keys, the least time wins.
If the way taken has fewer keys than the shortest, the page says that the listener did something that
routes leave out.

### Where findings apply

For loops, traps and sudden returns, **an element inside a field counts as that field,** as a listbox's
option does. `inside` has to say so, directly or through a group, and of nested fields the outermost
counts. The element keeps its own `target`, if it has one, and a dialog inside a field is judged by
itself. Routes still go by the element's own role.

Each of those findings **lies within one visit,** and goes by that page's top and controls. So arriving
on another page is never a sudden return, and a key hasn't failed if the listener reaches another page
before their next key. Nothing carries over from an earlier visit, except that a link to the top of
the page that it opens may still take effect late.

### Loops and traps

In a **lap**, the listener keeps going one way and comes back to where they were. A throw to the top
in a row of its own breaks off a lap, unless it happens twice running from the same element while
they keep going one way. Both then count as pull-backs, which can close a lap as they do lower down
the page, and both are still sudden returns.

A lap's **ring** is the elements that the listener stayed on until their next key, and the rest of
any dialog that it began in. A **loop** is a lap with all of that stay in its ring, apart from steps
that an earlier loop has. It's a **trap** if it has two or more failed attempts to leave.

An attempt has **failed** if the listener was in the ring, pressed Esc, F6 or a key that the page says
leads out, and was still in it at their next key or the log's end. Clicks and typing are never
attempts, and nor are these:
- an Esc on a field, unless the key before it was an Esc on that same field;
- an Enter that has moved the listener onto a field, by their next key or the log's end;
- Ctrl+Home;
- the key that goes round, which is the one that closed the lap and any that turned back during it;
- an arrow from one item to another in a menu, a radio group or the like;
- an arrow, H, D or 1 to 6 that's pressed in a field, and whose own row is still in it;
- a key that reaches or carries on past where the page says it leads, as over a disabled button;
- a key that takes the listener out of a dialog, or into one;
- a key that may have freed Tab, because Tab itself then got out, with no click between and without
  going astray again;
- anything in a lap of the **whole page**, which is one that runs off an end of the page and isn't
  pulled back, or takes in both its first control and its last. That loop is just the lap, and
  the page says only that the focus came round. So if a page has controls outside its dialogs, a
  trap never takes in all of them.

Shift+Tab gets out as Tab does. A trap that's left by Tab straight after a click gives the click as
its way out. If a Tab leaves the listener in the ring, by its own row or a pull-back, and a row with
no key then takes them out, **the site moved them out**. The finding says so, and that Tab excuses no
earlier key. But if the row takes them to where that Tab leads, or round from the page's end, it's
the Tab taking effect late. After any other key, a move out of the loop is put down to that key.

### Sudden returns

A **sudden return** lands at or above the page's first control from lower down, other than by
Ctrl+Home, a click, a backward key, an arrow among a widget's items, a key that the page says leads
there or running off the page's end. Ctrl+Home, a key that leads there or a Tab off the end may take
effect in a later row that has no key. The backward keys include Shift with any letter, Left, Home
and Page Up.

A return names the element that was lost, and costs everything up to the first step of that visit
that was as far down again. If there's none, it costs only its own step, and says whether the
listener left the page.

### Repeated blocks

A **repeated block** is three or more announcements that were heard before in the same order, on any
page. Here an announcement was heard if any of it was. A block names the first hearing of its first
three, and goes on for as long as it follows that hearing. No two blocks overlap, and a block's time
is all of its listening.

## Limits

### A false trap or loop

- Up in a search box is a failed attempt if it opens suggestions that aren't `inside` the box. If the
  box is the page's first control, arrowing back to it is a sudden return too.
- An Esc that only closes a menu inside a dialog is a failed attempt.
- A form that refuses a mistake looks like a button that fails, unless it moves the focus to another
  field.
- F6 to the address bar and back is two failed attempts, and Shift+Tab to the toolbar and back is a
  loop.
- Any click is taken to be what freed Tab, even if an Esc before it already had.
- A page that drops the focus silently shows a loop at the next Tab, as well as a sudden return. If
  closing a pop-up with Esc does that twice, it's a trap.
- Being thrown to the start of a long text above the first control can show as a loop, and isn't a
  sudden return.

### A missed trap

- Failed Escs with no lap give no finding, and on a page of only two controls they give just a loop.
- The first Esc on a field is taken to leave it, even if the listener was already outside.
- A button that's really broken is excused if it puts the focus on a field.
- A Tab out can excuse the failed Escs before it when another key did the freeing, such as an Enter on
  Save that isn't logged as moving the focus.
- One step outside the ring starts the count of attempts again, even if Tab is pulled straight back.
- The time since a key isn't looked at. If a session expires straight after an Esc, that Esc hasn't
  failed, and if it does so straight after the Tab that would have closed the first lap, there's no
  loop. A move to where the last Tab leads is always taken for that Tab's.
- If an ignored click frees the listener in the next row, the key before it gets the credit.

### A false sudden return

- Space on "Back to top" is one, since only Enter follows a `target`.
- So is the listener's own reload or search, or an ignored Ctrl+Home that takes effect in the next row.
- So is a key whose name isn't known, such as `PgUp`, `←`, `Shift-Tab` or `Left click`. There's no
  warning, and the last is counted as a key.
- The element order is taken for the Tab order. On a site that has its own, Tab going round may be a
  sudden return, and a late Tab is taken for the site's doing.
- The other way round, a real one is missed if the listener was typing a capital, such as `Shift+M`.

### A misleading cost

- A repeated block can cost much more than the time heard again, if its first hearing was cut off. A
  password that's echoed as "star" is a block too. One or two announcements that repeat a different
  hearing can be left outside a block, though they count as heard again.
- After "News, link", none of "Menu, News, link" is heard again, and readers often add such words.
- A return that's never made up looks the cheapest. Choosing one that had no key can say that "the
  listener did something that routes leave out", though they pressed nothing.
- Speech with no duration ends when its estimate does, even if `stopped` is later.
- Ignoring a row doesn't give back the speech that it interrupted. That shortens the site's listening
  time, and the words that were cut off are new when they're next heard.
- If a key said something else later, or from another element, its time can differ between the two
  ways, since a route goes by first hearings.

### A route that won't work

- A route guesses when the listener is inside a field, by NVDA's usual settings. With others, or for a
  listener who had already left the field at A, it can have an Esc too many or too few.
- From a listbox's option, a route may press a letter such as D, which would pick another option.
- A route's Tabs may be wrong on a site with a Tab order of its own. They stop at every radio button
  of a group too, unless `focusable` says no.
- The browser's Back isn't a move, so there may be a quicker way back, or one where the page finds none.
- If a page shares an element's name, typing `Contact Contact` in **Any two controls** can offer another
  page's copy first.

### A sheet or session that's misread or lost

- Of two logs that are dropped together, the last is used without a word. A file with a notes column
  called `time` is taken for the log, and replaces it in the form.
- In a comma-separated log, an unquoted comma spills into the next column if there's one to spare. So
  speech can lose its rest, and a duration of `2,5` can be read as 2 s, stopped at time 5.
- Between semicolons or commas, speech that opens a quotation and closes it in a later row swallows
  the rows between, with no notice.
- A key that's logged as a bare space is read as no key, so it isn't counted and interrupts nothing.
- **Forget my session** also erases sheets in the form that haven't been measured, without saying so.
- Changing language while a sample is showing opens the saved session, which may be another client's.

## The code

In site/src, `sheets/` reads the two sheets into a `Session`, `rules/` works out an `Audit` from that,
and `chart/` has the timeline's geometry. None of them has a var or a view. `state/` has the vars,
and `views/` draws them. `roles.stet` has the plain words for each role, for the views and the voice.

A *place* is an element's position in the whole site's order. Its *host* is the place of the field
that it's inside, or else itself. Routes go by places, and loops and returns by hosts.

| For | Read, in `rules/` |
|-|-|
| The site and the log | `structure`, `keys`, `session`, and `recording`, which leaves the ignored rows out |
| Times and totals | `listening`, `repeats`, `costs` and `page_costs` |
| Routes | `moves` and `atlas` for what's allowed, `route` for the search, `announcements` for what each key says, and `short_cuts` for the answer |
| Loops and traps | `hosts`, `laps`, `loops`, and `attempts`, which follows the list under [Loops and traps](#loops-and-traps) |
| The other findings | `returns`, `blocks` and `echoes`. `findings` lists every kind, and `audit` holds it all. |
| The proofs | The `*_rules` files define laps, loops and returns apart from the code that finds them. `fairness` says what must never be said of a site. |

A module's tests are in the `.tests` file beside it. In `rules/`, the `*_model.tests` compare the
program with slow, plain models, `loops_drawn.tests` tries generated logs, and `speed.tests` tries
very long pages. They share the sites and logs of `fixtures.tests`, and the keys of `draws.tests`.

The page uses Stet's look, data table, tree view, gestures, range slider, combobox, dialog, tooltips,
uploads and icons. It leaves out these parts:
- **zoomable** scales a picture both ways, where the timeline stretches only time.
- **code_view**'s field takes the Tab key, which would damage pasted cells and hold the focus.
- **shortcuts** would compete with a screen reader's own single-letter keys.
- **tabs** and **panes** would hide or cut off parts of the printed report.
- **toasts** fade, where a mistake in a sheet should stay beside its field.
