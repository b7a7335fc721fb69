# The Long Way by Ear

A screen reader's journey through a web page, laid out in listening time, for accessibility
auditors to show their clients. It marks repeated speech, focus loops, traps and sudden returns to
the top, and compares the way that was taken with the shortest one. It's in English and Romanian
(`index.ro.html`), has no server, and opens on an invented sample.

It's written in Stet, whose pages are experimental, and has been tried only in Chromium.

    stet run --watch    # serves the page, and prints its address
    stet test           # needs Chromium
    stet prove
    stet release        # writes the site to site/dist

## Using it

- **The timeline** runs across in time and down through the page. Zoom with the buttons, a double
  click, a pinch, Ctrl and the wheel, or + and -. Click to read an announcement.
- **Drag A and B**, or use their slider, to compare the two ways between them. Choosing a finding
  puts them round it.
- **Listen** plays either way in real time. It uses only a voice that's on the device, a Romanian
  one if there is one. With no voice, it plays as captions.
- **Any two controls** finds a route between elements, whether or not the listener reached them.
- **Print** makes a report of what's showing.
- **Load a session** takes two sheets, as UTF-8 CSV files or pasted cells. The last session is kept
  in the browser until it's forgotten. [site/src/samples](site/src/samples) has examples.

The **element order** has a row for each element of one page, in reading order.

| Column | Holds |
|-|-|
| `id`, `role` | A unique id, and an ARIA role or `text`. Only these two are required. |
| `name`, `level` | Its name, and a heading's level. |
| `inside` | The id of the element that contains it. A `dialog` is taken to be modal. |
| `target` | The id that Enter leads to, as for a skip link. For a dialog, where Esc leads. |
| `focusable` | `yes` or `no`, if Tab doesn't treat it as its role suggests. |

The **session log** has a row for each key, in order of time.

| Column | Holds |
|-|-|
| `time` | Seconds, with a decimal point or comma. |
| `key` | `Tab`, `Shift+H`, `Down`, `Esc`, `Click` and so on. Empty if the page acted by itself. |
| `element` | The id reached. Empty if the listener didn't move. |
| `speech` | The whole announcement, even if it was interrupted. |
| `duration` | Optional. Its length in full, which is otherwise estimated at 180 words a minute. |
| `stopped` | Optional. The time at which it was silenced. |

## The rules, and how they're checked

**The shortest route uses only moves that the page allows, with an exact key count.** The moves are
the arrows, Tab, H, 1 to 6 and D, forward and back, and Enter and Esc where the page gives a target.
Shift with a key is one key. Nothing wraps round the page, or sees past a modal dialog. Tab follows
the reading order, and the reader is taken to stay in browse mode, so a key to leave a field's focus
mode isn't counted.
*Proved* of the search: each key of its route is allowed, no allowed route has fewer, and it finds
none only when there is none. *Only tested:* which elements each key looks for (`Stop.finds`, which
the proof takes as the definition), the choice between equally short routes, and a route's time,
which is an estimate.

**Interrupted speech counts only until the interruption.** *Proved:* an announcement counts exactly
up to the first of its own end, a logged stop, a later key and later speech, and its span in the
timeline's layout is that long. No more of it counts as repeated than was heard. *Only tested:*
adding those up, and drawing them.

**A loop is a trap only when the log shows failed attempts to leave.** *Proved:* each trap has at
least two steps at which the listener was in the loop, pressed Esc, F6 or a key that the page says
leads out, and was still in it at their next key or the log's end. *Only tested:* finding the loops
and which elements are in them, and that a loop with such evidence does get called a trap. The key
that goes round isn't an attempt, nor is an Esc that may have freed Tab, and a lap of the whole page
is never a trap.

Everything else is only tested, including reading the sheets and these two findings.
- A **repeated block** is three or more announcements that were heard before in the same order.
- A **sudden return** lands at or above the page's first control, other than by Ctrl+Home, a click,
  a backward key, a link that leads there or running off the page's end.

The tests use a fake voice, so real sound hasn't been tried. Nor has the page been tried with a real
screen reader, and no native speaker has read the Romanian.

## The code

In site/src, `rules/` has the rules, `sheets/` reads the CSV and `chart/` has the timeline's
geometry. None of them has a var or a view. `state/` has the vars, and `views/` draws them.

It uses Stet's look, data table, tree view, gestures, range slider, combobox, dialog, tooltips,
uploads and icons. It leaves out these parts:
- **zoomable** scales a picture both ways, where the timeline stretches only time.
- **code_view**'s field takes the Tab key, which would damage pasted cells and hold the focus.
- **shortcuts** would compete with a screen reader's own single-letter keys.
- **tabs** and **panes** would hide or cut off parts of the printed report.
- **toasts** fade, where a mistake in a sheet should stay beside its field.
