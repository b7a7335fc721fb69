# Reviews

## 2027-01-09, at dc40d0a

Everything here was seen on the page, in Chromium or the simulated browser.

**Tried, and sound:** 150 random sites and logs with pages, dialogs, fields, ties and ignored rows,
whose totals and route lengths all matched a model written apart from the program. Files with a
byte-order mark, CRLF, commas in speech and cells of several lines. Changing session during Listen,
replacing a session, two tabs, full storage, the transcript's search, and printing in Romanian.
A 20,000-element page with 12,000 steps and 3,000 loops, 1,200 pages, and nesting 3,000 deep: none
panicked, and the slowest took 31 s to open twice.

The cases use this element order:

    id;role;name;inside;target
    logo;link;Town hall
    find;combobox;Search
    s1;option;Taxes;;news
    s2;option;Tenders;;news
    news;link;News
    county;listbox;County
    cj;option;Cluj;county;open
    db;option;Dâmbovița;county;open
    dj;option;Dolj;county;open
    open;button;Filters;;sort
    top;button;Back to top;;logo
    foot;contentinfo;Footer
    box;dialog;Filters;;open
    sort;button;Sort;box;m1
    m1;menuitem;Date;box
    close;button;Close;box;open

A log is written as `key:element` for each row, and `key!words` is an ignored row. Rows are a second
apart, and each speaks its element's id for half a second.

### Bugs, worst first

In 1 to 3, every key does what it's meant to, and the listener leaves at their first try. SPEC.md
allows a trap "only when the log shows failed attempts to leave it", so none of them is one.

1. **A search box with suggestions is called a trap.**
   - Input: `:logo Tab:find Down:s1 Down:s2 Down:find Up:s2 Up:s1 Up:find Up:s2 Enter:news`.
   - Right: a loop with no failed attempt, as a menu gets. Up in a combobox picks its last
     suggestion, and README.md itself says that arrows don't travel from inside a field.
   - Seen: "Trap … 2 attempts to leave failed: ↑ at step 6 and ↑ at step 9."
   - If the box is the page's first control, `:find Down:s1 Down:s2 Down:find` also gives a false
     "Thrown to the top".

2. **A sound dialog is called a trap when Esc closes a menu inside it twice.**
   - Input: `:open Enter:sort Tab:m1 Tab:close Tab:sort Enter:m1 Esc:sort Enter:m1 Esc:sort Esc:open`.
   - Right: a loop with no failed attempt. The log shows two Escs going from the menu back to its
     button, and the first one pressed outside the menu closing the dialog. README.md's wording
     allows the trap, but no client's dialog should be failed for this.
   - Seen: "Trap … 2 attempts to leave failed: Esc at step 7 and Esc at step 9. The listener left
     with Esc."

3. **Typing an option's first letter in a listbox counts as a failed attempt.**
   - Input: `:cj Down:db Down:dj Down:cj D:db D:dj Enter:open`.
   - Right: a loop with no failed attempt, which is what X in place of D gives. README.md says that
     typing is never an attempt.
   - Seen: "Trap … 2 attempts to leave failed: D at step 5 and D at step 6."

4. **Space on a "Back to top" button is a sudden return.**
   - Input: `:open Tab:top Space:logo`.
   - Right: no finding, as with Enter. Space is the usual way to press a button, and the sheet says
     where this one leads. README.md only excuses Enter, but the listener plainly asked to go.
   - Seen: "Thrown to the top", counted under "without asking to go".

5. **Common names for backward keys give a sudden return, with no warning.**
   - Input: `:news PgUp:logo`, `:find ←:logo` or `:news Shift-Tab:logo`.
   - Right: no finding, or else a word that the name isn't known. README.md calls these keys
     backward, and the page writes arrows as ↑ and ↓ itself. `PageUp` and `Left` give no finding.
   - Seen: "Thrown to the top" for each.

### For the owner to decide

These follow README.md or a ticket, or could have been meant, but each could mislead a client.

**The site is blamed for too much**
- F6 to the address bar and back is two failed attempts, since a log can't say that the focus left
  the page. `:open Enter:sort Tab:m1 Tab:close Tab:sort F6:sort F6:sort Esc:open` is a trap.
  Likewise, `:logo Shift+Tab:logo Tab:logo`, out to the toolbar and back, is a loop.
- A repeated block is charged in full, however little of it was heard before. Three 3 s announcements,
  each cut off at 0.1 s and later heard whole, give a block of 9.0 s beside "Heard again 0.3 s".
- Typing a password of eight letters, each echoed as "star", is a repeated block.

**The site is blamed for too little**
- Only a whole announcement is heard again. After "News, link", none of "Menu, News, link",
  "news, link" and "News link" counts at all, and readers often add the landmark or "visited".
- A page that throws the listener to the top as they type is reported for `:find m:logo`, and not
  for `:find Shift+M:logo`.
- When the page throws the listener to the top by itself, choosing that finding can say that "the
  listener did something that routes leave out", though they pressed nothing.
- The limits in README.md are as it says. Three failed Escs in a dialog with no lap give no finding.
  On a page of two buttons they give only a loop. A throw to the start of a long text is a loop.
  Speech with no duration that's `stopped` after 5 s counts 0.7 s. A 10 s announcement that an ignored
  chat message interrupts at 1 s counts 1 s.

**An ignored key can still move the listener, in the next row**
- `:open Tab:top Tab:open Esc:open Esc:open Click!x :news` loses its trap, and says "The listener
  left with Esc". It's a trap if the click isn't ignored.
- `:news Ctrl+Home!x :logo` is "Thrown to the top".

**Routes that may not work as shown**
- From an option in a listbox, the route to `foot` is "D, 1 key", which would pick Dâmbovița.
- Unless `focusable` says no, a route tabs through each radio button, where a browser stops at one.

**Loading**
- Of two logs dropped together, the last is used without a word. An element order with a notes
  column called `time` is taken for the log, and replaces it in the form.
- In a comma-separated log with a spare column after `speech`, speech with an unquoted comma loses
  its rest. If that column has no name, there's no notice.
- A key logged as a bare space is read as no key, so it isn't counted and interrupts nothing.

## 2027-01-09, second review, at accd59c

The code is the same as in the review above, so its bugs stand, and aren't repeated. Everything here
was seen in Chromium, on the site that `stet release` writes.

**Tried, and sound:** 1,800 random clicks, drags, zooms and keys at two widths, including sessions of
one step, of no speech and with a pause of years, with no panic. Tab through the whole page, and the
cursors' slider by keyboard. "By page" as the session changes, up to 600 pages. Scrolling and sorting
a transcript of 3,000 uneven rows. Listen's timing over 199 keys, with a fake voice. Printing from
dark mode. Markup in cells, malformed times, a mistake's line after blank lines, and choosing a file
again once it's mended. Files in UTF-16 or Windows-1250, or with lone CRs, are refused by name.

The cases use this element order. Logs are written as above, and `key:Page/element` fills in `page`.

    page;id;role;name;inside;target;opens
    Home;logo;link;Town hall
    ;play;button;Play
    ;mute;button;Mute
    ;contact;link;Contact;;;Contact
    ;open;button;Address;;street
    ;legal;link;Legal
    ;box;dialog;Address;;open
    ;street;textbox;Street;box
    ;county;listbox;County;box
    ;cj;option;Cluj;county
    ;town;listbox;Town;box
    ;dej;option;Dej;town
    ;save;button;Save;box;open
    Contact;logo;link;Town hall
    ;contact;link;Contact;;;Contact

### Bugs, worst first

1. **The shortest way saves most of the time by pressing the very same key.**
   - Input: the sample "Three pages", with A on step 7 and B on step 8. Both ways are one Enter on
     the same link.
   - Right: about 4.6 s for both. The log has that announcement, heard in full, and the page says
     that the time "assumes that each announcement is heard to its end". README.md calls the time
     an estimate, but here it contradicts the log, and shows the client a saving that isn't there.
   - Seen: "The way taken, 1 key · 4.6 s" and "The shortest way, 1 key · about 0.7 s". Listen says
     "Antet, header" for the second, in place of the logged words.
   - `:open Enter:street`, where the dialog speaks for 20 s, gives 20.0 s against about 0.7 s. So
     does a silent `Tab:play` whose 20 s of speech is in the next, keyless row.

2. **A real trap is lost when the site later moves the listener.**
   - Input: `:play Tab:mute Tab:play Esc:play Esc:play Tab:mute Tab:play`, and ten minutes later the
     keyless row `600;;Contact;logo;Your session has expired;2`. The log's columns are
     `time;key;page;element;speech;duration`.
   - Right: a trap, with Esc failing at steps 4 and 5, as it is without the last row. README.md
     excuses those only if "Tab then got out without going astray again", and step 7 shows Tab
     pulled back again. The change of page excuses the last key, and not the two Escs.
   - Seen: "no traps", and "The log shows no failed attempt to leave … The listener left with Tab."
   - A last row of `:logo`, on the same page, does the same.

3. **A sound dialog is called a trap when the listener leaves two listboxes with Esc.**
   - Input: `:open Enter:street Tab:cj Tab:dej Tab:save Tab:street Tab:cj Esc:cj Tab:dej Esc:dej Esc:open`.
     The log names the option that has the focus, and the element order puts it inside its listbox.
   - Right: a loop with no failed attempt, which naming `county` and `town` gives. A listbox is a
     field, and README.md says that leaving a field is never an attempt.
   - Seen: "Trap … 2 attempts to leave failed: Esc at step 8 and Esc at step 10."

4. **A sound dialog is called a trap when its form refuses a mistake twice.**
   - Input: `:open Enter:street Tab:county Tab:town Tab:save Tab:street Shift+Tab:save Enter:street
     Shift+Tab:save Enter:street Shift+Tab:save Esc:open`. Save puts the focus on the field that
     needs mending, as it should, and the first Esc closes the dialog.
   - Right: a loop. README.md's wording allows the trap, since Save has a `target`, but the listener
     was sending a form, and nothing held them.
   - Seen: "Trap … 2 attempts to leave failed: Enter at step 8 and Enter at step 10. The listener
     left with Esc."

5. **Typing a page's name after an element's can pick another page's copy.**
   - Input: in "Any two controls", type `Contact Contact` in To, and press Enter.
   - Right: the link on the page Contact, as README.md says under "Using it".
   - Seen: "Contact · Home", and the route to it. The right copy is offered, but second.

### For the owner to decide

**Traps that are missed**
- Whatever frees the listener, a Tab out just afterward can cancel the failed Escs before it.
  `:play Tab:mute Tab:play Esc:play Esc:play Tab:mute Click:mute Tab:contact` needed the mouse, and
  says "no failed attempt … left with Tab". So does a dialog that ignores two Escs and is closed by
  `Enter:save Tab:legal`, where the log doesn't show Enter moving the focus. With `Enter:open` it's
  a trap.
- One step outside the ring starts the count again, even if Tab is pulled straight back.
  `:play Tab:mute Tab:play Esc:play Tab:mute Down:contact Tab:play Tab:mute Tab:play Esc:play` is two
  loops with one failed attempt each.

**The site is blamed for too much**
- A page that drops the focus silently only shows it at the next Tab. `:logo Tab:play Enter:play
  Tab:logo` is a loop as well as a sudden return. If closing a pop-up does that twice, as in
  `:logo Tab:play Esc:play Tab:logo Tab:play Esc:play Tab:logo`, it's a trap.
- The listener's own reload or search is "without asking to go": `:legal F5:logo`, and
  `:legal Ctrl+F:legal Enter:logo`. So is `Left click`, which is also counted as a key.

**A return that's never made up looks the cheapest**
- `:legal :logo Tab:play Tab:mute Tab:contact Tab:open` costs 0 keys and 0.5 s. With one more Tab,
  to `legal`, it costs 5 keys and 3.0 s. README.md only says so of a listener who leaves the page.

**Loading and saved work**
- In a log typed with semicolons, speech that opens a quotation in one row and closes it in a later
  one swallows the rows between, with no notice. `"We will mend`, `every road` and `this year"` become
  one step, and two keys are lost. That's valid CSV, but pasted with tabs the rows are all kept.
- In a comma-separated log that ends with `duration,stopped`, a duration of `2,5` is read as 2 s,
  stopped at time 5. The row `5,Tab,b,b,2,5` is then heard for 0.0 s, with no notice.
- "Forget my session" also erases new sheets in the form that haven't been measured. Its question
  doesn't say so.
- Changing language while showing a sample opens the saved session, which may be another client's.
