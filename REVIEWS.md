# Reviews

## 2027-01-09, at dc40d0a

Everything here was seen on the page, in Chromium or the simulated browser.

**Tried, and sound:** 150 random sites and logs with pages, dialogs, fields, ties and ignored rows,
whose totals and route lengths all matched a model written apart from the program. Files with a
byte-order mark, CRLF, commas in speech and cells of several lines. Changing session during Listen,
replacing a session, two tabs, full storage, the transcript's search, and printing in Romanian.
A 20,000-element page with 12,000 steps and 3,000 loops, 1,200 pages, and nesting 3,000 deep: none
panicked, and the slowest took 31 s to open twice.

The cases use this element order:

    id;role;name;inside;target
    logo;link;Town hall
    find;combobox;Search
    s1;option;Taxes;;news
    s2;option;Tenders;;news
    news;link;News
    county;listbox;County
    cj;option;Cluj;county;open
    db;option;Dâmbovița;county;open
    dj;option;Dolj;county;open
    open;button;Filters;;sort
    top;button;Back to top;;logo
    foot;contentinfo;Footer
    box;dialog;Filters;;open
    sort;button;Sort;box;m1
    m1;menuitem;Date;box
    close;button;Close;box;open

A log is written as `key:element` for each row, and `key!words` is an ignored row. Rows are a second
apart, and each speaks its element's id for half a second.

### Bugs, worst first

In 1 to 3, every key does what it's meant to, and the listener leaves at their first try. SPEC.md
allows a trap "only when the log shows failed attempts to leave it", so none of them is one.

1. **A search box with suggestions is called a trap.**
   - Input: `:logo Tab:find Down:s1 Down:s2 Down:find Up:s2 Up:s1 Up:find Up:s2 Enter:news`.
   - Right: a loop with no failed attempt, as a menu gets. Up in a combobox picks its last
     suggestion, and README.md itself says that arrows don't travel from inside a field.
   - Seen: "Trap … 2 attempts to leave failed: ↑ at step 6 and ↑ at step 9."
   - If the box is the page's first control, `:find Down:s1 Down:s2 Down:find` also gives a false
     "Thrown to the top".

2. **A sound dialog is called a trap when Esc closes a menu inside it twice.**
   - Input: `:open Enter:sort Tab:m1 Tab:close Tab:sort Enter:m1 Esc:sort Enter:m1 Esc:sort Esc:open`.
   - Right: a loop with no failed attempt. The log shows two Escs going from the menu back to its
     button, and the first one pressed outside the menu closing the dialog. README.md's wording
     allows the trap, but no client's dialog should be failed for this.
   - Seen: "Trap … 2 attempts to leave failed: Esc at step 7 and Esc at step 9. The listener left
     with Esc."

3. **Typing an option's first letter in a listbox counts as a failed attempt.**
   - Input: `:cj Down:db Down:dj Down:cj D:db D:dj Enter:open`.
   - Right: a loop with no failed attempt, which is what X in place of D gives. README.md says that
     typing is never an attempt.
   - Seen: "Trap … 2 attempts to leave failed: D at step 5 and D at step 6."

4. **Space on a "Back to top" button is a sudden return.**
   - Input: `:open Tab:top Space:logo`.
   - Right: no finding, as with Enter. Space is the usual way to press a button, and the sheet says
     where this one leads. README.md only excuses Enter, but the listener plainly asked to go.
   - Seen: "Thrown to the top", counted under "without asking to go".

5. **Common names for backward keys give a sudden return, with no warning.**
   - Input: `:news PgUp:logo`, `:find ←:logo` or `:news Shift-Tab:logo`.
   - Right: no finding, or else a word that the name isn't known. README.md calls these keys
     backward, and the page writes arrows as ↑ and ↓ itself. `PageUp` and `Left` give no finding.
   - Seen: "Thrown to the top" for each.

### For the owner to decide

These follow README.md or a ticket, or could have been meant, but each could mislead a client.

**The site is blamed for too much**
- F6 to the address bar and back is two failed attempts, since a log can't say that the focus left
  the page. `:open Enter:sort Tab:m1 Tab:close Tab:sort F6:sort F6:sort Esc:open` is a trap.
  Likewise, `:logo Shift+Tab:logo Tab:logo`, out to the toolbar and back, is a loop.
- A repeated block is charged in full, however little of it was heard before. Three 3 s announcements,
  each cut off at 0.1 s and later heard whole, give a block of 9.0 s beside "Heard again 0.3 s".
- Typing a password of eight letters, each echoed as "star", is a repeated block.

**The site is blamed for too little**
- Only a whole announcement is heard again. After "News, link", none of "Menu, News, link",
  "news, link" and "News link" counts at all, and readers often add the landmark or "visited".
- A page that throws the listener to the top as they type is reported for `:find m:logo`, and not
  for `:find Shift+M:logo`.
- When the page throws the listener to the top by itself, choosing that finding can say that "the
  listener did something that routes leave out", though they pressed nothing.
- The limits in README.md are as it says. Three failed Escs in a dialog with no lap give no finding.
  On a page of two buttons they give only a loop. A throw to the start of a long text is a loop.
  Speech with no duration that's `stopped` after 5 s counts 0.7 s. A 10 s announcement that an ignored
  chat message interrupts at 1 s counts 1 s.

**An ignored key can still move the listener, in the next row**
- `:open Tab:top Tab:open Esc:open Esc:open Click!x :news` loses its trap, and says "The listener
  left with Esc". It's a trap if the click isn't ignored.
- `:news Ctrl+Home!x :logo` is "Thrown to the top".

**Routes that may not work as shown**
- From an option in a listbox, the route to `foot` is "D, 1 key", which would pick Dâmbovița.
- Unless `focusable` says no, a route tabs through each radio button, where a browser stops at one.

**Loading**
- Of two logs dropped together, the last is used without a word. An element order with a notes
  column called `time` is taken for the log, and replaces it in the form.
- In a comma-separated log with a spare column after `speech`, speech with an unquoted comma loses
  its rest. If that column has no name, there's no notice.
- A key logged as a bare space is read as no key, so it isn't counted and interrupts nothing.
