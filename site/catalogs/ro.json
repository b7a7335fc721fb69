{
  "deps/extra/data_table/data_table.Say.table_search: Search": "Caută",
  "deps/extra/data_table/data_table.Say.table_filter: Filter by {column}": "Filtrează după {column}",
  "deps/extra/data_table/data_table.Say.table_filter_in_use: Filter by {column} ({count, number})": "Filtrează după {column} ({count, number})",
  "deps/extra/data_table/data_table.Say.table_yes: Yes": "Da",
  "deps/extra/data_table/data_table.Say.table_no: No": "Nu",
  "deps/extra/data_table/data_table.Say.table_number: {n, number}": "{n, number}",
  "deps/extra/data_table/data_table.Say.table_reset: Reset": "Resetează",
  "deps/extra/data_table/data_table.Say.table_columns: Columns": "Coloane",
  "deps/extra/data_table/data_table.Say.table_resize: Resize {column}": "Redimensionează {column}",
  "deps/extra/data_table/data_table.Say.table_sort: Sort by": "Sortează după",
  "deps/extra/data_table/data_table.Say.table_unsorted: Default order": "Ordinea inițială",
  "deps/extra/data_table/data_table.Say.table_ascending: {column}, ascending": "{column}, crescător",
  "deps/extra/data_table/data_table.Say.table_descending: {column}, descending": "{column}, descrescător",
  "deps/extra/data_table/data_table.Say.table_sort_rank: {column}, sort {rank, number}": "{column}, criteriul {rank, number}",
  "deps/extra/data_table/data_table.Say.table_blank: (blank)": "(gol)",
  "deps/extra/data_table/data_table.Say.table_loading: Loading…": "Se încarcă…",
  "deps/extra/data_table/data_table.Say.table_no_rows: Nothing here yet": "Nimic deocamdată",
  "deps/extra/data_table/data_table.Say.table_no_matches: No results": "Niciun rezultat",
  "deps/extra/data_table/data_table.Say.table_no_matches_hint: Try other words, or fewer filters.": "Încercați alte cuvinte.",
  "deps/extra/data_table/data_table.Say.table_clear_filters: Clear filters": "Șterge filtrele",
  "deps/extra/data_table/data_table.Say.table_select_row: Select {row}": "Selectează {row}",
  "deps/extra/data_table/data_table.Say.table_select_page: Select all rows shown": "Selectează rândurile afișate",
  "deps/extra/data_table/data_table.Say.table_select_all: Select all {total, number}": "Selectează tot ({total, number})",
  "deps/extra/data_table/data_table.Say.table_selected: {count, number} of {total, number} selected": "Selectate: {count, number} din {total, number}",
  "deps/extra/data_table/data_table.Say.table_clear_selection: Clear selection": "Anulează selecția",
  "deps/extra/data_table/data_table.Say.table_showing: {first, number}–{last, number} of {total, number}": "{first, number}–{last, number} din {total, number}",
  "deps/extra/data_table/data_table.Say.table_page_size: Rows per page": "Rânduri pe pagină",
  "deps/extra/tree_view/tree_view.Say.loading: Loading…": "Se încarcă…",
  "site/src/views/caption.Say.previous: Previous step": "Pasul anterior",
  "site/src/views/caption.Say.next: Next step": "Pasul următor",
  "site/src/views/caption.Say.stop: Stop": "Oprește",
  "site/src/views/caption.Say.silence: Nothing was spoken.": "Nu s-a rostit nimic.",
  "site/src/views/caption.Say.position: Step {number} of {count}": "Pasul {number} din {count}",
  "site/src/views/caption.Say.in_full: heard in full, {time}": "auzit integral, {time}",
  "site/src/views/caption.Say.cut_off: cut off after {heard} of {whole}": "întrerupt după {heard} din {whole}",
  "site/src/views/summary.Say.cut_off: Speech cut off": "Vorbire întreruptă",
  "site/src/views/caption.Say.estimated: estimated length": "durată estimată",
  "site/src/views/summary.Say.estimated: {count, plural, one {# announcement has} other {# announcements have}} no duration in the log. Those are estimated at 180 words a minute.": "{count, plural, one {# anunț nu are} few {# anunțuri nu au} other {# de anunțuri nu au}} durată în jurnal. Durata este estimată la 180 de cuvinte pe minut.",
  "site/src/views/caption.Say.put: Put {name} here": "Pune {name} aici",
  "site/src/views/caption.Say.page: page “{name}”": "pagina „{name}”",
  "site/src/views/comparison.Say.title: From A to B": "De la A la B",
  "site/src/views/findings_list.Say.title: Where the time went": "Unde s-a dus timpul",
  "site/src/views/loader.Say.title: Load a session": "Încarcă o sesiune",
  "site/src/views/method.Say.title: How it's counted": "Cum se calculează",
  "site/src/views/planner.Say.title: Any two controls": "Oricare două controale",
  "site/src/views/stage.Say.title: The journey down the page": "Drumul prin pagină",
  "site/src/views/transcript.Say.title: Transcript": "Transcriere",
  "site/src/views/comparison.Say.cursor: Cursor {name}": "Cursorul {name}",
  "site/src/views/comparison.Say.step: step {number}": "pasul {number}",
  "site/src/views/comparison.Say.taken: The way taken": "Drumul parcurs",
  "site/src/views/legend.Say.taken: Way taken": "Drumul parcurs",
  "site/src/views/comparison.Say.shortest: The shortest way": "Cel mai scurt drum",
  "site/src/views/legend.Say.shortest: Shortest way from A to B": "Cel mai scurt drum de la A la B",
  "site/src/views/comparison.Say.listen: Listen": "Ascultă",
  "site/src/views/comparison.Say.listen_taken: Listen to the way taken": "Ascultă drumul parcurs",
  "site/src/views/comparison.Say.listen_shortest: Listen to the shortest way": "Ascultă cel mai scurt drum",
  "site/src/views/comparison.Say.page_acted: no key": "fără tastă",
  "site/src/views/comparison.Say.other_keys: {count, plural, one {# key was} other {# keys were}} typing or another command, which the shortest way leaves out.": "{count, plural, one {# tastă a servit} few {# taste au servit} other {# de taste au servit}} la scris sau la alte comenzi, pe care drumul cel mai scurt nu le include.",
  "site/src/views/comparison.Say.clicks: It also took {count, plural, one {# mouse click} other {# mouse clicks}}.": "A fost nevoie și de {count, plural, one {# clic} few {# clicuri} other {# de clicuri}} cu mouse-ul.",
  "site/src/views/comparison.Say.fewer_keys: The way taken has fewer keys because the listener did something that routes leave out.": "Drumul parcurs are mai puține taste pentru că ascultătorul a făcut ceva ce drumurile calculate nu includ.",
  "site/src/views/comparison.Say.same_element: Both cursors are on the same element.": "Ambele cursoare sunt pe același element.",
  "site/src/views/comparison.Say.no_route: The page's structure gives no way from A to B by keyboard.": "Structura paginii nu oferă niciun drum de la A la B cu tastatura.",
  "site/src/views/planner.Say.no_route: The page's structure gives no way between these by keyboard.": "Structura paginii nu oferă niciun drum între acestea cu tastatura.",
  "site/src/views/comparison.Say.estimate: The key count is exact. The time assumes that each announcement is heard to its end.": "Numărul de taste este exact. Timpul presupune că fiecare anunț este ascultat până la capăt.",
  "site/src/views/comparison.Say.no_route_in_site: The site's structure gives no way from A to B by keyboard.": "Structura site-ului nu oferă niciun drum de la A la B cu tastatura.",
  "site/src/views/faults.Say.line: Line {number}: {fault}": "Linia {number}: {fault}",
  "site/src/views/faults.Say.no_rows: This needs a row of column names, and at least one row under it.": "Este nevoie de un rând cu numele coloanelor și de cel puțin un rând sub el.",
  "site/src/views/faults.Say.not_csv: The cells don't fit the columns. Look for a stray quote or separator.": "Celulele nu se potrivesc cu coloanele. Căutați ghilimele sau separatori în plus.",
  "site/src/views/faults.Say.missing_column: There's no column named “{name}”.": "Nu există o coloană numită „{name}”.",
  "site/src/views/faults.Say.repeated_column: More than one column is named “{name}”.": "Mai multe coloane se numesc „{name}”.",
  "site/src/views/faults.Say.empty_cell: The “{name}” cell can't be empty.": "Celula „{name}” nu poate fi goală.",
  "site/src/views/faults.Say.duplicate_id: An earlier element on the same page already has the id “{id}”.": "Un element anterior de pe aceeași pagină are deja id-ul „{id}”.",
  "site/src/views/faults.Say.unknown_role: “{role}” isn't a role that this page knows. For plain content, use “text”.": "„{role}” nu este un rol cunoscut. Pentru conținut simplu, folosiți „text”.",
  "site/src/views/faults.Say.unknown_element: The element order has no element with the id “{id}”.": "În ordinea elementelor nu există niciun element cu id-ul „{id}”.",
  "site/src/views/faults.Say.not_a_container: To be inside “{id}”, a row has to come straight after it or its other contents.": "Ca să fie în „{id}”, un rând trebuie să urmeze imediat după acesta sau după restul conținutului său.",
  "site/src/views/faults.Say.bad_level: A heading needs a level from 1 to 6.": "Un titlu are nevoie de un nivel de la 1 la 6.",
  "site/src/views/faults.Say.not_yes_or_no: Write yes or no in place of “{cell}”.": "Scrieți da sau nu în loc de „{cell}”.",
  "site/src/views/faults.Say.not_seconds: “{cell}” isn't a usable number of seconds, such as 12.5.": "„{cell}” nu este un număr valid de secunde, cum ar fi 12,5.",
  "site/src/views/faults.Say.time_goes_back: This row's time is earlier than the one above it.": "Timpul acestui rând este mai mic decât al celui de deasupra.",
  "site/src/views/faults.Say.stops_before_start: The speech stops before it starts. “stopped” is on the same clock as “time”.": "Vorbirea se oprește înainte să înceapă. „stopped” se măsoară pe același ceas ca „time”.",
  "site/src/views/faults.Say.not_on_page: The page “{page}” has no element with the id “{id}”.": "Pagina „{page}” nu are niciun element cu id-ul „{id}”.",
  "site/src/views/faults.Say.unnamed_first_page: A later row names its page, so the first row has to name one too.": "Un rând de mai jos își numește pagina, așa că și primul rând trebuie să numească una.",
  "site/src/views/faults.Say.split_page: The rows of “{page}” have to come together, with no other page between them.": "Rândurile paginii „{page}” trebuie să fie la un loc, fără altă pagină între ele.",
  "site/src/views/faults.Say.unknown_page: The element order has no page named “{page}”.": "În ordinea elementelor nu există nicio pagină numită „{page}”.",
  "site/src/views/faults.Say.only_dialogs: Everything on “{page}” is in a dialog, so “target” has to say where Enter leads.": "Tot ce se află pe pagina „{page}” este într-un dialog, așa că „target” trebuie să arate unde duce Enter.",
  "site/src/views/faults.Say.dialog_opens: A dialog's own row can't have “opens”. Put it on the link or button that opens the page.": "Rândul unui dialog nu poate avea „opens”. Puneți-l pe linkul sau butonul care deschide pagina.",
  "site/src/views/faults.Say.no_arrival: This row moves to the page “{page}”, so it has to name its element.": "Acest rând trece la pagina „{page}”, așa că trebuie să își numească elementul.",
  "site/src/views/faults.Say.ignored_row_moves: An ignored row can't move the listener. Its “page” and “element” have to be empty, or say where the listener already is.": "Un rând ignorat nu îl poate muta pe ascultător. „page” și „element” trebuie să fie goale sau să arate unde se află deja ascultătorul.",
  "site/src/views/faults.Say.ignored_before_start: This row is ignored and comes before the first step, so its “page” and “element” have to be empty.": "Acest rând este ignorat și vine înaintea primului pas, așa că „page” și „element” trebuie să fie goale.",
  "site/src/views/faults.Say.all_ignored: Every row is ignored, so there's nothing to measure.": "Toate rândurile sunt ignorate, așa că nu este nimic de măsurat.",
  "site/src/views/findings_list.Say.nothing: This session has no repeated blocks, loops or sudden returns.": "Sesiunea nu are blocuri repetate, bucle sau întoarceri bruște.",
  "site/src/views/findings_list.Say.overlap: Findings can overlap, so their times don't add up.": "Constatările se pot suprapune, așa că timpii lor nu se adună.",
  "site/src/views/findings_list.Say.repeat: Repeated block": "Bloc repetat",
  "site/src/views/findings_list.Say.focus_loop: Loop": "Buclă",
  "site/src/views/findings_list.Say.trap: Trap": "Capcană",
  "site/src/views/findings_list.Say.sudden_return: Thrown to the top": "Salt la început",
  "site/src/views/findings_list.Say.heard_before: {count, plural, one {# announcement} other {# announcements}} in a row, beginning “{words}”, first heard from step {step}.": "{count, plural, one {# anunț} few {# anunțuri} other {# de anunțuri}} la rând, începând cu „{words}”, auzite prima dată de la pasul {step}.",
  "site/src/views/findings_list.Say.circled: The focus came back round to “{name}”.": "Focusul a revenit la „{name}”.",
  "site/src/views/findings_list.Say.whole_page: The focus came round the page.": "Focusul a făcut înconjurul paginii.",
  "site/src/views/findings_list.Say.no_trap: The log shows {count, plural, =0 {no failed attempt} other {only one failed attempt}} to leave, so it isn't called a trap.": "Jurnalul {count, plural, =0 {nu arată nicio încercare eșuată} other {arată o singură încercare eșuată}} de ieșire, deci nu o numim capcană.",
  "site/src/views/findings_list.Say.trapped: {count, plural, one {# attempt} other {# attempts}} to leave failed: {attempts}.": "{count, plural, one {# încercare de ieșire a eșuat} few {# încercări de ieșire au eșuat} other {# de încercări de ieșire au eșuat}}: {attempts}.",
  "site/src/views/findings_list.Say.attempt: {name} at step {step}": "{name} la pasul {step}",
  "site/src/views/findings_list.Say.more: {count} more": "încă {count}",
  "site/src/views/findings_list.Say.left_by: The listener left with {name}.": "Ascultătorul a ieșit cu {name}.",
  "site/src/views/findings_list.Say.left_by_mouse: The way out was a mouse click.": "S-a ieșit printr-un clic cu mouse-ul.",
  "site/src/views/findings_list.Say.moved_out: The site moved the listener out.": "Site-ul l-a scos de acolo pe ascultător.",
  "site/src/views/findings_list.Say.never_left: The log ends inside it.": "Jurnalul se încheie înăuntru.",
  "site/src/views/findings_list.Say.lost: The listener lost their place at “{name}”, at step {step}.": "Ascultătorul ajunsese la „{name}” și și-a pierdut locul la pasul {step}.",
  "site/src/views/findings_list.Say.recovered: They were that far down again at step {step}.": "A ajuns din nou la fel de departe la pasul {step}.",
  "site/src/views/findings_list.Say.never_recovered: They never got that far again.": "Nu a mai ajuns până acolo.",
  "site/src/views/findings_list.Say.left_page: They left the page before getting that far down again.": "A părăsit pagina înainte să ajungă din nou la fel de departe.",
  "site/src/views/format.Say.keys: {count, plural, one {# key} other {# keys}}": "{count, plural, one {# tastă} few {# taste} other {# de taste}}",
  "site/src/views/format.Say.about: about {time}": "circa {time}",
  "site/src/views/legend.Say.first_time: New speech": "Vorbire nouă",
  "site/src/views/legend.Say.repeated: Heard before": "Deja auzită",
  "site/src/views/summary.Say.repeated: Heard again": "Auzit din nou",
  "site/src/views/legend.Say.hint: Drag A or B. Click to read. Double-click, pinch or Ctrl+scroll to zoom.": "Trageți A sau B. Clic pentru text. Măriți cu dublu clic, două degete sau Ctrl+rotiță.",
  "site/src/views/legend.Say.page_change: Change of page": "Schimbare de pagină",
  "site/src/views/planner.Say.hint: Type a name above, or choose where to go in the page's structure.": "Scrieți un nume mai sus sau alegeți destinația din structura paginii.",
  "site/src/views/loader.Say.choose: Choose files": "Alege fișierele",
  "site/src/views/loader.Say.drop: Drop the two CSV files here, or paste cells from a spreadsheet below. They stay in this browser.": "Trageți aici cele două fișiere CSV sau lipiți mai jos celule dintr-o foaie de calcul. Datele rămân în acest browser.",
  "site/src/views/loader.Say.refused: “{name}” wasn't used. It has to be a UTF-8 CSV file with a “role” or a “time” column.": "„{name}” nu a fost folosit. Trebuie să fie un fișier CSV UTF-8 cu o coloană „role” sau „time”.",
  "site/src/views/loader.Say.task_name: Name of the task": "Numele sarcinii",
  "site/src/views/loader.Say.site: Element order": "Ordinea elementelor",
  "site/src/views/loader.Say.log: Session log": "Jurnalul sesiunii",
  "site/src/views/loader.Say.site_help: A row for each element, in reading order, with an <b>id</b>, an ARIA <b>role</b> and a <b>name</b>. A heading has a <b>level</b>. <b>inside</b> is the id of its container. <b>target</b> is where Enter leads or, for a modal dialog, Esc. <b>focusable</b> is yes or no, if the role would mislead. On a site of several pages, <b>page</b> names each page on its first row, and <b>opens</b> is the page that Enter opens.": "Câte un rând pentru fiecare element, în ordinea citirii, cu <b>id</b>, rol ARIA (<b>role</b>) și nume (<b>name</b>). Un titlu are un nivel (<b>level</b>). <b>inside</b> este id-ul containerului. <b>target</b> arată unde duce Enter sau, pentru un dialog modal, Esc. <b>focusable</b> este da sau nu, dacă nu reiese din rol. Pe un site cu mai multe pagini, <b>page</b> numește fiecare pagină pe primul ei rând, iar <b>opens</b> este pagina pe care o deschide Enter.",
  "site/src/views/loader.Say.log_help: A row for each key: the <b>time</b> in seconds, the <b>key</b> (Tab, Shift+H, Down, Esc, Click…), the id of the <b>element</b> reached, and the <b>speech</b>. Leave the key empty if the page acted by itself. <b>duration</b> is the speech's full length, and <b>stopped</b> is the time at which it was silenced. Both are optional. When the listener reaches another page, name it in <b>page</b>. Write yes in <b>ignore</b> to keep a row that isn't the site's doing, such as a chat message, without counting it. That row can't move the listener.": "Câte un rând pentru fiecare tastă: timpul în secunde (<b>time</b>), tasta (<b>key</b>: Tab, Shift+H, Down, Esc, Click…), id-ul elementului atins (<b>element</b>) și cuvintele rostite (<b>speech</b>). Lăsați tasta goală dacă pagina a acționat singură. <b>duration</b> este durata întreagă a vorbirii, iar <b>stopped</b> este momentul în care a fost oprită. Ambele sunt opționale. Când ascultătorul ajunge pe altă pagină, scrieți-i numele în <b>page</b>. Scrieți da în <b>ignore</b> ca să păstrați, fără să fie numărat, un rând care nu ține de site, cum ar fi un mesaj de chat. Acel rând nu îl poate muta pe ascultător.",
  "site/src/views/loader.Say.fill: Fill in with the sample": "Completează cu exemplul",
  "site/src/views/loader.Say.forget: Forget my session": "Șterge sesiunea mea",
  "site/src/views/loader.Say.forget_question: Remove your session from this browser?": "Ștergeți sesiunea din acest browser?",
  "site/src/views/loader.Say.remove: Remove": "Șterge",
  "site/src/views/loader.Say.close: Close": "Închide",
  "site/src/views/loader.Say.measure: Measure it": "Măsoară",
  "site/src/views/masthead.Say.name: The Long Way by Ear": "Drumul lung, după ureche",
  "site/src/views/masthead.Say.sessions: Session": "Sesiune",
  "site/src/views/masthead.Say.before: Before repairs": "Înainte de remedieri",
  "site/src/views/summary.Say.before: Invented sample · Paying a local tax, before repairs": "Exemplu fictiv · Plata unui impozit local, înainte de remedieri",
  "site/src/views/masthead.Say.after: After repairs": "După",
  "site/src/views/summary.Say.after: Invented sample · Paying a local tax, after repairs": "Exemplu fictiv · Plata unui impozit local, după remedieri",
  "site/src/views/masthead.Say.own: Yours": "A mea",
  "site/src/views/masthead.Say.load: Load a session": "Încarcă o sesiune",
  "site/src/views/masthead.Say.print: Print": "Tipărește",
  "site/src/views/masthead.Say.pages: Three pages": "Trei pagini",
  "site/src/views/method.Say.listening: Listening time": "Timp de ascultare",
  "site/src/views/method.Say.listening_rule: Speech counts until it ends, or until a key, new speech or a logged stop interrupts it. Pauses don't count. Words count as heard again only as far as they were heard before.": "Vorbirea se numără până se termină sau până o întrerupe o tastă, un anunț nou ori o oprire din jurnal. Pauzele nu se numără. Cuvintele sunt socotite repetate doar atât cât au mai fost auzite.",
  "site/src/views/method.Say.route: The shortest way": "Cel mai scurt drum",
  "site/src/views/method.Say.route_rule: It uses the arrows, Tab, H and 1 to 6 for headings, and D for landmarks, as in NVDA's browse mode. Enter and Esc travel only where the page says where they lead. Outside dialogs, Ctrl+Home goes to the page's first element. Shift or Ctrl with a key is one key, and nothing wraps round the page. A route that starts on a field, or reaches one by Tab, Shift+Tab, Enter or Esc, is inside it. From there only Tab, Shift+Tab and Enter travel, and Esc leaves the field, as one key with no listening time. Each key has the words and full length of the first time that the log has it move the listener to that element, with speech there before the next key. Failing that, it has those of an arrow, Tab, or a key for headings or landmarks that did so, or else the element's name and role. Among ways with the fewest keys, the least time wins.": "Folosește săgețile, Tab, H și 1–6 pentru titluri și D pentru repere, ca în modul de navigare din NVDA. Enter și Esc duc la alt element doar dacă pagina spune la care. În afara dialogurilor, Ctrl+Home duce la primul element al paginii. Shift sau Ctrl cu o tastă înseamnă o singură tastă, iar de la un capăt al paginii nu se sare la celălalt. Un drum care începe pe un câmp sau ajunge la el cu Tab, Shift+Tab, Enter ori Esc se află în acel câmp. De acolo doar Tab, Shift+Tab și Enter duc mai departe, iar Esc iese din câmp: o tastă, fără timp de ascultare. Fiecare tastă primește cuvintele și durata întreagă de prima dată când jurnalul arată că l-a dus pe ascultător la acel element, cu un anunț acolo înainte de tasta următoare. În lipsa lor, le primește pe cele ale unei săgeți, ale tastei Tab sau ale unei taste pentru titluri ori repere care l-a dus acolo, iar altfel numele și rolul elementului. Dintre drumurile cu cele mai puține taste, este ales cel care durează cel mai puțin.",
  "site/src/views/method.Say.traps: Loops and traps": "Bucle și capcane",
  "site/src/views/summary.Say.traps: {count, plural, =0 {no traps} one {# is a trap} other {# are traps}}": "{count, plural, =0 {nicio capcană} one {# este capcană} other {# sunt capcane}}",
  "site/src/views/method.Say.traps_rule: In a loop, going onward brings the listener back. Being pulled back to the top twice running from the same element is a loop too. A loop is a trap only if the log shows at least two failed attempts to leave, with Esc, F6 or another key that should have led out. An element inside a field, such as a listbox's option, counts as that field, here and for throws to the top. On a field, Esc counts only straight after another Esc there, since the first just leaves the field. An Enter that moves the listener onto a field never counts, since a form may be showing what to mend. A form that refuses without moving the focus looks like a button that fails. Ctrl+Home never counts. Nor does a key that may have freed Tab, because Tab then got out, with no click between and without going astray again. If Tab leaves a trap straight after a click, the click was the way out. If Tab leaves the listener in the loop, and they're then taken out with no key, the site moved them out and that Tab excuses nothing, unless they land where it leads. A lap of the whole page is never a trap.": "Într-o buclă, mersul înainte îl aduce pe ascultător înapoi. Este buclă și când e tras la începutul paginii de două ori la rând, de pe același element. O buclă este capcană doar dacă jurnalul arată cel puțin două încercări eșuate de ieșire, cu Esc, F6 sau altă tastă care ar fi trebuit să ducă afară. Un element dintr-un câmp, cum ar fi o opțiune dintr-o listă, este socotit drept acel câmp, aici și la salturile la început. Pe un câmp, Esc contează doar imediat după alt Esc pe același câmp, fiindcă primul doar iese din câmp. Un Enter care îl duce pe ascultător pe un câmp nu contează niciodată, fiindcă un formular poate arăta astfel ce trebuie corectat. Un formular care refuză fără să mute focusul arată ca un buton care nu funcționează. Ctrl+Home nu contează niciodată. Nu contează nici o tastă care poate să fi eliberat tasta Tab, fiindcă apoi s-a ieșit cu Tab, fără vreun clic între ele și fără ca Tab să mai ajungă unde nu trebuie. Dacă dintr-o capcană se iese cu Tab imediat după un clic, ieșirea este socotită prin clic. Dacă Tab îl lasă pe ascultător în buclă, iar apoi el este scos fără nicio tastă, site-ul l-a scos, iar acel Tab nu scuză nimic, în afară de cazul în care ajunge acolo unde duce Tab. Un înconjur al întregii pagini nu este niciodată capcană.",
  "site/src/views/method.Say.pages: Several pages": "Mai multe pagini",
  "site/src/views/method.Say.pages_rule: A route changes page only by Enter on an element that opens one, and never by the browser's Back. A visit is an unbroken stay on one page, and each loop, trap or throw to the top lies within one. Arriving on another page is never a throw to the top, and a key hasn't failed if another page comes before the next key. Words are heard again whichever page first spoke them. Each step counts wholly toward the page that it ends on, so before rounding the pages add up to the whole task.": "Un drum schimbă pagina doar cu Enter pe un element care deschide una, niciodată cu butonul Înapoi al browserului. O vizită este o ședere neîntreruptă pe o pagină, iar fiecare buclă, capcană sau salt la început ține de o singură vizită. Sosirea pe altă pagină nu este niciodată un salt la început, iar o tastă nu a eșuat dacă se ajunge pe altă pagină înainte de tasta următoare. Cuvintele sunt auzite din nou indiferent pe ce pagină au fost rostite prima dată. Fiecare pas se numără în întregime la pagina pe care se încheie, așa că, înainte de rotunjire, paginile însumează toată sarcina.",
  "site/src/views/method.Say.ignored: Ignored rows": "Rânduri ignorate",
  "site/src/views/method.Say.ignored_rule: The auditor can write yes in the log's “ignore” column for a row that isn't the site's doing, such as a chat message or a look at the time. Such a row isn't a step, and can't move the listener. Its own key and speech are never counted, and make nothing later a repeat. It's no part of a finding, and a loop or a repeated block carries on across it. Its key or speech still interrupts any speech before it, since the rest wasn't heard.": "Auditorul poate scrie da în coloana „ignore” din jurnal pentru un rând care nu ține de site, cum ar fi un mesaj de chat sau verificarea orei. Un astfel de rând nu este un pas și nu îl poate muta pe ascultător. Tasta și vorbirea lui nu se numără niciodată și nu fac ca ceva de mai târziu să fie socotit repetat. Nu face parte din nicio constatare, iar o buclă sau un bloc repetat continuă peste el. Tasta sau vorbirea lui întrerupe totuși vorbirea dinainte, fiindcă restul nu a fost auzit.",
  "site/src/views/planner.Say.from: From": "De la",
  "site/src/views/planner.Say.to: To": "Până la",
  "site/src/views/planner.Say.no_match: No element has that name.": "Niciun element nu are acest nume.",
  "site/src/views/planner.Say.structure: The page's structure": "Structura paginii",
  "site/src/views/planner.Say.no_route_in_site: The site's structure gives no way between these by keyboard.": "Structura site-ului nu oferă niciun drum între acestea cu tastatura.",
  "site/src/views/planner.Say.site_structure: The site's structure": "Structura site-ului",
  "site/src/views/planner.Say.site_hint: Type a name above, or choose where to go in the site's structure.": "Scrieți un nume mai sus sau alegeți destinația din structura site-ului.",
  "site/src/views/plot.Say.label: Timeline. Plus and minus zoom, and the arrows move along it.": "Cronologie. Plus și minus schimbă scara, iar săgețile o deplasează.",
  "site/src/views/plot.Say.findings: Findings": "Constatări",
  "site/src/views/plot.Say.speech: Keys and speech": "Taste și vorbire",
  "site/src/views/transcript.Say.speech: Speech": "Vorbire",
  "site/src/views/route_steps.Say.leaves_field: leaves the field": "iese din câmp",
  "site/src/views/route_steps.Say.opens: opens": "deschide",
  "site/src/views/stage.Say.axis: Time axis": "Axa timpului",
  "site/src/views/stage.Say.clock: With pauses": "Cu pauze",
  "site/src/views/stage.Say.zoom_in: Zoom in": "Mărește",
  "site/src/views/stage.Say.zoom_out: Zoom out": "Micșorează",
  "site/src/views/stage.Say.whole: Whole task": "Toată sarcina",
  "site/src/views/stage.Say.site_title: The journey through the site": "Drumul prin site",
  "site/src/views/summary.Say.headline: By ear, this task took <b>{time}</b> of listening and <b>{keys}</b>.": "După ureche, sarcina a cerut <b>{time}</b> de ascultare și <b>{keys}</b>.",
  "site/src/views/summary.Say.share: {percent} of all listening": "{percent} din toată ascultarea",
  "site/src/views/summary.Say.loops: Focus loops": "Bucle de focus",
  "site/src/views/summary.Say.returns: Thrown to the top": "Salturi la început",
  "site/src/views/summary.Say.unasked: without asking to go": "fără să fie cerute",
  "site/src/views/summary.Say.not_counted: never heard, so not counted": "neauzită, deci nenumărată",
  "site/src/views/summary.Say.unused_in_site: The element order has {count, plural, one {a column that wasn't} other {columns that weren't}} used: {names}.": "Ordinea elementelor are {count, plural, one {o coloană care nu a fost folosită} few {coloane care nu au fost folosite} other {coloane care nu au fost folosite}}: {names}.",
  "site/src/views/summary.Say.unused_in_log: The session log has {count, plural, one {a column that wasn't} other {columns that weren't}} used: {names}.": "Jurnalul sesiunii are {count, plural, one {o coloană care nu a fost folosită} few {coloane care nu au fost folosite} other {coloane care nu au fost folosite}}: {names}.",
  "site/src/views/summary.Say.ignored: {count, plural, one {# row of the session log was} other {# rows of the session log were}} ignored, as not the site's doing.": "{count, plural, one {# rând din jurnalul sesiunii a fost ignorat, fiindcă nu ține} few {# rânduri din jurnalul sesiunii au fost ignorate, fiindcă nu țin} other {# de rânduri din jurnalul sesiunii au fost ignorate, fiindcă nu țin}} de site.",
  "site/src/views/summary.Say.quoted: “{name}”": "„{name}”",
  "site/src/views/summary.Say.pages: Invented sample · Paying a local tax, across three pages": "Exemplu fictiv · Plata unui impozit local, pe trei pagini",
  "site/src/views/transcript.Say.search: Search the transcript": "Caută în transcriere",
  "site/src/views/transcript.Say.number: Step": "Pas",
  "site/src/views/transcript.Say.pressed: Key": "Tastă",
  "site/src/views/transcript.Say.element: Element": "Element",
  "site/src/views/transcript.Say.heard: Heard": "Auzit",
  "site/src/views/transcript.Say.show: Show step {step} on the timeline": "Arată pasul {step} pe cronologie",
  "site/src/views/transcript.Say.page: Page": "Pagină",
  "site/src/views/page_table.Say.title: By page": "Pe pagini",
  "site/src/views/page_table.Say.page: Page": "Pagină",
  "site/src/views/page_table.Say.visits: Visits": "Vizite",
  "site/src/views/page_table.Say.keys: Keys": "Taste",
  "site/src/views/page_table.Say.heard: Listening": "Ascultare",
  "site/src/views/page_table.Say.repeated: Heard again": "Auzit din nou",
  "site/src/roles.Role.alert: alert": "alertă",
  "site/src/roles.Role.alertdialog: alert dialog": "dialog de alertă",
  "site/src/roles.Role.application: application": "aplicație",
  "site/src/roles.Role.article: article": "articol",
  "site/src/roles.Role.banner: header": "antet",
  "site/src/roles.Role.blockquote: quotation": "citat",
  "site/src/roles.Role.button: button": "buton",
  "site/src/roles.Role.caption: caption": "legendă",
  "site/src/roles.Role.cell: cell": "celulă",
  "site/src/roles.Role.checkbox: checkbox": "casetă de bifat",
  "site/src/roles.Role.code: code": "cod",
  "site/src/roles.Role.columnheader: column heading": "titlu de coloană",
  "site/src/roles.Role.combobox: drop-down list": "listă derulantă",
  "site/src/roles.Role.complementary: sidebar": "bară laterală",
  "site/src/roles.Role.contentinfo: footer": "subsol",
  "site/src/roles.Role.definition: definition": "definiție",
  "site/src/roles.Role.deletion: deleted text": "text șters",
  "site/src/roles.Role.dialog: dialog": "dialog",
  "site/src/roles.Role.directory: list of contents": "cuprins",
  "site/src/roles.Role.document: document": "document",
  "site/src/roles.Role.emphasis: emphasized text": "text accentuat",
  "site/src/roles.Role.feed: stream of articles": "flux de articole",
  "site/src/roles.Role.figure: figure": "figură",
  "site/src/roles.Role.form: form": "formular",
  "site/src/roles.Role.generic: container": "container",
  "site/src/roles.Role.grid: interactive table": "tabel interactiv",
  "site/src/roles.Role.gridcell: interactive cell": "celulă interactivă",
  "site/src/roles.Role.group: group": "grup",
  "site/src/roles.Role.image: image": "imagine",
  "site/src/roles.Role.insertion: added text": "text adăugat",
  "site/src/roles.Role.link: link": "link",
  "site/src/roles.Role.list: list": "listă",
  "site/src/roles.Role.listbox: list of options": "listă de opțiuni",
  "site/src/roles.Role.listitem: list item": "element de listă",
  "site/src/roles.Role.log: message log": "jurnal de mesaje",
  "site/src/roles.Role.main: main content": "conținut principal",
  "site/src/roles.Role.marquee: scrolling text": "text derulant",
  "site/src/roles.Role.math: formula": "formulă",
  "site/src/roles.Role.menu: menu": "meniu",
  "site/src/roles.Role.menubar: menu bar": "bară de meniu",
  "site/src/roles.Role.menuitem: menu item": "element de meniu",
  "site/src/roles.Role.menuitemcheckbox: menu checkbox": "casetă de bifat din meniu",
  "site/src/roles.Role.menuitemradio: menu choice": "opțiune din meniu",
  "site/src/roles.Role.meter: gauge": "indicator",
  "site/src/roles.Role.navigation: navigation": "navigare",
  "site/src/roles.Role.note: note": "notă",
  "site/src/roles.Role.option: option": "opțiune",
  "site/src/roles.Role.paragraph: paragraph": "paragraf",
  "site/src/roles.Role.presentation: decoration": "element decorativ",
  "site/src/roles.Role.progressbar: progress bar": "bară de progres",
  "site/src/roles.Role.radio: radio button": "buton radio",
  "site/src/roles.Role.radiogroup: group of radio buttons": "grup de butoane radio",
  "site/src/roles.Role.region: section": "secțiune",
  "site/src/roles.Role.row: row": "rând",
  "site/src/roles.Role.rowgroup: group of rows": "grup de rânduri",
  "site/src/roles.Role.rowheader: row heading": "titlu de rând",
  "site/src/roles.Role.scrollbar: scroll bar": "bară de derulare",
  "site/src/roles.Role.search: search area": "zonă de căutare",
  "site/src/roles.Role.searchbox: search field": "câmp de căutare",
  "site/src/roles.Role.separator: separator": "separator",
  "site/src/roles.Role.slider: slider": "glisor",
  "site/src/roles.Role.spinbutton: number field": "câmp numeric",
  "site/src/roles.Role.status: status message": "mesaj de stare",
  "site/src/roles.Role.strong: important text": "text important",
  "site/src/roles.Role.subscript: subscript": "indice",
  "site/src/roles.Role.superscript: superscript": "exponent",
  "site/src/roles.Role.switch: switch": "comutator",
  "site/src/roles.Role.tab: tab": "filă",
  "site/src/roles.Role.table: table": "tabel",
  "site/src/roles.Role.tablist: row of tabs": "listă de file",
  "site/src/roles.Role.tabpanel: tab's content": "conținutul filei",
  "site/src/roles.Role.term: term": "termen",
  "site/src/roles.Role.plain_text: text": "text",
  "site/src/roles.Role.textbox: text field": "câmp de text",
  "site/src/roles.Role.time: date or time": "dată sau oră",
  "site/src/roles.Role.timer: timer": "cronometru",
  "site/src/roles.Role.toolbar: toolbar": "bară de instrumente",
  "site/src/roles.Role.tooltip: tooltip": "indiciu",
  "site/src/roles.Role.tree: expandable list": "listă extensibilă",
  "site/src/roles.Role.treegrid: expandable table": "tabel extensibil",
  "site/src/roles.Role.treeitem: expandable list's item": "element de listă extensibilă",
  "site/src/roles.Role.heading: heading level": "titlu de nivel",
  "document: The Long Way by Ear": "Drumul lung, după ureche",
  "text: This page changed before you could answer “{text}”": "Pagina s-a schimbat înainte să puteți răspunde la „{text}”",
  "text: Your changes couldn't be saved on this device.": "Modificările nu au putut fi salvate pe acest dispozitiv.",
  "text: That wasn't saved, because this has changed since you opened it. Please check it and try again.": "Nu s-a salvat, deoarece conținutul s-a schimbat între timp. Verificați și încercați din nou.",
  "text: A change wasn't kept, because its item has been closed, replaced or removed.": "O modificare nu a fost păstrată, deoarece elementul a fost închis, înlocuit sau șters.",
  "text: Dismiss": "Închide",
  "text: This isn't valid.": "Valoarea nu este validă.",
  "text: That could be two numbers. Write {whole} or {decimal}.": "Pot fi două numere. Scrieți {whole} sau {decimal}.",
  "text: Some of what you typed was missed while the form was busy. Please check the form before you send it.": "O parte din text s-a pierdut cât timp formularul era ocupat. Verificați formularul.",
  "text: The form was busy, so it didn't take what you typed: “{text}”": "Formularul era ocupat și nu a preluat textul: „{text}”",
  "text: The form was busy, so your last press didn't count.": "Formularul era ocupat, așa că ultima apăsare nu a contat.",
  "text: This is required.": "Acest câmp este obligatoriu.",
  "text: Choose one of the options.": "Alegeți una dintre opțiuni.",
  "text: This page has changed, and your text may not have been saved. You had typed: “{text}”": "Pagina s-a schimbat și este posibil ca textul să nu fi fost salvat. Scriseserăți: „{text}”",
  "text: Something went wrong.": "Ceva nu a funcționat.",
  "text: Suggestions": "Sugestii",
  "text: No matches": "Niciun rezultat",
  "text: Cancel": "Renunță",
  "text: OK": "OK",
  "text: Minimum": "Minim",
  "text: Maximum": "Maxim",
  "text: This page did not load fully.": "Pagina nu s-a încărcat complet.",
  "text: This browser is too old for this page, so parts of it may not work.": "Browserul este prea vechi, așa că unele părți ale paginii pot să nu funcționeze.",
  "text: Reload": "Reîncarcă",
  "text: (what you haven't saved will be lost)": "(ce nu ați salvat se va pierde)"
}
