# Hint Clock

Hint Clock helps the moderator of a puzzle hunt's test-solve not to help too soon or too much. You tick off insights as you overhear them, and it times each hint from the moment the solvers could have had the insight that it's about. It's a web page with no server, and keeps everything in the browser.

## An example

Run `stet run --watch`, which needs Node 22.15 or later, and open http://127.0.0.1:8080. A first visit has a sample hunt, whose first puzzle is Departures.

1. Press **Rehearse**, and then **Stop the clock**, so that time passes only when you jump.
2. Press **Jump to the next hint**. The clock reads 3:00, and a hint about the cities is on offer. Press **I've given this hint**.
3. The team gets it, so tick "The cities stand for airport codes". The countdown shows 2:00 to a hint about the trips.
4. Jump to 5:00, and give that hint too.
5. Jump to 7:00. The team sees "Each platform picks a letter" before you've read its hint, so tick it.
6. Jump to 8:00, and press **They solved it**.
7. Press **Finish**, then **Finish and see the report**, and then **Copy as text**. You get this:

```text
The Night Train, tested by Rehearsal

Departures
Solved in 8:00 · 7:00 working · 1:00 stuck · 2 hints
At 8:00 they solved it without “The trips chain into one journey” and “The letters read in journey order”.
- 3:00 Hint: “Why would a railway board list cities that no train could reach?”
- 3:00 Reached: The cities stand for airport codes
- 5:00 Hint: “Do any of the cities turn up twice?”
- 7:00 Reached: Each platform picks a letter
- 8:00 Solved

Birds on the Wire
Not tried

The Conductor’s Watch
Not tried
```

## Running a real test

1. Under **Edit the hunt**, the author lists each puzzle's insights, the earlier ones that each builds on, and its hints from gentle to direct, each with a wait. An insight can also lead to legwork, such as a grid to fill. **Download** makes a file that the moderator can **Open**. You can write one by hand, like [the sample](site/src/sample_hunt.json), where an insight may also have `"legwork": {"name": "Name the notes", "minutes": 5}`.
2. Under **Moderate**, begin a test, start the clock, and tick insights. When a countdown ends, give its hint, or wait two minutes if they're close. Press **They asked** if they want help sooner, and **They're doing legwork** while they carry out what they've seen. Pick another puzzle when the team moves, and stop the clock for a break. The `?` key lists the other keys, and the bell turns on a chime.
3. Under **Reports**, each test has its timelines, its working and stuck time, its skips and your notes, to print or copy.

## The rules

### What must always hold

The first three come from the brief, and the rest from the owner.

- A hint is never offered for an insight that's already reached, or whose prerequisites are missing.
- An insight's hints come in order, each once.
- A hint's clock runs only while the team is working on that puzzle.
- A hint that the team didn't ask for never comes early.
- Asking never changes working or stuck time.
- No hint is offered or given during legwork, and no second of legwork counts toward a wait or as stuck.
- Spells of legwork on a puzzle never overlap, and working and stuck time add up to its clock.
- A solved puzzle's clock never runs, and your break ends only when you start the clock or undo the stop.
- An untick waits for your yes if the tick is at least a minute old on its puzzle's clock, or if a ticked insight builds directly on it. Any other untick is immediate.
- **Undo** and **Redo** wait for your yes if they'd take back a given hint, or move any puzzle's clock by a minute or more.
- A failed save or a damaged test never costs you another test, and **Try again** never loses a test that you didn't delete.
- A saved hunt that the page could never have made always brings the warning about damage.

### Hints

- An insight is within reach once its direct prerequisites are ticked. It's needed until it's ticked, or until others build on it and none of those is needed. So in the sample, a team with insights 2 and 3 but not 1 gets the hints for 4, and no more for 1.
- A first hint's wait starts at the last prerequisite's tick, and a later one's when the hint before it was *given*. Unticking a prerequisite and ticking it again restarts either wait, but no untick brings back a given hint.
- The countdown is for the needed insight whose wait ends first. Its hint also waits for a minute after any other on that puzzle, and for two after "They're close". Only the hint on offer can be given.
- The chime sounds once as a countdown ends. While the page is in sight, each chime comes within two seconds, even if the device's clock jumps or the device sleeps.

### Asking for a hint

- **They asked** makes a request, which puts that insight's next hint on offer at once, in place of the countdown or another hint. It sets aside the waits and no other rule, so only a needed insight that's within reach and has a hint left, on an unsolved puzzle, has the button. During legwork the hint stays sealed until the spell ends.
- A puzzle has one request at most, which lasts through breaks, reloads and work on other puzzles. Meanwhile **Never mind** takes the place of "They're close", the W key does nothing, and no hint sounds the chime.
- A request ends when its hint is given, and later waits run from then. It ends without a trace at **Never mind**, another request, a solve, or a tick or untick that leaves its insight with no button. Reversing the tick or the solve doesn't bring it back, but Undo does.
- While an asked-for hint is on offer, ticking its insight or pressing **They solved it** first asks "Did you give this hint?". Yes gives the hint and then makes your press, so it takes two Undos. No makes only your press.

### Legwork

- A spell of legwork belongs to an unsolved puzzle, and is measured on its clock. You can begin one, and so does ticking an insight that has the author's legwork, unless one is open. The author's has a name, which may be blank, and 1 to 999 expected minutes.
- A spell stays open through ticks, breaks, reloads and work on other puzzles. It ends at **Legwork's done**, a solve, or an untick of the insight that began it. **Not solved after all** doesn't open it again, but Undo does.
- Each wait goes on afterward from where it stood, and one that began during the spell runs from its end.
- A reminder shows once a spell has lasted its expected minutes, or 10 if you began it, and stays through a break. The chime sounds once as the spell reaches that length, even by **Earlier**, and again only if a correction has made the spell shorter than that.

### Clocks

- A team works on one puzzle at a time. A running clock follows the device's, even while the page is closed or the device sleeps, so setting that forward counts as work. Setting it back loses only the time since the page last read it, which is a second if the page is in sight, or all since the last press if it's closed.
- A solve, or picking a solved puzzle, only suspends a running clock. It runs again when you pick an unsolved puzzle or press **Not solved after all**. On a solved puzzle, the S key stops a suspended clock, and starts none.
- A clock that's stopped or unstarted, even in an older save, stays so through solves and picks. The button that starts the next puzzle always starts it.
- Only a rehearsal can jump to its next hint, and not during legwork or a request.
- **Finish** stops the clock, and ends every puzzle's legwork and request. Carrying on with the test brings neither back.

### Mistakes and questions

- **Undo** and **Redo** leave things as if the press had or hadn't been made, so undoing a given hint offers it again. They go back 100 changes, and their history ends at a reload, at a change from another tab, or if the device's clock is set back.
- **Earlier** moves a tick back 30 seconds, but not past its insight's last hint, a prerequisite's tick or 0:00. It moves no spell.
- The latest spell has its own **Earlier** at each end, even on a solved puzzle. Its start goes back 30 seconds, but not past a given hint, a "They're close", the previous spell's end or 0:00. Its end goes back as much, but not past its start.
- **Wind the clock back** takes a forgotten break off the team's puzzle, and makes any solve earlier. It stops at a tick, a hint, a "They're close", a note, either end of a spell, or 0:00.
- The clock carries on under a question about a press, an Undo or a Redo, and a press counts from the time of your answer. Declining changes nothing, and another tab's change withdraws the question. An untick's question names the insight and the tick's time. Undo and Redo put only their own question.

### Reports

- A team is stuck while every needed insight within reach has taken longer than the wait for its first hint, or five minutes if it has none. All other time is working, including legwork, the two minutes after "They're close", and any time when no insight is left to find.
- A skip is reaching an insight before one that it builds on, or solving the puzzle with insights still needed. Skips are listed in order of time, each with what it passed.
- A ticked insight counts as reached early if it came before a prerequisite. Otherwise it counts as helped if a hint for it was recorded, and unaided if none was.
- A report lists each spell that's longer than zero, and leaves legwork out of an insight's time within reach.
- A hint is marked "asked for" wherever it's listed in words, even if it was due anyway, and the totals and the puzzle's line count any such hints. A puzzle on which a hint was given counts as tried, even at 0:00.

### The hunt and notes

- A test keeps the hunt as it was when the test began, without any blank hints.
- An insight can't be moved above one that it builds on.
- A refused hunt file's message counts puzzles, insights and hints from 1.
- A half-written note is saved as it's typed. It goes on whichever puzzle the team is on when it's added, and **Finish** adds it.

### Saving, and two tabs

- If another tab has just moved the team or finished the test, a press that was meant for the old puzzle records nothing, and the screen catches up. The editor likewise turns down an edit, or a yes, if another tab has changed the hunt meanwhile.
- If a save fails, the page carries on, says so until it has been saved, and has the browser ask before the tab is closed.
- **Try again** saves this tab's work, keeps what another tab has saved meanwhile, and joins two half-written notes. It asks which to keep if both tabs changed the hunt or the same test, or have different tests under way. The question gives each test's time as it stands, one answer covers all that it lists, and nothing is lost until you answer.
- Of two different tests under way, the one that you don't choose is finished and becomes a report, even if the chosen tab had deleted an earlier version of it. A test that went because the storage was emptied or damaged doesn't count as deleted.

### Damage

- If saved text is damaged, every test that can be read still shows, the one under way carries on, and a damaged hunt gives way to the sample. A warning offers the text to download until you discard it. That's the one test's text, or the whole save's if its JSON is broken.
- A hunt counts as damaged if a field is missing, repeated or unknown, even one from a later version, if an id is below 1 or listed twice, or if a value breaks a rule above. Spacing and the order of fields don't matter.
- A test may have extra fields, but counts as damaged if it also lacks a usual one, as when a name is misspelled. So does one with hints out of order, a tick or hint later than its clock, a solved puzzle's clock running, spells that break a rule above, or insights in a circle.

## Known limits

- A reload turns the chime off. In a hidden tab, a jump of the device's clock or a sleep can delay the chime by up to a minute.
- Winding back can't take off a forgotten break once something is recorded after it, even by **Finish**.
- A blank hint's wait goes with it.
- A hint that you read out is missing from the report unless you say that you gave it. The page asks only in the one case above.
- Nothing questions a stray tick or an immediate untick, and Undo and Redo take away a tick of any age. Ticking again gives the new time, where Undo brings back the old one.
- A skipped insight that's ticked late counts as within reach until its tick.
- A printed report has the hints' words only if "Everything that happened" is open.
- Within one second, a report lists hints before ticks.
- A browser holds about 5 MB, which is some 25 tests of 60 puzzles. Damaged text takes room too, so a broken save of over 2.5 MB has to be discarded before more can be saved.
- The storage has no lock, so if two tabs save at the very same moment, one save may be lost.
- Damage that leaves a possible hunt or test, such as a changed word or digit, isn't noticed. Nor is a test's field that's cut out whole, or a misspelled one that not every test has, such as a request.
- Damage to the name "under_way" finishes the running test, and a hidden copy of a damaged save stays in storage.
- **Try again** takes lost tests for deleted ones if you've since discarded the damaged text, or begun and deleted as many tests as there had been.
- **Try again**'s question can describe both versions in the same words, and on a narrow phone a notice can cover its buttons.

## What's proved

The proofs cover the code that decides what's offered, recorded and reported, for every input. They say nothing of a call that panics. Undo, Redo and Try again swap in another version of a test, so the proofs cover them only where they're named here.

- **Hints.** The brief's three rules are proved, and so is which hint is next, apart from a tie, and just when it falls due. Outside legwork, an unsolved puzzle has a countdown or an offer whenever a needed insight within reach has a hint left. Nothing that's recorded later removes or alters a given hint.
- **Asking.** It's proved when a request begins and ends, what it puts on offer, and that a hint is recorded as asked for just if there was one. So are the two rules about asking that must always hold.
- **Legwork.** The two rules about legwork that must always hold are proved, though a spell can begin in the second that a hint was given. So is when a spell begins and ends, and when its reminder is due. Looking up the author's minutes for a spell is only tested.
- **Clocks.** A test begins stopped at zero, with no ticks, hints or requests. Time that passes is added exactly to the running puzzle and to no other, and a solved puzzle's clock never runs. Picking a puzzle or recording anything neither begins nor ends a break. Only a rehearsal jumps, and only as far as its next hint.
- **Ticks and corrections.** A tick gets the time on its puzzle's clock. Each press changes only its own part of the team's puzzle, and any spell or request as the rules say. **Earlier** and winding back stop short only at their limits, and moving a tick never adds a skip.
- **Questions.** It's proved just which presses call for a question, and about which hint or tick. Without one, a press never discards a minute-old tick, turns an insight that was reached in order into a skip, or ticks or solves past an asked-for hint that's on offer. Undo's question lists exactly the clocks and hints that its rule names. Waiting for your answer, and what the answer does, are only tested.
- **Try again.** One step is proved. In it, a test that only one tab changed comes out as that tab left it, one that both changed comes out as you chose, and none goes that both still have. Matching the tests up, knowing when to ask and settling which is under way are only tested, so it isn't proved that no test is lost.
- **Reports.** The stuck seconds, the skips and each ticked insight's outcome are exactly as the rules say. A puzzle's legwork is the sum of its spells, and is part of its working time.
- **The editor.** Insights never build on each other in a circle, or on one that's gone, though for a move that's because the order is checked on every call. Moving or deleting an insight keeps every other, with its name, hints and legwork. That they still build on the right insights after a deletion is only tested.

## What's only tested

Everything else is only tested, including all that the page shows, its buttons and keys, the device's clock, saving and loading.

- Generated tests are compared with a second-by-second model, in model.tests and session.tests. That covers which hint wins a tie, each insight's time within reach, the outcome of one that wasn't reached, and the totals.
- moderator.tests compares the page itself with that model, on four fixed seeds, through Undo, Redo, reloads and two tabs.
- merge.tests compares Try again with a plain model, on generated work in two tabs.
- The rules about damage are checked whenever a save is read. playtests.tests and saved_hunt.tests try those checks by spoiling a save at each character.
- Hunt files, and leaving out blank hints, are tested on generated hunts.
- The rest is tested on examples, including the one above and a save from an earlier version. The chime's sound, a real sleep and a browser that slows a hidden tab aren't tested. Of printing, only the tables' widths and the list of spells are.

## The code

The page is written in Stet, whose pages are experimental and have been tried mostly in Chromium.

    stet test       # some of the tests need Chromium
    stet prove
    stet release    # writes the site to site/dist, for any static host

The code is in site/src, in three layers.

- **The rules** have no vars or views. Start with `attempt`, which is one team on one puzzle, and `playtest`, which is a whole test. The other proofs are in `puzzle`, `progress`, `spells`, `doubt`, `upset`, `fork`, `review` and `stuck`.
- **The state** is in `plan` for the author, and in `desk`, `shelf`, `draft`, `history`, `timekeeper` and `questions` for the moderator. `saves` has all that the browser keeps, and `retry` is Try again.
- **The views** are in site/src/views.

The tests are filed by subject, and those that open the page share pages.tests.

It uses Stet's look, icons, data_table, sortable, undo, uploads, dialog, toasts, menus, tooltips, shortcuts and MultiSelect. It leaves three parts that might seem to fit.

- It leaves **tabs** because the arrow keys select a tab, and picking a puzzle here moves the team's clock. The screens are links, so that Back works.
- It leaves **tree_view** because an insight can build on several others, so they don't form a tree.
- It leaves **panes** because the columns scroll with the page and stack on a phone, where panes fill their parent.
