# Hint Clock

A moderator's guide for test-solving a puzzle hunt. It times each hint from the moment the solvers could have had the insight that it's about. It's a web page with no server, and keeps everything in the browser.

## Using it

To look around, press **Rehearse**, which lets you jump the clock to each hint of a sample hunt.

1. **Edit the hunt.** The author lists each puzzle's insights, which earlier ones each builds on, and its hints from gentle to direct, each with a wait. An insight that leads to a grid to fill or codes to look up can be given legwork. **Download** makes a file that the moderator can **Open**. It can be written by hand too, like [the sample](site/src/sample_hunt.json), where an insight may also have `"legwork": {"name": "Name the notes", "minutes": 5}`.
2. **Moderate.** Begin a test, start the clock, and tick insights as you overhear them. A hint is unsealed when its countdown ends. Give it, or wait two minutes if they're close. If they ask for help sooner, press **They asked** beside that insight. Press **They're doing legwork**, or L, while they carry out what they've seen. Pick another puzzle when the team moves, and stop the clock for a break. Press `?` for the keys, or the bell for a chime.
3. **Reports** have a timeline of each puzzle, drawn and in words, the time spent working and stuck, any legwork, the skips and your notes. Print one, or copy it as text.

For mistakes, there's **Undo**, **Earlier** on a tick or a spell of legwork that you pressed late, and **Wind the clock back** for a break that you forgot.

## The rules

From the brief:

- A hint is never offered for an insight that's already reached, or whose prerequisites are missing.
- An insight's hints come in order, each once.
- Its clock runs only while the team is working on that puzzle.

From the owner:

- A solved puzzle's clock never runs, and your break ends only when you start the clock or undo the stop.
- Undo and Redo never take back a given hint, or move a clock by a minute or more, without your yes.
- An untick never discards a tick that's a minute old without your yes.
- A saved hunt that the page could never have made always brings the warning.
- A failed save or a damaged test never costs you another test.
- **Try again** never loses a test that you didn't delete.
- No hint is offered or given during legwork, and no second of legwork counts toward a wait or as stuck.
- Spells of legwork on a puzzle never overlap, and working and stuck time add up to its clock.
- A test without legwork gets the hints and the report that it got before there was any such thing.
- A hint that the team didn't ask for never comes early.
- Asking never changes working or stuck time.
- A test in which nobody asks gets the hints, at the same times, and the report that it got before they could.
- Only direct prerequisites count. In the sample, a team with insights 2 and 3 but not 1 is offered the hints for 4, and no more for 1.
- A running clock carries on while the page is closed or the device sleeps. A device's clock that's set forward looks the same, and counts as work.
- Winding back a solved puzzle's clock makes the solve earlier.
- Ticking a prerequisite again restarts a later hint's wait.
- A browser has no lock on its storage, so if two tabs save at the very same moment, one save may be lost.

In more detail:

- **Stuck** means that every insight within reach has taken longer than the wait for its first hint, or five minutes if it has none. Anything else is working. That includes legwork, the two minutes after "They're close", and any time when no insight is left to find.
- **A skip** is reaching an insight before one that it builds on, or solving the puzzle with insights still to find. What builds on the new insight comes within reach at once. A skipped insight gets no more hints, unless something that the team still needs builds on it.
- A first hint's wait starts at the last prerequisite, and a later one's when the hint before it was *given*. A hint that wasn't asked for comes at least a minute after any other on its puzzle, and can't be given early.
- A team works on one puzzle at a time. A running clock follows the device's. If the device's clock is set back, only the time since the page last read it is lost: a second if it's in sight, or all since the last press if it's closed.
- The chime sounds once as a countdown ends. While the page is in sight, that and the reminder's chime come within two seconds, even if the device's clock jumps or the device sleeps past the moment. In a hidden tab, a jump or a sleep can delay either until the browser next runs the page's timers, which may take a minute.
- A solve, or picking a solved puzzle, only suspends a running clock. It runs again when you pick an unsolved puzzle or press **Not solved after all**. A clock that you stopped or haven't started stays stopped through solves and picks, and so does one stopped by **Finish** or found stopped in an older save. The button that starts the next puzzle always starts the clock. On a solved puzzle, the S key stops a suspended clock, and starts none.
- Unticking an insight doesn't bring its hints back. Undoing "I've given this hint" does, since that says it wasn't given. Undo goes back 100 changes, and its history ends at a reload, at a change from another tab, or if the device's clock is set back.
- **Undo** and **Redo** leave things as if the press had or hadn't been made. They ask first if that would move any puzzle's clock by a minute or more, or take back a given hint. A no changes nothing, and another tab's change withdraws the question.
- If another tab has just moved the team or finished the test, a press that was meant for the old puzzle records nothing, and the screen catches up. So does the editor, which turns down an edit, or a yes to a question, if another tab has changed the hunt meanwhile.
- A half-written note is saved as it's typed. It goes on whichever puzzle the team is on when it's added, and **Finish** adds it.
- A browser has about 5 MB for the hunt and the reports, which is some 25 tests of 60 puzzles. If a save fails, the page carries on, says so until it has been saved, and has the browser ask before the tab is closed.
- Once there's room, **Try again** saves this tab's work and keeps what another tab has saved meanwhile. It asks which to keep if both tabs changed the same test, both changed the hunt, or they have different tests under way, and until you answer neither is lost. The question gives each test's time as it stands, and one answer covers all that it lists. Two half-written notes are joined.
- Of two different tests under way, the one that you don't choose becomes a report, with its legwork and its requests ended. That's so even if the tab that you choose had deleted an earlier version of it. Tests that went because the storage was emptied or damaged don't count as deleted. But the page can't tell that if you've since discarded the damaged text, or begun and deleted as many tests as there had been.
- If saved text is damaged, every test that can be read still shows, and the one under way carries on. A damaged hunt gives way to the sample. A warning offers the text to download until you discard it. That's the one test's text, or the whole save's if its JSON is broken. The text takes room, so a broken save of over 2.5 MB has to be discarded before more can be saved.
- A test keeps the hunt as it was when the test began, without any hints that were blank.
- A refused hunt file's message counts puzzles, insights and hints from 1.

Legwork:

- **A spell** begins on the team's puzzle, if it's unsolved, and is measured on that puzzle's clock. It stays open through ticks, breaks, reloads and work on other puzzles. **Legwork's done** or a solve ends it, and **Finish** ends every puzzle's. Neither **Not solved after all** nor carrying on with a finished test opens it again, but Undo of the solve does.
- During a spell no hint is offered, a rehearsal can't jump, and every wait on that puzzle stands still. Afterwards each goes on from where it stood, and one that began during the spell runs from its end.
- **The author's legwork** has a name, which may be blank, and 1 to 999 expected minutes. Ticking its insight begins a spell, unless one is open or the puzzle is solved. Unticking it ends that spell, and no other.
- **The reminder** shows once a spell has lasted its expected minutes, or 10 if you began it, and stays through a break. The chime sounds once as the spell reaches that length, even if **Earlier** takes it there. It sounds again only if a correction has made the spell shorter than that.
- **Earlier** moves the start of the latest spell back 30 seconds, but not past a given hint, a "They're close", the previous spell's end or 0:00. Another moves its end back 30 seconds, but not past its start. Both work on a solved puzzle. Moving a tick moves no spell, and winding back stops at a spell's start or end.
- A report counts legwork as part of working time, leaves it out of an insight's time within reach, and lists each spell that's longer than zero.

Asking for a hint:

- **They asked** puts that insight's next hint on offer at once, in place of the countdown or another hint. It doesn't wait for the author's minutes, the minute between hints or the two after "They're close". Giving it ends the request, and later waits run from then as usual.
- Asking sets aside the waits, and no other rule. So there's no button for an insight that's ticked, skipped, missing a prerequisite or out of hints, or on a solved puzzle. During legwork the request is kept, or taken, but its hint stays sealed until the spell ends.
- A puzzle has one request at most, and asking about another insight replaces it. It lasts through breaks, reloads and work on other puzzles.
- **Never mind** takes the place of "They're close", and drops the request without a trace. Meanwhile the W key does nothing, a rehearsal can't jump, and no hint sounds the chime.
- A request also ends when a tick, an untick or a solve leaves its insight with no button, and **Finish** ends every puzzle's. Reversing the tick or the solve doesn't bring it back, but Undo does.
- A report marks a hint "asked for" wherever it lists it in words, even if it was due anyway. If there are any, the totals and the puzzle's line say how many. A puzzle on which a hint was given counts as tried, even at 0:00.

Questions before a press:

- **"Did you give this hint?"** comes first if you tick an insight, or press **They solved it**, while a hint that they asked for is on offer. A tick asks only if it's for that hint's insight. Yes is the same as **I've given this hint** and then your press, so it takes two Undos. No makes only your press, and Cancel changes nothing.
- **Unticking** asks first if the tick is at least a minute old on its puzzle's clock, or if a ticked insight builds directly on it. The question names the insight and the tick's time, and a no changes nothing. Any other untick is immediate.
- The clock carries on meanwhile, and a press counts from the time of your answer. Another tab's change withdraws either question. **Undo** and **Redo** put only their own.

What still goes unnoticed:

- A hint that you read out is missing from the report unless you say that you gave it. Nothing asks if they didn't ask for it, or if legwork has sealed it. Nor does anything ask if the request ends another way: by **Never mind**, another request, **Finish**, an untick, or a tick of another insight that leaves theirs skipped.
- A stray tick isn't questioned, and nor is a stray untick of a tick that's under a minute old with nothing built on it. Ticking it again gives it the new time, where Undo brings back the old one. **Undo** and **Redo** take away a tick of any age without asking about it.

## What's proved

The proofs cover the rules that decide what's offered, recorded and reported, for every input. Those are in `puzzle`, `progress`, `spells`, `attempt`, `playtest`, `doubt`, `upset`, `fork`, `review` and `stuck`, in site/src. They say nothing of a call that panics.

The page around those rules is only tested: reading the device's clock, saving and loading, the buttons and keys, the chime, and all that's shown. So are **Undo**, **Redo** and **Try again**, except where they're named below. They swap in another version of a test, so they can take back anything, even a given hint.

**Hints**

- A hint is counted down to or offered only if its puzzle is unsolved, its insight isn't ticked, all of its prerequisites are, and the team still needs it. An insight is needed until it's ticked, or until others build on it and none of those is needed.
- An insight's hints are given in order, each once. Only the hint on offer can be given, and nothing that's recorded later removes or alters it.
- A hint that wasn't asked for falls due as soon as three waits are over, not counting legwork. One is the author's, since its last prerequisite and its insight's last hint. The others are a minute since any hint on that puzzle, and two since "They're close".
- The countdown is for the needed insight whose author's wait ends first.
- Outside legwork, an unsolved puzzle always has a countdown while a needed insight within reach has a hint left, and the hint is offered when that ends, unless a request has taken its place.

**Asking**

- **They asked** makes a request if the puzzle is unsolved and the insight is needed, within reach and has a hint left, and otherwise does nothing. That insight's next hint is then the one on offer, except during legwork.
- A hint that wasn't asked for never comes early. A test begins with no request, and while there's none, what's offered goes by the countdown alone.
- A given hint is recorded as asked for if there was a request for it, and not otherwise.
- A request ends when its hint is given, at another request, **Never mind**, a solve or **Finish**, or when a tick or untick leaves its insight with no button. Nothing else ends it.
- Asking and **Never mind** change nothing but the request. Neither they nor giving a hint changes the time on a clock, or which seconds count as stuck. "They're close" records nothing while there's a request.

**Legwork**

- While a spell is open, no hint is counted down to or offered. No given hint is ever inside a spell, however it's moved, though a spell can begin in the second that one was given.
- Waits are timed on a clock that stands still in each second of legwork, and counts every other. With no spells, it's the puzzle's own clock. No second of legwork counts as stuck.
- A puzzle's spells never overlap or run past its clock, and a solved puzzle has none open.
- **They're doing legwork**, or a new tick of an insight with legwork, begins a spell if none is open and the puzzle is unsolved. **Legwork's done**, a solve, or unticking the insight that began it ends it, and **Finish** ends every puzzle's.
- **Earlier** moves the latest spell's start or end back 30 seconds, and stops short only at the limits under "Legwork" in the rules. Nothing else that's recorded changes a spell.
- The reminder is due once the open spell has lasted its expected minutes, or 10 if it has none. Looking up the author's minutes for a spell is only tested.

**Ticks**

- A tick gets the time on its puzzle's clock, and keeps it if it's ticked again. Ticking, unticking or moving one changes no other tick.
- **Earlier** moves a tick back 30 seconds, and stops short only at a hint for that insight, a prerequisite's tick or the clock's start. It never adds a skip.
- Whatever you record changes only its own part of the puzzle that the team is on, and any spell or request as above. Passing time, picking a puzzle, winding back and jumping ahead change no tick, hint, note, spell or request, and solve nothing.

**Questions before a press**

- A press calls for "Did you give this hint?" just if it's a solve, or a tick of the insight that they asked about, while that hint is on offer. The question is about that hint.
- An untick calls for a question just if the tick is at least a minute old, or a ticked insight builds directly on it. The question has that insight and the tick's time.
- Unless it calls for a question, a press never discards a tick that's a minute old, or makes a skip of an insight that was reached in order. Nor does it tick the insight of an asked-for hint that's on offer, or solve its puzzle.
- Holding the press until you answer, and what each answer does, are only tested.

**Clocks**

- A test begins with its clocks stopped at zero, and with no ticks or hints given.
- Time that passes is added, exactly, to the puzzle whose clock is running and to no other. A solved puzzle's clock never runs.
- Picking a puzzle, or recording anything, neither ends a break nor begins one. Outside a break, the clock then runs just if the team's puzzle is unsolved.
- Winding back takes the minutes off the puzzle that the team is on and no other. It stops short only at a tick, a hint, a "They're close", a note, a spell's start or end, or the clock's start.
- Only a rehearsal can jump ahead, only as far as its next hint, and not while there's a request.

**Undo and Redo**

- The question lists every clock that would move by a minute or more, with its gain or loss, every given hint that would be taken back, and nothing else. Finding the version to go to, and waiting for your yes, are only tested.

**Two tabs' saves**

- One step of **Try again** is proved. In it, a test that only one tab changed comes out as that tab left it, one that both changed comes out as you chose, and none goes that both still have.
- That it loses no test overall isn't proved. Matching the tests up, knowing when to ask, and settling which is under way are only tested.

**Reports and puzzles**

- Working time and stuck time add up to the time on the puzzle, and neither is negative. Its legwork is the sum of its spells, and is no more than its working time.
- The seconds that count as stuck are exactly those that **Stuck** describes in the rules. An insight that the team no longer needs doesn't count as within reach.
- Each insight that was reached before a prerequisite is listed as a skip, with its time and the direct prerequisites that it passed. So is a solve with insights still needed, which it names. There are no other skips, and they're in order of time.
- A ticked insight counts as reached early if it came before a prerequisite, even if it had hints. Otherwise it counts as helped if a hint for it was recorded, and unaided if none was.
- Insights never build on each other in a circle, or on one that's gone. Moving or deleting an insight keeps every other, with its name, hints and legwork. That the others still build on the right insights after a deletion is only tested.

## What's checked as it runs

- A saved hunt counts as damaged if a field is missing, unknown or repeated, if an id is below 1 or is listed twice, or if a value breaks a rule above. The order of its fields and the space between them don't matter. Damage that leaves a hunt that the page could have made, such as a changed word, isn't noticed. A field that a later version adds to the hunt counts as unknown here.
- A saved test counts as damaged if it has an unknown field and lacks a usual one, as when a name is misspelled. So does one with hints out of order, a tick or a hint later than its clock, a solved puzzle's clock running, spells that break a rule above, or insights in a circle. Damage that leaves a test that could have happened, such as a changed digit, isn't noticed. Nor is a field that's cut out whole, or a misspelled one that not every test has, such as a request.
- Each move of an insight in the editor is checked, and refused if it would put one above its prerequisite.

## What's only tested

- Which hint wins a tie, how long each insight was looked for, the outcome of one that wasn't reached, and the totals. site/src/model.tests and session.tests compare these with a second-by-second model, on generated tests with three puzzles, legwork, requests and every correction.
- Undo, Redo, their questions, reloads and two tabs at once. site/src/moderator.tests compares the page with that model, on four fixed seeds, and desk.tests and plan.tests have a tab that missed another's save.
- The two questions before a press, by key, click and tap, and in two tabs: unrecorded.tests, unticking.tests, moderator.tests and app.tests.
- Legwork through the page, from the panel to the report: legwork.tests, legwork_editor.tests and chime.tests.
- Asking through the page, from the button to the report, on a phone and in a tab that missed another's press: asking.tests and chime.tests.
- That typing outlasts leaving the page, that a failed save is flagged, and that the device's clock can be set back: typing.tests, saving.tests and device.tests.
- That the chime keeps time when the device's clock is set forward or back: device.tests. A real sleep, and a browser that slows a hidden tab, aren't tested.
- **Try again** after another tab's save. merge.tests compares it with a plain model on generated work in two tabs, and looks for every test that wasn't deleted. two_saves.tests tries the tests, the hunt, the note and the question's times through the page.
- That a damaged test costs no other, and that its text stays on offer. playtests.tests changes each character of a report in turn, and cuts a save short at every length. damage.tests does it through the page.
- That a damaged hunt brings the warning, and no other hunt does. saved_hunt.tests changes each character and cuts out each field in turn, and opens generated hunts.
- That a save from an earlier version opens with the same hunt and report: older_saves.tests.
- Hunt files, and that a test gets the hunt without its blank hints, on generated hunts. A refused file's message, on examples.
- The rest of the page, on examples: the editor, the controls, and the diaries and timelines that it draws. The chime's timing is tested, but its sound isn't. Of printing, only the tables' widths and the list of spells are. That the first insight shows below the sample's first hint is tested on a phone of 390 by 800.

## The code

It's written in Stet, whose pages are experimental and have been tried mostly in Chromium.

    stet run --watch    # serves it at http://127.0.0.1:8080 (needs Node 22.15 or later)
    stet test           # some of the tests need Chromium
    stet prove
    stet release        # writes the site to site/dist, for any static host

The rules have no vars or views. `plan` and `desk` hold the state, for the author and the moderator, and site/src/views draws it. They save through `saver`, which remembers where a save failed, and `set_aside` keeps damaged text.

It uses Stet's look, icons, data_table, sortable, undo, uploads, dialog, toasts, menus, tooltips, shortcuts and MultiSelect. It leaves three parts that might seem to fit:

- **tabs,** because the arrow keys select a tab, and picking a puzzle here moves the team's clock. The screens are links, so that Back works.
- **tree_view,** because an insight can build on several others, so they don't form a tree.
- **panes,** because the columns scroll with the page and stack on a phone, where panes fill their parent.
