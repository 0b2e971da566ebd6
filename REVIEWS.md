# Reviews

## 2027-01-08, at 46c2834

I drove the built page in Chromium. To pass time, I moved the date that the page reads.

- **The rules.** 40 random hunts and 6,699 steps agreed with a second-by-second model of my own: the clocks, the countdown, the hint on offer, requests, the reminder, Undo's question and each puzzle's line in the report. The steps had legwork, both kinds of Earlier, winding back, Undo, Redo and reloads.
- **The page.** Double clicks and taps on a desktop and two phones, keys in dialogs, menus and the note, two tabs, odd text and waits in the editor, and hand-written files, good and bad.
- **Storage and size.** A storage that was really full, Try again, and saves that were cut short or changed. With 31 reports of 60 puzzles a tick took under 0.2 s. A puzzle of 80 insights and a report of 413 rows were fine too.

I found no bug in asking for a hint, or in the brief's three rules on an undamaged save.

### Bugs

All three need something unusual to happen first.

**1. A damaged hunt can lose its puzzles or prerequisites with no warning.**

- Input: retitle the sample hunt, so that it's saved. In the browser's local storage, under `stet-account/:unsent/hunt`, change `"puzzles"` to `"puzzlez"`, and reload.
- Right: README.md says that a damaged hunt gives way to the sample, and that a warning offers its text to download. That's what happens if a value is spoiled instead.
- Seen: "This hunt has no puzzles yet", with no warning and no download. The next edit saves the empty hunt, and the old text is left under `hunt.replaced`, which the page never offers.
- Likewise, `"hints"` to `"hinks"` silently drops an insight's hints. And after changing the first `"needs":[1]` to `"neebs":[1]`, begin a test and give the hint at 3:00. At 4:00 a hint for "Each platform picks a letter" is on offer, though its prerequisite isn't ticked.

**2. The chime is late after the device's clock jumps forward.**

- Input: on the sample hunt, turn the chime on and start the clock. At 0:10, move the device's clock forward two minutes, and wait. A sleep that pauses the browser's timers should look the same, but I couldn't try a real one.
- Right: README.md counts that time as work, so the hint is due 50 seconds later, at 3:00. The bell's label is "Chime when a hint is due".
- Seen: the hint was unsealed at 3:00 in silence, and the chime came at 5:00. Without the jump it came at 3:00.

**3. Damage just outside the test that's under way finishes it, and loses its time.**

- Input: start the clock, tick an insight at 1:00, and wait until 11:00. Under `stet-account/:unsent/playtests`, change `"under_way"` to `"under_wax"`, and reload.
- Right: the test's own text is whole, and README.md says that "the one under way carries on". It should be running at 11:00.
- Seen: the warning shows, above the screen for beginning a test. The test is in Reports as finished at 1:00, and nothing says that ten minutes are missing.

### For the owner to decide

README.md or an earlier closing note gives each of these, and each could hurt. I tried them on the sample hunt.

1. **A hint that's read out and works at once can go unrecorded.** They ask about "The trips chain into one journey" at 1:00. You read the hint, they get it, and you tick the insight before pressing "I've given this hint". The request goes without a word, and the report says "Reached unaided" and 0 hints, which is what the ticket set out to stop. Undo mends it, if you notice.
2. **Some requests still send you to the editor.** During legwork the hint stays sealed, and an insight that's missing a prerequisite has no button. The older rules require both, though the ticket says "at once".
3. **A forgotten break can become permanent.** Leave the clock running for 30 minutes from 1:00, give a hint that they ask for on their return, and reload. Winding back 30 minutes then takes off nothing, and the report says 26:00 stuck.
4. **A test that's "just begun" can be hours long.** With storage full, run a new test for two hours. Make room, press Rehearse in a second tab, and Try again in the first. "Keep the other tab's" drops the two-hour test for good, where an older test that gives way becomes a report.
5. **That question can offer two choices that read the same.** With unsaved legwork in one tab and a request in the other, both read "Team 1, under way at 1:00, with 0 solves, 0 ticks, 0 hints and 0 notes".
6. **Damage that isn't noticed can repeat a hint.** Give the hint at 3:00, change `"given"` to `"givem"` in the saved tests, and reload. There's no warning, and the same hint is on offer again. README.md allows this, as a test that could have happened.
7. **With the clock stopped, the report can list a hint before its prerequisite.** Stop at 1:00, tick "The cities stand for airport codes", and give an asked-for hint for "Each platform picks a letter". The hint is listed first.

## 2027-01-08, at d8740a6

A second review, of what the one above left out. I drove the released page in Chromium, and moved the date that it reads, except for the hidden tab and the crash.

- **The browser.** A killed browser, a frozen tab, Back from another page, blocked storage, and plain HTTP in a subfolder. In a tab that was hidden for seven real minutes, the title kept time and the chime came when it was due. That was headless, so a desktop's browser may slow such a tab more.
- **The editor.** Dragging hints, insights and puzzles with the mouse, the "Builds on" list, deleting and adding, an input method for Japanese, and Download followed by Open.
- **Reports and screens.** Printing to PDF, in dark mode and with 120 insights, and sorting the table. Very long names and hints at 320 pixels and on a phone held sideways. Caps Lock, the number pad, and French and Russian keys.
- **Storage.** Tabs of two versions at once, changed ids in the hunt, and what's left after damage. With 4.8 MB saved and the processor slowed four times, a tick took 0.8 s and a typed letter 0.1 s at most.

I found no bug on an undamaged save. The three bugs above are still open, as the code hasn't changed.

### Bugs

Both need damage to the browser's storage first.

**1. After one digit of the saved hunt changes, deleting a puzzle deletes two.**

- Input: retitle the sample hunt, so that it's saved. In the browser's local storage, under `stet-account/:unsent/hunt`, change `{"id":2,"title"` to `{"id":1,"title"`, and reload. In the editor, pick Birds on the Wire, press "Delete puzzle", and say yes to "Delete Departures?".
- Right: the page can't have written that hunt, so README.md's warning should offer its text, as it does when two insights share an id. Failing that, only the puzzle that the question names should go.
- Seen: there's no warning, and picking Birds on the Wire opens Departures. The yes deletes both puzzles, and no copy is kept.

**2. One damaged test can take half of the storage for good, and deleted reports stay in it.**

- Input: have 38 reports on a hunt of 60 puzzles with 8 insights each, which is 2.5 MB. Under `stet-account/:unsent/playtests`, change the first `"elapsed":0` to `"elapsed":-1`, and reload. Begin a test, and discard the text that can't be read. Finish and begin a test twice more.
- Right: README.md says that only the one test's text is kept, until you discard it, and that there's about 5 MB. Without the damage, 71 such reports and a running test were saved.
- Seen: the 40th test can't be saved, and the page advises deleting an old report. A copy of the whole old save is under `playtests.replaced`, which the page never shows or removes.
- With three reports on the sample hunt, that copy was still there after I discarded the text, deleted the other two and reloaded.

### For the owner to decide

These are all on the sample hunt, and none is in the list above.

1. **Finish can make a forgotten night permanent.** At 1:00, type half a note and leave the page. Open it 12 hours later, press Finish, carry on with the test, and wind back 720 minutes. Nothing comes off, since Finish put the note at 12:01:00, and the report says 11:56:00 stuck. With no note it goes back to 1:00. Open legwork blocks it too, though 1,440 presses of Earlier would then clear the way.
2. **Unticking by mistake and ticking again invents a skip.** Tick insight 1 at 1:00 and insight 3 at 2:00. At 20:00, untick 1 and tick it again. The report says that at 2:00 they reached 3 without 1. README.md warns only that a wait restarts. Undo is the way back, and it ends at a reload.
3. **Blank gentle hints bring the giveaway early.** Blank the first two hints for "The cities stand for airport codes". "Swap each city for its three-letter airport code" is then on offer at 2:00, where the author's waits add up to 8:00. README.md says that blank hints are left out, but not that their waits go too.
4. **A skipped insight that's ticked late can top "Which insights took longest?".** Tick insight 3 at 1:00. At 30:00, insight 1 reads "Skipped", with 1:00 within reach. Tick it then, and it reads "Reached unaided", with 30:00. For stuck time, README.md says that an insight that's no longer needed isn't within reach.
5. **A reload turns the chime off.** Only the bell's icon shows it, and README.md doesn't say so. A moderator who relies on the sound would miss the next hint.
6. **A tab from before an update can be unable to save, and blame the storage.** Begin a test in the page as built at 52195c6. Publish this version, give an asked-for hint in a new tab, and close that. The first tab then says that the storage may be full, Try again does nothing, and its later ticks and notes are never saved. That's the older page, but a release that saves a new field may do the same to this one. One that changed only words did no harm.
7. **A printed report doesn't say what the hints were, or which were asked for,** unless you open "Everything that happened" first. It has their number, and a mark for each on the timeline.
