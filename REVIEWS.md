# Reviews

## 2027-01-08, at 46c2834

I drove the built page in Chromium. To pass time, I moved the date that the page reads.

- **The rules.** 40 random hunts and 6,699 steps agreed with a second-by-second model of my own: the clocks, the countdown, the hint on offer, requests, the reminder, Undo's question and each puzzle's line in the report. The steps had legwork, both kinds of Earlier, winding back, Undo, Redo and reloads.
- **The page.** Double clicks and taps on a desktop and two phones, keys in dialogs, menus and the note, two tabs, odd text and waits in the editor, and hand-written files, good and bad.
- **Storage and size.** A storage that was really full, Try again, and saves that were cut short or changed. With 31 reports of 60 puzzles a tick took under 0.2 s. A puzzle of 80 insights and a report of 413 rows were fine too.

I found no bug in asking for a hint, or in the brief's three rules on an undamaged save.

### Bugs

All three need something unusual to happen first.

**1. A damaged hunt can lose its puzzles or prerequisites with no warning.**

- Input: retitle the sample hunt, so that it's saved. In the browser's local storage, under `stet-account/:unsent/hunt`, change `"puzzles"` to `"puzzlez"`, and reload.
- Right: README.md says that a damaged hunt gives way to the sample, and that a warning offers its text to download. That's what happens if a value is spoiled instead.
- Seen: "This hunt has no puzzles yet", with no warning and no download. The next edit saves the empty hunt, and the old text is left under `hunt.replaced`, which the page never offers.
- Likewise, `"hints"` to `"hinks"` silently drops an insight's hints. And after changing the first `"needs":[1]` to `"neebs":[1]`, begin a test and give the hint at 3:00. At 4:00 a hint for "Each platform picks a letter" is on offer, though its prerequisite isn't ticked.

**2. The chime is late after the device's clock jumps forward.**

- Input: on the sample hunt, turn the chime on and start the clock. At 0:10, move the device's clock forward two minutes, and wait. A sleep that pauses the browser's timers should look the same, but I couldn't try a real one.
- Right: README.md counts that time as work, so the hint is due 50 seconds later, at 3:00. The bell's label is "Chime when a hint is due".
- Seen: the hint was unsealed at 3:00 in silence, and the chime came at 5:00. Without the jump it came at 3:00.

**3. Damage just outside the test that's under way finishes it, and loses its time.**

- Input: start the clock, tick an insight at 1:00, and wait until 11:00. Under `stet-account/:unsent/playtests`, change `"under_way"` to `"under_wax"`, and reload.
- Right: the test's own text is whole, and README.md says that "the one under way carries on". It should be running at 11:00.
- Seen: the warning shows, above the screen for beginning a test. The test is in Reports as finished at 1:00, and nothing says that ten minutes are missing.

### For the owner to decide

README.md or an earlier closing note gives each of these, and each could hurt. I tried them on the sample hunt.

1. **A hint that's read out and works at once can go unrecorded.** They ask about "The trips chain into one journey" at 1:00. You read the hint, they get it, and you tick the insight before pressing "I've given this hint". The request goes without a word, and the report says "Reached unaided" and 0 hints, which is what the ticket set out to stop. Undo mends it, if you notice.
2. **Some requests still send you to the editor.** During legwork the hint stays sealed, and an insight that's missing a prerequisite has no button. The older rules require both, though the ticket says "at once".
3. **A forgotten break can become permanent.** Leave the clock running for 30 minutes from 1:00, give a hint that they ask for on their return, and reload. Winding back 30 minutes then takes off nothing, and the report says 26:00 stuck.
4. **A test that's "just begun" can be hours long.** With storage full, run a new test for two hours. Make room, press Rehearse in a second tab, and Try again in the first. "Keep the other tab's" drops the two-hour test for good, where an older test that gives way becomes a report.
5. **That question can offer two choices that read the same.** With unsaved legwork in one tab and a request in the other, both read "Team 1, under way at 1:00, with 0 solves, 0 ticks, 0 hints and 0 notes".
6. **Damage that isn't noticed can repeat a hint.** Give the hint at 3:00, change `"given"` to `"givem"` in the saved tests, and reload. There's no warning, and the same hint is on offer again. README.md allows this, as a test that could have happened.
7. **With the clock stopped, the report can list a hint before its prerequisite.** Stop at 1:00, tick "The cities stand for airport codes", and give an asked-for hint for "Each platform picks a letter". The hint is listed first.
