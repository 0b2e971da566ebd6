# Hint Clock

A moderator's guide for test-solving a puzzle hunt. It times each hint from the moment the solvers could have had the insight that it's about. It's a web page with no server, and keeps everything in the browser. It's written in Stet, whose pages are experimental and have been tried mostly in Chromium.

    stet run --watch    # serves it at http://127.0.0.1:8080 (needs Node 22.15 or later)
    stet test           # some of the tests need Chromium
    stet prove
    stet release        # writes the site to site/dist, for any static host

## Using it

To look around, press **Rehearse**, which lets you jump the clock to each hint of a sample hunt.

1. **Edit the hunt.** The author lists each puzzle's insights, which earlier ones each builds on, and its hints from gentle to direct, each with a wait. **Download** makes a file that the moderator can **Open**. It can be written by hand too, like [the sample](site/src/sample_hunt.json).
2. **Moderate.** Begin a test, start the clock, and tick insights as you overhear them. A hint is unsealed when its countdown ends. Give it, or wait two minutes if they're close. Pick another puzzle when the team moves, and stop the clock for a break. Press `?` for the keys, or the bell for a chime.
3. **Reports** have a timeline of each puzzle, the time spent working and stuck, the skips and your notes. Print one, or copy it as text.

For mistakes, there's **Undo**, **Earlier** on a tick that you made late, and **Wind the clock back** for a break that you forgot.

## The rules

From the brief:

- A hint is never offered for an insight that's already reached, or whose prerequisites are missing.
- An insight's hints come in order, each once.
- Its clock runs only while the team is working on that puzzle.

The brief leaves these open, so they're decisions that the owner may want to change:

- **Stuck** means that every insight within reach has taken longer than the wait for its first hint, or five minutes if it has none. Anything else is working. That includes the two minutes after "They're close", and any time when no insight is left to find.
- **A skip** is reaching an insight before one that it builds on, or solving the puzzle with insights still to find. What builds on the new insight comes within reach at once, since only direct prerequisites count. A skipped insight gets no more hints, unless something that the team still needs builds on it.
- A first hint's wait starts at the last prerequisite, and a later one's when the hint before it was *given*. Hints on one puzzle are at least a minute apart, and none can be given early.
- A team works on one puzzle at a time. A running clock follows the device's, and carries on while the page is closed.
- Unticking an insight doesn't bring its hints back. Undoing "I've given this hint" does, since that says it wasn't given. Undo's history ends at a reload, or at a change from another tab.
- A test keeps the hunt as it was when the test began, without any hints that were blank.

## What's proved

These hold for every input to the rules in `puzzle`, `progress`, `attempt`, `playtest` and `review`, in site/src. They say nothing of a call that panics.

- A hint is counted down to or offered only if its puzzle is unsolved, its insight isn't ticked and all of its prerequisites are.
- It's the next of its insight's hints. Only the hint on offer can be recorded as given, and that record is always in order, with no repeats. Unticking, moving a tick and winding back leave it alone.
- A hint isn't offered until the author's whole wait has passed since each prerequisite and each earlier hint for its insight, and a minute since any hint on that puzzle.
- An unsolved puzzle always has a countdown while a needed insight within reach has a hint left, and the hint is offered when that ends.
- Time that passes is added, exactly, to the puzzle whose clock is running and to no other. A solved puzzle's clock never runs. Winding back adds no time, and only a rehearsal can jump ahead.
- Working time and stuck time add up to the time on the puzzle, and neither is negative.
- Insights never build on each other in a circle, or on one that's gone.

## What's only tested

- Which insights are still needed, which hint comes first, that it's no later than it should be, and which seconds count as stuck. These are compared with a second-by-second model on generated puzzles, in site/src/model.tests.
- Finding skips, the rest of the report, and hunt files.
- The page itself: its controls, Undo, saving, two tabs at once, and the figures and timelines that it draws. The chime's timing is tested, but its sound isn't, and nor is printing.

## The code

The rules have no vars or views. `plan` and `desk` hold the state, for the author and the moderator, and site/src/views draws it.

It uses Stet's look, icons, data_table, sortable, undo, uploads, dialog, toasts, menus, tooltips, shortcuts and MultiSelect. It leaves three parts that might seem to fit:

- **tabs,** because the arrow keys select a tab, and picking a puzzle here moves the team's clock. The screens are links, so that Back works.
- **tree_view,** because an insight can build on several others, so they don't form a tree.
- **panes,** because the columns scroll with the page and stack on a phone, where panes fill their parent.
