# Reviews

Bugs 1 to 5 below have since been fixed. README.md says what holds today.

## 2027-01-09, at b572bc9

Two bugs, both in how a version is taken in. The brief's three rules held on the lessons as they were read.

**Tried,** on the page in Chromium:

- 331 random merges, checked against a separate model: the cards' forecasts, the verdict, the times of cuts, the best plans, and the combinations of the handout's list. None differed.
- Revising a version, opening a handout as a version, odd names and notes, bad minutes in the pencil, double clicks on Cut, dragging, typing with two tabs open, full storage, replacing a merge and getting it back, and printing in dark mode.
- Up to 100 sections in each version. The slowest step took about two seconds.

### Bug 1: a section that's the same in both versions is shown as a difference, and can be taught twice

**Input.** Press "merge your own lesson". Apply this on the left:

```markdown
# X
instructor: Ada
## Setup (10 min)
- makes: data.csv
## Loops (30 min)
- needs: data.csv
```

Then apply the same on the right, but with `instructor: Ben`, and `## Welcome (5 min)` above Setup.

**Right answer.** Setup is "Same in both" and is in the lesson once, and only Welcome is left to settle. README.md says "A section that's the same in both versions starts in the lesson", and called it proved that two such sections stay apart only if one has a partner that's at least as alike. The same two texts do pair that way if they're applied over the example.

**What it did.** Ada's Setup is paired with Ben's Welcome, which has nothing in common with it. Ben's Setup stands beside "Ada has nothing like this." Press "Use Ada’s Setup" and "Settle the rest Ben’s way", and the lesson is "Ready to teach" with Setup at 09:00, Setup again at 09:10, and no Welcome.

Two more ways to see it, each from the example:

- Settle the rest Maya's way. Copy her "Pipes and filters" into Tomás's version, word for word, above his Wrap-up, and apply it. The page says "Maya has nothing like this." Settle the rest Tomás's way, and it's ready, with that section at both 10:50 and 13:10.
- Keep Both takes on "Finding your way around", settle the rest Maya's way, and download the handout. Open that one file as both versions. There should be no difference, but there's "1 difference to settle". Settle it the left one's way, and "Navigating the file system" is taught at both 09:40 and 10:00, so the day runs over.

### Bug 2: Apply changes the commands and file names that an instructor wrote, and the handout prints the wrong ones

**Input.** Apply this as both versions, with a title and an instructor above it:

```markdown
## Listing (20 min)
- teaches: ls -F
- makes: Makefile
```

**Right answer.** The version and the handout say `ls -F` and `Makefile`. README.md says that names *match* whatever their capitals, but not that they're rewritten. In a shell lesson, `ls -f` is a different command.

**What it did.** With no warning, the editor's text becomes `- teaches: ls -f, makefile`, and the handout says "Teaches ls -f, makefile". Undo and Redo don't bring back what was typed. `git branch -D`, `README` and `Field Notes.txt` lose their capitals too.

### For the owner to decide

Each of these was seen. They're documented or look deliberate, but could hurt.

- **Should capitals tell two commands apart?** `needs: ls -r` is met by `teaches: ls -R`, and the lesson is "Ready to teach", though reversing was never taught.
- **Should a name under `teaches:` always be an idea?** `if/else` and `pandas.DataFrame` are taken for files. "Keep the topics" cut the only section that taught them, and said "Loses no idea."
- **Should a different order be a difference to settle?** With sections A, B, C on the left and C, A, B on the right, the page says "Every difference is settled". Revise the left to C, A, B too, and the lesson stays A, B, C and ready, in an order that neither instructor has.
- **Should the sheet say that a topic was left off?** The ticket asks for every topic cut of up to 120 minutes. In the example, keep Both takes on "Pipes and filters" and settle the rest Maya's way. The Timetable offers that topic (45 min), and the handout drops it without a word, since it clashes with a safe cut.
- **Should the sheet warn that its items overlap?** In the ticket's case 1, "Loops" (105 min) and "Shell scripts" (55 min) together save 105 minutes, and not 160.
- **Should a note keep its lines?** `> cd data` and `> ls -F` become `cd data ls -F`, in the version and on the handout. Paragraphs and runs of spaces go too.
- **Should Apply refuse a note that's added to a downloaded handout's opening block?** `> Room 4 is booked.` is dropped there without a word.
- **Should a card say that the other take has to stay?** Ada's Loops needs something that only Ben's Loops teaches. With his chosen, "Use Ada’s" keeps both without saying so, and pressing hers again does nothing.
- **Should a sound companion be preferred?** For an exercise with a misspelled need, the page brought its own instructor's section, which had a misspelled need too, over the other's sound one. Both gaps were listed.
- **Should a day with no room for lunch be ready?** Sections of 10 and 300 minutes run from 09:00 to 14:25 with lunch on, no lunch, and "Ready to teach".
- **Should Undo bring back unapplied text?** After "Start with your own lesson", Replace and Undo, the merge is back but the half-typed text is gone.
- **Are the plans good enough past 18 sections?** Of 293 plans for lessons of 22 sections, none was missed, 15 weren't the best, and 4 of those lost more ideas than they had to.

## 2027-01-09, second review, at 613c372

Three more bugs, numbered on from those above, which haven't been fixed yet. Two are about where a section ends up in the lesson, and one is in the pencil.

**Tried,** on the released page in Chromium, keeping to what the first review left:

- The lesson's order after "Settle the rest", each way, on 150 random pairs of versions. Sections that repeat within a version.
- 980 random choices, pairings, cuts, edits, revisions and Undos, reading the handout and the Ideas table back along the way, and reloading after each run. There was no panic, the times added up, and no ready lesson had an unmet need.
- The pencil's name fields, Ctrl+Z, dragging by keyboard, typing through an IME, the day's form, names such as `constructor`, and a screen 360 pixels wide.
- Files that are empty, cut short, in another encoding or with Windows line ends. Blocked storage, Back to a page that another tab had changed, and killing the browser.
- Printing 80 sections to PDF, and 60 sections with reversed orders or 180 needs that nobody provides. No choice took more than about half a second.

### Bug 3: a section that both instructors put last lands in the middle of the lesson

**Input.** In the example, change Tomás's Wrap-up to 15 min under Versions, and apply it. Press "Settle the rest Tomás’s way".

**Right answer.** Wrap-up comes last. It's last in both versions, no need forces it earlier, and nobody has dragged anything. With the Wrap-ups left the same, it does come last.

**What it did.** Wrap-up is at 13:00, and "Loops inside scripts", "Finding files" and "A report for each species" come after it. The page says "Ready to teach" with no warning, and the handout lists them so, stamped Ready. "Follow Tomás’s order" mends it, if someone notices.

It also happens with the example unedited. Settle the rest Tomás's way, press "Leave out" on Wrap-up, and then "Put it back". It goes from 14:25 to 13:00.

All 150 random pairs had Wrap-up last in both versions, and a few other sections swapped. Settling the right-hand instructor's way put it earlier in 22 of them, and settling the left-hand one's way never did. This isn't the first review's question about order, since here the two versions agree on where the section goes.

### Bug 4: when a section repeats, a revision adds or removes the wrong copy

**Input.** Apply this as both versions, with a title and an instructor above it:

```markdown
## Loops (30 min)
## Questions (5 min)
## Pipes (30 min)
## Questions (5 min)
```

Then delete the first Questions from each version, and apply each.

**Right answer.** Loops, Pipes, Questions, as both versions now say. The other three sections weren't changed or moved.

**What it did.** The lesson is Loops, Questions, Pipes, and "Ready to teach". It keeps the Questions that was deleted, and loses the one that was kept. Compare shows Loops, Pipes, Questions, each "Same in both".

Two more ways to see it:

- Press "Leave out" on the first Questions before deleting it from both versions. The closing Questions, which nobody turned down, is now "Left out", and the lesson is ready with just Loops and Pipes.
- Begin with Loops, Pipes, Questions in both, and add the same Questions after Loops in both. The lesson is ready as Loops, Pipes, Questions, Questions. It's the same if only the left adds it, and the rest is settled that way.

### Bug 5: in the pencil, Enter swaps a name that's typed in full for another that contains it

**Input.** Apply this as both versions, with a title and an instructor above it:

```markdown
## Setup (10 min)
- teaches: tools
## Explore (15 min, exercise)
## Listing (20 min)
- teaches: ls
```

Open the pencil on Explore, type `ls` under Needs, press Enter, and save.

**Right answer.** Explore needs `ls`, which is just what was typed and is a name in the lesson. So the lesson isn't ready, since `ls` comes too late. That's what happens with Tab in place of Enter.

**What it did.** The suggestions highlight `tools` above `ls`, and Enter takes it. The field then shows `tools`, which is the only sign. Both versions say `- needs: tools`, and the lesson is "Ready to teach" with the exercise ahead of Listing.

A new name is swapped too, though that may be meant. In the example, `sh` and Enter gives `tally.sh`.

### For the owner to decide

Each of these was seen, and none is in the first review's list.

- **Should a cut that makes the day longer be offered as safe?** Take sections of 25, 5, 35, 40, 40, 30, 15 and 5 minutes, in a day that ends at 13:15. The lesson is ready. Cutting the second section adds a break, and it runs 10 minutes over. The cut does show its end, 13:25, but doesn't point out that it's later.
- **Should a card say that a section is essential?** None does. Two takes that differ only in that look the same, and still have to be settled. And "Settle the rest Ben’s way" leaves out an essential section that only Ada has, without a word.
- **Should "Save this merge to a file" warn of unapplied text?** Change Loops to 55 min without applying it, and save. The file for the other instructor has the old minutes, and only the Versions tab says "not applied".
- **Should a version's own breaks count as breaks?** With `## Coffee break (15 min)` and `## Lunch (60 min)` among sections of 80 minutes, the page put a break on each side of the coffee break, and its own lunch just before theirs. The handout offers both as things to skip.
- **Should a name be able to have a comma?** In the pencil, `cut -d, -f2` becomes two ideas, `cut -d` and `-f2`.
- **Should Escape in the pencil ask first?** Pressed while typing a name that has no suggestions, it closes the whole form, unsaved.
- **Should a file in another encoding get a better message?** A version in UTF-16, or in Latin-1 with an accent, is refused with "That file isn’t text."
- **Should a choice outlast a crash?** One made a second before the browser was killed was lost, as README.md warns. One made 15 seconds before was kept.
