# Reviews

## 2027-01-09, at b572bc9

Two bugs, both in how a version is taken in. The brief's three rules held on the lessons as they were read.

**Tried,** on the page in Chromium:

- 331 random merges, checked against a separate model: the cards' forecasts, the verdict, the times of cuts, the best plans, and the combinations of the handout's list. None differed.
- Revising a version, opening a handout as a version, odd names and notes, bad minutes in the pencil, double clicks on Cut, dragging, typing with two tabs open, full storage, replacing a merge and getting it back, and printing in dark mode.
- Up to 100 sections in each version. The slowest step took about two seconds.

### Bug 1: a section that's the same in both versions is shown as a difference, and can be taught twice

**Input.** Press "merge your own lesson". Apply this on the left:

```markdown
# X
instructor: Ada
## Setup (10 min)
- makes: data.csv
## Loops (30 min)
- needs: data.csv
```

Then apply the same on the right, but with `instructor: Ben`, and `## Welcome (5 min)` above Setup.

**Right answer.** Setup is "Same in both" and is in the lesson once, and only Welcome is left to settle. README.md says "A section that's the same in both versions starts in the lesson", and called it proved that two such sections stay apart only if one has a partner that's at least as alike. The same two texts do pair that way if they're applied over the example.

**What it did.** Ada's Setup is paired with Ben's Welcome, which has nothing in common with it. Ben's Setup stands beside "Ada has nothing like this." Press "Use Ada’s Setup" and "Settle the rest Ben’s way", and the lesson is "Ready to teach" with Setup at 09:00, Setup again at 09:10, and no Welcome.

Two more ways to see it, each from the example:

- Settle the rest Maya's way. Copy her "Pipes and filters" into Tomás's version, word for word, above his Wrap-up, and apply it. The page says "Maya has nothing like this." Settle the rest Tomás's way, and it's ready, with that section at both 10:50 and 13:10.
- Keep Both takes on "Finding your way around", settle the rest Maya's way, and download the handout. Open that one file as both versions. There should be no difference, but there's "1 difference to settle". Settle it the left one's way, and "Navigating the file system" is taught at both 09:40 and 10:00, so the day runs over.

### Bug 2: Apply changes the commands and file names that an instructor wrote, and the handout prints the wrong ones

**Input.** Apply this as both versions, with a title and an instructor above it:

```markdown
## Listing (20 min)
- teaches: ls -F
- makes: Makefile
```

**Right answer.** The version and the handout say `ls -F` and `Makefile`. README.md says that names *match* whatever their capitals, but not that they're rewritten. In a shell lesson, `ls -f` is a different command.

**What it did.** With no warning, the editor's text becomes `- teaches: ls -f, makefile`, and the handout says "Teaches ls -f, makefile". Undo and Redo don't bring back what was typed. `git branch -D`, `README` and `Field Notes.txt` lose their capitals too.

### For the owner to decide

Each of these was seen. They're documented or look deliberate, but could hurt.

- **Should capitals tell two commands apart?** `needs: ls -r` is met by `teaches: ls -R`, and the lesson is "Ready to teach", though reversing was never taught.
- **Should a name under `teaches:` always be an idea?** `if/else` and `pandas.DataFrame` are taken for files. "Keep the topics" cut the only section that taught them, and said "Loses no idea."
- **Should a different order be a difference to settle?** With sections A, B, C on the left and C, A, B on the right, the page says "Every difference is settled". Revise the left to C, A, B too, and the lesson stays A, B, C and ready, in an order that neither instructor has.
- **Should the sheet say that a topic was left off?** The ticket asks for every topic cut of up to 120 minutes. In the example, keep Both takes on "Pipes and filters" and settle the rest Maya's way. The Timetable offers that topic (45 min), and the handout drops it without a word, since it clashes with a safe cut.
- **Should the sheet warn that its items overlap?** In the ticket's case 1, "Loops" (105 min) and "Shell scripts" (55 min) together save 105 minutes, and not 160.
- **Should a note keep its lines?** `> cd data` and `> ls -F` become `cd data ls -F`, in the version and on the handout. Paragraphs and runs of spaces go too.
- **Should Apply refuse a note that's added to a downloaded handout's opening block?** `> Room 4 is booked.` is dropped there without a word.
- **Should a card say that the other take has to stay?** Ada's Loops needs something that only Ben's Loops teaches. With his chosen, "Use Ada’s" keeps both without saying so, and pressing hers again does nothing.
- **Should a sound companion be preferred?** For an exercise with a misspelled need, the page brought its own instructor's section, which had a misspelled need too, over the other's sound one. Both gaps were listed.
- **Should a day with no room for lunch be ready?** Sections of 10 and 300 minutes run from 09:00 to 14:25 with lunch on, no lunch, and "Ready to teach".
- **Should Undo bring back unapplied text?** After "Start with your own lesson", Replace and Undo, the merge is back but the half-typed text is gone.
- **Are the plans good enough past 18 sections?** Of 293 plans for lessons of 22 sections, none was missed, 15 weren't the best, and 4 of those lost more ideas than they had to.
