# Two Instructors, One Lesson

Two instructors have each adapted the same computing lesson. This page helps them merge their versions, section by section, into one timed lesson in which nothing is used before it's taught and the day still fits. It runs in the browser with no server.

To start it, run this in the project's folder and open http://127.0.0.1:8080. It needs Stet, and Node 22.15 or later.

    stet run --watch

The page opens on a full-sized example that you can play with. Stet's pages are experimental, and this one has only been tried in Chromium.

## A worked example

Press "merge your own lesson". Under Versions, paste Ada's version over the text on the left, and press Apply below it.

```markdown
# The Unix Shell
instructor: Ada

## Setup (15 min, essential)
- makes: birds.csv

## Pipes (40 min)
- needs: birds.csv
- teaches: pipes

## Count the owls (20 min, exercise)
- needs: pipes
> Work in pairs.
```

Paste Ben's version over the text on the right, and apply that too.

```markdown
# The Unix Shell
instructor: Ben

## Setup (15 min, essential)
- makes: birds.csv

## Pipes (30 min)
- needs: birds.csv
- teaches: pipes

## Loops (30 min)
- teaches: loops

## Rename the files (15 min, exercise)
- needs: loops
```

Go to Compare. Setup is the same in both, so it's in the lesson already, and there are 4 differences to settle.

1. Press "Use Ada’s" on Count the owls. That exercise needs pipes, so her Pipes comes along, as its card said it would.
2. Press "Settle the rest Ben’s way", which adds his Loops and its exercise.

The page now says "Ready to teach". Go to Timetable, where the lesson runs from 09:00 to 11:15 with a break worked in.

| Starts | Section | Length |
|-|-|-|
| 09:00 | Setup | 15 min |
| 09:15 | Pipes | 40 min |
| 09:55 | Count the owls | 20 min |
| 10:15 | Break | 15 min |
| 10:30 | Loops | 30 min |
| 11:00 | Rename the files | 15 min |

Beside it are two safe cuts, which nothing else depends on.

- Count the owls: 20 min from 09:55, to end at 10:55.
- Rename the files: 15 min from 11:00, to end at 11:00.

There are also two topic cuts, each of which takes a section with the exercise that rests on it.

- Pipes: 2 sections, 60 min, to end at 10:00. Loses pipes.
- Loops: 2 sections, 45 min, to end at 10:15. Loses loops.

Press Cut to make one, or go to Handout to print the lesson with a list of what to skip if you're running late.

## What is proved, and what is only tested

Stet proves these for every lesson:

- A lesson is never marked ready while a section needs something that no earlier section provides.
- No cut that the page suggests strands a later section, or takes an essential one.
- Section and break minutes add up exactly to the length shown.
- Choosing a section brings along what it needs, if the two versions can provide all of that.

The proofs begin with the sections as they were read from the Markdown, and end with the rows, cuts and verdict that the page is given to draw. Reading the Markdown, matching names and drawing the page are only tested. So is most of how sections are paired, and where each goes in the lesson. Nor is it proved that the page never crashes or hangs. [The proofs and tests in detail](#the-proofs-and-tests-in-detail) has the whole list.

## The rules, by what you're doing

### Writing a version

Under Versions, you can paste, type or open each instructor's version, in the Markdown of the example above. The merged lesson takes the title of the one on the left.

- A line that isn't understood is refused, so that a misspelled `needs` can't pass for a note. So is one that wouldn't be kept: a second title or instructor, or a note above the first section.
- The exception is the block of notes that a downloaded handout begins with. It's passed over without a word, along with any note that you add to it.
- A note's lines are joined into one, and lose their paragraphs and runs of spaces. So `> cd data` above `> ls -F` becomes `cd data ls -F`.
- A file has to be in UTF-8. One in another encoding is refused with "That file isn’t text."
- Nothing counts as known beforehand. List what learners bring under a first section, such as a welcome.
- Leave breaks and lunch out of a version. A section called "Coffee break" or "Lunch" counts as teaching, so the page adds its own breaks around it, and may offer it as a cut.

### Naming ideas and files

- Ideas match by name, whatever their capitals, so both instructors have to use the same words. That has a limit for commands: **`ls -R` meets a need for `ls -r`.**
- A name with a dot or a slash and no space is a file's, and there capitals count. That's so even under `teaches:`, so `if/else` and `pandas.DataFrame` are files, and a cut that takes them can say "Loses no idea."
- A name can't have a comma. `cut -d, -f2` is two names, in the Markdown and in the pencil.
- Each name is saved and shown as it was typed, and a section that lists it in two ways keeps both.
- The Ideas table shows where each idea and file is taught, and which the merge has lost. An idea has one row, under its name as it's first typed in the left version, or else the right.

### Settling the differences

Under Compare, related sections are side by side, and you use one, both or neither. Each card says what it would bring along, and what it would strand.

- A section that's the same in both versions starts in the lesson. Every other pair has to be settled, even if its two takes differ only in a name's capitals.
- A different order isn't a difference to settle, and reordering a version doesn't reorder the lesson.
- A card doesn't show that a section is essential, so two takes that differ only in that look alike. "Settle the rest" can leave out an essential section that only the other instructor has, and doesn't say so.
- What comes along is taken from the same instructor where it can be, and sections that were turned down are the last resort. It's added to the lesson, and never replaces an earlier choice. "Both" and "Settle the rest" say what came along afterward, and not before.
- If a take needs something that only its rival provides, using it keeps both. With the rival already chosen, the card doesn't say so, and pressing it again does nothing.
- For a section with a need that nobody provides, a companion that has such a need too counts as well as a sound one. Each gap is listed.
- A choice takes about a tenth of a second with 30 sections in each version, and about half a second with 60.

### Changing a section, and how sections are paired

You can apply new Markdown, or edit one section with its pencil. If the page has paired two sections wrongly, you can unpair them, or pair them yourself.

- Apply reopens the pairs whose sections have changed, and any section that loses its partner. It asks first if the version has changed since the typing began.
- Apply knows a changed section by its title. One with a new title counts as new, and loses even a partner that it was given by hand.
- Apply pairs exact copies first, whatever they were paired with. Short of that, what was paired or unpaired by hand stands, and a section that was unpaired by hand takes no other partner when it changes. Any other new or changed section takes the most alike of the unpaired ones and its old partner, and breaks no other pair.
- Sections with one title, such as two "Questions", are told apart by their places among the others, both from one Apply to the next and between the versions. Where that can't tell them apart, the first goes with the first and the second with the second, or else the earliest is taken. So of two copies back to back, deleting either keeps the first one's choice. Two copies that are paired stay so, wherever they're moved.
- The pencil keeps the choice, and pairs nothing. Two sections that it makes the same stay apart until the next Apply.
- In the pencil, Enter takes just what's typed, which heads the list of suggestions. A click or the arrow keys take another. If no suggestions are showing, Escape closes the whole form, unsaved and without asking.

### Ordering and timing the day

Under Timetable, you can drag sections into order, follow either instructor's order, and set the day's hours and breaks.

- Choosing a section also moves any section that's ahead of what it needs. Dragging doesn't, and the page reports the gap.
- A section is last in both versions if their last sections are paired or have one title. It goes last when it's chosen, settled or put back. After each choice that keeps a section, only those that rest on it come after it. Once something has been dragged, it still joins the lesson at the end, but isn't moved back there until an instructor's order is followed.
- A break never splits a section, so one that's longer than the longest stretch runs whole.
- Lunch takes the gap between sections that's nearest its time. If it finds none, as when one long section runs through to the end, there's no lunch, and the lesson can still be ready.
- The picture at the top shows each instructor's day, with the merged one between them. Point at a section to see what would come along with it. Where there's no room for all of the hours, it labels every other one.

### Cutting

The Timetable offers three kinds of cut. One press makes any of them, and one Undo takes it back.

- A **safe cut** takes one section that the rest can do without. Any number of them can be made together.
- A **topic cut** takes one section, then each section that this leaves without something it needs, and so on. There's one for each section, unless it would take only that section, an essential one, or the whole lesson.
- A **plan** is offered when the lesson runs over, and may take any sections that aren't essential. It strands nothing, leaves something to teach, and ends within the day.

Each topic cut or plan shows its sections, their minutes, the ideas lost and the new end. Pointing at one, or reaching it by keyboard, marks its sections in the running order and the picture. None is offered while a section has an unmet need.

- A cut is named by its title and its start time, since titles can repeat.
- The breaks and lunch are laid out afresh after a cut, so it can end the lesson later. It's still offered, and the Timetable says how much later after its end time.
- Long lists are folded to six topic cuts, and each cut or plan to five sections and twelve ideas, with a button that shows them all. Its figures and marks always cover all that it takes. On a narrow screen the topic cuts come after the running order.

There are two plans. "Keep the topics" is the best of all plans. "Keep the practice" is the best of those that drop an exercise only where something it needs is no longer provided before it.

- Best means the fewest ideas lost, then the fewest minutes of exercises cut, then the fewest minutes of sections cut. Of two that still tie, it's the one that keeps the earliest section on which they differ. An idea is lost when no remaining section teaches it, and files aren't ideas.
- No plan has a section that could be put back by itself, and leave a plan of the same kind. So "Keep the practice" may cut a section that there's time for, if there's no time for the exercise that it would make possible.
- With more than 18 sections that aren't essential, a plan may fall short of the best or be missed. The page then always says that it hasn't tried everything, and says that a plan wasn't found, not that there's none. Even so, "Keep the topics" is found whenever some of the safe cuts would fit.
- Plans appear within two seconds, even with 60 sections. That's timed by hand: the hardest lessons that were tried took about a second.

### Teaching from the handout

Under Handout, you can print the lesson with its times, or download it as Markdown. Its list for running late has the safe cuts, and then the Timetable's topic cuts of up to 120 minutes, in lesson order. No topic is listed while a need is unmet.

- A topic is one item, to be skipped whole. It names all its sections with their start times, as in "A with B, C and D". Only the safe cuts' rows are marked "safe to cut".
- The sheet gives each item a line, with its minutes. The download has the same items in the same order, with semicolons between them and no minutes.
- Two items can share sections, so skipping both may save less than their sum. The sheet doesn't warn of that.
- The list says "in any combination", so **a topic is left off if skipping it along with other items would strand a section,** and the sheet doesn't say that it was. That can only happen where two sections provide the same thing. The safe cuts always stay, and of two topics that clash, the later one does. The Timetable still offers them all, since it works them out afresh after each cut.

### Saving and sharing

- Work is saved in the browser. A browser that's killed may lose the last minute of it.
- Undo goes back 200 steps, until the page is reloaded. It brings back a merge that you've replaced, but not any text that you'd typed and hadn't applied.
- Under File, you can save the whole merge to send to the other instructor. The file leaves out any text that hasn't been applied, and the page doesn't warn of that.
- A merge that was saved by an earlier release counts as dragged. It doesn't say what was paired or unpaired by hand, so that's taken to be wherever its pairs differ from those that the page would make.
- A saved file has each name both as it was typed and as it's matched. If it's edited so that the two disagree, the page shows the one that's matched.

## The proofs and tests in detail

    stet prove    # proves the claims
    stet test     # checks the code and runs its tests

**A lesson is never marked ready while a section needs something that no earlier section provides.** It's proved that:

- A lesson is ready exactly when every need is met by an earlier section, no difference is open, it isn't empty and it ends within the day.
- The verdict is on the very sections that are listed, in that order. Each row has all of its unmet needs, and no others.
- The open differences are just the pairs that nobody has settled and that aren't the same in both versions. Two sections are the same only if nothing differs but the order in which they list ideas and files.

**A suggested cut never strands a later exercise,** or any other section. Of the safe cuts, it's proved that:

- Whichever of the suggestions are taken, no section lacks anything that it had. An essential section is never suggested.
- If the lesson is out of order, each need that some order of it could meet can still be met by some order afterward.
- Any other section is essential, or would make the list unsafe. So a section that nothing needs is always suggested, unless it's essential.
- Making a cut takes out the sections that it names and no others, moves nothing, and gives the end time that it showed.

**A topic cut or a plan never strands a section or takes an essential one, and does what it showed.** It's proved that:

- Once it's made, every section that stays has its needs met by an earlier one, and the essential ones are all there. None is offered while a need is unmet, and no plan while the day fits.
- It takes just the sections that it lists, whose minutes are its total, and loses just the ideas that it lists. It adds and moves nothing, reopens no pair, and gives the end time that it showed.
- The topic cuts are exactly those that are described above, in lesson order.
- A plan leaves something to teach, ends within the day, keeps as many exercises as it said, and has no section that could be put back by itself. Two that are the same are listed once, with both names.
- "Keep the practice" never drops an exercise that the sections before it would still prepare learners for.
- With up to 18 sections that aren't essential, each plan is the best of its kind, ties included, and is missing only if there's none. With any number, "Keep the topics" is found if some of the safe cuts would fit and leave something to teach.

**The handout's list can be skipped in any combination.** It's proved that:

- Whichever items are skipped, each of them whole, no section that stays lacks anything that it had. No item has an essential section.
- The list is all the safe cuts, and then topic cuts of up to 120 minutes in lesson order. It has no topic while a need is unmet.
- With every need met, such a topic is left off only if skipping it along with other items could strand a section.
- An item's start times are those of the handout's rows, and its minutes are the sum of its sections'.

**Section and break minutes add up exactly to the length shown.** It's proved that:

- Each row has its section's minutes, the length is the sum of the rows and their breaks, and the clock times run from start to end with no overlap or idle minute.
- Each break and lunch has the minutes that the instructors set. A break comes between two sections just when the second would make the stretch too long, unless lunch comes there.
- Lunch comes at most once, between two sections, as soon as teaching one more wouldn't bring it nearer its time. There's none if it's off or outside the day, or if the lesson ends first.

**A choice brings along what it needs.** It's proved that:

- The pair is settled, what's kept is in the lesson, and no section of another pair is taken out. Another pair is settled only if one of its sections comes along. Keeping neither adds and moves nothing.
- If sections from the two versions could, in some order, teach what the kept sections need, then those and all that comes along have every need met by an earlier section.
- In that case, nothing comes along that the kept sections could do without, and the pair's other section stays only if they need it.
- A card lists exactly the sections that the choice would add or strand. That leaves out the pair's other section, if it would have to stay.
- Putting sections in teaching order meets every need that some order could, never drops or repeats a section, and leaves a good order alone.

It's also proved that:

- After any run of choices, moves and revisions, no card's section is in the lesson twice, or while its pair is open. A saved merge is checked for that as it's read.
- After any Apply, no section stands apart from its exact copy in the other version, unless one of them is paired with another copy.
- "Settle the rest" leaves no difference open, keeps that instructor's section in each pair that was open, and takes nothing out of the lesson.
- Automatic pairing never uses a section twice, and leaves two sections that are alike enough apart only if one has a partner that's at least as alike. That's proved of the sections that are free to pair in one Apply. Which those are is only tested.
- Two sections are alike enough to pair if they're the same, or share a title that isn't all filler such as "Exercise". Two others never are if they share no idea, no file and no word of their titles.

These are only tested:

- Reading and writing the Markdown, matching names whatever their capitals, and showing them as they were typed.
- What comes along with a section that the two versions can't fully prepare for, as when one of its needs is misspelled. That's compared with a search of every order, on small lessons.
- How near the best a plan comes with more than 18 sections that aren't essential. In a trial on made-up lessons of 24 sections, nine plans in ten were the very best and none was missed.
- The start times that a cut or a plan shows on the Timetable, the warning that a cut ends the lesson later, and telling a file from an idea.
- How the handout's items are worded, which of two topics that clash is listed, that the sheet and the download agree, and that a download opens as a version.
- Which section comes along or is suggested as a cut when either of two would do, where a new or dragged section goes, that the last section stays last, what else "Settle the rest" brings along, and whether the likeness of two sections is what a person would say.
- That a revision or the pencil changes the right sections and reopens the right pairs, which of two identical sections is which, that what was paired or unpaired by hand stands, and which reason and remedy are given for a gap.
- That each cut is named so that it can mean just one row, and that no form saves over a newer change unasked.
- All that the page draws, how its figures are written, and that each button makes the right change. Its tests read the three rules back off the page, and try each reason for not being ready by itself. Printing has only been looked at.

## The code

`stet release` writes the site to site/dist. The state is in site/src/workshop.stet, and site/src/views draws it. The rules are in site/src/rules, which has no vars or views, and their lemmas are in its proofs folder.

- needs, cuts, timetable and review hold the brief's three rules, and section holds the names.
- pairing guesses which sections are related, comparison changes the pairs, and handiwork has what was done to them by hand.
- merge has the work in progress, with a part each for choosing, revising, pairing by hand and the closing section. ordering finds what comes along.
- topics and plans work out the larger cuts, skips picks those for the handout, and agenda lists them all as they're shown.

The tests of the rules share rules/helpers.tests, and those of the page share views/page_steps.tests.

The page uses Stet's look, sortable, data_table, code_view, undo, uploads, icons, dialog, toasts, tabs, menus, tooltips, shortcuts and combobox. It leaves three parts that might have fitted:

- diff_view compares running text, and a pair here differs by its minutes and its sets of names.
- panes would resize the two versions separately, but each pair has to stay on one row.
- data_table draws the ideas, but not the running order, which is dragged, or the handout, which is a document with notes and breaks between its sections.
