# Two Instructors, One Lesson

Two instructors have each adapted the same computing lesson. This page helps them merge their versions, section by section, into one timed lesson in which nothing is used before it's taught and the day still fits. It runs in the browser with no server.

To start it, run this in the project's folder and open http://127.0.0.1:8080. It needs Stet, and Node 22.15 or later.

    stet run --watch

The page opens on a full-sized example that you can play with. Stet's pages are experimental, and this one has only been tried in Chromium.

## A worked example

Press "merge your own lesson". Under Versions, paste Ada's version over the text on the left, and press Apply below it.

```markdown
# The Unix Shell
instructor: Ada

## Setup (15 min, essential)
- makes: birds.csv

## Pipes (40 min)
- needs: birds.csv
- teaches: pipes

## Count the owls (20 min, exercise)
- needs: pipes
> Work in pairs.
```

Paste Ben's version over the text on the right, and apply that too.

```markdown
# The Unix Shell
instructor: Ben

## Setup (15 min, essential)
- makes: birds.csv

## Pipes (30 min)
- needs: birds.csv
- teaches: pipes

## Loops (30 min)
- teaches: loops

## Rename the files (15 min, exercise)
- needs: loops
```

Go to Compare. Setup is the same in both, so it's in the lesson already, and there are 4 differences to settle.

1. Press "Use Ada’s" on Count the owls. That exercise needs pipes, so her Pipes comes along, as its card said it would.
2. Press "Settle the rest Ben’s way", which adds his Loops and its exercise.

The page now says "Ready to teach". Go to Timetable, where the lesson runs from 09:00 to 11:15 with a break worked in.

| Starts | Section | Length |
|-|-|-|
| 09:00 | Setup | 15 min |
| 09:15 | Pipes | 40 min |
| 09:55 | Count the owls | 20 min |
| 10:15 | Break | 15 min |
| 10:30 | Loops | 30 min |
| 11:00 | Rename the files | 15 min |

Beside it are two safe cuts, which nothing else depends on.

- Count the owls: 20 min from 09:55, to end at 10:55.
- Rename the files: 15 min from 11:00, to end at 11:00.

There are also two topic cuts, each of which takes a section with the exercise that rests on it.

- Pipes: 2 sections, 60 min, to end at 10:00. Loses pipes.
- Loops: 2 sections, 45 min, to end at 10:15. Loses loops.

Press Cut to make one, or go to Handout to print the lesson with a list of what to skip if you're running late.

## What is proved, and what is only tested

Stet proves these for every lesson:

- A lesson is never marked ready while a section needs something that no earlier section provides.
- No cut that the page suggests strands a later section, or takes an essential one.
- Section and break minutes add up exactly to the length shown.
- Choosing a section brings along what it needs, if the two versions can provide all of that.

The proofs begin with the sections as they were read from the Markdown, and end with the rows, cuts and verdict that the page is given to draw. Reading the Markdown, matching names and drawing the page are only tested. So is most of how sections are paired, and where each goes in the lesson. Nor is it proved that the page never crashes or hangs. [The proofs and tests in detail](#the-proofs-and-tests-in-detail) has the whole list.

## Using it

The picture at the top shows each instructor's day, with the merged one between them. Point at a section to see what would come along with it.

1. **Versions.** Paste, type or open each instructor's version, in the Markdown below.
2. **Compare.** Related sections are side by side. Use one, both or neither. Each card says what it would bring along, and what it would strand. If the page has paired them wrongly, unpair them or pair them yourself.
3. **Timetable.** Drag sections into order, set the day's hours and breaks, and make safe cuts or cut whole topics. If the lesson runs over, take one of two plans that fit the day.
4. **Ideas.** See where each idea and file is taught, and which the merge has lost.
5. **Handout.** Print the lesson with its times and a list of what to skip if you're running late, or download it as Markdown.

Work is saved in the browser, and Undo goes back 200 steps until the page is reloaded. A browser that's killed may lose the last minute of work. Under File, you can save the whole merge to send to the other instructor.

## Topic cuts and plans

A **topic cut** takes one section, then each section that this leaves without something it needs, and so on. There's one for each section, unless it would take only that section, an essential one, or the whole lesson.

A **plan** may take any sections that aren't essential. It strands nothing, leaves something to teach, and ends within the day once the breaks and lunch are laid out afresh.

- "Keep the topics" is the best of all plans. "Keep the practice" is the best of those that drop an exercise only where something it needs is no longer provided before it.
- Best means the fewest ideas lost, then the fewest minutes of exercises cut, then the fewest minutes of sections cut. Of two that still tie, it's the one that keeps the earliest section on which they differ. An idea is lost when no remaining section teaches it, and files aren't ideas.
- With more than 18 sections that aren't essential, a plan may fall short of the best or be missed, and the page says that it hasn't tried everything. Even so, "Keep the topics" is found whenever some of the safe cuts would fit, and no plan has a section that could be put back by itself.
- Plans appear within two seconds, even with 60 sections. That's timed by hand: the hardest lessons that were tried took about a second.

Each shows its sections, their minutes, the ideas lost and the new end. Pointing at one, or reaching it by keyboard, marks its sections in the running order and the picture. One press makes it, and one Undo takes it back. None is offered while a section has an unmet need.

## The handout's list for running late

It has the safe cuts, and then the Timetable's topic cuts of up to 120 minutes, in lesson order. No topic is listed while a need is unmet.

- A topic is one item, to be skipped whole. It names all its sections with their start times, as in "A with B, C and D".
- The sheet gives each item a line, with its minutes. The download has the same items in the same order, with semicolons between them and no minutes.
- Only the safe cuts' rows are marked "safe to cut".
- The list says "in any combination", so **a topic is left off if skipping it along with other items would strand a section.** That can only happen where two sections provide the same thing. The safe cuts always stay, and of two topics that clash, the later one does. The Timetable still offers them all, since it works them out afresh after each cut.

## The rules that it keeps

The proofs begin with the sections as they were read from the Markdown, and end with the rows, cuts and verdict that the page is given to draw. Reading and drawing are only tested. Nor is it proved that the page never crashes or hangs.

**A lesson is never marked ready while a section needs something that no earlier section provides.** It's proved that:

- A lesson is ready exactly when every need is met by an earlier section, no difference is open, it isn't empty and it ends within the day.
- The verdict is on the very sections that are listed, in that order. Each row has all of its unmet needs, and no others.
- The open differences are just the pairs that nobody has settled and that aren't the same in both versions. Two sections are the same only if nothing differs but the order in which they list ideas and files. Where a section comes in each version isn't compared.

**A suggested cut never strands a later exercise,** or any other section. Of the safe cuts, it's proved that:

- Whichever of the suggestions are taken, no section lacks anything that it had. An essential section is never suggested.
- If the lesson is out of order, each need that some order of it could meet can still be met by some order afterward.
- Any other section is essential, or would make the list unsafe. So a section that nothing needs is always suggested, unless it's essential.
- Making a cut takes out the sections that it names and no others, moves nothing, and gives the end time that it showed.

**A topic cut or a plan never strands a section or takes an essential one, and does what it showed.** It's proved that:

- Once it's made, every section that stays has its needs met by an earlier one, and the essential ones are all there. None is offered while a need is unmet, and no plan while the day fits.
- It takes just the sections that it lists, whose minutes are its total, and loses just the ideas that it lists. It adds and moves nothing, reopens no pair, and gives the end time that it showed.
- The topic cuts are exactly those that are described above, in lesson order.
- A plan leaves something to teach, ends within the day, keeps as many exercises as it said, and has no section that could be put back by itself. Two that are the same are listed once, with both names.
- "Keep the practice" never drops an exercise that the sections before it would still prepare learners for.
- With up to 18 sections that aren't essential, each plan is the best of its kind, ties included, and is missing only if there's none. With any number, "Keep the topics" is found if some of the safe cuts would fit and leave something to teach.

**The handout's list can be skipped in any combination.** It's proved that:

- Whichever items are skipped, each of them whole, no section that stays lacks anything that it had. No item has an essential section.
- The list is all the safe cuts, and then topic cuts of up to 120 minutes in lesson order. It has no topic while a need is unmet.
- With every need met, such a topic is left off only if skipping it along with other items could strand a section.
- An item's start times are those of the handout's rows, and its minutes are the sum of its sections'. Two items can share sections, so skipping both may save less than their sum.

**Section and break minutes add up exactly to the length shown.** It's proved that:

- Each row has its section's minutes, the length is the sum of the rows and their breaks, and the clock times run from start to end with no overlap or idle minute.
- Each break and lunch has the minutes that the instructors set. A break comes between two sections just when the second would make the stretch too long, unless lunch comes there.
- Lunch comes at most once, between two sections, as soon as teaching one more wouldn't bring it nearer its time. There's none if it's off or outside the day, or if the lesson ends first. A lesson with no lunch can still be ready.

**A choice brings along what it needs.** It's proved that:

- The pair is settled, what's kept is in the lesson, and no section of another pair is taken out. Another pair is settled only if one of its sections comes along. Keeping neither adds and moves nothing.
- If sections from the two versions could, in some order, teach what the kept sections need, then those and all that comes along have every need met by an earlier section.
- In that case, nothing comes along that the kept sections could do without, and the pair's other section stays only if they need it.
- A card lists exactly the sections that the choice would add or strand. It doesn't say when the pair's other section would have to stay.
- Putting sections in teaching order meets every need that some order could, never drops or repeats a section, and leaves a good order alone.

It's also proved that:

- After any run of choices, moves and revisions, no card's section is in the lesson twice, or while its pair is open. A saved merge is checked for that as it's read.
- After any Apply, no section stands apart from its exact copy in the other version, unless one of them is paired with another copy. The pencil pairs nothing, so two sections that it makes the same stay apart until the next Apply.
- "Settle the rest" leaves no difference open, keeps that instructor's section in each pair that was open, and takes nothing out of the lesson.
- Automatic pairing never uses a section twice, and leaves two sections that are alike enough apart only if one has a partner that's at least as alike. That's proved of the sections that are free to pair in one Apply. Which those are is only tested.
- Two sections are alike enough to pair if they're the same, or share a title that isn't all filler such as "Exercise". Two others never are if they share no idea, no file and no word of their titles.

These are only tested:

- Reading and writing the Markdown, matching names whatever their capitals, and showing them as they were typed.
- What comes along with a section that the two versions can't fully prepare for, as when one of its needs is misspelled. That's compared with a search of every order, on small lessons.
- How near the best a plan comes with more than 18 sections that aren't essential. In a trial on made-up lessons of 24 sections, nine plans in ten were the very best and none was missed.
- The start times that a cut or a plan shows on the Timetable, the warning that a cut ends the lesson later, and telling a file from an idea.
- How the handout's items are worded, which of two topics that clash is listed, that the sheet and the download agree, and that a download opens as a version.
- Which section comes along or is suggested as a cut when either of two would do, where a new or dragged section goes, that the last section stays last, what else "Settle the rest" brings along, and whether the likeness of two sections is what a person would say.
- That a revision or the pencil changes the right sections and reopens the right pairs, which of two identical sections is which, that pairs made or split by hand stand, and which reason and remedy are given for a gap.
- That each cut is named so that it can mean just one row, and that no form saves over a newer change unasked.
- All that the page draws, how its figures are written, and that each button makes the right change. Its tests read the three rules back off the page, and try each reason for not being ready by itself. Printing has only been looked at.

## What the brief left open

- Ideas match by name, whatever their capitals, so both instructors have to use the same words. That has a limit for commands: **`ls -R` meets a need for `ls -r`.** A name with a dot or a slash and no space is a file's, and there capitals count.
- Each name is saved and shown with the capitals that were typed, and a section that lists two spellings keeps both. Two takes that differ in capitals are a difference to settle. The Ideas table has one row for each idea, under the first spelling in the left version, or else the right.
- Nothing counts as known beforehand. List what learners bring under a first section, such as a welcome.
- A line of Markdown that isn't understood is refused, so that a misspelled `needs` can't pass for a note. So is one that wouldn't be kept: a second title or instructor, or a note above the first section. The exception is the block of notes that a downloaded handout begins with, which is passed over.
- A section that's the same in both versions starts in the lesson. Every other pair has to be settled.
- What comes along is taken from the same instructor where it can be, and sections that were turned down are the last resort. It's added to the lesson, and never replaces an earlier choice. "Both" and "Settle the rest" say what came along afterward, and not before.
- For a section with a need that nobody provides, a companion that has such a need too counts as well as a sound one. Each gap is listed.
- A section is last in both versions if their last sections are paired or have one title. It goes last when it's chosen, settled or put back. After each choice that keeps a section, only those that rest on it come after it. Once something has been dragged, it still joins the lesson at the end, but isn't moved back there until an instructor's order is followed. A merge that was saved by an earlier release counts as dragged.
- Choosing a section also moves any section that's ahead of what it needs. Dragging doesn't, and the page reports the gap.
- Applying new Markdown reopens the pairs whose sections have changed, and knows a changed section by its title. It asks first if the version has changed since the typing began. The pencil edits a section and keeps the choice.
- In the pencil, Enter takes just what's typed, which heads the list of suggestions. A click or the arrow keys take another.
- Apply pairs exact copies first, whatever they were paired with. Short of that, pairs that were made or split by hand stand. Any other new or changed section takes the most alike of the unpaired ones and its old partner, and breaks no other pair. A section that loses its partner is settled again. One that Apply gives a new title counts as new.
- A merge that was saved by an earlier release doesn't say what was done by hand. That's taken to be wherever its pairs differ from those that the page would make.
- Sections with one title, such as two "Questions", are told apart by their places among the others, both from one Apply to the next and between the versions. Where that can't tell them apart, the first goes with the first and the second with the second, or else the earliest is taken. So of two copies back to back, deleting either keeps the first one's choice. Two copies that are paired stay so, wherever they're moved.
- A section "could be put back" if what's left would still be a plan of the same kind. So "Keep the practice" may cut a section that there's time for, if there's no time for the exercise that it would make possible.
- With more than 18 sections that aren't essential, the page always says that it hasn't tried everything, and says that a plan wasn't found, not that there's none.
- Long lists are folded to six topic cuts, and each cut or plan to five sections and twelve ideas, with a button that shows them all. Its figures and marks always cover all that it takes. On a narrow screen the topic cuts come after the running order.
- A cut can end the lesson later, since the breaks are laid out afresh. It's still offered, and the Timetable says how much later after its end time.
- A cut is named by its title and its start time, since titles can repeat.
- A break never splits a section, so one that's longer than the longest stretch runs whole. Lunch takes the gap that's nearest its time.
- Where the picture has no room for all of its hours, it labels every other one.
- The merged lesson has the title of the version on the left.
- A choice takes about a tenth of a second with 30 sections in each version, and about half a second with 60.

## The code

site/src/rules has the rules, with no vars or views: needs, cuts, timetable and review hold the brief's three, topics and plans work out the larger cuts, skips picks those for the handout, merge and agenda carry them over to what's shown, and ordering finds what comes along. Lemmas are in its proofs folder. site/src/views draws them, and site/src/workshop.stet holds the state.

The page uses Stet's look, sortable, data_table, code_view, undo, uploads, icons, dialog, toasts, tabs, menus, tooltips, shortcuts and combobox. It leaves three parts that might have fitted:

- diff_view compares running text, and a pair here differs by its minutes and its sets of names.
- panes would resize the two versions separately, but each pair has to stay on one row.
- data_table draws the ideas, but not the running order, which is dragged, or the handout, which is a document with notes and breaks between its sections.
