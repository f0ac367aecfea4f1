# Two Instructors, One Lesson

Two instructors have each adapted the same computing lesson. This page merges their versions, section by section, into one timed lesson in which nothing is used before it's taught and the day still fits. It runs in the browser with no server, and opens on an example.

It's written in Stet, whose pages are experimental. It has only been tried in Chromium.

    stet run --watch    # serves it at http://127.0.0.1:8080, and needs Node 22.15 or later
    stet test           # checks the code and runs its tests
    stet prove          # proves the claims
    stet release        # writes the site to site/dist

## Using it

The picture at the top shows each instructor's day, with the merged one between them. Point at a section to see what would come along with it.

1. **Versions.** Paste, type or open each instructor's version, in the Markdown below.
2. **Compare.** Related sections are side by side. Use one, both or neither. Each card says what it would bring along, and what it would strand. If the page has paired them wrongly, unpair them or pair them yourself.
3. **Timetable.** Drag sections into order, set the day's hours and breaks, and make safe cuts.
4. **Ideas.** See where each idea and file is taught, and which the merge has lost.
5. **Handout.** Print the lesson with its times and safe cuts, or download it as Markdown.

Work is saved in the browser, and Undo goes back 200 steps until the page is reloaded. Under File, you can save the whole merge to send to the other instructor.

```markdown
# The Unix Shell
instructor: Maya

## Pipes (30 min, essential)
- teaches: pipes
- makes: counts.txt
> A note for whoever teaches it.

## The busiest site (15 min, exercise)
- needs: pipes, counts.txt
```

## The rules that it keeps

**A lesson is never marked ready while a section needs something that no earlier section provides.** It's proved that a lesson is ready exactly when that holds, no difference is open, it isn't empty and it ends within the day. It's also proved that the unmet needs that are found are all of them, and no others. Reading the Markdown, spelling names alike, and gathering the chosen sections and the count of open differences are only tested.

**A suggested cut never strands a later exercise,** or any other section. It's proved that the suggestions are safe in any combination: a need that was met is still met, and a lesson that could be taught still can be. It's proved that an essential section is never suggested, and that "Cut to fit the day" picks only from the suggestions. That its cuts do fit is checked on every call. That a section which nothing needs is always suggested, and that the Cut button removes the section that it names, are only tested.

**Section and break minutes add up exactly to the length shown.** It's proved that each section gets its own minutes, that the length is the sum of the sections and the breaks, and that the clock times run from start to end with no overlap or idle minute. Where the breaks fall, and how the figures are written, are only tested.

It's also proved that putting sections in teaching order never drops or repeats one, and that automatic pairing never uses a section twice. These are only tested:

- What comes along with a section is enough, and none of it could be left behind. A teachable order is found whenever there is one. Both are compared with a search of every order, on small lessons.
- No run of choices, moves and revisions leaves a merge inconsistent.
- All that the page draws. Its tests read back the times, totals, lists and picture. Printing has only been looked at.

## What the brief left open

- Ideas match by name, whatever their capitals, so both instructors have to use the same words. A name with a dot or a slash and no space is a file's, and there capitals count.
- Nothing counts as known beforehand. List what learners bring under a first section, such as a welcome.
- A line of Markdown that isn't understood is refused, so that a misspelled `needs` can't pass for a note.
- A section that's the same in both versions starts in the lesson. Every other pair has to be settled.
- What comes along is taken from the same instructor where it can be, and sections that were turned down are the last resort. It's added to the lesson, and never replaces an earlier choice.
- Choosing a section also moves any section that's ahead of what it needs. Dragging doesn't, and the page reports the gap.
- Applying new Markdown reopens the pairs whose sections have changed, and knows a section by its title. The pencil edits a section and keeps the choice.
- A break never splits a section, so one that's longer than the longest stretch runs whole. Lunch takes the gap that's nearest its time.
- The merged lesson has the title of the version on the left.
- A choice takes about a tenth of a second with 30 sections in each version, and about half a second with 60.

## The code

site/src/rules has the rules, with no vars or views: needs, cuts, timetable and review hold the three above. site/src/views draws them, and site/src/workshop.stet holds the state.

The page uses Stet's look, sortable, data_table, code_view, undo, uploads, icons, dialog, toasts, tabs, menus, tooltips, shortcuts and combobox. It leaves three parts that might have fitted:

- diff_view compares running text, and a pair here differs by its minutes and its sets of names.
- panes would resize the two versions separately, but each pair has to stay on one row.
- data_table draws the ideas, but not the running order, which is dragged, or the handout, which is a document with notes and breaks between its sections.
