# Reviews

## 2027-01-08, at 4dc36a8

I drove the built page in Chromium, with real keys, pastes and printing. Two bugs turned up, and
neither is in the counting.

- On 70 random sheets, I took 1,120 steps that keep, add, copy and remove mergers, send cover, send
  adults home and enroll, with an undo and a redo of each change. The tabs, counts, stretches,
  suggestions, early leaves, closed rooms and trial row always matched a model of my own.
- I tried odd times and room names, block pastes, double clicks, two tabs, full storage, and files
  that were cut short, older or had an impossible plan.
- An edit takes under a second with 300 children in 15 rooms, and 6 s with 1,000 in 40.

"The ticket's sheet" below is the three rooms in TICKET.md's cases.

### Bugs

**1. Sheet > Print leaves out most of the children of a large program.**
- Input: a sheet with 150 children, and no search or filter. Choose Print from the Sheet menu, and
  save it as a PDF.
- Right: all 150 are listed. README.md says that the menu prints the sheet, and that only the search
  and the room filter hide anyone, under a line that says so.
- Seen: 19 children, a small "[… +131]", and then four pages with only the column headings. There's
  no "Showing" line. In a 1400×900 window it happens with 112 children, and not with 111. Printing
  that isn't started from that menu lists everybody.

**2. Hours from 6-something in the morning to the afternoon are refused when the end says pm.**
- Input: type `6:30-5:30` as a child's hours, which asks for am or pm, and then `6:30-5:30pm`. The
  shifts `6:30-2pm`, `6:30-12:30pm` and `6-6pm` go the same way.
- Right: 6:30am to 5:30pm, which is all that it can mean. README.md refuses such a start "unless one
  end says am or pm", and `7-5:30pm` and `6:45-12pm` are accepted as starting in the morning.
- Seen: "“6:30-5:30pm” isn't an arrival and a later pickup, like 3-5:30." That doesn't say how to
  mend it, though `6:30am-5:30pm` works. Nothing wrong is saved.

### For the owner to decide

These follow the rules as they're written, but could hurt somebody.

1. **A later closing time can leave a child with no adult.** On the ticket's sheet, keep "Acorn
   joins Maple at 4:30", send Ann home at 5:00, and retime the merger to 5:20. It's accepted, and a
   4-year-old is alone in Acorn from 5:00 to 5:20. The tab says "20 min short", but there's no
   refusal and no "Check this merger", since a merger is judged only from its own minute on.
2. **So can a copy, on a day that isn't being shown.** Keep that merger and send Ann home on
   Tuesday. Add "Acorn joins Maple" at 5:20 on Monday, and copy. The notice is just "Copied to
   Tuesday, Wednesday, Thursday and Friday.", while Tuesday goes from "Covered" to "20 min short".
   Should the notice say so, or Tuesday keep its plan?
3. **A copy can send children to a room that isn't in use.** If Maple has no children and no adult
   on Friday, Friday still gets "Acorn joins Maple at 4:30". By hand that would be refused.
4. **"Covered" can still rest on misread hours.** As Cy's shift, `3-6, Acorn 04:00-04:30` puts the
   visit at 4am, so he counts in Oak while he's away. `3-9, Acorn 8-8:30` puts it at 8am. In
   `Oak 12-4, 4-4:15, Oak 4:15-6`, a break that lacks its label counts as work. All three say
   "Covered". A child's `6-18:30` is read as 6:00–6:30pm, though `7-18:30` starts at 7am.
5. **Pasting the same children twice adds them twice,** with no warning.
6. **A damaged saved sheet can't be got back from the page,** and after the first edit even the
   warning goes. This was settled before, and is listed only because it loses a week's work.

## 2027-01-08, at 686b1d6

The code is the same as in the review above, so its bugs still stand. This time I looked at how the
grids take keys and clicks, in the released page in headless Chromium. Three more bugs turned up.
The first two save something that wasn't meant, and can leave a short day saying "Covered".

These held up:
- Typing ahead on a slowed processor, odd ages, quoted names and Windows line ends in a paste,
  deleting a block of a search's results, and filtering on room names with `%`, `:` and quotes.
- With 250 children: scrolling while a cell is open, copying a whole column, and downloading the
  sheet and opening it again.
- Ctrl+Z with a form open, coming Back to the page after another tab's edit, killing the browser
  just after an edit, and printing long names in dark mode.

### Bugs

**1. Typing a room's name in a Room cell saves a different room.**
- Input: on the sample, click Sam Okafor's Room cell, which says Oak. Type `Maple`, and press Enter.
- Right: he's in Maple, since that's what was typed, and it's the name of a room.
- Seen: he's saved in **Acorn**, with no notice. The cell shows Maple after the `M`, and Acorn from
  the `a` on. Typing `Oak` gives Acorn too, at any speed, and so does the Staff grid. With rooms
  called Room 1, Room 2 and Room 3, typing `Room 3` moved a child from Room 2 to Room 1.
- On the ticket's sheet, typing `Maple` for a 4-year-old leaves her in Acorn, and every day says
  "Covered". With her in Maple, every day is 1 h 30 min short.
- Pasting the name works, and so does pressing F2 before typing it.

**2. Finishing a cell by clicking the next person can send the next entry to the wrong person.**
- Input: on the ticket's sheet, click Ann's Monday and type `3-6, break 4-4:15, break 5-5:15`.
  Without pressing Enter, click the middle of Bo's Monday, just below. Type `2:30-6`, and Enter.
- Right: Ann has her two breaks, Bo works 2:30–6:00, and Monday is "30 min short". README.md says
  that the cells change only the people who were picked.
- Seen: **Ann's** Monday becomes `2:30–6:00`, her breaks are gone, Bo is unchanged, and Monday says
  "Covered". There's no notice. The click, with the mouse held still, selects both cells and makes
  Ann's the current one. Delete at that point clears both shifts. Undo does bring them back.
- It happens on the sample too, with Marcus and Luis on Tuesday. It didn't with just one break, or
  with Enter before the click.
- The Children grid does the same when it's sorted. Sort by age, type `10` as the first child's age,
  click the fifth child's Monday and type hours. The sixth child gets them.

**3. After a look at another browser tab in the middle of a cell, the grid ignores the keyboard.**
- Input: type `3-5` in Ann's Monday, switch to another tab and back, and type `:30` and Enter.
- Right: the cell is still open and becomes `3:00–5:30`, or at least the grid answers the keys.
- Seen: `3:00–5:00` is saved. The cell is still the current one, but typing, Enter and the down
  arrow do nothing until a cell is clicked. Switching tabs with no cell open does no harm.

### For the owner to decide

1. **Under the room filter, moving a child and tabbing on edits the next child.** Filter on Acorn,
   and in the first Room cell type `M`, Tab, `3-6` and Enter. She moves to Maple and leaves the
   list, and the child who was below her gets the hours.
2. **Tab can't skip a day.** It moves to the next day only from an open cell. After `3-4`, Tab, Tab,
   the focus is on the Name heading, and the rest of the week's typing is dropped with no notice.
3. **Long names are cut off on screen, even in a wide window.** Maria Fernanda Rodriguez and Maria
   Fernanda Gonzalez are both "Maria Fernanda …" in the grid. The printout has them in full.
