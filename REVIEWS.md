# Reviews

## 2027-01-08, at 4dc36a8

I drove the built page in Chromium, with real keys, pastes and printing. Two bugs turned up, and
neither is in the counting.

- On 70 random sheets, I took 1,120 steps that keep, add, copy and remove mergers, send cover, send
  adults home and enroll, with an undo and a redo of each change. The tabs, counts, stretches,
  suggestions, early leaves, closed rooms and trial row always matched a model of my own.
- I tried odd times and room names, block pastes, double clicks, two tabs, full storage, and files
  that were cut short, older or had an impossible plan.
- An edit takes under a second with 300 children in 15 rooms, and 6 s with 1,000 in 40.

"The ticket's sheet" below is the three rooms in TICKET.md's cases.

### Bugs

**1. Sheet > Print leaves out most of the children of a large program.**
- Input: a sheet with 150 children, and no search or filter. Choose Print from the Sheet menu, and
  save it as a PDF.
- Right: all 150 are listed. README.md says that the menu prints the sheet, and that only the search
  and the room filter hide anyone, under a line that says so.
- Seen: 19 children, a small "[… +131]", and then four pages with only the column headings. There's
  no "Showing" line. In a 1400×900 window it happens with 112 children, and not with 111. Printing
  that isn't started from that menu lists everybody.

**2. Hours from 6-something in the morning to the afternoon are refused when the end says pm.**
- Input: type `6:30-5:30` as a child's hours, which asks for am or pm, and then `6:30-5:30pm`. The
  shifts `6:30-2pm`, `6:30-12:30pm` and `6-6pm` go the same way.
- Right: 6:30am to 5:30pm, which is all that it can mean. README.md refuses such a start "unless one
  end says am or pm", and `7-5:30pm` and `6:45-12pm` are accepted as starting in the morning.
- Seen: "“6:30-5:30pm” isn't an arrival and a later pickup, like 3-5:30." That doesn't say how to
  mend it, though `6:30am-5:30pm` works. Nothing wrong is saved.

### For the owner to decide

These follow the rules as they're written, but could hurt somebody.

1. **A later closing time can leave a child with no adult.** On the ticket's sheet, keep "Acorn
   joins Maple at 4:30", send Ann home at 5:00, and retime the merger to 5:20. It's accepted, and a
   4-year-old is alone in Acorn from 5:00 to 5:20. The tab says "20 min short", but there's no
   refusal and no "Check this merger", since a merger is judged only from its own minute on.
2. **So can a copy, on a day that isn't being shown.** Keep that merger and send Ann home on
   Tuesday. Add "Acorn joins Maple" at 5:20 on Monday, and copy. The notice is just "Copied to
   Tuesday, Wednesday, Thursday and Friday.", while Tuesday goes from "Covered" to "20 min short".
   Should the notice say so, or Tuesday keep its plan?
3. **A copy can send children to a room that isn't in use.** If Maple has no children and no adult
   on Friday, Friday still gets "Acorn joins Maple at 4:30". By hand that would be refused.
4. **"Covered" can still rest on misread hours.** As Cy's shift, `3-6, Acorn 04:00-04:30` puts the
   visit at 4am, so he counts in Oak while he's away. `3-9, Acorn 8-8:30` puts it at 8am. In
   `Oak 12-4, 4-4:15, Oak 4:15-6`, a break that lacks its label counts as work. All three say
   "Covered". A child's `6-18:30` is read as 6:00–6:30pm, though `7-18:30` starts at 7am.
5. **Pasting the same children twice adds them twice,** with no warning.
6. **A damaged saved sheet can't be got back from the page,** and after the first edit even the
   warning goes. This was settled before, and is listed only because it loses a week's work.
