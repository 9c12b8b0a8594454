# After School Ratio Sheet

This web page is for the director of an after-school program, who has to keep enough adults in every
room at every minute. She types in her rooms, her ratios, each child's usual hours and each adult's
shifts. The page shows where a room is short, who could cover it, when two rooms could merge, who
could go home early, and which days have a place for a waiting child.

It has no server, and keeps the sheet in her browser. It's written in Stet, whose pages are
experimental, and it has been tried only in Chromium.

## Getting started

Run `stet run --watch`, which needs Node 22.15 or later, and open http://127.0.0.1:8080. The page
opens on a sample week, whose ratios are made up. To find Monday's shortages and cover them:

1. Look at Monday's tab, which says "16 min short". The timeline has a red bar wherever an adult is
   missing, and you can move along it to read any minute.
2. Look under "Uncovered stretches". It lists "Acorn, 4:29–4:30" and "Maple, 4:00–4:15".
3. Click "Send Luis at 4:00", since Oak can spare him. Monday is now "1 min short".
4. Click "Send Luis at 4:29". Monday is "Covered", and both visits are in his shift in the Staff
   grid. Undo, at the top of the page, takes back one step at a time.

"Start your own" empties the sheet, and asks for your rooms and ratios. Then type your children and
staff in the two grids, or paste their rows from a spreadsheet.

## What's proved, and what's only tested

The rest of this file gives the page's rules by subject. **Each subject says which of its rules are
proved, and those hold for every sheet.** They include how people are counted, how shortages are
found, and that cover or an early leave never makes a room short. The other rules are only tested.

The proofs cover the working out, in site/src/rules. So these are only tested too:

- Reading what's typed is tested. That takes in splitting a cell into its parts, reading times,
  labels, numbers and pasted rows, and deciding whether two spellings are the same name. So is that
  a good entry, paste or setup form is accepted, with its names as they were typed.
- All that's drawn is tested, as are saving, undo, files and the words of notices and refusals. Page
  tests read back the figures and lists, measure the bars, and check that each control hands the
  rules the right day, room and person. Scripts switch real tabs, and print up to 400 children.
- Plans, copies, cover, early leaves and enrolling are also compared with a slow model, on random
  afternoons.

It isn't proved that the page never panics. Any index or sum that isn't proved safe is checked as
the page runs.

## How rooms are counted

Ages are whole years, up to 21, and a capacity or a ratio is at most 999. A stricter ratio for an
older age is refused, since the youngest child's ratio would then leave an older one short. A day's
"16 min short" adds up all of its rooms' uncovered stretches, and each stretch is described by its
worst minute.

These are proved:

- A child counts from her arrival until her pickup. A pickup at 5:00 counts through 4:59, and so
  does a shift that ends then.
- The youngest child present sets the ratio, and the need is rounded up. That many adults are
  enough, and one fewer isn't.
- An adult never counts in two rooms at once, or during a break. Whatever rooms have merged, each
  child who is present and each adult on duty counts in exactly one room.
- Even a one-minute shortage is found. A minute is in an uncovered stretch exactly when the room is
  short then. At any other minute, the room also meets the ratio for each child's own age.
- The red bars cover just the uncovered stretches, with one for each missing adult, and the timeline
  takes in every child's hours.
- A day is "Covered" exactly when it has children, no room is ever short or over its capacity, and
  its shifts can be relied on (see "A day in doubt").

## Entering people

### Typing a time

A child's day is typed like `3-5:30`, or `3-4, 4:45-6` with a club between. Hours can't run past
midnight. A time may say am or pm, or be on a 24-hour clock. A leading zero means that clock, unless
the span says am or pm. When a time doesn't say, the page reads it like this:

- If neither end says, a start from 8 to 11:59 is in the morning, and one from 12 to 5:59 is in the
  afternoon. A start from 6:00 to 7:59 is refused, and the page asks for am or pm.
- If only the end says, the start is after noon if that comes before the end, and otherwise in the
  morning. So `8-9pm` starts at 8pm, and `8-5pm` at 8am. But `5-3pm` is refused, since a start is
  put before 6am only if the span ends by noon.
- An end that doesn't say is the first such time from the start on.

Each span is read by itself. So **a span that starts before 6am or from 8pm on has to say so, and
the page doesn't ask:** in `3-9, Oak 8-8:30` the visit is at 8am. Morning times always show "am",
and evening hours show "pm", as in `6:00–6:30pm`. What's shown reads back with the same meaning.

It's proved that a start from 6:00 to 7:59 follows the second rule, and so is accepted, with any end
that's given as noon or later. An end of "12am" is only tested.

### Typing a shift

An adult's day is typed like `2:30-6, break 4-4:15, Oak 5-5:30`. A part that names a room is a
visit, which is work in that room in place of their usual one. A shift that names two rooms for one
minute is refused.

Each break and each visit needs its own label, so `12-6, break 2-2:15, 4-4:15` is refused. That goes
for any unlabeled hours that overlap or touch other unlabeled hours, or overlap a longer visit,
unless the visit is all within the hours and there's no break. Any others are work in the usual
room, as in the split shift `12-2, 3-6`, or the middle of `Oak 12-4, 4-4:15, Oak 4:15-6`.

These are proved:

- A typed shift is saved whole, or refused.
- A break has to overlap the work, or just fill a gap in it, as in `12-4, break 4-4:15, 4:15-6`. No
  such break is refused as outside its shift.
- A break that lacks its label is caught if it overlaps or touches other unlabeled hours, or is
  inside a longer visit. Catching one across the end of a visit is only tested.

### Names and edits

Two adults' names are the same if they differ only in case, spacing, unseen marks, or the kind of
apostrophe or hyphen. The form for pasting adds all of its rows or none. A cell or the Remove button
changes only the people who were picked, and editing a cell leaves the rest of its row alone.

These are proved:

- No adult can be given another's name.
- What's accepted is saved as it was read. That goes for a child's age, room and hours, an adult's
  room, and the ratios and capacities. An edit never adds a row.
- Adding, editing or removing a person changes nobody else, and no closing plan. Nor does pasting
  new rows, or changing the rooms and ratios.

### Working in the grids

- Enter or a double click opens a list of the rooms in a Room cell. You can also type a room,
  capitals or not. Text that means no room changes nothing: a notice says so, and the cursor stays
  on the cell. A pasted name has to be whole.
- A click picks the cell that was under the pointer at the press, however saving moves the rows. It
  becomes a drag once the pointer leaves the place where that cell was.
- If the picked row leaves the list, nobody is picked, and typing, pasting and Delete change
  nothing. A line says so until a click, or the up or down arrow, picks somebody. Enter still goes
  on to the next row, if there is one.
- Unfinished typing isn't kept. Escape or a reload drops an open form or cell, and leaving a cell
  drops hours that can't be read, with a notice.
- Going to another tab or window saves nothing, and the cell stays open. Finishing it changes only
  that cell, whatever another tab did meanwhile. Under a search or a filter, its row is shown as it
  was until then. If the person is gone, the cell closes with a notice.
- A person is known by their id. So if another tab opens a sheet with the same title, an open cell
  stays with whoever has that id there, as it would after a change of name.
- While the search or the room filter hides anyone, a line above the list says so, as in "Showing 9
  of 34 children". A name that's no longer a room's drops out of the filter, and an undo doesn't put
  it back.

It's proved that typed text means the room whose whole name it is, or else the only one whose name
it begins, and that any other text means none. That a Room cell saves that room is only tested.

## A day in doubt

A saved sheet or a file still opens if it has a shift that would now be refused, or two spellings of
one adult's name. It's counted as it stands, with those as two adults, under a warning that stays
until it's mended. A day is *in doubt* when one of its shifts would be refused, or two such rows
both work that day, and for no other reason.

Such a day says "Check shifts" in place of "Covered", and so does the trial row if the waiting child
has hours that day. Its shortages and crowded rooms still show, though there may be more shortages.
It still counts its kept mergers, which can be removed, or copied to the days that aren't in doubt.

These are proved:

- A day in doubt offers no place, cover, merger or early leave. No merger can be previewed, kept or
  retimed on it, no plan is copied to it, and nobody is enrolled for it. The sections below take
  this for granted.
- While any day is in doubt, there's a warning. What it says is only tested.
- On any other day, each shift passes the checks that a typed one does, and no two rows with the
  same name are on duty at once.

## Covering a shortage

If another room can spare somebody for a whole uncovered stretch, one click puts that visit in their
shift, and never puts the day in doubt. If their room closes during the stretch, the offer names the
room that they start it in.

These are proved:

- Cover is offered whenever another room can spare an adult throughout. Only adults who are on duty
  with their usual room count, and not those whose shift names a room for part of the stretch.
- It gives the short room one more adult for the whole stretch, and makes no room short. Nobody's
  breaks or time on duty change.

## Merging rooms

A merger closes one room, the guest, for the rest of the day, and moves its children and adults to
another, the host. On the timeline, the guest then says "Closed. Joined Maple at 4:30", even after
Maple has closed too.

### Suggestions and previews

The suggestions are alternatives, and each quotes the places that it fills and the staff time that
it frees. Preview one to see the rest of the day with it, and which rooms could merge next. "Keep"
saves the preview as it was shown. Until then it isn't saved, and the day tabs, the trial row and
the marks on kept mergers ignore it. It's worked out again when the sheet changes, and if an edit
rules out a previewed merger, that stays out until it's previewed again.

These are proved:

- A suggested merger never exceeds the host's capacity, or leaves it short of adults, even when it
  follows another. It starts while both rooms have children.
- Every pair of rooms that can merge is suggested, at its earliest time that isn't before the last
  kept or previewed merger.
- A preview moves everybody from the merger's minute on, and changes nothing before it. Nobody is
  lost or counted twice, and a room counts as many adults as are placed in it.

### Closing plans

Each weekday has a closing plan, which lists its kept mergers. The tabs, timeline, stretches, cover,
trial row and enrolling all follow it. You can also add a merger at a time of your own, or give one
a new time. That time is read like the start of a span. Each change is one undo step.

Mergers at the same minute happen in the order that they were kept. So "Maple joins Oak" can follow
"Acorn joins Maple" at 5:15, but in the other order Maple has closed and can't be joined.

A kept merger never moves or disappears by itself, and blocks no edit to people, ratios or
capacities. A room that a plan names can be renamed, but not removed. Starting an empty sheet clears
the plans.

**A merger is checked only from its own minute until midnight, and only in the room that its people
are in.** So if a new time or a copied plan keeps a room open for longer, that room may be left
short. The page shows that like any other shortage, but doesn't refuse the change.

These are proved:

- A room's people stay in it until it closes. From just that minute on it's called closed, and is
  empty. Everybody who would be there, including later arrivals and visits, is wherever the host's
  people are. That a room is empty when a preview calls it closed is only tested.
- A new merger is accepted exactly when it meets three rules. Two different rooms both have children
  at that minute. No room closes twice, or is joined after it has closed. Until midnight, the room
  that its people are in is never over capacity or short.
- A new time is accepted only if that room stays within those limits too. That it's judged by all
  three rules against the day's other mergers, and accepted if it meets them, is only tested.
- Adding, retiming or removing a merger changes no other, and nobody's hours. Removing one always
  succeeds. A plan is always in order of time, and names only rooms that are on the sheet.
- A kept merger says "Check this merger" exactly when its people's room is short or over capacity at
  some minute from the merger's on. It names that room and the first such minute. Which of the two
  faults it gives is only tested.

### Copying a plan

"Copy to other days" gives each other weekday the shown day's plan, in place of its own. It's one
undo step, or none if nothing changes. A preview stays open, and isn't copied. A notice names the
days that got the plan, and leaves out any that already had it. A second notice names each day that
kept its own, and says why.

These are proved:

- A day gets the copy exactly when its plan differs and the copy fits. The copy is judged as a
  whole, with that day's people: no merger's people may be in a room that's over capacity or short.
  Unlike a merger that's added by hand, a copied one doesn't need children in both rooms.
- That day then has exactly the shown day's mergers, in their order. Nothing else changes: not the
  shown day's plan, any other day's, or anybody's hours.

## Sending somebody home early

"Who can go home" lists the adults whose shift could end early, and one click ends it. The offers
are alternatives, and equal savings are listed in staff order. If a shortened shift would be refused
as typed, its hours are given around its visits. So `3-6, Oak 2-4`, ended at 4:30, becomes
`4-4:30, Oak 2-4`.

These are proved:

- An adult on duty is needed whenever their room can't spare them, or any room is short. They're
  offered a leave just after their last needed minute, exactly when that saves at least 15 minutes
  on duty. So somebody who is never needed is listed only if they have 15 minutes on duty.
- Each offer's time and saving are right, and the most saved comes first. There are none during a
  preview, or on a day with no children.
- Sending somebody home makes no room short, and changes no count before they leave. They're off
  from then on, their other days and everybody else are as they were, and what's left of the shift
  passes the checks that a typed one does.

## Trying a waiting child

The trial row takes a waiting child's age, room and hours. Under each day it says "Has a place" or
"No place", and which other rooms she would fit in. You can then enroll her.

These are proved:

- The minutes at which her room couldn't take her are found exactly. Turning those into the row's
  answers is only tested.
- Enrolling never puts her in a room that's too full or short. It adds her on just those of her days
  that have a place, and changes nobody else.

## Saving and printing

The sheet is saved with its plans, in this browser alone. The Sheet menu downloads or opens a copy.
A sheet from before there were plans opens with none.

A saved sheet or a file is checked each time that it's read, and refused if it breaks a sheet's
rules, as with an adult who's there twice, a child in no room or a room that closes twice. If the
saved sheet is damaged, the page says that it can't be read, shows the sample, and doesn't offer it
as a download. The first edit moves it to the storage key `sheet.unread`, which the page never
opens.

You can print from the Sheet menu or from the browser. Either way, a printout has all five closing
plans, every adult, and every child that the search and the room filter let through, under the same
"Showing" line. It leaves out any open form. Stet prints at most 10,000 rows of a grid.

## The code

    stet prove          # proves the claims
    stet test           # runs the tests, most of the page's in Chromium
    stet test --scripts # also prints and switches tabs in the built site, and needs Python 3.10
    stet release        # writes the site to site/dist

In site/src, rules/ has the rules, with no vars or views. store.stet keeps the sheet, shown.stet
keeps what's being looked at, and views/ draws them. Tests share the sheets in rules/fixtures.tests
and the steps in views/driving.tests.

In the code, a *day* is a weekday and a *plan* is a closing plan. A `Merger` may be suggested,
previewed or kept. A `Tally` counts one room at one minute, `RoomCounts` has those for a whole day,
and `DayCounts` has every room's.

views/picking.stet knows who is picked in a grid. views/grid_input.stet hears keys and presses
before Stet's grid does, so check it when the toolchain changes.

The page uses Stet's look, data_table and its grid, undo, uploads, icons, dialog, toasts, tabs,
menus, tooltips and shortcuts. The trial row isn't a data_table, since it's one form that answers at
each key, where a grid's cell answers when it's left. A room is picked in a plain select, since
there are only a few. A Room cell turns into a text field at the first letter, and isn't a combobox,
whose arrow keys wouldn't start from the room that's there. Plans and early leaves are short lists,
like the stretches, and not tables.
