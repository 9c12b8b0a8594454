# After School Ratio Sheet

A weekly grid of children's arrivals and pickups that shows, minute by minute, how many adults each
room needs, where it's short, and when rooms can combine. It's a web page with no server, written in
Stet. Stet's pages are experimental, and this one has been tried only in Chromium.

    stet run --watch    # serves it at http://127.0.0.1:8080, and needs Node 22.15 or later
    stet prove          # proves the claims
    stet test           # runs the tests, most of the page's in Chromium
    stet test --scripts # also prints and switches tabs in the built site, and needs Python 3.10
    stet release        # writes the site to site/dist

## Using it

It opens on a sample week, whose ratios are made up. **Start your own** empties it, and asks for
your rooms and ratios.

- **Type hours in the grids,** or paste rows from a spreadsheet. A child's day is `3-5:30`, or
  `3-4, 4:45-6` with a club between. An adult's is `2:30-6, break 4-4:15, Oak 5-5:30`, where a named
  room takes the place of their usual one.
- **Pick a day** and move along its timeline to read any minute. Red is a missing adult. If another
  room can spare somebody for a whole uncovered stretch, one click puts that in their shift.
- **Preview a merger** to see the rest of the day with it, and which rooms could merge next.
- **Keep it** in that day's closing plan, or add one at a time of your own. The whole page then
  follows the plan. **Copy to other days** gives the rest of the week the same one.
- **See who can go home,** and end their shift early with one click.
- **Try a waiting child** to see which days have a place, and enroll her for those.

The sheet is saved in this browser alone. The Sheet menu prints it, and downloads or opens a copy.
However it's started, a printout lists every adult, and every child that the search and the room
filter let through. While they hide anyone, a line above the list says so, on screen and on paper:
"Showing 9 of 34 children". A printout has all five closing plans, and leaves out any open form.

## Typing in the grids

- **A Room cell takes a room's whole name, or a beginning that fits only one room,** capitals or
  not. Any other text changes nothing: a notice says so, and the cursor stays on the cell. Enter or
  a double click opens a list of the rooms. A pasted name has to be whole.
- **A click picks the cell that was under the pointer at the press,** however saving moves the rows.
  It becomes a drag once the pointer leaves the place where that cell was.
- **If the picked row leaves the list, nobody is picked,** and typing, pasting and Delete change
  nothing. A line says so until a click, or the up or down arrow, picks somebody. Enter still goes
  on to the next row, if there is one.
- **Going to another tab or window saves nothing, and the cell stays open.** Finishing it changes
  only that cell, whatever another tab did meanwhile. Under a search or a filter, its row is shown
  as it was until then. If the person is gone, the cell closes with a notice.
- **A person is known by their id.** So if another tab opens a sheet with the same title, an open
  cell stays with whoever has that id there, as it would after a change of name.

## Closing plans

Each weekday has a plan, which lists its kept mergers in order of time. Plans are saved and
downloaded with the sheet, each change is one undo step, and an older sheet opens with none.

- **From a kept merger's minute on, the guest room is closed.** Everybody who would be there counts
  in the host, including later arrivals and visits, and moves on if the host closes too. The tabs,
  timeline, stretches, cover, trial row and enrolling all follow the plan. Suggestions and previews
  carry on from its last merger. On the timeline, a room that's closed by a kept or previewed merger
  says "Closed. Joined Maple at 4:30", even after Maple has closed too.
- **Adding or retiming a merger is judged against the day's others.** Two different rooms must both
  have children at that minute. No room may close twice, or be joined after it has closed. Until
  midnight, the room that its people are in must never be over capacity or short. A time is read
  like the start of a span. Removing a merger is always allowed.
- **Copying gives each other weekday the shown day's kept mergers,** in their order, in place of its
  own. It's one undo step, or none if nothing changes, and a preview stays open and isn't copied. A
  notice names the days that got it, and leaves out any that already had it.
- **A day keeps its own plan if it's in doubt, or the copy doesn't fit it.** The copy is judged as a
  whole, with that day's people: no merger's people may be in a room that's over capacity or short.
  A second notice names each such day and the reason, and the other days still get the copy. Unlike
  a merger that's added by hand, a copied one doesn't need children in both rooms.
- **A kept merger never moves or disappears by itself,** and blocks no edit to people, ratios or
  capacities. While its people's room is over capacity or short, it says "Check this merger". A
  room that a plan names can be renamed, but not removed. Starting an empty sheet clears the plans.
- **An adult on duty is needed** whenever their room can't spare them, or any room is short. They
  could leave just after their last needed minute, if that saves at least 15 minutes on duty. The
  offers are alternatives, with the most saved first and ties in staff order. There are none during
  a preview, or on a day with no children.
- **A day in doubt** still counts its kept mergers, and they can be removed. None can be added or
  retimed, and nobody is offered an early leave. Its plan can be copied to the days that aren't.

## The rules, and what's proved

These are proved for every sheet. The proofs cover the working out, in site/src/rules. Reading
what's typed and drawing the answers are only tested.

**A merger is checked only from its own minute until midnight, and only in the room that its people
are in.** So if a new time or a copied plan keeps a room open for longer, that room may be left
short. The page shows that like any other shortage, but doesn't refuse the change.

- **An adult never counts in two rooms at once, or during a break.** At any minute, the rooms'
  adults add up to exactly those on duty. No adult can be given another's name, though a saved sheet
  may have two spellings of one, which count as two adults.
- **A typed shift is saved whole, or refused.** Each break overlaps the work or just fills a gap in
  it, and no such break is refused as outside its shift.
- **A break that lacks its label is refused** if it overlaps or touches other unlabeled hours, or is
  inside a longer visit. Catching one across the end of a visit is only tested, and one that just
  fills the gap between two visits counts as work.
- **What's accepted is saved as it was read:** a child's age, room and hours, an adult's room, and
  the ratios and capacities. An edit never adds a row.
- **Text means the room whose whole name it is, or else the only one whose name it begins.** Any
  other text means none. Ignoring capitals, and that a Room cell saves that room, are only tested.
- **A start from 6:00 to 7:59 that doesn't say is accepted with any end that's given as noon or
  later.** It's in the evening exactly when that comes before the end. Reading the digits, the "pm"
  and an end of "12am" is only tested.
- **A child counts from her arrival until her pickup. The youngest present sets the ratio, and the
  need is rounded up.** That many adults are enough, and one fewer isn't.
- **Even a one-minute shortage is found.** A minute is in an uncovered stretch exactly when the room
  is short then. At any other minute, the room also meets the ratio for each child's own age.
- **With any plan, each child who is present and each adult on duty counts in exactly one room.** A
  room's people stay in it until it closes. From then on it's empty, and they're wherever its
  host's people are. Every count in this list goes by the plan.
- **The red bars cover just the uncovered stretches,** with one for each missing adult, and the
  timeline takes in every child's hours. A day is "Covered" exactly when it has children, no room
  is ever short or over its capacity, and it isn't in doubt.
- **A day in doubt is never "Covered", and offers no place, cover, merger or early leave.** No
  merger can be previewed, kept or retimed, no plan is copied to it, and nobody is enrolled for it.
  A day is in doubt when one of its saved shifts would be refused, or two rows with the same adult's
  name both work that day. On any other day, each shift passes the checks that a typed one does, and
  no two such rows are on duty at once.
- **A suggested merger never exceeds the room's capacity,** or leaves it short of adults, even when
  it follows another. Unless the day is in doubt, every pair of rooms that can merge is suggested,
  at its earliest time that isn't before the last kept or previewed merger.
- **A preview moves everybody from the merger's minute on, and changes nothing before it.** Nobody
  is lost or counted twice. After any mergers, a room counts as many adults as are placed in it.
- **A merger is added, retimed or copied only if its people's room won't be short or over
  capacity.** A new one is accepted exactly when it meets the rules under "Closing plans".
- **Adding, retiming or removing a merger changes no other, and nobody's hours.** Removing one
  always succeeds. A plan is always in order of time, and names only rooms that are on the sheet.
- **A day that gets a copy has exactly the shown day's mergers, in their order.** A day gets it
  exactly when its plan differs, it isn't in doubt, and the copy fits. Nothing else changes: not the
  shown day's plan, any other day's, or anybody's hours.
- **A room is called closed from just its merger's minute on.** If the merger is kept, nobody then
  counts in the room. That the same goes for a preview is only tested.
- **"Check this merger" applies exactly when its people's room is short or over capacity** at some
  minute from the merger's on. It names that room and the first such minute.
- **Enrolling never puts a waiting child in a room that's too full or short.** It adds her on just
  those of her days that have a place, and changes nobody else. The minutes at which her room
  couldn't take her are found exactly. Turning those into the trial row's "Has a place", "No place"
  and "Would fit in" is only tested.
- **Adding, editing or removing a person changes nobody else, and no plan.** Nor does pasting new
  rows, or changing the rooms and ratios. That the grids' cells and the Remove button change only
  the people who were picked is only tested.
- **An early leave is offered to just those who could save at least 15 minutes on duty** after their
  last needed minute, apart from on a day in doubt, a day with no children or during a preview. Its
  time and its saving are right, and the most saved comes first.
- **Sending somebody home makes no room short, and changes no count before they leave.** They're
  off from then on, their other days and everybody else are as they were, and what's left of the
  shift passes the checks that a typed one does.
- **Cover gives the short room one more adult for the whole stretch, and makes no room short.**
  Nobody's breaks or time on duty change. Unless the day is in doubt, it's offered whenever another
  room can spare an adult throughout. Only adults who are on duty with their usual room count, and
  not those whose shift names a room for part of the stretch.

These are only tested:

- Splitting a cell into its parts, reading times, labels, numbers and pasted rows, and whether two
  spellings are the same name.
- Asking for am or pm, and that hours are shown in a form that reads back with the same meaning.
- That a good entry, paste or setup form is accepted, that names are saved as they were typed, that
  a paste adds all its rows or none, and that editing a cell leaves the rest of its row alone.
- The warnings about a saved shift or name that would now be refused, that a day is in doubt for no
  other reason, and that sending cover never puts one in doubt.
- A day's total of minutes short, a stretch's worst minute, the steps that count children, and the
  places and staff time that are quoted for a merger.
- That a good new time is accepted for a kept merger, that a preview can be kept and then counts as
  it was shown, the order of mergers at one minute and of equal savings, and the words of a
  refusal. Random afternoons compare all but the words with a slow model.
- That one undo puts back every plan that a copy replaced, the words of its notices, and which room
  and minute they give for a day that it doesn't fit.
- Whether a notice about a merger says "short of adults" or "over capacity".
- That each control hands the rules the right day, room and person, and that a preview is worked out
  again when the sheet changes.
- What's under "Typing in the grids", apart from which room a text means, and who is in a printout.
  The scripts in site/test switch real tabs, and start real prints of up to 400 children. Stet
  prints at most 10,000 rows of a grid.
- All that's drawn, and saving, undo and files. Page tests read back the figures and lists, and
  measure the bars.

These are checked as the page runs:

- A saved sheet or a file is checked against a sheet's rules as it's read, and refused if it breaks
  one, as with an adult who's there twice, a child in no room or a room that closes twice.
- Any index or sum that isn't proved safe is guarded. It isn't proved that the page never panics.

## Where the brief was silent

- A pickup at 5:00 counts through 4:59, and so does a shift that ends then.
- A span that starts from 6:00 to 7:59 is refused, unless one end says am or pm or is on a 24-hour
  clock. A leading zero means that clock, unless the span says am or pm. If only the end says, the
  start is in the evening if that comes before the end, and otherwise in the morning.
- Any other span that doesn't say is in the morning if it starts from 8 to 11:59, and otherwise in
  the afternoon. Each is read by itself, so **a start before 6am or from 8pm on has to say so, and
  the page doesn't ask:** in `3-9, Oak 8-8:30` the visit is at 8am.
- Morning times always show "am", and evening hours show "pm", as in `6:00–6:30pm`. Hours can't run
  past midnight.
- A shift that names two rooms for one minute is refused, and so is a break outside its shift. A
  break may start just as one span of work ends, if it ends just as another starts, as in
  `12-4, break 4-4:15, 4:15-6`. A visit is work too.
- Each break and each visit needs its own label, so `12-6, break 2-2:15, 4-4:15` is refused. That
  goes for any unlabeled hours that overlap or touch other unlabeled hours, or overlap a longer
  visit, unless the visit is all within the hours and there's no break. Any others are work in the
  usual room, as in the split shift `12-2, 3-6`, or the middle of `Oak 12-4, 4-4:15, Oak 4:15-6`.
- Two adults' names are the same if they differ only in case, spacing, unseen marks, or the kind of
  apostrophe or hyphen.
- A saved sheet or a file still opens if it has a shift that would be refused, or two names that
  differ in such marks. It's counted as it stands, under a warning that stays until it's mended.
- A day in doubt says "Check shifts" in place of "Covered", and so does the trial row if the child
  has hours that day. Shortages and crowded rooms still show, though there may be more shortages.
- A merger moves the children and the adults. Unless it's a copy, it starts while both rooms have
  children. The suggestions are alternatives. Until a preview is kept, the day tabs, the trial row
  and the plan's marks ignore it, and it isn't saved. If an edit rules out a previewed merger, it
  stays out until it's previewed again.
- Mergers at the same minute happen in the order that they were kept. So "Maple joins Oak" can
  follow "Acorn joins Maple" at 5:15. In the other order, Maple has closed and can't be joined.
- Somebody who is never needed is listed only if they have at least 15 minutes on duty.
- If a shortened shift would be refused as typed, its hours are given around its visits. So
  `3-6, Oak 2-4`, ended at 4:30, becomes `4-4:30, Oak 2-4`.
- If a spare adult's room closes during a stretch, the offer names the room that they start it in.
- A name that's no longer a room's drops out of the room filter, and an undo doesn't put it back.
- A day's "16 min short" adds up all of its rooms' uncovered stretches.
- Ages are whole years, up to 21. A capacity or a ratio is at most 999.
- A stricter ratio for an older age is refused, since the youngest child's ratio would then leave
  an older one short.
- Unfinished typing isn't kept. Escape or a reload drops an open form or cell, and leaving a cell
  drops hours that can't be read, with a notice.
- A damaged saved sheet isn't offered as a download. The page says that it can't be read, and shows
  the sample. The first edit moves it to the storage key `sheet.unread`, which the page never opens.

## The code

site/src/rules has the rules, with no vars or views. store.stet keeps the sheet, shown.stet keeps
what's being looked at, and views/ draws them. picking.stet and room_editor.stet hear some keys and
presses before Stet's grid does, so check them when the toolchain changes.

The page uses Stet's look, data_table and its grid, undo, uploads, icons, dialog, toasts, tabs,
menus, tooltips and shortcuts. The trial row isn't a data_table, since it's one form that answers at
each key, where a grid's cell answers when it's left. A room is picked in a plain select, since
there are only a few. A Room cell turns into a text field at the first letter, and isn't a combobox,
whose arrow keys wouldn't start from the room that's there. Plans and early leaves are short lists,
like the stretches, and not tables.
