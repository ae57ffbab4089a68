# Hull Blocks and Lifts

A ship's assembly outline for a steel buyer. It rolls up weight and balance, checks each crane lift, and works back from the hull's due date to when each piece's steel must be ordered. It runs in the browser with no server, and keeps the plan there. It's written in Stet, whose pages are experimental, and has only been tried in Chromium.

    stet run --watch    # serves the page, and prints its address
    stet test           # needs Node 22.15 or later, and Chromium
    stet test --scripts # also runs test/, which needs real windows. slow/ is run by hand
    stet prove
    stet release        # writes the site to site/dist

## Using it

A first visit shows an invented tanker with one overweight lift. **Drag a piece or a stage to another stage** in the outline, or pick one under "Joined in". A report gives the hooks' loads and the steel's dates, before and after.

- **Assembly** draws the hull and the selected lift, whose hooks can be dragged. It offers ways to make a failing lift pass, and has the buttons that edit or mirror a piece or a stage.
- **Lifts** lists each hook's load against its limit.
- **Schedule** charts the stages, lead times and holidays.
- **Steel orders** totals the steel by week, grade and thickness. Mark an order as placed there, correct its lead time, download the orders as CSV, and see what has to be canceled at the mill.
- **Yard** has the due date, cranes, lead times and holidays.

Ctrl+Z undoes a change, and Ctrl+Shift+Z redoes it. The buttons at the top save the plan to a file, open one, or start an empty hull. **"Import outline"** in the Plan menu reads the planner's spreadsheet, or a revision of it, and shows what would change. **"Download outline"** writes one to send back.

## The rules, and what's proved

Most of the proofs are about the *survey*: the weights, lifts, dates and orders that site/src/rules works out from the plan, and that the page then draws. They say that an answer is right, and not that there always is one. That nothing overflows is checked at run time, and tested with the largest values that can be entered.

**Each rule is proved of the plan that one tab holds.** That a tab notices another's changes is only tested.

**Regrouping never changes the finished hull's weight or center of gravity.**
- Proved: moving a part or ungrouping a stage loses, repeats and alters no piece, so the hull's weight and its balance in all three directions stay exactly the same. That goes for the plan that the page then saves, too. Each stage in the survey has the weight and balance of all that's in it, and a center of gravity is right to the nearest centimeter.
- Proved: a move is made exactly when the part is there, and its new stage is there and outside it. The part lands where it was put, every other part stays in its stage, and every stage keeps its days and its lift. A move that's refused changes nothing. Ungrouping removes just the one stage.
- Only tested: that a drop asks for the right place, that the other parts keep their order, and where an ungrouped stage's parts go.

**A lift passes only if both hooks are within their entered limits.**
- Proved: the survey checks every lift, with its own stage's whole weight and balance, its own hooks and its own crane, and flags each one that doesn't pass. Balance is checked only along the line of the hooks, and not across it. A hook is marked as at fault exactly when it's over its limit, or the block tips.
- Proved: a lift passes exactly when its center of gravity is between the hooks, and each hook's share and gear are within its limit. Each load is that share, rounded up to 0.1 t, plus the gear. Rounding never changes the verdict, and a stage that outweighs both limits together is always flagged. Hooks that are slid as the page suggests do pass.
- Proved: the report that's worked out for a regrouping names every lift whose loads or verdict have changed, or that has gone.
- Only tested: that report's figures, the parts that are offered to be left off, that a remedy is found at all, that none takes the steel from under a hook, and the warning of a hook that has none.

**Each piece's steel is ordered exactly once, allowing for lead time and yard holidays.**
- Proved: the survey's orders hold each of the hull's pieces once, and nothing else. Pieces share an order exactly when their week, grade, thickness, "Ordered on" and kept lead time match. No order is empty, each weighs what its pieces do and has their earliest dates, and they're sorted by week, grade and thickness.
- Proved: each stage has just its working days, and ends on the last one before its next stage starts, or for the hull, by the due date. A piece's steel is due on the last working day before its stage starts. Its order date is the last working day that allows its whole lead time. An ordered piece has its own lead time. Any other has the one that was entered for its grade, or else the grade's usual one. Working days are those that the weekdays and the entered holidays give, and weeks begin on Monday.
- Proved: marking an order as placed, or taking that back, changes just its pieces' "Ordered on" and kept lead time, and marking never changes either if the piece is already on order. Editing a piece changes no other, and can't change its steel while it stays on order. A piece is overdue or late exactly when its dates say so, and its order is then flagged too. No file is opened that has an order dated after tomorrow.
- Only tested: the usual lead times, that each button is given its own order, and that an order isn't marked with a future date.

**Steel that's on order is never in the file of steel to order.**
- Proved: the file of steel to order takes just the orders with no "Ordered on", and the file of placed orders takes the rest. The tab looks for another tab's changes before it writes either.
- Only tested: that each button gives its own file, that it starts from the orders that the filters show, and the text of the rows.

**Changing a grade's lead time changes nothing about steel that's already on order.**
- Proved: a piece that's on order has the same lead time and dates, which its week and status go by, whatever the grades' lead times are.
- Proved: a piece that's marked, or given a date by an edit, keeps its grade's lead time of that moment. Correcting the date keeps it, and clearing the date drops it. Correcting an order's lead time changes just that, and only for its pieces.
- Checked at run time: no plan is read or saved with an ordered piece that has no lead time of its own.
- Only tested: the lead time that's kept by a piece that's added as ordered, or that comes from an older plan.

**Within a plan, ordered steel stays on order or on the list to cancel, until the buyer clicks "Done" or undoes the marking.**
- Proved: an edit or an import keeps the lines that were on the list, and adds just the weight that it took off order, for each grade, thickness and "Ordered on". A regrouping leaves the list alone. Nothing else saves a plan but "Done", undo, redo and replacing the whole plan.
- Only tested: what those four do to the list, the names on a line, and that a change adds just one line for each grade, thickness and "Ordered on".

**After an import, the outline has each of the file's rows exactly once, and nothing else.**
- Proved: the outline that's built from the rows that were read has a part for each, with its name, its stage, and its days or its steel, position and size. It has no other parts, and nothing else in the plan differs. A stage whose name stays keeps its lift, and a new one has none.
- Checked at run time: the rows have one hull, and none is left outside it.
- Only tested: reading the rows from the file, which files are refused, the order of a stage's parts, the preview, and that "Apply" saves the outline that was previewed. So is the rule that importing the same file again, or the plan's own download, changes nothing, which is tried on generated outlines and names.

**No row with more cells than the heading row is imported.**
- Proved: a file is read only if every row that isn't blank has at most as many cells as the heading row.
- Only tested: splitting the file into rows and cells, which rows are blank, and the message.

**Every kilogram that was on order before an import is still on order or listed to cancel, never both.**
- Proved: for each grade, thickness and "Ordered on", the weight that's on order in the old outline is that in the new one plus the weight that's listed for the change. A piece whose name stays keeps its "Ordered on" and lead time if its grade and thickness are the same and it's no heavier. No other piece is on order.
- Only tested: the lines' names and order.

**An import that's refused or canceled changes nothing.**
- Checked by the compiler: the code that reads a file and works out its preview can't save anything, and nor can the code that closes one.
- Only tested: that "Cancel" runs just that code, and that a preview closes when another tab changes the plan.

**A twin weighs what its part does, and the two together balance on the centerline.**
- Proved: the two weigh the same, are as far forward and as high, and their moments about the centerline cancel exactly. The twin has a copy of each piece and stage, in the same order, with the same steel, size, shape and days, and with Y changed in sign. None of its steel is on order. The hull gains just the twin, which goes in the part's stage, before whatever followed the part.
- Only tested: what a twin is called, that it can't be mirrored back onto its part, that its ids are new, and that the button mirrors the selected part, selects the twin and is one step to undo.

**Each lift in a twin starts with the same loads and verdict as the one that it was copied from.**
- Proved: at every depth, a twin has a lift just where its part does, with the same crane and gear. The hooks change sign only if they're side to side, and checking the two gives the same loads and verdict, whatever the crane's limits are.

**A mirroring that's refused changes nothing.**
- Proved: the rule refuses exactly when the part isn't inside the hull, one of its pieces has a Y of 0, or a part already has one of the new names. It then leaves the plan as it was. Working out those names is only tested.
- Only tested: the piece or name in the message, and that the page then saves nothing and has no step to undo.

**These rely on each id naming one thing.**
- Checked at run time: a plan's ids are distinct, its lifts' cranes are there, and it's at most 12 levels deep. A change that fails this is refused, even if it's a move.
- Proved: no plan gets round the checks of ids and cranes, whether it's read from a file or from storage, or saved by an edit. Adding or deleting a part changes the hull's totals by just that part.
- Only tested: the limit on depth, that a fair plan is accepted, that one with an unknown field isn't, and that editing a stage keeps its parts. New ids are drawn at random, so it's only very unlikely that one is used again.

**A tab never erases an order that it missed, or puts that steel in the file for the mill.**
- Proved: only that a tab looks for another's changes before it saves a change, an undo or a redo, or writes an order file, and goes no further if it finds any. Before each, it also asks whether a save is still on its way to it.
- Only tested: that those looks find what's there, even in a tab that's asleep, busy or unable to save.
- Not covered: if two windows begin to save at almost the same instant, one change may be lost with no message, and one window may then ask to be reloaded. In Chromium, slow/measure_gap.mjs found that gap to be usually under 1 ms, and at most 5.2 ms, or 16.3 ms with every core kept busy. It was no wider with 12,001 pieces.

**The plan isn't lost, and if the one on screen isn't saved, the page says so.**
- Only tested: the warning, that a saved plan comes back, that a form closes when its plan is replaced, and that a plan which can't be read is offered as a file. That a change outlasts a killed browser was tried by hand.
- Not covered: a reload loses a form that hasn't been saved. Chromium has room for a plan of about 20,000 pieces. With more, the plan has to be kept in a file.

All that the page draws is only tested, including its subtotals, its chart (though a bar's least height is proved), its CSV and its report of a move. So are its forms, undo, saving and files. That "Import outline" opens the browser's file chooser was tried by hand. The page tests compare it with a small barge that was worked out by hand, in site/src/rules/barge.tests. The proofs about what the page saves rely on Stet's experimental model of a page.

## The owner's rules

- **"Download CSV" holds only steel that's still to order.** "Download placed orders" gives the rest, with the same columns. Both obey the filters, and are disabled when they'd have no rows.
- **A piece keeps the lead time that its grade had when it was marked as ordered,** by the button or in its form. Its arrival, order date, week and status go by that. Correcting "Ordered on" keeps it, and clearing that date drops it. A placed order shows its lead time, where it can be corrected for all its pieces at once, from 0 to 730 days. In an older plan or file, ordered pieces keep the lead time that it has for their grade.
- **Steel that's taken off an order is listed under "To cancel at the mill".** Deleting an ordered piece, clearing its date, or "Mark as not ordered" adds one line, oldest first, with the steel as it was before that change. It gives the grade, thickness, weight and date first, and the names below them. A line stays until its "Done", even if the piece is ordered again. The list is saved with the plan, and undo covers it. It counts in no weight, total or CSV, and the figures at the top say how many lines are waiting.
- **No change is offered that takes all the steel from under a hook that had some.** The verdict still goes by balance and limits alone, since yards use spreader beams. A hook that's beyond its stage's steel gets a warning in the Assembly tab, in the Lifts tab and in a move's report.
- **When another tab replaces the whole plan, or undoes or redoes that, an open form saves nothing, and closes with a message.** So does a question about deleting or replacing, and what's half typed in the Yard tab is cleared.
- **A new plan's holidays are an example,** and the Yard tab says to check them against the yard's own calendar. They're Korea's main ones for 2027, and a summer shutdown. The page warns if work still to come is in a year in which no holiday begins.
- **While the plan on screen isn't saved, a warning says to save it to a file.** It can't be dismissed, and goes when a save succeeds. The sample on a first visit gets none until it's changed.
- **If another tab saves while this one has unsaved changes, this one says so, and keeps its own plan on screen.** Until it's reloaded, it refuses every change, undo, redo and both order files. "Save to a file" and "Download outline" still work.
- **A window that was busy while another saved refuses every change, undo, redo and both order files until that save reaches it,** however long that takes. It says that the plan has changed in another tab.
- **The question before replacing a plan says how many lines to cancel would go with it.**

### Mirroring

- **"Mirror" adds a twin of any piece or stage but the hull,** with all that's in it, just after the part in the same stage, and selects it. It asks nothing, and is one step to undo.
- **Each piece's Y changes sign, and so do the hooks of a "Side to side" lift.** The rest of each form is copied.
- **A twin never copies "Ordered on",** since that order was for the original's steel alone. If the twin's was bought with it, mark the twin as ordered.
- **In each name, the whole words "port" and "starboard" are swapped,** and so are "Port" and "Starboard". A name with none of these gets " (mirrored)" at its end, or loses that if it has it already. So a twin can't be mirrored back while its part is there.
- **The whole of it is refused if a piece has a Y of 0, or a new name is already in the plan.** The message names one such piece or name.

### The planner's outline

- **The file is CSV in UTF-8,** with a heading row and then a row for each part, in any order. Its columns are Name, Joined in, Days, Weight (kg), Grade, Thickness (mm), X, Y and Z, in any order. Length, Breadth, Height and Shape are optional: without them a known piece keeps its own, and a new one gets the form's defaults. "Download outline" writes all thirteen.
- **A stage has Days, and a piece has steel and a position.** No row has both. Only the hull has no "Joined in", and a stage's parts take their rows' order.
- **Other columns, blank rows and spaces around cells are ignored,** and so are capitals in headings, grades and shapes. Numbers may have thousands commas. Measurements are rounded to what the forms hold, halves away from zero.
- **A row that isn't blank is refused if it has more cells than the heading row,** whatever they hold. A blank heading counts as a cell, and its column is still ignored. Decimals take a point, and a cell with a comma needs quotes. A number that's split at its comma can go unnoticed in a row that isn't too long, as when the row leaves out its last cells.
- **A bad file is refused whole.** Its first 20 problems are listed with the row numbers that a spreadsheet shows, and the rest are counted. A file whose hull has another name is refused too, unless the plan has no pieces. While two of the plan's parts share a name, it can't be imported into or downloaded.
- **The file wins,** even over the buyer's moves. Parts are matched by exact name and kind, so a renamed one is removed and added. A stage that stays keeps its lift, a new one has none, and the Yard tab's settings are untouched.
- **An ordered piece keeps its "Ordered on" and lead time if its grade and thickness are the same and it's no heavier.** If it's lighter, the difference is listed to cancel, as "Keel (surplus)". Any other ordered piece is listed to cancel whole, and is to order again if it's still there. An import adds one line for each grade, thickness and "Ordered on", and lines and names follow the old outline's order.
- **A preview comes first.** It counts and names the parts that are added, removed, moved and changed, the lifts that go or whose verdict changes, and the pieces that become overdue or late. It gives the hull's weight before and after, and the weight to cancel. "Apply" is one step to undo. If the file changes nothing, the page just says so, and if another tab changes the plan, the preview closes with a message.

### Limits

- **"PORT" isn't swapped.** The twin of "PORT side" is "PORT side (mirrored)".
- **"X (mirrored) (mirrored)" can be mirrored twice onto its own place,** if the plan has neither "X (mirrored)" nor "X".
- **Names that only look alike don't match,** as when their line breaks differ, or one has its Korean syllables decomposed. An import removes one and adds the other.
- **A hook over a gap between two pieces gets no warning,** though no change is offered that would take away the piece under it.
- **Opening an older file forgets later orders,** and doesn't list them to cancel.
- **An empty hull has the example yard,** so starting one replaces the cranes, lead times and holidays.
- **A move's report covers only the last move,** and each arrow key in "Joined in" is a move.

## Where the brief was silent

These are the page's own decisions, which the owner may want to change.

- A stage ends on the working day before the next one starts, and its own steel arrives on the working day before it begins. Stages don't wait for each other's crane or floor space, and a lift takes no time.
- The yard works Monday to Friday, and on Saturdays if that's switched on. Lead times are by grade, in calendar days.
- An order belongs to the week, from Monday, in which it has to be placed. It's for the pieces' own weight, with nothing added for scrap.
- Steel that's marked as ordered stays so when its piece is moved, and is flagged if it will now come late. In its form, its weight, grade or thickness can only be changed by clearing "Ordered on", which puts the new steel on the list to order, and the old on the list to cancel.
- Replacing the whole plan takes its list to cancel with it, and lists none of its orders. The question is asked again if another tab has changed the number of lines meanwhile. Opening a file counts as replacing the plan, even if it's the same hull.
- A delete is refused if the piece is changed, as by another tab, while the page is asking whether to delete it. Any change is refused once if the tab turns out to have missed another's.
- A lift is a still beam on two upright hooks, whose line is taken to pass over the center of gravity. Loads are rounded up to 0.1 t. Nothing is allowed for wind, swing or sling angles, so put any margin in the limits. It's no substitute for a rigger's lift plan.
- A weight from 1 to 99 kg is given in kilograms wherever it would be rounded to 0.1 t, except for a hook's load.
- A file is refused if it has a field that the page doesn't know, or an order that's dated after tomorrow. The extra day is for time zones. So a version from before the list to cancel can't read a plan that this one has saved.
- In an outline file, Days are counted and not measured, so 2.5 is refused and not rounded. A blank size or shape is like a missing column, and on a stage's row those four are ignored.
- A comma in a number has to mark thousands, so 12,5 is refused and not read as 125. A row that's too long is listed for that alone. A file whose headings or quotes are wrong is refused for that alone.
- Names are matched without the spaces around them, so two of the plan's parts that differ only in those share a name. A download puts a ' before a name that a spreadsheet would run or convert, such as =A1 or 3-4, and an import takes it off.
- In a preview, a stage counts as changed if the parts that it keeps are in another order. An empty plan's hull is removed and added if the file's has another name. An import isn't a replacement, so another tab's open form stays open.
- In a twin's name, a word is a run of letters and digits in any script. So "port-side" and "H30_port" are swapped, and "port2" isn't.
- A twin's names are compared with those of all the parts and the hull, without the spaces around them, as in an import. Cranes and lines to cancel don't count. If two pieces in a stage share a name, so do their twins. A double click on "Mirror" makes one twin. A name loses just one " (mirrored)", and none if that would leave it blank.
- The page sets one cookie, since a busy window sees that at once and storage only later. It holds just a random number for the latest save, goes to the site's host as any cookie does, and lasts until the browser closes. If a window crashes halfway through a save, the others refuse changes until they're reloaded.
- Stages go at most 12 levels deep. Undo goes back 200 steps, and is cleared by a reload or by a change in another tab.

## The code

In site/src, rules/ has the plan and its rules, with no vars or views. drawing/ has the pictures' geometry, preview.stet says what an import would change, store.stet has the state, stamps.stet tells whether another window has just saved, and views/ has the page.

It uses Stet's look, tree_view, data_table, panes, zoomable, undo, uploads and icons, and the widgets dialog, toasts, tabs, menus, tooltips and shortcuts. It leaves out three that might have fitted:
- extra/diff_view compares text or prose. An import's preview is sorted by what happens to each part, with lifts and dates that aren't in the file.
- extra/sortable orders flat lists, and tree_view's `movable` already drags within a tree.
- combobox is for picking by typing. The choices here are short lists, or the stages in the outline's own order, which a plain select shows.
