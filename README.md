# Hull Blocks and Lifts

This page is for a shipyard's steel buyer. It takes the planner's assembly outline, in which pieces are joined in stages up to the hull, and rolls up weight and balance. It checks each crane lift, and works back from the hull's due date to when each piece's steel must be ordered.

It runs in the browser with no server, and keeps the plan there. It's written in Stet, whose pages are experimental, and it has only been tried in Chromium.

    stet run --watch    # serves the page, and prints its address
    stet test           # needs Node 22.15 or later, and Chromium
    stet test --scripts # also runs test/, which needs real windows
    stet prove
    stet release        # writes the site to site/dist

## An example

A first visit shows an invented tanker. To plan a hull of your own, save this outline as barge.csv.

```csv
Name,Joined in,Days,Weight (kg),Grade,Thickness (mm),X,Y,Z
Barge,,5,,,,,,
Aft block,Barge,3,,,,,,
Keel,Aft block,,40000,D,15,5,0,0
Bulkhead,Aft block,,20000,A,12,10,0,3
Fore block,Barge,10,,,,,,
Deck,Fore block,,30000,A,12,15,0,4
```

1. **Import it.** In the Plan menu, choose "Start an empty hull" and then "Replace". In the Yard tab, enter 23 April 2027 as the due date and click "Set date". Choose "Import outline" in the Plan menu, pick barge.csv, and click "Apply". The finished hull is 90.0 t, and its center of gravity is 9.44 m forward.
2. **Check a lift.** Go to the Assembly tab, select the Aft block and click "Edit". Tick "A crane lifts it when it's finished", and choose "Shop crane" and "Fore and aft". Put hook A at 1 m and hook B at 9 m, with 0.5 t of gear, and save. Hook A carries 18.0 t of 45.0 t, but hook B carries 43.0 t of 35.0 t, so the lift is overweight.
3. **Move a piece.** Drag the Bulkhead onto the Fore block. The report says that the lift now passes, with 20.5 t on each hook, and that the Bulkhead's steel is needed by 2 April and not 13 April. The hull's weight and center of gravity are as they were.
4. **Order the steel.** The Steel orders tab has the two orders below. Click the first one's "Mark as ordered" button, and save. The heading now says "40.000 t still to order, of 90.000 t", and "Download CSV" gives a file for the mill that has just the Keel.

| Grade | Thickness | For | Order by | In by | Weight |
|-|-|-|-|-|-|
| A | 12 mm | Deck, Bulkhead | 26 Feb | 2 Apr | 50.000 t |
| D | 15 mm | Keel | 2 Mar | 13 Apr | 40.000 t |

These figures are the same on any day. Only an order's status, such as "Overdue", goes by today's date.

The Lifts tab lists every hook's load against its limit, and the Schedule tab charts the stages, lead times and holidays. The Yard tab has the cranes, lead times and holidays too. The buttons at the top undo a change, save the plan to a file, and open one.

## What is proved, and what is only tested

The page's three main promises are proved for every plan. Regrouping never changes the finished hull's weight or center of gravity. A lift passes only if both hooks are within their entered limits. Each piece's steel is ordered exactly once, allowing for lead time and yard holidays.

**A rule below is proved only if it's marked so. The others are only tested.** The proofs have these bounds:

- Most are about the *survey*, which is the weights, lifts, dates and orders that are worked out from a plan. All that the page draws from it is only tested, including the subtotals, the reports and the charts, apart from a bar's least height. So are the forms, undo, storage, the text of each file, and that each button asks for the right change.
- They say that an answer is right, and not that there always is one. That nothing overflows is checked at run time, and tested with the largest values that can be entered.
- They're about the plan that one tab holds. Those about what the page saves rely on Stet's experimental model of a page.

Two things have only been tried by hand: that "Import outline" opens the browser's file chooser, and that a change outlasts a killed browser.

## The rules

### The outline

- **Proved:** each stage has the weight and balance of all that's in it, and a center of gravity is right to the nearest centimeter.
- **Proved:** moving a part or ungrouping a stage loses, repeats and alters no piece, so the hull's weight and balance stay exactly the same in the plan that's saved.
- **Proved:** a move is made exactly when the part is there, and its new stage is there and outside it. The part lands where it was put, every other part stays in its stage, and every stage keeps its days and its lift. A move that's refused changes nothing, and ungrouping removes just the one stage.
- You move a part by dragging it, or by picking a stage under "Joined in". The other parts keep their order, and an ungrouped stage leaves its parts in its place.
- **Proved:** the report on a regrouping names every lift whose loads or verdict have changed, or that has gone. Its figures, which are the loads and the steel's dates before and after, are only tested.
- **Proved:** adding or deleting a part changes the hull's totals by just that part, and editing a piece changes no other. That editing a stage keeps its parts is only tested.
- A plan is checked whenever it's read or changed, even by a move. It's refused unless its ids are distinct, its lifts' cranes are there, just its ordered pieces have lead times of their own, and it's at most 12 levels deep. It's proved that no plan gets round the first three checks. New ids are drawn at random, so it's only very unlikely that one is used again.
- A weight from 1 to 99 kg is given in kilograms wherever it would be rounded to 0.1 t, except for a hook's load.
- **Limit:** the report covers only the last move, and each arrow key in "Joined in" is a move.

### Lifts

A lift is a still beam on two upright hooks, whose line is taken to pass over the center of gravity. Balance is checked only along that line. Nothing is allowed for wind, swing or sling angles, so put any margin in the limits. The check is no substitute for a rigger's lift plan.

- **Proved:** every lift is checked with its own stage's whole weight and balance, its own hooks and its own crane, and is flagged if it doesn't pass.
- **Proved:** a lift passes exactly when its center of gravity is between the hooks, and each hook's share and gear are within its limit. So a stage that outweighs both limits together is always flagged. A hook is marked as at fault exactly when it's over its limit, or the block tips.
- **Proved:** each load is the hook's share, rounded up to 0.1 t, plus the gear. Rounding never changes the verdict.
- You can drag the hooks in the Assembly tab. For a lift that fails, it offers to slide them or to leave a part off, but never takes all the steel from under a hook that had some. It's proved only that hooks which are slid as it suggests do pass.
- A hook that's beyond its stage's steel gets a warning in the Assembly tab, the Lifts tab and a move's report. That doesn't fail the lift, since yards use spreader beams.
- **Limit:** a hook over a gap between two pieces gets no warning.

### Dates

- **Proved:** the yard works from Monday to Friday, and on Saturdays if that's switched on, apart from the holidays that are entered.
- **Proved:** each stage has just its working days, and ends on the last one before its next stage starts. The hull ends on the last one by the due date. So stages don't wait for each other's crane or floor space, and a lift takes no time.
- **Proved:** a piece's steel is due on the last working day before its stage starts. Its order date is the last working day that allows its whole lead time, which is in calendar days.
- **Proved:** a piece that isn't on order has the lead time that was entered for its grade, or else the grade's usual one. The usual ones themselves are only tested.
- A new plan's holidays are Korea's main ones for 2027 and a summer shutdown. The Yard tab says that they're an example, to be checked against the yard's own calendar. The page warns if work still to come is in a year in which no holiday begins.

### Orders

- **Proved:** the orders hold each of the hull's pieces once, and nothing else. Pieces share an order exactly when their grade, thickness, "Ordered on" and kept lead time match, and they have to be ordered in the same week, counting from Monday.
- **Proved:** no order is empty. Each weighs what its pieces do, with nothing added for scrap, and has their earliest dates. They're sorted by week, grade and thickness.
- **Proved:** a piece is overdue or late exactly when its dates say so, and its order is then flagged too. Ordered steel stays on order when its piece is moved, so a move can make it late.
- **Proved:** marking an order as placed, or as not ordered, changes just its pieces' "Ordered on" and kept lead time. Marking changes neither if the piece is already on order. That the form refuses a future date is only tested.
- **Proved:** a piece keeps the lead time that its grade had when it was marked, or was given "Ordered on" in its form. Its dates, week and status go by that, whatever the grades' lead times become. Correcting the date keeps it, and clearing the date drops it.
- A placed order shows its lead time, which you can correct there, from 0 to 730 days. It's proved that this changes just that, and only for its pieces. In an older plan or file, ordered pieces keep the lead time that it has for their grade.
- **Proved:** an edit can't change a piece's weight, grade or thickness while it stays on order. To change them, clear "Ordered on" too.
- **Proved:** the file of steel to order takes just the orders with no "Ordered on", and the file of placed orders takes the rest.
- "Download CSV" and "Download placed orders" give those two files, with the same columns. Both obey the filters, and are disabled when they'd have no rows.

### Steel to cancel

- **Proved:** an edit or an import keeps the lines under "To cancel at the mill", and adds just the weight that it took off order, for each grade, thickness and "Ordered on". Deleting an ordered piece, clearing its date and "Mark as not ordered" all count as edits.
- **Proved:** a regrouping leaves the list alone, and "Done" leaves it one line shorter and changes nothing else. Nothing else saves a plan but undo, redo and replacing the whole plan.
- A change adds one line for each grade, thickness and "Ordered on", with the steel as it was before. The line gives those and the weight, with the pieces' names below. The oldest come first, and the lines and names from one change follow the old outline's order.
- A line stays until its own "Done", even if the piece is ordered again. The list is saved with the plan, and undo covers it. It counts in no weight, total or CSV, and the figures at the top say how many lines are waiting.

### Importing and downloading an outline

"Import outline" reads the planner's spreadsheet, or a revision of it. "Download outline" writes one to send back.

**The file**

- It's CSV in UTF-8, with a heading row and then a row for each part. The rows and the columns can be in any order, and a stage's parts take their rows' order.
- It needs the example's nine columns. Length, Breadth, Height and Shape are optional, and a download has all thirteen. Where one is missing or blank, a known piece keeps its own, and a new one gets the form's default. On a stage's row they're ignored.
- A stage has Days, a piece has steel and a position, and no row has both. Only the hull has no "Joined in".
- Other columns, blank rows and spaces around cells are ignored, and so are capitals in headings, grades and shapes.
- Decimals take a point, and a cell with a comma needs quotes. A comma in a number has to mark thousands, so 12,5 is refused. Measurements are rounded to what the forms hold, with halves away from zero. Days are counted and not measured, so 2.5 is refused.
- **Proved:** no file is imported if a row that isn't blank has more cells than the heading row, whatever they hold. A blank heading counts as a cell. Splitting the file into rows and cells, and finding the blank rows, are only tested.
- A bad file is refused whole. Its first 20 problems are listed with the row numbers that a spreadsheet shows, and the rest are counted. A row that's too long is listed for that alone, and a file whose headings or quotes are wrong is refused for that alone.
- A file whose hull has another name is refused, unless the plan has no pieces. The empty hull is then removed, and the file's is added.
- A download puts a ' before a name that a spreadsheet would run or convert, such as =A1 or 3-4, and an import takes it off.
- **Limit:** a number that's split at its comma can go unnoticed in a row that isn't too long, as when the row leaves out its last cells.

**What an import does**

- Parts are matched by kind and by name, without the spaces around it, so a renamed part is removed and added. While two of the plan's parts share a name, it can't be imported into or downloaded.
- **Proved:** the file wins, even over the buyer's moves. The new outline has a part for each row that was read, just as the row says, and no others, and the Yard tab's settings are untouched. A stage that stays keeps its lift, and a new one has none. That the rows have one hull, with none left outside it, is checked at run time.
- **Proved:** an ordered piece keeps its "Ordered on" and lead time if its grade and thickness are the same and it's no heavier. No other piece is on order. Every kilogram that was on order either still is or is listed to cancel, and none is both.
- A lighter piece has just the difference listed, as "Keel (surplus)". Any other that comes off order is listed whole, and is to order again if it's still there.
- A preview comes first, and gives the hull's weight before and after, and the weight to cancel. It counts and names the parts that are added, removed, moved and changed, the lifts that go or get another verdict, and the pieces that become overdue or late. A stage counts as changed if the parts that it keeps are in another order. "Apply" saves what was previewed, as one step to undo.
- If the file changes nothing, the page just says so. That's the case for the same file again, and for the plan's own download.
- An import that's refused or canceled changes nothing. The compiler checks that the code which reads a file, or closes a preview, can't save.
- **Limit:** names that only look alike don't match, as when their line breaks differ, or one has its Korean syllables decomposed.

### Mirroring

- "Mirror", in the Assembly tab, adds a twin of any piece or stage but the hull, and selects it. It asks nothing, and is one step to undo. A double click makes one twin.
- **Proved:** the twin goes just after its part, and the hull gains nothing else. It has a copy of each piece and stage in the same order, with the same steel, size, shape and days, and with Y changed in sign. So the two weigh the same, are as far forward and as high, and balance on the centerline.
- **Proved:** at every depth, the twin has a lift just where its part does, with the same crane and gear. The hooks change sign only if they're "Side to side", and the two lifts have the same loads and verdict.
- **Proved:** none of the twin's steel is on order, since that order was for the original alone. If the twin's steel was bought with it, mark the twin as ordered.
- In each name, the whole words "port" and "starboard" are swapped, and so are "Port" and "Starboard". A word is a run of letters and digits in any script, so "port-side" and "H30_port" are swapped, and "port2" isn't.
- A name with none of those words gets " (mirrored)" at its end. If it has that already it loses one, unless that would leave it blank. So a twin can't be mirrored back while its part is there. Two pieces that share a name have twins that do too.
- **Proved:** a mirroring is refused exactly when the part isn't inside the hull, one of its pieces has a Y of 0, or a part or the hull already has one of the new names. Names are compared as in an import, and cranes and lines to cancel don't count. The plan is then left as it was. That the message names one such piece or name, and that there's no step to undo, is only tested.
- **Limit:** "PORT" isn't swapped, so the twin of "PORT side" is "PORT side (mirrored)".
- **Limit:** "X (mirrored) (mirrored)" can be mirrored twice onto its own place, if the plan has neither "X (mirrored)" nor "X".

### Saving, undoing and replacing the plan

- Each change is saved in the browser. While the plan on screen isn't saved, a warning says to save it to a file. It can't be dismissed, and goes when a save succeeds. The sample on a first visit gets none until it's changed.
- A saved plan that can't be read is offered as a file.
- Ctrl+Z undoes a change, and Ctrl+Shift+Z redoes it. Undo goes back 200 steps, and is cleared by a reload or by a change in another tab.
- Starting an empty hull, loading the sample and opening a file all replace the plan, even with the same hull. The old plan's list to cancel goes with it, and none of its orders is listed. The question beforehand says how many lines would go, and is asked again if another tab has changed that number meanwhile.
- **Proved:** no file is opened that has an order dated after tomorrow. The extra day is for time zones.
- A file is refused if it has a field that the page doesn't know. So a version from before the list to cancel can't read a plan that this one has saved.
- **Limit:** Chromium has room for a plan of about 20,000 pieces, so a larger one has to be kept in a file. A reload loses a form that hasn't been saved.
- **Limit:** opening an older file forgets the orders that were placed since.
- **Limit:** an empty hull has the example yard, so starting one replaces the cranes, lead times and holidays.

### Several tabs

Tabs and windows share the plan. One never erases an order that it missed, or puts that steel in the file for the mill, apart from the limit below.

- **Proved:** a tab looks for another's changes before it saves a change, an undo or a redo, works out an import, or writes an order file, and refuses all of those if the look says to stop. Before it saves or writes an order file, it also asks whether a save is still on its way to it. That the look finds what's there is only tested, in tabs that are asleep, busy or unable to save.
- A tab that turns out to have missed a change refuses once, says so, and shows the newest plan.
- A window that was busy while another saved refuses until that save reaches it, however long that takes, and says that the plan has changed in another tab. If a window crashes halfway through a save, the others refuse until they're reloaded.
- If another tab saves while this one has unsaved changes, this one says so and keeps its own plan on screen. It refuses until it's reloaded, but "Save to a file" and "Download outline" still work.
- When another tab replaces the whole plan, or undoes or redoes that, an open form or question closes with a message and saves nothing. What's half typed in the Yard tab is cleared. An import isn't a replacement.
- Any change in another tab closes an import's preview, with a message. An edit there closes an order's form, with none. A delete is refused if its piece is changed while the page is asking about it.
- The page sets one cookie, since a busy window sees that at once and storage only later. It holds just a random number for the latest save, goes to the site's host as any cookie does, and lasts until the browser closes.
- **Limit:** if two windows begin to save at almost the same instant, one change may be lost with no message, and one window may then ask to be reloaded. In Chromium, slow/measure_gap.mjs found that gap to be usually under 1 ms, and at most 5.2 ms, or 16.3 ms with every core busy. It was no wider with 12,001 pieces.

## The code

The code is in site/src. Start with app.stet, which has the page's frame and the claims that cover all its handlers.

- **rules/** has the plan and its rules, with no vars or views. plan.stet and outline.stet have the types, and survey.stet works out all that follows from a plan.
  - orders.stet totals the orders, marking.stet puts steel on order or takes it off, and cancellations.stet lists what to cancel.
  - For an import, csv_file.stet splits the file into rows, row_reader.stet reads one, outline_reader.stet checks that they make an outline, and revision.stet brings the plan into line with them. outline_rows.stet gives an outline as rows, and outline_writer.stet writes them to a file.
- **store.stet** keeps the plan in the browser, and **changes.stet** has every way to change it. A new kind of edit only has to call `edit_plan`.
- **other_tabs.stet** has the three ways to find that another tab has saved, and says why each is needed. stamps.stet has the cookie.
- The rest of the state is in history.stet, move_report.stet, navigation.stet, selection.stet and today.stet.
- preview.stet says what an import would change, order_sheet.stet writes the order files, and words.stet writes quantities and dates.
- **drawing/** has the pictures' geometry, and **views/** has the page. There, closing.stet closes a form when another tab changes the plan.

A rule's tests are beside it. The page tests are at the top of site/src, in a file for each subject, and share their steps in driver.tests. They use a small barge that was worked out by hand, in rules/barge.tests. readme.tests follows the example above. The scripts in test/ and slow/ drive real windows, and those in slow/ are run by hand.

The page uses Stet's look, tree_view, data_table, panes, zoomable, undo, uploads and icons, and the widgets dialog, toasts, tabs, menus, tooltips and shortcuts. It leaves out three parts that might have fitted:

- extra/diff_view compares text or prose. An import's preview is sorted by what happens to each part, with lifts and dates that aren't in the file.
- extra/sortable orders flat lists, and tree_view's `movable` already drags within a tree.
- combobox is for picking by typing. The choices here are short lists, or the stages in the outline's own order, which a plain select shows.
