# Hull Blocks and Lifts

A ship's assembly outline for a steel buyer. It rolls up weight and balance, checks each crane lift, and works back from the hull's due date to when each piece's steel must be ordered. It runs in the browser with no server, and keeps the plan there. It's written in Stet, whose pages are experimental, and has only been tried in Chromium.

    stet run --watch    # serves the page, and prints its address
    stet test           # needs Node 22.15 or later, and Chromium
    stet prove
    stet release        # writes the site to site/dist

## Using it

A first visit shows an invented tanker with one overweight lift. **Drag a piece or a stage to another stage** in the outline, or pick one under "Joined in". A report gives the hooks' loads and the steel's dates, before and after.

- **Assembly** draws the hull and the selected lift, whose hooks can be dragged. It offers ways to make a failing lift pass, and has the buttons that edit a piece or a stage.
- **Lifts** lists each hook's load against its limit.
- **Schedule** charts the stages, lead times and holidays.
- **Steel orders** totals the steel by week, grade and thickness. Mark an order as placed there, or download the list as CSV.
- **Yard** has the due date, cranes, lead times and holidays.

Ctrl+Z undoes a change, and Ctrl+Shift+Z redoes it. The buttons at the top save the plan to a file, open one, or start an empty hull.

## The rules, and what's proved

The proofs are about the functions in site/src/rules, for calls that return.

**Regrouping never changes the finished hull's weight or center of gravity.**
- Proved: moving a part or ungrouping a stage loses, repeats and alters no piece. The hull's weight and its three moments stay exactly the same, and the roll-up gives those totals. A move that's refused changes nothing.
- Only tested: that a part lands where it was dropped, and the division that turns the moments into a center of gravity.

**A lift passes only if both hooks are within their entered limits.**
- Proved: a lift passes exactly when its center of gravity is between the hooks, and each hook's share and gear are within its limit. Rounding never changes the verdict, and a block that outweighs both limits together never passes.
- Only tested: that each check is given the right stage and crane, the figure shown for each load, and the remedies that are offered.

**Each piece's steel is ordered exactly once, allowing for lead time and yard holidays.**
- Proved: the schedule has each piece once, and totaling puts each on exactly one order, so no weight is added or lost. Its steel is due on a working day that leaves just the working days that its stages take. Its order date is the last working day that allows the whole lead time.
- Only tested: which days are working days, which lead time a grade has and which week a day is in, since the claims share those helpers with the code. So are the stages' own dates, that matching pieces share one line, and marking orders as placed, overdue or late.

All that the page draws, and its forms, undo, saving and files, are only tested. The page tests compare it with a small barge that was worked out by hand, in site/src/rules/barge.tests.

## Where the brief was silent

These are the page's own decisions, which the owner may want to change.

- A stage ends on the working day before the next one starts, and its own steel arrives on the working day before it begins. Stages don't wait for each other's crane or floor space, and a lift takes no time.
- The yard works Monday to Friday, and on Saturdays if that's switched on. Lead times are by grade, in calendar days.
- An order belongs to the week, from Monday, in which it has to be placed. It's for the pieces' own weight, with nothing added for scrap.
- Steel that's marked as ordered stays so when its piece is moved, and is flagged if it will now come late, by its grade's present lead time. Its weight, grade or thickness can only be changed along with its order date.
- A lift is a still beam on two upright hooks, whose line is taken to pass over the center of gravity. Loads are rounded up to 0.1 t. Nothing is allowed for wind, swing or sling angles, so put any margin in the limits. It's no substitute for a rigger's lift plan.
- A hook that's beyond the stage's steel gets a warning in the Assembly tab, which doesn't change the verdict.
- A new plan has Korea's main holidays for 2027 and a summer shutdown, which should be checked against the yard's own calendar. The page warns if the work still to come runs into a year that has none.
- Stages go at most 12 levels deep. Undo goes back 200 steps, and is cleared by a reload or by a change in another tab.

## The code

In site/src, rules/ has the plan and its rules, with no vars or views. drawing/ has the pictures' geometry, store.stet has the state, and views/ has the page.

It uses Stet's look, tree_view, data_table, panes, zoomable, undo, uploads and icons, and the widgets dialog, toasts, tabs, menus, tooltips and shortcuts. It leaves out two that might have fitted:
- extra/sortable orders flat lists, and tree_view's `movable` already drags within a tree.
- combobox is for picking by typing. The choices here are short lists, or the stages in the outline's own order, which a plain select shows.
