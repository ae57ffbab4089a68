# Reviews

## 8 January 2027, of commit 648b6e6

Three bugs were found, all in the built site in Chromium.

### Bugs, worst first

Bugs 1 and 2 begin in the same way. Start an empty hull, and import the file that this writes:

    { printf 'Name,Joined in,Days,Weight (kg),Grade,Thickness (mm),X,Y,Z\n'
      printf 'Carrier,,60\nPort side,Carrier,5\nKeel,Carrier,,10000,EH36,30,2,0,0\n'
      seq -f 'Plate %g,Port side,,2000,A,12,2,3,0' 12000; } > carrier.csv

Then mirror "Port side". The 24,001 pieces don't fit in the browser, and the page rightly says "Your changes couldn't be saved on this device."

**1. A tab that couldn't save misses another tab's order, lists that steel for the mill again, and erases the order.**
- Input: open a second tab, which shows the saved 12,001 pieces, and mark the Keel's 10.000 t as ordered there. That's saved. In the first tab, click "Download CSV", and then Undo, to take back the mirroring.
- Right answer: the first tab shows the order, or says that the plan has changed in another tab. The Keel isn't in the CSV, and its order survives. README.md says that steel on order is never in that file, that it stays on order or on the list to cancel, and that a change in another tab clears undo. Without the failed save, the first tab does show the order, and its Undo is disabled.
- What it did: the CSV has `2026-11-16,EH36,30.0,10000,2026-11-17,2027-02-02,,Keel`, so the steel would be bought twice. Undo then saves over the order. Both tabs show "24,010.000 t still to order, of 24,010.000 t", with no line to cancel and no message. The second tab can't undo that, and a reload doesn't bring the order back.

**2. Once "couldn't be saved" is dismissed, later changes are lost without a word.**
- Input: in one tab, click "Dismiss" on that notice. Mark the Keel's 10.000 t as ordered, at once or over a minute later. Reload.
- Right answer: the page says that this change wasn't saved either. README.md says that with too many pieces "the page says that it couldn't save". This isn't the limit that the owner accepted, but the warning of it.
- What it did: the order shows as placed, with "48,000.000 t still to order, of 48,010.000 t". Nothing on the page says that it's unsaved, and nothing asks before the reload. Afterwards the Keel is to order again.

**3. An import accepts a decimal comma without quotes, and shifts the row's cells into the wrong columns.**
- Input: on the tests' barge, import its file with the Keel's row as `Keel,Bottom panel,,10000,A,12,5,2,0,0`. That's a thickness of 12,5, which makes ten cells under nine headings.
- Right answer: row 5 is refused. README.md says that 12,5 is refused, and so is a row with more cells than headings if two of them could be one number that was split at its comma. With quotes, `"12,5"` is refused.
- What it did: the preview offers "Keel X 2.00 → 5.00, Y 0.00 → 2.00", with no word of the extra cell. After "Apply" the Keel is to order in 12 mm and not 12.5, and the Aft block's hooks have 7.9 t and 13.1 t, "Overweight", in place of 10.9 t and 10.1 t. Likewise, `10,5` for the Bulkhead's X puts it at X 10, Y 5 and Z -1.

### For the owner to decide

These follow the rules as they're written, but could hurt a user.
- **A twin can be mirrored back.** Mirror the Bilge, and click "Mirror" again on the twin, which is now selected. "Bilge (mirrored) (mirrored)" lands on the Bilge, the hull is 52.0 t, and the extra 6 t is to order. Should that be refused?
- **Names in capitals aren't swapped.** The twin of "PORT side" is "PORT side (mirrored)", on the starboard side. Twins are checked only by name, so a "STARBOARD side" that's already there wouldn't stop it. The same goes for "port2".
- **A hook over a gap gets no warning.** With the Bulkhead's X at 14 and hook B's limit at 20 t, hook B at 10 m has no steel within 2 m, and the Lifts tab says just "Passes".
- **A line break in a name has to match exactly.** An ordered "Keel⏎plate" that comes back with CR LF in place of LF is removed and added, and its 10 t is to cancel. The preview shows two names that look the same.

README.md's question about a twin's "Ordered on" is still open. Leaving it blank did put the twin's steel, and only that, in the file to order.

### What else was tried, and was right

- Twenty random plans with holidays, Saturdays, orders and lifts were each regrouped, mirrored, revised by a shuffled import, and undone. Both order files and every lift matched a separate model. No ordered kilogram was lost or counted twice.
- Imports that were doubled, cut short, or had semicolons, stray quotes or mixed line ends. Downloads of names that look like formulas, dates or numbers, which all read back unchanged.
- Odd numbers and dates in the forms, double clicks on "Save", "Mirror", "Done", "Mark as not ordered" and a holiday's "Remove", Ctrl+Z after a delete and inside a form, and forms that were open while another tab changed the same part.
- Twelve levels of 500 days with the heaviest pieces, saved to a file and opened again. With 10,000 pieces, the slowest step was moving them all, at about 3 seconds, and memory stayed level over 230 changes.

Not tried: other browsers, phones, dragging with the pointer, a killed browser, and two saves within milliseconds.

## 8 January 2027, second review, of commit 6f754e5

One more bug was found, in the built site in Chromium. The code hasn't changed since the review above, so its three bugs weren't tried again.

### The bug

**4. Undo in a window that's busy drawing erases an order that another window saved over a second earlier.** No save fails here, unlike in bug 1.
- Input: open the page in two windows, side by side. In the first, start an empty hull, import carrier.csv from above without mirroring it, and go to Steel orders. In the second, go to Yard and switch on Saturdays. In the first, open "Mark as ordered" for the Keel's 10.000 t. Then click these three in turn: "Assembly" in the second window, which is slow to draw 12,001 pieces; 0.3 s later, "Save" in the first; and 1 s after that, Undo in the second.
- Right answer: the order stays, and Undo does nothing or says that the plan has changed in another tab. README.md says that a change in another tab clears undo, and that a change may be lost only "if two tabs save within a few milliseconds".
- What it did: the first window showed "24,000.000 t still to order", and then went back to "24,010.000 t". Neither window gave a message, there was no line to cancel, and the first's Undo and Redo were disabled. After a reload, "Download CSV" had `2026-11-16,EH36,30.0,10000,2026-11-17,2027-02-02,,Keel`, so the steel would be bought twice.
- How often: it takes a large plan and quick hands. On this plan the order was lost with 0.5, 1 and 1.5 s between "Save" and Undo, and kept with 2, 3 and 6 s. On one of 15,000 pieces in 3,203 stages, it was lost in all five tries, with up to 2 s between them. With "Ungroup" in place of Undo, it was kept in all three.

### For the owner to decide

These follow the rules as they're written, but could hurt a user.
- **Opening an older file of the same hull forgets the orders placed since.** Mark the barge's 16 t as ordered, and open a file from before that. The question is just "Replace Barge with Barge?", with a word about Undo, and then all 40 t is to order. Should it say how much placed steel would go, as it does for lines to cancel?
- **The advice to "start an empty hull first" resets the yard.** An import for another hull gives that advice. Following it puts the example cranes, lead times and holidays in place of the yard's own, and the question doesn't say so. The barge's Gantry, of 12 t and 11 t, gave way to cranes of up to 90 t a hook.
- **Arrow keys in "Joined in" make a move at each press, and the report covers only the last.** Select the Deck, and press Up twice there to reach the Aft block. The report says "No hook's load changed", though since the first press hook B has gone from 10.1 t to 40.1 t. The lift is rightly flagged.
- **Korean names that look the same may not match.** An ordered "용골" that comes back with its syllables decomposed (Unicode's NFD) is removed and added, and its 10 t is to cancel. This is like the line break above.

### What else was tried, and was right

- 45 random drags of rows with the mouse: above, below and into others, and into themselves. Hooks that were dragged past each other, let go outside the picture, canceled with Escape and moved by the keys. A move past 12 levels.
- A phone's screen, emulated at 390 pixels: no tab is wider than the screen, a finger drags a row or a hook, and scrolling over a hook leaves it alone.
- A browser that was killed just after an order was marked, which kept the order. A stored plan that was cut short, plan files that were cut short or doubled, and outlines in CP949 and UTF-16.
- Half-typed, impossible and future dates, today's date in Seoul, and an order that falls overdue while the page is open. Bad lead times, names of only Unicode spaces, "'Tween deck", and editing a piece whose name has a line break.
- The orders' groupings, subtotals and filters, and the CSV under a filter. Double clicks on "Mark as not ordered" in a scrolled or filtered list, and on a crane's "Remove". Ctrl+Z with a Korean keyboard, and while a preview is open.
- 15,000 pieces in 3,203 stages, with 3,200 lifts. The slowest step was undoing a move of half the hull, at about 7 seconds.

Not tried: other browsers, a real phone, and a screen reader.
