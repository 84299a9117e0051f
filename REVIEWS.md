# Reviews

Both bugs below have since been mended, and the owner has answered the questions. README.md says what holds today.

## 2027-01-09, after side walls (8d5005e)

One small bug was found. No wrong verdict, panic or lost plan was. Positions are meters across and then down.

### Bug: "Find dry spots" says that there's no spot for a table when there is one

- **Input:** In "Garden wedding", drag the Buffet to (13, 4.25), set "Room to stand" to 2.30 m, and press "Find dry spots" once.
- **Right answer:** The Buffet is moved to a place where it's "Dry", and the message names only the Cake. In the plan that this press leaves, (11.25, 3.25) is free and dry, with 2.3 m of headroom.
- **What it did:** It moved three other tables, left the Buffet as "No room", and said "There's no free, dry spot with room to stand for Buffet and Cake." A second press, with nothing changed in between, moved the Buffet to (11.25, 3.25), where it's "Dry". A caterer who believes the message would drop a table or pitch again for nothing.
- **How often:** In 5 of 1,560 variations of "Garden wedding" that gave this message. In all five, two tables overlapped at the start, and "Room to stand" was 2.20 m or more.

### For the owner to decide

README.md names both of these, so neither counts as a bug.

1. **Should the printout say that it's no judge of safety in wind?** In "Drinks sail", wall all four edges, which rise to 4 m, and set the wind to "Gusty". The banner is green, and the printout says "Every table stays dry" and "Wind: gusty". Walls are now the page's cure for gusts, and they add to the wind's push. The warning is only in Help and README.md, which the crew won't see.
2. **Should a table that's pushed up to a wall be sheltered?** In "Three peaks", wall every edge and move the Buffet to (7.5, 3), which is 11 cm inside the hem. It's "Threatened", with "Not fully under the canopy.", though it's wholly under it and behind a wall. That errs on the safe side, but the reason given isn't true.

### What was tried

- **400 random plans and kits on the page, in Chromium,** of which 392 could be pitched. The counts covered the mesh, each table under a drip was flagged, walls never worsened a verdict or changed the rain list, and "No pole" agreed with a separate model. "Prop up a puddle" never left more water, in 145 presses.
- **6,072 random tents through the rules,** with 40 tables and random walls. All settled, and no table that was called dry touched the hem. A table beside a narrow notch stayed flagged whichever side was walled.
- **The largest plan and kit:** 16 tie-downs and walls, 11 poles, 40 tables with long names and 10 rows. "Prop up a puddle" took under 2 s, and "Find dry spots" about half a second. It printed on 8 pages, with all 40 tables.
- **Saving:** odd names for a plan, full storage, a damaged kept plan, two tabs, and files that were empty, cut short, doubled or began with a byte order mark. A file edited by hand to repeat a wall opens, and lists "D–A, B–C and B–C", but the page never saves one like that.
- **Editing:** Undo from fields and dialogs and after a piece has gone, odd numbers in "My kit", and a phone's screen.

## 2027-01-09, a second look at the same code (9400779)

One small bug was found, which loses part of the kit. No wrong verdict or panic was. The code hasn't changed since the review above, so its bug and its questions are still open.

### Bug: a double tap on a row's trash button removes two rows of the kit, for good

- **Input:** On a phone (390 by 800), open "My kit" and add four rows: two poles of 4.00 m, one of 4.50 m, one of 5.00 m and four of 2.60 m. Tap the middle of "Remove row 2" twice, 150 ms apart.
- **Right answer:** Only the 4.50 m row goes, since that's the one she chose. The page already guards against the like on the plan, where holding Delete removes just one table.
- **What it did:** It removed the 5.00 m row too, with no question or message. Undo doesn't reach the kit, and no file has it. Unless she notices and types the row in again, later pitches get "No pole" for a pole that she owns.
- **How often:** On that phone, in 19 of 24 double taps on kits of 2 to 10 rows. A double click did the same with these four rows in a window of 1280 by 600, and with six rows at 1366 by 650. It didn't in the taller windows that were tried.

### For the owner to decide

An owner could fairly have wanted each of these, so none counts as a bug.

1. **Should the question before a plan is replaced promise so much?** It says "Undo can bring this one back, but not after a reload", and README.md says that any change can be undone. Neither mentions two other ways to lose the plan. Rename "Garden wedding", start from "Drinks sail" and press "Replace". After 200 more changes, Undo stops at "Drinks sail", and each step of a held arrow key counts as one. After a single drag in a second tab, neither tab can bring the plan back.
2. **Should "Find dry spots" turn a table, or say that it didn't try?** In "Drinks sail", lower A to 1.10 m. Every press says "There's no free, dry spot with room to stand for Bar." Turn the Bar and press again, and it goes to (14.5, 8.25), where it's "Dry". In 600 variations of the layouts, 23 of the 168 buffets and bars that had no spot had one once turned.
3. **Should a pitch that only just drains be green?** README.md names the gap: the shape is approximate, and a real puddle grows from a film. In "Round the terrace", with Pole 1 at 3.85 m, the banner is green and says "All the rain runs off." At 3.80 m there's a puddle. Nothing tells the crew that 5 cm is all that they have to spare.
4. **Should tables that overlap be green?** In "Three peaks", put Table 1 exactly on Table 2. The banner is green and says "Every table stays dry", though a pole in a table would be "No room".

### What was tried

- **Editing at random in Chromium,** with real pointer and key events: 21 runs of 45 actions, with keys pressed in the middle of drags. Each ended with the same banner, lists and drawings as a fresh tab. Undo then led back to the first plan, and Redo to the last.
- **1,500 variations of the layouts, each against its mirror image,** through the rules. They agreed on the number of puddles and, within 2 L plus 5%, on the liters, but for one film of a single cell.
- **"Prop up a puddle" on 98 variations with a puddle,** through the rules. No prop spoiled a table that was "Dry".
- **Keeping the plan:** one kept by the first version that saved any (bdb99f0), a tab that was frozen or left and come back to while another changed the plan, names typed with an input method, and the browser's own Undo in fields and dialogs. Nothing was lost.
- **Printing to PDF.** Dark mode prints well. In landscape, the first page has only the title. With the pointer on the fabric, the raindrop and its reading print in place of the key. With "My kit" open, only that dialog prints, followed by blank pages.
