# Reviews

## 2027-01-09, after side walls (8d5005e)

One small bug was found. No wrong verdict, panic or lost plan was. Positions are meters across and then down.

### Bug: "Find dry spots" says that there's no spot for a table when there is one

- **Input:** In "Garden wedding", drag the Buffet to (13, 4.25), set "Room to stand" to 2.30 m, and press "Find dry spots" once.
- **Right answer:** The Buffet is moved to a place where it's "Dry", and the message names only the Cake. In the plan that this press leaves, (11.25, 3.25) is free and dry, with 2.3 m of headroom.
- **What it did:** It moved three other tables, left the Buffet as "No room", and said "There's no free, dry spot with room to stand for Buffet and Cake." A second press, with nothing changed in between, moved the Buffet to (11.25, 3.25), where it's "Dry". A caterer who believes the message would drop a table or pitch again for nothing.
- **How often:** In 5 of 1,560 variations of "Garden wedding" that gave this message. In all five, two tables overlapped at the start, and "Room to stand" was 2.20 m or more.

### For the owner to decide

README.md names both of these, so neither counts as a bug.

1. **Should the printout say that it's no judge of safety in wind?** In "Drinks sail", wall all four edges, which rise to 4 m, and set the wind to "Gusty". The banner is green, and the printout says "Every table stays dry" and "Wind: gusty". Walls are now the page's cure for gusts, and they add to the wind's push. The warning is only in Help and README.md, which the crew won't see.
2. **Should a table that's pushed up to a wall be sheltered?** In "Three peaks", wall every edge and move the Buffet to (7.5, 3), which is 11 cm inside the hem. It's "Threatened", with "Not fully under the canopy.", though it's wholly under it and behind a wall. That errs on the safe side, but the reason given isn't true.

### What was tried

- **400 random plans and kits on the page, in Chromium,** of which 392 could be pitched. The counts covered the mesh, each table under a drip was flagged, walls never worsened a verdict or changed the rain list, and "No pole" agreed with a separate model. "Prop up a puddle" never left more water, in 145 presses.
- **6,072 random tents through the rules,** with 40 tables and random walls. All settled, and no table that was called dry touched the hem. A table beside a narrow notch stayed flagged whichever side was walled.
- **The largest plan and kit:** 16 tie-downs and walls, 11 poles, 40 tables with long names and 10 rows. "Prop up a puddle" took under 2 s, and "Find dry spots" about half a second. It printed on 8 pages, with all 40 tables.
- **Saving:** odd names for a plan, full storage, a damaged kept plan, two tabs, and files that were empty, cut short, doubled or began with a byte order mark. A file edited by hand to repeat a wall opens, and lists "D–A, B–C and B–C", but the page never saves one like that.
- **Editing:** Undo from fields and dialogs and after a piece has gone, odd numbers in "My kit", and a phone's screen.
