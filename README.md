# Stretch Tent Puddle Finder

A web page that shows where the rain will pool on a stretch tent, where it will pour off, and which tables it will reach. It runs in the browser, with no server. It's written in Stet, whose pages are experimental, and has only been tried in Chromium.

    stet run --watch    # serves it at http://127.0.0.1:8080
    stet test           # runs the tests, which need Node 22.15 or later and Chromium
    stet prove          # proves the claims
    stet release        # writes the site to site/dist

## Using it

- **Drag** the lettered tie-downs, the numbered poles and the tables across the lawn. Set a height with the slider, or by dragging a marker in the side view. Help lists the keys.
- **Look** at the rain, the headroom or the catchments. Hatching marks where it's too low to stand. To follow one raindrop, point at the fabric, or Tab to the lawn and use the arrow keys.
- **Hang a side wall** on any edge, to shelter the tables behind it. Select the tie-down that starts the edge, and tick its box, such as "Wall to C".
- **Say what you own** in "My kit", and the page checks each pitch against your sheet and your poles.
- **Put it right** by hand, or with "Prop up a puddle", "Find dry spots" and "Use my poles". Undo goes back through the last 200 changes to the plan, and each press of an arrow key is one. It forgets them all after a reload, or a change in another tab.
- **Take it with you.** The lists below the plan give each pole's height, each table's verdict, where all the rain goes, the pitch's size and the poles to load, and they print with the drawings. The plan is kept in the browser as you work, and can be saved as a file.
- **Start again** from a layout or a file. The browser keeps one plan, which all its tabs share, so the page first asks and offers to save the old one as a file. That's the only way to be sure of it, since Undo can't bring it back after a reload, a change in another tab or 200 more changes. The page doesn't ask if the old one is exactly a ready-made layout.

## The rules

The fabric is modeled as a *mesh* of *cells*, which are 25 cm squares. Its edge is the *hem*, which is followed at *knots* about 25 cm apart. Rain ends in a puddle or at an *outlet*, which is the hem by one tie-down or between two.

The proofs cover the answers that the page works out, here and in the next two sections. These are only tested, for every rule:

- That the page asks about the plan that's on the screen, and shows and draws the answer that it gets.
- How figures are rounded and worded, and that a table's reasons name each drip, puddle and pole that was found for it.

The proofs also don't show that a calculation always finishes.

**Every cell drains to exactly one edge outlet or one puddle, and the counts cover the whole canopy.**

- *Proved:* No two cells overlap. Water only runs to a neighbor that's no higher, never goes round in a circle, and stops only where no neighbor is lower. Each cell is counted once, for the outlet where its water reaches the hem, or else for the puddle where it stops. No two puddles share a cell, and none covers the hem or a cell that's above its water. "Where the rain goes" has one row for each puddle or outlet that gets rain, with its own count and figures.
- *Checked on every call:* Every hollow has a puddle.
- *Only tested:* Which squares are inside the hem, which knots are beside a cell, which of the ways down water takes, and how the hem is divided into outlets. Also how far a puddle fills, its depth and its liters.

**A table under a drip point is always flagged.** Its verdict is then "Threatened". So is that of a table that's under a puddle, isn't fully under the canopy, or is within the wind's reach of a drip or a knot that no wall keeps off it.

- *Proved:* There's a drip wherever rain or a puddle's overflow leaves the hem, and nowhere else. A table under one is flagged, whatever walls there are. A table is flagged in the cases above and no others, and its row says "Stays dry." just when it isn't flagged. The puddles found for it are just those over it, and its headroom is that of the lowest cell over it. A cell counts as over a table if its center is within 13 cm of it.
- *Only tested:* Where on the hem a puddle overflows, where a cell's center is, and finding the cell over a table's middle.

**The banner is never green while a table is threatened or has no room.** A table has no room if its headroom is less than "Room to stand", or a numbered pole's spot is on it, edge included, even if that pole is too short. Its verdict is then "No room", unless it's "Threatened". On the plan it has a dashed outline and a cross.

- *Proved:* Each table gets the verdict that those rules say, and the poles found in it are just those that stand there, in order. A plan counts as all clear just when it has no puddle and every table is "Dry".
- *Only tested:* That the banner is green just when the plan is all clear and the kit can make it, and the order of the list.

**"Find dry spots" never names a table that has a spot, and never moves or turns one that's "Dry".** It takes the tables that aren't "Dry" in the order that they were added, and sends each to its nearest free, dry spot, going round again while any can move. A spot is free if it leaves 60 cm to each other table and 40 cm to each pole. When none can move as it lies, it turns the first buffet or bar that then has a spot, and starts again. It names those that are left, so a second press changes nothing.

- *Proved:* It changes nothing but where tables are and how they lie. A table that was "Dry" stays as it was, and so does each that it names. It names just those that still aren't "Dry".
- *Checked on every call:* It judges a spot before it uses it, and only takes one where the table is "Dry". It only names a table once a search of the plan that it leaves has found nothing, turned or not. It's proved never to skip those checks.
- *Only tested:* That a search finds the nearest free, dry spot whenever there is one, the order of the moves, and that a table is only turned while it has no spot as it lies. Those are compared with a slow model.

**An unsettled mesh gets no verdict.** A mesh has settled when every cell and knot is at rest.

- *Proved:* There's a verdict just when the mesh was made for the plan's own rigging and has settled. The rain is traced on that mesh's heights plus the lawn's slope. A settled fabric is at each tie-down's place and height, and neither the grass nor a pole comes through it, to within 0.01 mm. No mesh is made if two stretches of hem are found to cross.
- *Only tested:* The forces on the fabric, that "at rest" means within 0.005 mm of where they balance, and the arithmetic of the slope. Also which cells rest on a pole, finding that two stretches of hem cross, and that sound rigging is accepted and does settle.

**"Prop up a puddle" never leaves more water on the tent than there was.** It tries five heights of pole under the largest puddle, or the nearest to them that the kit has. If none helps, it says so and changes nothing. The toolbar's "+ Pole" always adds one.

- *Checked on every call:* It settles the tent with a pole before adding it, and only adds one that leaves no puddle or less water in all. It's proved never to skip that check.
- *Only tested:* That it finds a pole, that the pole is all that it changes, and how the liters are worked out and added up.

It's also proved that the list of supports has each pole and tie-down with its own name, height and place, and that removing a piece leaves the other pieces as they were.

Other tests check that no plan with work in it is replaced unasked, and that Undo has the limits that the question gives. They compare the mesh's cells, the puddles' levels and their overflows with slow models, and a round canopy's sag and its puddle with the textbook's.

## Side walls

An edge is the hem from one tie-down to the next, and any edge can have a wall. The plan and the side view draw the walls, and the lists name them in order, which prints. They're saved with the plan, and each change is one step to undo. Layouts and older files have none, and they need nothing from the kit.

**A wall shelters the tables behind it, in any wind.** Its edge's drips and overflows don't splash them, no rain blows in there, and their reasons and liters leave that water out. "Find dry spots" and "+ Table" use those places too, and the plan only draws that water's splash outside the hem.

- It goes by where water leaves the hem, whichever outlet lists it. The point at a tie-down is walled only if both its edges are.
- A table is behind the walls if it's fully under the canopy. One that's outside the hem, across it or within 13 cm of one of its knots gets nothing from a wall, so a table under a drip point is still flagged.
- An open edge threatens a table even with a wall in between. A wall does nothing about a puddle or a lack of room.
- *Proved:* For a table that's behind the walls, the drips, overflows and knots within the wind's reach count against it where the hem is open, and not where it's walled. For any other table, or with no walls, they all count.
- *Only tested:* Which edge each knot of the hem belongs to, the adding up of a table's liters, that "Find dry spots" finds the sheltered places, the drawings, the list of walls and the saving.

**A wall never changes the fabric, the puddles or "Where the rain goes", and adding one never makes a table's verdict worse.**

- *Proved:* Hanging or taking down a wall changes that edge's wall and nothing else in the plan. On the same fabric, plans that differ only in their walls get the same puddles, drips and counts. With more walls a table's verdict is no worse, and its puddles, headroom and poles are the same.
- *Only tested:* That the page's "Where the rain goes" stays the same.

**Each wall is listed once, and in order.** A file or a kept plan that repeats walls, or has them out of order, opens as if each had been hung once.

- *Proved:* Tidying a plan's walls lists each once and in order, adds and drops none, and changes nothing else.
- *Only tested:* That every plan is tidied as it's read, and that the page's edits keep the order. Every test of the page checks that after each event.

**Adding a tie-down to a walled edge makes two walled edges. Removing one leaves a wall only if both its edges had one.** That's only tested, on every choice of walls for a tent with four edges.

## My kit

The kit may have a sheet, whose sides are each 3 to 30 m in steps of 50 cm, and up to 10 rows of poles. A row has a shortest and a longest height, from 0.05 to 6.00 m in steps of 5 cm, and a count from 1 to 30. A bad entry is refused with its reason, and changes nothing. With no rows, poles aren't checked, and with no sheet, any pitch fits. The browser keeps the kit apart from the plan, so layouts, files and Undo never change it.

**No row leaves the kit unless you chose that row.** For three quarters of a second after a row is removed, the trash buttons do nothing, so a double tap or click removes just one. If another tab has moved the chosen row and this one hasn't yet heard, nothing is changed or removed, and the list catches up.

- *Proved:* Adding, changing or removing a row leaves the other rows and the sheet as they were. A row is only changed or removed if the one in its place has the heights and the count of the one that was chosen.
- *Only tested:* Double presses, on five screens, and that each edit is made to the newest kit that's saved.

**No pole is used twice or outside its range, and the page never says that you're short of poles when some sharing out would do.** Each numbered pole, and each tie-down above 0 m, needs a pole of its own. Going down the list of supports, poles first, each is served if it and all those served above it can have poles at once. That list gives each one's row or "No pole", the plan marks those with none, and the loading list gives how many of each row to bring. If the poles can be shared out in several ways, the lists show one of them.

- *Proved:* Each support that's served has a row whose range includes its height, and no row is used more often than its count. A support only has "No pole" if it needs one, and no sharing out at all could serve it along with those served above it. So some support has "No pole" just when no sharing out would serve them all. The list has each support's own row, and the loading list has the number of supports that use each row.
- *Only tested:* The marks on the plan, and the names in the banner.

**The banner is never green for a pitch that the kit can't make,** which is one where a support has no pole or the sheet doesn't fit. Its text says why. With no verdict it says nothing of the kit, but the lists still check it.

Seen from above, the pitch's width is that of the narrowest straight strip that holds every tie-down, and its length is how far they reach along that strip. If strips tie, the shortest counts. Both are rounded to the centimeter. The sheet fits if the length is 90% to 110% of its longer side, and the width 90% to 110% of its shorter side. While it doesn't, the plan outlines it. **This is only a rough guide.** It leaves out the heights, the pitch's shape and how far your fabric really stretches.

- *Proved:* The kit counts as making a pitch just when its poles and its sheet both do. The poles do if there are no rows, or some sharing out serves every support that needs a pole. The sheet does if there's none, or the measured size is within those percentages.
- *Only tested:* Measuring the pitch, which is compared with strips at 720 angles on generated inputs, the outline, and the banner's color and words.

**"Use my poles" only changes the heights of supports that have no pole.** In the list's order, it sets each to the nearest height at which it can be served along with all that are served by then, and a tie goes to the taller. It keeps to the support's own limits, changes no height by over a meter, never stakes a tie-down, and names those that it couldn't serve. It's in the banner, and above the list of supports, where it's offered with no verdict too.

- *Proved:* It changes nothing but heights, and no support loses its pole. A height only changes if it had no pole and now has one, and then by a meter at most, and neither to nor from the ground.
- *Only tested:* That it finds the nearest height whenever there is one, in order, which is compared with a slow search.

**"Prop up a puddle" only adds a pole that the kit can spare,** so that it's served, as is every support that was. It tries every row that can spare one, and the pole must reach the fabric. It says "There's no spare pole in your kit." if every pole is in use. If the spare ones are all too short, even for a numbered pole's least height of 1.50 m, it says that none was found that helps. "+ Pole" ignores the kit.

- *Checked on every call:* It only adds a pole that's found to reach the fabric. If the kit has rows, that pole must be served, and so must every support that was. It's proved never to skip those checks.
- *Only tested:* Telling whether a pole reaches the fabric, that it tries every row, and which message it gives.

**The kit alone never changes the fabric, the rain or a table's verdict.** The code that works those out is never given the kit. That's tested on the page, as are the entries that are refused and the keeping of the kit.

## What it assumes

The shape is approximate, and hasn't been compared with a real tent.

- The lawn is 22 m by 15 m, and may slope by up to 10% each way. The mesh's cells are 25 cm squares, and pieces snap to their corners. A plan has 3 to 16 tie-downs, and up to 12 poles and 40 tables.
- The fabric has one tension all over, and sags under its own wet weight. Its hem is a rope that curves in by 6% of each span. A pole can only push, so one that's too short does nothing.
- Standing water's weight is left out. A real puddle stretches the fabric and grows, so treat any puddle as a fault.
- A puddle overflows at one place, which is its lowest lip, even if another is as low. So on a level square tent, only one of the four edges is shown pouring.
- There's no least depth for a puddle, since a real one grows from a film. Fabric that lies flat on level grass, or a dip 1 mm deep, is a puddle of "under 1 L".
- A gap in the fabric that's narrower than a cell may be treated as closed.
- Water falls off where it first reaches the hem, and doesn't cling and run along it. An outlet is the hem within 1.25 m of a tie-down, or the rest of a span.
- A wall hangs from the hem to the grass and lets nothing through, however high the hem is. Its weight and the wind's push on it are left out. A table that's fully under the canopy counts as behind every wall, even one on the far side of a notch in the tent.
- Wind only widens the splash, by the same distance in every direction. The page doesn't say whether a tent is safe in wind, and the line that gives the wind always warns of that, on the screen and in print.
- Tables that overlap aren't flagged, so two on the same spot can both be "Dry", with a green banner.
- A lack of room isn't a threat, and a tie-down's edge pole doesn't take up room. Headroom is shown rounded down to 10 cm.
- At the lawn's edge, a support's marker and height are drawn just far enough in to show whole. Pieces that stand close together can still overlap on the plan, and the list has every height.
- A sheet's outline is cut off where it leaves the lawn, and a very large one may not show at all. The key in the plan's corner always does.
- Tie-downs that are under a meter from their neighbors, or an edge that crosses itself, get no verdict. The banner and the lists say why.
- A pitch that only just drains is green, and nothing says how little it has to spare. "Round the terrace" is green with Pole 1 at 3.85 m, and has a puddle at 3.80 m.
- In a landscape printout, the first page has only the title. With the pointer on the fabric, the raindrop and its reading print in place of the key. With "My kit" open, only that dialog prints, followed by blank pages.
- On a touch screen under 414 px wide, the top row of buttons runs off the side.

## The code

| In site/src | What it has |
|-|-|
| rules/ | The model and its claims, with no vars or views. It goes from `rig` through `hem`, `mesh`, `forces` and `net` to a `fabric`, then through `terrain`, `drainage` and `flood` to a `survey`, and through `threats`, which heeds the `walls`, to a `verdict`. Apart from that, a `kit` goes through `sharing` and `footprint` to a `loadout`, and `refit` changes heights to suit it |
| drawing/ | The geometry of the pictures |
| `pitch`, `van`, `editor`, `additions`, `keys`, `files` | The page's state, and the ways to change it |
| `report`, `words` | The lists' rows, and the wording |
| views/ | The markup and its styles |

It uses Stet's look, icons, data tables, undo, dialog, menus, toasts, tooltips, shortcuts and file button. It leaves out extra/zoomable, since the whole lawn is always in view and a drag there moves a piece, and extra/panes, since both drawings have a fixed shape and are sized from the window. It also leaves out extra/data_table/grid for the kit's rows, since that checks a cell at a time, and a fixed pole's two heights have to change together. The three colorings are a row of toggles and not widgets/tabs, since they recolor one drawing and have no panels of their own.
