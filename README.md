# Stretch Tent Puddle Finder

This web page is for a wedding caterer who pitches a stretch tent differently on every lawn, and needs to know where the buffet will stay dry. She drags the poles, tie-downs and tables into place. The page works out the fabric's approximate shape, and shows where rain will pool, where it will pour off and where it's too low to stand. She can then print the plan for her crew.

It runs in the browser, with no server. It's written in Stet, whose pages are experimental, and has only been tried in Chromium.

## Running it

    stet run --watch

Run that in this folder, with Node 22.15 or later, and open http://127.0.0.1:8080. On a first visit, the page shows the layout "Garden wedding".

1. Wait a moment for the fabric to settle. The banner under the plan says "Buffet and Cake are threatened", and "Rain pools in 1 puddle, holding 587 L."
2. Press "Prop up a puddle". The page adds Pole 2, which is 3.50 m high. The banner now says "Buffet is threatened", and "All the rain runs off."
3. Press "Find dry spots". The Buffet moves, and the banner turns green and says "Every table stays dry".

To make your own pitch, drag the pieces, and set a height with the slider or with a marker in the side view. You can color the fabric by rain, headroom or catchment, and Help lists the keys. To follow a raindrop, point at the fabric, or Tab to the lawn and use the arrow keys. The lists below the plan give each support's height, each table's verdict, where the rain goes, the pitch's size and the poles to load. They print with the drawings.

`stet test` runs the tests, which also need Chromium. `stet prove` proves the claims, and `stet release` writes the site to site/dist.

## What is proved, and what is only tested

The fabric is a *mesh* of *cells*, which are 25 cm squares. The *hem* runs round it, through *knots* about 25 cm apart, and an *edge* is the hem from one tie-down to the next. An *outlet* is the hem within 1.25 m of a tie-down, or the rest of an edge. A *support* is a numbered pole or a tie-down.

A proof covers the answer that the page works out, for every input, but doesn't show that the calculation finishes. It's only tested that the page asks about the plan on the screen, and that it rounds, words, orders and draws the answer rightly. Any rule below that isn't called proved or checked is only tested.

### SPEC.md's three rules

**Every cell drains to exactly one outlet or one puddle, and the counts cover the whole canopy.** This is proved. So is that cells don't overlap, and that water only runs to a neighbor that's no higher, never circles, and stops only where no neighbor is lower. No two puddles share a cell, and none covers the hem or a cell that's above its water. "Where the rain goes" has one row for each puddle or outlet that gets rain, with its own count and figures.

That every hollow has a puddle is checked on every call. It's only tested which squares are inside the hem, which knots are beside a cell, which way down water takes and how the hem is divided into outlets. So are a puddle's level, depth, liters and place of overflow. Those tests use slow models and a textbook's round canopy.

**A table under a drip point is always flagged.** This is proved, whatever walls there are, and so is that there's a drip just where rain or a puddle's overflow leaves the hem. Where a cell's center is, and finding the cell over a table's middle, are only tested.

**An unsettled mesh gets no verdict.** It's proved that there's a verdict just when the mesh was made for the plan's own rigging and every cell and knot is at rest. The rain is then traced on its heights plus the lawn's slope. To within 0.01 mm, it meets each tie-down, and neither the grass nor a pole comes through it. No mesh is made if the hem is found to cross itself.

It's only tested that such a crossing is found, that neighboring tie-downs under a meter apart are refused too, and that the banner and the lists say why. So are the forces, the slope's arithmetic, which cells rest on a pole, that "at rest" is within 0.005 mm of balance, and that sound rigging is accepted and settles.

### Tables and the banner

It's proved that each table gets the verdict that these rules give.

- A table is "Threatened" if it's under a puddle, isn't fully under the canopy, or is within the wind's reach of a drip or a knot that no wall keeps off it. Any other table's row says "Stays dry."
- Otherwise it has "No room" if its headroom is less than "Room to stand", or a numbered pole's spot is on it or on its border. A pole counts even if it's too short, but a tie-down's pole doesn't.
- Any other table is "Dry".

It's also proved that its headroom is that of the lowest cell over it, that its puddles are just those over it, and that its poles are just those in it, in order. A cell is over a table if its center is within 13 cm of it. It's only tested that the table's reasons name each drip, puddle and pole. Headroom is shown rounded down to 10 cm. On the plan, hatching marks where it's too low, and a table with no room has a dashed outline and a cross.

**The banner is green just when there's no puddle, every table is "Dry" and the kit can make the pitch.** That decision is proved, and giving it the kit's answer and painting the banner are only tested. The banner says why a kit can't make a pitch. With no verdict it says nothing of the kit, but the lists still check it.

### Side walls

Any edge can have a wall. To hang one, select the tie-down that starts the edge and tick its box, such as "Wall to C". Both drawings show the walls, and the lists name them. Walls are saved with the plan, and need nothing from the kit. Layouts and older files have none.

**A wall shelters the tables behind it, in any wind.** It's proved that a drip, an overflow or a knot within the wind's reach counts against such a table just where the hem is open, even with a wall in between. That goes by where water leaves the hem, whichever outlet lists it, and the point at a tie-down is walled only if both its edges are. A table is behind every wall if it's fully under the canopy. One that's outside the hem, across it or within 13 cm of a knot is behind none.

It's only tested which edge each knot belongs to, that a table's liters leave out a wall's water, and that the plan only draws that water's splash outside the hem. So is that "Find dry spots" and "+ Table" use the sheltered places.

**A wall does nothing but shelter.** It's proved that hanging or taking one down changes nothing else in the plan, nor the fabric, puddles, drips or counts. More walls never make a table's verdict worse, or change its puddles, headroom or poles.

Adding a tie-down to a walled edge makes two walled edges, and removing one leaves a wall only if both its edges had one. Each wall is listed once and in order, even if a file or the kept plan had them otherwise. It's proved that tidying the walls does that and nothing else, but only tested that every plan is tidied as it's read and that edits keep the order.

### My kit

"My kit" may have a sheet, whose sides are each 3 to 30 m in steps of 50 cm, and up to 10 rows of poles. A row has a shortest and a longest height, from 0.05 to 6.00 m in steps of 5 cm, and a count from 1 to 30. A bad entry is refused with its reason, and changes nothing. The browser keeps the kit apart from the plan, so layouts, files and Undo never change it. The kit alone never changes the fabric, the rain or a table's verdict.

It's proved that the kit counts as making a pitch just when its poles and its sheet both do. With no rows any poles will do, and with no sheet any pitch fits.

**No pole is used twice or outside its range, and you're never told that you're short when some sharing out would do.** This is proved. Each numbered pole, and each tie-down above 0 m, needs a pole of its own. Going down the list of supports, poles first, each is served if it and all those served above it can have poles at once. If there are several ways, the lists show one. It's proved that the list gives each support its own name, height, place and row or "No pole", and that the loading list counts the supports that use each row. Marking those with no pole on the plan is only tested.

**The sheet fits if the pitch's length is 90% to 110% of its longer side, and the width 90% to 110% of its shorter side.** That comparison is proved. While the sheet doesn't fit, the plan outlines it. Seen from above, the width is that of the narrowest straight strip that holds every tie-down, and the length is how far they reach along it. If strips tie, the shortest counts, and both figures are rounded to the centimeter. The outline and the measuring are only tested, the latter against strips at 720 angles.

**No row leaves the kit unless you chose that row.** It's proved that adding, changing or removing a row leaves the rest of the kit alone, and that a row is only changed or removed if it matches the one that was chosen. Each edit is made to the newest kit that's saved, so if another tab has moved the row, the list just catches up. The trash buttons do nothing for three quarters of a second after a removal, so a double press removes one row.

### The remedies

**"Prop up a puddle" never leaves more water on the tent than there was.** It tries five heights of pole under the largest puddle, or the nearest to them in each row of the kit that can spare one. It only adds a pole that reaches the fabric and leaves no puddle or less water in all. If the kit has rows, that pole must be served, and so must every support that was. Those conditions are checked on every call, and it's proved never to skip the checks. Telling whether a pole reaches, adding up the liters, that it finds a pole and that it changes nothing else are only tested.

If every pole is in use, it says "There's no spare pole in your kit." If none helps, it says that and changes nothing, as it does when the spare ones are all under a numbered pole's least height of 1.50 m. The toolbar's "+ Pole" always adds one, and ignores the kit.

**"Find dry spots" never names a table that has a spot, and never moves or turns one that's "Dry".** It takes the other tables in the order that they were added, and sends each to its nearest free, dry spot, going round again while any can move. A spot is free if it leaves 60 cm to each other table and 40 cm to each pole. When none can move as it lies, it turns the first buffet or bar that then has a spot, and starts again. It names those that are left, so a second press changes nothing.

It's proved to change only where tables are and how they lie, to name just those that still aren't "Dry", and to leave those and the "Dry" ones as they were. It checks on every call that a table is "Dry" at its new spot, and that a search of the final plan finds nothing for one that it names, turned or not. It's proved never to skip those checks. That a search finds the nearest spot whenever there is one, and the order of the moves and turns, are only tested, against a slow model.

**"Use my poles" only changes the heights of supports that have no pole.** It's proved that no support loses its pole, and that a height only changes if it then has one, by a meter at most, and neither to nor from the ground. In the list's order, it gives each the nearest height within its own limits at which it can be served too, and a tie goes to the taller. That search is only tested, against a slow one. It names the supports that it couldn't serve. Its button is in the banner and above the list of supports, where it's offered with no verdict too.

### Keeping a plan

The browser keeps one plan as you work, which all its tabs share, and you can save it as a file. Undo goes back through the last 200 changes, of which a wall or a press of an arrow key is one. It forgets them all after a reload or a change in another tab, so only a file is sure to keep a plan. The page therefore asks before a layout or a file replaces a plan, and offers to save it, unless it's exactly a ready-made layout. It's proved that removing a piece leaves the other pieces as they were.

## Limits

The shape is approximate, and hasn't been compared with a real tent.

- The lawn is 22 m by 15 m, and may slope by up to 10% each way. Pieces snap to the cells' corners. A plan has 3 to 16 tie-downs, and up to 12 poles and 40 tables.
- The fabric has one tension all over, and sags under its own wet weight. Its hem is a rope that curves in by 6% of each edge. A pole can only push, so one that's too short does nothing. A gap in the fabric that's narrower than a cell may be treated as closed.
- Standing water's weight is left out. A real puddle grows from a film, so treat any puddle as a fault. Even fabric that lies flat on level grass, or a dip 1 mm deep, is a puddle of "under 1 L".
- A pitch that only just drains is green, and nothing says how little it has to spare. "Round the terrace" is green with Pole 1 at 3.85 m, and has a puddle at 3.80 m.
- A puddle overflows only at its lowest lip, even if another is as low, so a level square tent pours from just one edge. Water falls off where it first reaches the hem, and doesn't run along it.
- A wall hangs to the grass and lets nothing through, however high the hem is, and even shelters a table across a notch in the tent. Its weight and the wind's push on it are left out.
- Wind only widens the splash, equally in every direction. The page doesn't say whether a tent is safe in wind, and the line that gives the wind always warns of that, on the screen and in print.
- The sheet's fit is only a rough guide. It leaves out the heights, the pitch's shape and how far your fabric really stretches. Its outline is cut off where it leaves the lawn, and may not show at all, but its key always does.
- Tables that overlap aren't flagged, so two on the same spot can both be "Dry", with a green banner.
- At the side of the lawn, a support's marker and height are drawn just far enough in to show whole. Pieces that stand close together can still overlap, and the list has every height.
- In a landscape printout, the first page has only the title. With the pointer on the fabric, the raindrop and its reading print in place of the key. With "My kit" open, only that dialog prints, followed by blank pages.
- On a touch screen under 414 px wide, the top row of buttons runs off the side.

## The code

| In site/src | What it has |
|-|-|
| rules/ | The model and its claims, with no vars or views. A `plan`'s `rig` goes through `hem`, `mesh`, `forces` and `net` to a `fabric`. That goes through `terrain`, `drainage`, `flood` and `fates` to a `survey`, and through `threats`, which heeds the `walls`, to a `verdict`. A `kit` goes through `sharing` and `footprint` to a `loadout`, and `refit` changes heights to suit it. `lawn`, `furniture`, `pieces` and `layouts` have what a plan is made of. |
| rules/placing/ | `new_tie`, `new_pole`, `new_table` and `dry_spots` find places for things, and share `spots`. |
| rules/proofs/ | The lemmas for `sharing` and `threats`. |
| `pitch`, `van` | The plan that's on the screen, and the kit. |
| `editor`, `additions`, `remedies`, `keys`, `files` | The ways to change the plan. Each change goes through `editor`, which keeps Undo. |
| `report`, `words` | The lists' rows, and the wording of figures, findings and the remedies' messages. |
| drawing/ | The geometry of the pictures. |
| `app`, views/ | The markup and its styles, which use Stet's look and widgets. |

A module's tests are beside it. `kept_plan`, `other_tabs`, `replacing` and `walls` are tests of the whole page. Page tests share the helpers in steps.tests, and all tests share the plans and slow models in rules/samples.tests.
