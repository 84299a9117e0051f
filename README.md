# Stretch Tent Puddle Finder

A web page that shows where the rain will pool on a stretch tent, where it will pour off, and which tables it will reach. It runs in the browser, with no server. It's written in Stet, whose pages are experimental, and has only been tried in Chromium.

    stet run --watch    # serves it at http://127.0.0.1:8080
    stet test           # runs the tests, which need Node 22.15 or later and Chromium
    stet prove          # proves the claims
    stet release        # writes the site to site/dist

## Using it

- **Drag** the lettered tie-downs, the numbered poles and the tables across the lawn. Set a height with the slider, or by dragging a marker in the side view. Help lists the keys.
- **Look** at the rain, the headroom or the catchments. Hatching marks where it's too low to stand. Point at the fabric to follow one raindrop.
- **Put it right** by hand, or with "Prop up a puddle" and "Find dry spots". Any change can be undone.
- **Take it with you.** The lists below the plan give each pole's height, each table's verdict and where all the rain goes, and they print with the drawings. The plan is kept in the browser, and can be saved as a file.

## The rules

**Every cell drains to exactly one edge outlet or one puddle, and the counts cover the whole canopy.**
It's proved that water only moves to a neighbor that's no higher, never goes round in a circle, and stops only where no neighbor is lower. Each cell is given the outlet where its water reaches the hem, or else a puddle that covers the place where it stops. Each count is the number of cells with that fate, and the counts add up to the mesh's cells, as do the rows that the list is given. That every hollow has a puddle is checked on every call. Cutting the mesh, reading the cells' heights and neighbors from it, choosing among the ways down, dividing the hem into outlets and filling the puddles are only tested.

**A table under a drip point is always flagged.**
It's proved that a table is flagged if the rain from any cell, or the overflow from any puddle, leaves the hem straight above it, and that its row in the list carries that flag. Finding where a puddle overflows is only tested. So are the other reasons for a flag: being within the wind's reach of a drip or of the edge, being under a puddle, and not being under the canopy. That a dry table isn't flagged is only tested too.

**An unsettled mesh gets no verdict.**
It's proved that a verdict is given just when every node of the mesh is at rest, and the mesh was made for the rigging in the plan. A node is at rest within 0.005 mm of where its forces balance. That measurement, the forces themselves, and that the fabric does come to rest are only tested.

The proofs are about calls that return, and none covers what the views draw. Page tests read back the lists, the verdict and the drawings, and compare a round canopy's sag and its puddle with the textbook's.

## What it assumes

The shape is approximate, and hasn't been compared with a real tent.

- The lawn is 22 m by 15 m, and may slope by up to 10% each way. The mesh's cells are 25 cm squares, and pieces snap to their corners. A plan has 3 to 16 tie-downs, and up to 12 poles and 40 tables.
- The fabric has one tension all over, and sags under its own wet weight. Its hem is a rope that curves in by 6% of each span. A pole can only push, so one that's too short does nothing.
- Standing water's weight is left out. A real puddle stretches the fabric and grows, so treat any puddle as a fault.
- A puddle overflows at one place, which is its lowest lip, even if another is nearly as low.
- Water falls off where it first reaches the hem, and doesn't cling and run along it. An outlet is the hem within 1.25 m of a tie-down, or the rest of a span.
- Wind only widens the splash, by the same distance in every direction. The page says nothing about whether a tent is safe in wind.
- Low headroom is noted beside a table, but doesn't count as a threat. Headroom is shown rounded down to 10 cm.
- Tie-downs that are under a meter from their neighbors, or an edge that crosses itself, get no verdict.

## The code

| In site/src | What it has |
|-|-|
| rules/ | The model and its claims, with no vars or views. It goes from `rig` through `hem`, `mesh`, `forces` and `net` to a `fabric`, then through `terrain`, `drainage` and `flood` to a `survey`, and through `threats` to a `verdict` |
| drawing/ | The geometry of the pictures |
| `pitch`, `editor`, `additions`, `keys`, `files` | The page's state, and the ways to change it |
| `report`, `words` | The lists' rows, and the wording |
| views/ | The markup and its styles |

It uses Stet's look, icons, data tables, undo, dialog, menus, toasts, tooltips, shortcuts and file button. It leaves out extra/zoomable, since the whole lawn is always in view and a drag there moves a piece, and extra/panes, since both drawings have a fixed shape and are sized from the window. The three colorings are a row of toggles and not widgets/tabs, since they recolor one drawing and have no panels of their own.
