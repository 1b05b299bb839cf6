# elbow
A Stet package that keeps right-angled connectors tidy while people drag their segments and the boxes that they join. You supply boxes, attachment points and drags. It returns corners, handles and a label position, goes round the diagram's other boxes, and keeps what was placed by hand. It draws nothing, and does no input or output.

Add it with `stet add DIR diagram/elbow`, where DIR is this folder.

```stet
import diagram/elbow { Connector, End, Point, Rect, Share }

fn main() {
  a = Rect { x: 0, y: 0, width: 100, height: 100 }
  b = Rect { x: 300, y: 40, width: 100, height: 100 }

  // The source is fixed to the middle of a's right side. The target takes whichever side suits.
  source = End { box: a, attachment: :fixed(:right, Share { part: 1, whole: 2 }) }
  var connector = Connector(source, End { box: b })

  // Take a handle when the pointer goes down, pass it on every move, and then release.
  handle = connector.handles()[1]
  connector.drag_segment(handle, Point { x: 230, y: 70 })
  connector.drag_segment(handle, Point { x: 260, y: 75 })
  connector.release()

  // b moves under a. The segment stays at 260, and the target changes sides.
  connector.drag_boxes(a, Rect { ..b, x: 0, y: 300 })
  connector.release()

  // This prints "100,50 260,50 260,350 100,350".
  Console.print(connector.points().map(point => "{point.x},{point.y}").join(" "))
}
```

For a longer session, drawn as a picture, run `stet run demo/main.stet > demo.svg`.

## Calls
Keep one `Connector` for each line in your diagram. It's a plain value, so a copy is an undo step.

| Call | What it does |
|-|-|
| `Connector(source, target, options, obstacles)` | Routes a new connector. The last two are optional. `Options` has the `margin` to keep from boxes (20), the `snap` distance for lining segments up (5), and the `grid` that dragged segments land on (1). |
| `points()` | Both ends and every corner, in order from the source. |
| `handles()` | A grip in the middle of each segment, which also says if it was placed by hand. |
| `label()` | Where the label goes. It starts halfway along, and keeps its share of the length. |
| `source()`, `target()`, `source_side()`, `target_side()` | The ends, and the sides that they're on now. |
| `obstacles()`, `hits()` | The last list of obstacles, and the positions in it of those that the connector hits, in rising order. |
| `drag_segment(handle, pointer)` | Slides a segment sideways, to the nearest grid line or a place that lines it up. Pulling an end segment adds bends, and bends that line up dissolve. Fails with `StaleHandle` if the connector changed before the drag began. |
| `drag_boxes(source, target, obstacles)` | Follows boxes that are moved or resized. Call it on each connector of the box. |
| `drag_ends(source, target, obstacles)` | The same, and can also fix an end, float it or attach it to another box. |
| `drag_obstacles(obstacles)` | Replaces the list of obstacles, and reroutes. Giving the same list again doesn't reroute. It joins any drag that's in progress, and otherwise begins one. |
| `drag_whole(dx, dy, obstacles)` | Carries everything along without rerouting, for when both boxes are dragged together. Fails with `OutOfRange` beyond the limits below. |
| `drag_label(pointer)` | Moves the label along the connector. |
| `release()`, `cancel()` | End the drag, and keep it or undo it. |
| `reset()` | Forgets what was placed by hand. |
| `save()`, `Connector.restore(saved, options, obstacles)` | Convert to and from plain data, which can be JSON. `restore` fails with a `Damage` if the data isn't a sound connector. |

If a drag leaves out `obstacles`, the last list stands. Don't release between the moves of one drag. Each move starts again from where the drag began, so a segment that a box passes over comes back.

Hand-placed segments on one line each stay at their own place, even if that costs bends, and join into one when no box is between them.

Coordinates are whole numbers, and y grows downward. For finer positions, use a smaller unit and scale the options to match. A box's position and size may be up to a billion, and a pointer's coordinates up to four billion. For a loose end, use a box with no size. [NOTES.md](NOTES.md) has the finer rules.

With no obstacles, a move takes about 0.05 ms, plus 0.15 ms for each hand-placed segment (bench/main.stet). One that has a loop to avoid takes up to ten times that, and about 15 ms more if it reaches the limit below. A connector from a box to itself may search once more for each of the source's sides, and a segment that strays from its place doubles the work.

## The grid
If your editor draws a grid, pass its spacing as `Options { grid: 20 }`, and don't round the pointer yourself. It may be from 1 to a billion, and its lines are at its multiples. It isn't saved, so give it to `restore` again.

A dragged segment goes to the grid line nearest the pointer. It only ends up off the grid if:
- the pointer, or else that line, is within the snap distance of a place that lines the segment up
- one of its boxes would cover it there, so that it waits beside a box
- the pointer is back exactly where the segment was, which restores it

Nothing else follows the grid, so round the boxes' positions yourself if you want them on it.

## Obstacles
Pass the diagram's boxes as `obstacles`, and every reroute goes round them, whatever that costs in bends. You can pass the whole diagram: a box that contains one of the connector's own, or lies within one, is left out. If you do, pass the new list in the same move as the connector's own boxes, or their old outlines become obstacles. A lane that holds neither end is an obstacle like any other, so **leave out lanes that connectors should cross.** The list isn't saved, so give it to `restore` again.

```stet fragment
var connector = Connector(source, target, obstacles: boxes)

// Some other box moves.
connector.drag_obstacles(moved_boxes)
connector.release()

for i in connector.hits() { mark(moved_boxes[i]) }
```

A connector hits an obstacle if they share any point. That happens where there's no way round, at the limits below, where someone has put a segment on it, and after `drag_whole` or `restore`, until the next reroute. A gap of less than one margin is only used if there's no other way round, or to keep a hand-placed segment at its place. A segment that's dragged into line with an end stays hand-placed if it's on an obstacle or inside one's margin, or if the next reroute would otherwise take it off that line.

### Staying at its place
A hand-placed segment doesn't leave its place for the sake of an obstacle's margin or a narrow gap. If a route with no more bends, no more hits and no loop keeps it touching the stretch that it had when the drag began, it stays, and the connector comes as close to boxes as it has to. That search has these limits:
- It tries the usual lines, the middles of gaps, lines that are 1 from a box, and turns at each end of the place or 1 or half a margin from it. So it can miss a route that needs three segments side by side in one gap.
- It gives up on avoiding a loop after 2,000 tries, as below, and it stops when the call's budget runs out.
- Where the connector has to hit something, it only tries the routes that run inside obstacles for the least distance.
- Several segments are brought back one at a time, from the source, and none is given up for a later one.

### Times
These are the times for one move of a box, an obstacle or a segment among 200 boxes of about 120 by 60, with 20 to a row (bench/main.stet). Each is for the slowest of those three kinds of move, and many of the moves land on an obstacle.

| Layout | The connector's boxes | Median | 95% within | Worst of 900 |
|-|-|-:|-:|-:|
| Lined up, with gaps of about 100 | up to 3 rows and columns apart | 0.2 ms | 1 ms | 6 ms |
| | any two | 0.4 ms | 2 ms | 10 ms |
| The same, but ragged | up to 3 apart | 0.3 ms | 1.4 ms | 9 ms |
| | any two | 0.5 ms | 4 ms | 21 ms |
| Ragged and packed, with gaps of about 30 | up to 3 apart | 4 ms | 70 ms | 0.8 s |
| | any two | 23 ms | 0.3 s | 0.8 s |

So **a move can miss its frame where no gap has room for two margins,** and a smaller `margin` suits such a diagram.

### The limit on work
**Among 200 boxes, no call takes over two seconds,** however they're packed and whatever the margin. Each call has a fixed budget for going round, which is about a second's work. It's counted and not timed, so every machine gives the same route.

The search for the best route may use 70% of it. If that isn't enough, the connector takes the first of these that hits nothing, or else the one that hits the fewest obstacles:
1. the best route that was found so far, which may be the one that ignores the obstacles
2. the route with the fewest bends down the middles of gaps, however narrow they are, on half of what's left
3. the same, but as near as 1 from any box, on half of what's left then
4. with nothing hand-placed, any way round at all, which may hug the boxes and be far longer than it needs

Such a route keeps every rule that's proved below, and hand-placed segments that share a line keep their places. It may ignore margins, and with a hand-placed segment it may hit obstacles that it needn't. The last step, the last resort, needs no budget, and finds a way round whenever there's one with no loop. So it can only miss one between boxes that keep their loops (see below). A segment that's lined up with an end keeps its mark if the budget runs short.

Two costs are outside the budget: the time for each hand-placed segment that's given above, so the two seconds hold for up to 500 of them, and the last step, which grows with the square of the number of boxes. Among 10,000 ragged boxes, a short connector takes 1 ms, and one from corner to corner runs out of budget and takes about 1 s.

## Loops
A loop is a point that's shared by two segments that aren't neighbors. Where the boxes are at least 3 apart, and on a connector from a box to itself:
- With at most one hand-placed segment, no reroute leaves a loop, even if avoiding it costs a bend.
- With several, the connector has as few loops as its search can find without another bend, and without losing a hand-placed segment or a bend between two of them. Two on one line count as two.

The second has a limit: **a search gives up after trying 2,000 segments,** and the connector then keeps all of its loops. Two or three hand-placed segments seldom take that many tries. A long connector may, above all if one of its loops can't be avoided, and one with over 2,000 segments always does. The positions that it tries are those of its grid, one in each gap between them and two beyond, so it can also miss a route that needs two segments in one narrow gap, or one along the margin of an obstacle that its route hasn't come near.

Among obstacles, that limit also applies with one hand-placed segment. Past it, the connector takes the best route with no loop that a quicker search finds, which may have more bends or hits than it needs. If that finds none, it gives up the margins, and failing that it ignores the obstacles. The same goes for two segments on one line that have just joined, which may then leave their places. With nothing hand-placed, only the limit on work applies.

To avoid a loop, a connector may use the middle third of the gap between close boxes. **These keep their loops:** different boxes that are less than 3 apart, touch or overlap, and a connector from a box to itself whose ends can only be on one point. A connector that's pulled in a gap of 1 or 2 also takes a detour around a box.

From a box to itself, a floating end never takes the other end's point, unless the box has no size. That has no limit, and is worth any number of bends.

A route with no loop is never changed for this. A saved connector opens as it was saved, loops and all, and keeps that shape until it's rerouted.

## Known limits
The numbers are those of the bugs in [REVIEWS.md](REVIEWS.md), which has an example of each.
- **A segment that's dragged into one of its boxes can wait as near as 1 to it.** It waits at the nearest free place that's a margin from either box, and that may be the other box's margin (3).
- **Where an end is buried in the other box, the way through the boxes isn't always the shortest.** Boxes that just touch, with fixed ends that face each other, are crossed from side to side (5).
- **Beside an obstacle, a connector with several hand-placed segments can keep a loop that could go at no cost** (6).
- **A hand-placed segment narrows the margin of the connector's own boxes wherever its line passes them,** however far away the segment is. That can leave an end segment as short as 1 (7).
- **Among obstacles, a connector with a hand-placed segment can have two more bends than it needs.** That was about 1 first drag in 3,000 (8).
- **A hook inside a margin can get smaller each time that one of the connector's own boxes is moved,** until it's 1 wide. Its hand-placed segment stays on its line, and touches its place.

## What's proved
These hold during a drag as well as after it, for any boxes, obstacles, options and saved data. The claims are in elbow.stet and proved.stet, and the longer arguments are in proofs/.
- Every segment is exactly horizontal or vertical, none is empty, and every corner is a right-angled turn.
- Both ends are on the boxes that you last gave, and leave them straight outward. A fixed end is at its own point, rounded down, and a floating one is in the middle of a side.
- A connector never goes inside either of its boxes, though it may run along an outline. That covers restored connectors too. The exception is when an end has no way out, because every point that it may attach at leads straight into the other box.
- When a box, an end or a segment is dragged, each line that had a hand-placed segment still has one, apart from the gaps below. When only the obstacles change, that holds for every such line.
- A dragged segment is hand-placed on the first of these that applies, apart from the gaps below:
  1. the nearest place that lines it up, within the snap distance of the pointer
  2. the nearest such place within the snap distance of the grid line
  3. the grid line, which is the one in range that's nearest the pointer, or the greater of two
- If that's the segment's old line, or the pointer is back on that line, `drag_segment` gives exactly the old route instead.
- Until a segment is dragged, the grid changes nothing about the route, the label or what `cancel` restores, and no call fails because of it.
- `hits` lists exactly the obstacles of your last list that share a point with the connector, other than those left out, in rising order.
- If at most one handle is hand-placed, no reroute leaves a loop, as long as the boxes are at least 3 apart, or are one box with room for two different ends.
- On a connector from a box to itself, no reroute puts both ends on one point while the box offers them two, however many segments are hand-placed.
- Avoiding a loop, keeping the ends apart, staying near a place and going round obstacles keep all of the rules above. That it does go round them is only tested. The last resort's route, and the rules for loops on one that's kept at its place, are checked on every call, and a route that fails isn't used.
- Dragging the whole moves every segment by the same offset, and keeps what's hand-placed.
- There's one handle on each segment. The label is on the segment that it names, starts halfway along, and keeps its share of the length, rounded down, until it's dragged.
- `cancel` restores exactly what was there before the drag, with its list of obstacles.
- In any drag, putting back both what's held and the list of obstacles restores the route, in either order. A label that's put back has the share that it had.
- A drag that fails changes nothing, and a segment's drag only fails for a stale handle.
- `save`, and a `restore` that succeeds, keep the ends, the points, the label's share and which segments are hand-placed.
- Every call ends. How soon is only tested.
- No call panics, unless memory runs out or a total, such as the connector's length, is too large for its number. The totals are checked on every call, and only millions of segments could make one too large.

The rules about hand-placed and dragged segments have these gaps:
- They only say that some hand-placed segment is on the line, and not where along it. That two on one line each keep their place is only tested.
- They leave out a segment that one of the connector's boxes lies on, even in part. So where it waits isn't proved.
- When a drag lines up some segment's neighbors, they leave out any segment that comes between two that are in line, and is at right angles to them. That's how bends dissolve.
- A segment that's dragged into line with an end gets its line, but may stop being hand-placed. That it then stays on that line when a distant box moves is only tested.

## What's only tested
By examples, and by random editing sessions that check the rules after every edit, with and without snapping and a grid:
- The hand-placed segments that the proof leaves out only go when a box covers them or nothing is left of them. Those that share a line each touch their own place after every edit. Hand-placed segments keep their order, and with no obstacles the bends between them, and no other segment gains or loses its mark.
- With no obstacles, a connector keeps its margin, where the boxes are more than two margins apart, unless a hand-placed segment's line passes through it, or one that shares its line has its place there.
- A straight connector that's pulled sideways stays across from the gap between its boxes, if that's at least 3 wide.
- With no obstacles, no route ranks higher, by the whole ranking in NOTES.md, so segments that don't have to move stay put, and hand-placed ones stay near their places along their lines. That's compared with a slow search for new connectors and after each kind of reroute, on one box and however close two are. It leaves out edits that cover or dissolve a segment. Where a loop was avoided, it leaves out routes of over eight bends, and a drag into line with an end that leaves one hand-placed segment. Where loops aren't avoided, it also accepts the route that's best without the places, so there they only have examples.
- With no obstacles, no route on any other lines has fewer bends, and no loop stays that could go at no cost. That's compared with a search of every unit step, wherever loops are avoided, for up to three hand-placed segments and seven bends. For a new connector between boxes more than two margins apart, it compares the length too. Removing some loops while others have to stay only has examples.
- With nothing hand-placed, a connector hits no obstacle if there's a way round, and otherwise runs inside them for the least distance. One that hits nothing only uses a narrow gap if it has to. That's compared with a search of every unit step, for up to 12 obstacles, leaving out routes through the connector's own boxes.
- A new connector keeps its margin from every box if it can, with the fewest bends and then the shortest length. That's compared with a search of every segment, for up to 5 obstacles, where its own boxes are more than two margins apart.
- Where the boxes have room between them, a connector with one or two dragged segments only hits the obstacles that they were put on. The rest of the ranking among obstacles only has examples there.
- On any budget, a new connector still hits nothing if the best route hits nothing and has no loop.
- No call takes over two seconds in sessions among 200 boxes, in six layouts and with three margins (test/crowds.sh).
- Where obstacles change a route, a hand-placed segment only leaves its place if no route with no more bends, no hit and no loop touches it. That's compared with a search of every unit step, for up to 5 obstacles, two hand-placed segments and six bends, where the connector hits nothing. About 1 such session in 60,000 reaches the limit on tries, and misses the route.
- An obstacle that's out of the way doesn't change a new connector's route.
- A dragged segment that a box would cover waits a margin from one of the two boxes. One that's lined up with an end keeps its mark on an obstacle or inside its margin, and wherever moving a distant box would otherwise take it off that line.
- Boxes, ends, the label and dragging the whole still ignore the grid once segments have been dragged.
- A dragged label lands at the nearest point, unless it's put back.
- `reset` forgets what was placed, `restore` accepts what `save` wrote, and `drag_whole` only fails out of range.
