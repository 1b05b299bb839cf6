# elbow
This is a Stet package for diagram editors. It routes a right-angled connector between two boxes, takes it round the diagram's other boxes, and keeps it tidy while people drag its segments and the boxes. What someone has shaped by hand isn't lost when a box moves.

You give it boxes, attachment points and drags, and it returns the connector's corners, its handles and a position for its label. It draws nothing, and does no input or output.

## Four words
- A segment is **hand-placed** once someone has dragged it. It then stays on that horizontal or vertical line, while the package is free to move the other segments.
- Its **mark** is the flag that says so, which is `is_hand_placed` on its handle. A segment that's dragged into line with an end usually loses its mark, so that it follows that end again.
- Its **place** is the stretch of its line that it covered when the present drag began. It may grow, shrink or move along its line, but it stays near its place.
- A **reroute** works out the connector again around its hand-placed segments. It happens whenever a segment, a box or an end is dragged, or the list of obstacles changes.

## Using it
Add the package with `stet add DIR diagram/elbow`, where DIR is this folder.

```stet
import diagram/elbow { Connector, End, Point, Rect, Share }

fn show(connector: Connector) {
  Console.print(connector.points().map(point => "{point.x},{point.y}").join(" "))
}

fn main() {
  a = Rect { x: 0, y: 0, width: 100, height: 100 }
  b = Rect { x: 300, y: 40, width: 100, height: 100 }

  // The source is fixed to the middle of a's right side. The target floats, so it takes the middle
  // of whichever side suits the route.
  source = End { box: a, attachment: :fixed(:right, Share { part: 1, whole: 2 }) }
  var connector = Connector(source, End { box: b })
  show(connector)  // 100,50 200,50 200,90 300,90

  // Take a handle when the pointer goes down, pass it on every move, and then release.
  handle = connector.handles()[1]
  connector.drag_segment(handle, Point { x: 230, y: 70 })
  connector.drag_segment(handle, Point { x: 260, y: 75 })
  connector.release()
  show(connector)  // 100,50 260,50 260,90 300,90

  // b moves under a. The segment stays on x = 260, and the target changes sides.
  connector.drag_boxes(a, Rect { ..b, x: 0, y: 300 })
  connector.release()
  show(connector)  // 100,50 260,50 260,350 100,350

  // Another box lands on the first segment, and the connector goes round it.
  connector.drag_obstacles([Rect { x: 160, y: 30, width: 40, height: 60 }])
  connector.release()
  show(connector)  // 100,50 140,50 140,10 260,10 260,350 100,350
}
```

Keep one `Connector` for each line in your diagram. It's a plain value, so a copy of it is an undo step. To see a longer session as a picture, run `stet run demo/main.stet > demo.svg`.

Call a `drag_` method each time that the pointer moves, and don't release between the moves of one drag. Each move starts again from where the drag began, so a segment that a box passes over comes back. Starting another kind of drag, or taking another handle, releases the drag in progress.

Coordinates are whole numbers, and y grows downward. For finer positions, use a smaller unit and scale the options to match. For a loose end, use a box with no size.

| Call | What it does |
|-|-|
| `Connector(source, target, options, obstacles)` | Routes a new connector. The last two arguments are optional. |
| `points()` | Returns both ends and every corner, in order from the source. |
| `handles()` | Returns a grip in the middle of each segment. |
| `label()` | Says where the label goes. |
| `source()`, `target()`, `source_side()`, `target_side()` | Return the ends, and the sides that they're on now. |
| `obstacles()`, `hits()` | Return the last list of obstacles, and the indexes of those that the connector hits. |
| `drag_segment(handle, pointer)` | Slides a segment sideways. Pulling an end segment adds bends, and bends that line up dissolve. It fails with `StaleHandle` if the connector changed before the drag began. |
| `drag_boxes(source, target, obstacles)` | Follows boxes that are moved or resized. Call it on each of a box's connectors. |
| `drag_ends(source, target, obstacles)` | Does the same, and can also fix an end, float it or attach it to another box. |
| `drag_obstacles(obstacles)` | Replaces the list of obstacles, and reroutes unless the list is the same. It joins any drag that's in progress, and otherwise begins one. |
| `drag_whole(dx, dy, obstacles)` | Carries everything along without a reroute, for when both boxes are dragged together. It fails with `OutOfRange` beyond the limits on coordinates. |
| `drag_label(pointer)` | Moves the label along the connector. |
| `release()`, `cancel()` | End the drag, and keep it or undo it. |
| `reset()` | Forgets what was placed by hand. |
| `save()`, `Connector.restore(saved, options, obstacles)` | Convert to and from plain data, which can be JSON. Options and obstacles aren't saved, so give them again. `restore` doesn't reroute, and fails with a `Damage` if the data isn't a sound connector. |

### Options
The connector keeps a `margin` from boxes, which is 20 by default. A dragged segment lines up with a neighbor or an end when it comes within the `snap` distance, which is 5.

If your editor draws a grid, pass its spacing as `Options { grid: 20 }`, and don't round the pointer yourself. The grid's lines are at the multiples of that spacing. A dragged segment lands on the nearest one, unless it lines up, waits beside a box that would cover it, or is put back exactly where it was. Nothing else follows the grid, so round the boxes' positions yourself.

### Obstacles
Pass the diagram's boxes as `obstacles`, and every reroute goes round them, whatever that costs in bends. If a drag leaves out that argument, the last list stands.

You can pass the whole diagram, since a box that contains one of the connector's own, or lies within one, is left out. If you do, pass the new list in the same move as the connector's own boxes, or their old outlines become obstacles. A swimlane that holds neither end is an obstacle like any other, so **leave out the swimlanes that connectors should cross.**

A connector hits an obstacle if they share any point, even on the outline. That happens where there's no way round, where someone has put a segment on it, and at the limits below. `drag_whole`, `restore` and putting a segment back don't reroute, so they can leave hits until the next reroute.

[NOTES.md](NOTES.md) has the finer rules, such as how one route is chosen over another.

## What's proved
These hold during a drag as well as after it, for any boxes, obstacles, options and saved data. The claims are in elbow.stet and proved.stet, and the longer arguments are in proofs/.

The shape:
- Every segment is exactly horizontal or vertical, none is empty, and every corner is a right-angled turn.
- Both ends are on the boxes that you last gave, and leave them straight outward. A fixed end is at its own point, rounded down, and a floating one is in the middle of a side.
- A connector never goes inside either of its boxes, though it may run along an outline. The exception is when an end has no way out, because every point that it may attach at leads straight into the other box.
- A loop is a point that's shared by two segments that aren't neighbors. With at most one hand-placed segment, no reroute leaves one, as long as the boxes are at least 3 apart, or are one box with room for two different ends.
- On a connector from a box to itself, no reroute puts both ends on one point while the box offers them two.

Dragging:
- When a box, an end or a segment is dragged, each line that had a hand-placed segment still has one, apart from the gaps below. When only the obstacles change, that holds for every such line.
- A dragged segment goes to the nearest position that lines it up within the snap distance of the pointer, or failing that, of the grid line. Otherwise it goes to that grid line, which is the one in range that's nearest the pointer, or the greater of two. It's hand-placed there, apart from the gaps below.
- If that's the segment's old line, or the pointer is back on that line, the route is exactly the old one.
- Until a segment is dragged, the grid changes nothing about the route, the label or what `cancel` restores, and no call fails because of it.
- Dragging the whole moves every segment by the same offset, and keeps what's hand-placed.
- `cancel` restores exactly what was there before the drag, with its list of obstacles. Putting back both what's held and the list restores the route, in either order, and a label that's put back has the share that it had.
- A drag that fails changes nothing, and a segment's drag only fails for a stale handle.

The other calls:
- `hits` lists exactly the obstacles of your last list that the connector hits, other than those left out, in rising order.
- There's one handle on each segment. The label is on the segment that it names, starts halfway along, and keeps its share of the length, rounded down, until it's dragged.
- `save`, and a `restore` that succeeds, keep the ends, the points, the label's share and the marks.
- Every call ends. None panics, unless memory runs out or a total is too large for its number, which is checked on every call.

All of that holds whichever search finds the route. For two of them, some of it is checked on every call instead, and a route that fails isn't used. Those are the last resort that's described under Limits, and the rules for loops on a route that keeps a segment at its place.

The proofs about hand-placed and dragged segments have these gaps:
- They only say that some hand-placed segment is on the line, and not where along it.
- They leave out a segment that one of the connector's boxes lies on, even in part.
- When a drag lines up some segment's neighbors, they leave out any segment that comes between two that are in line, and is at right angles to them. That's how bends dissolve.
- A segment that's dragged into line with an end gets its line, but may lose its mark.

## What's only tested
Going round obstacles, choosing the best route and being quick are only tested.

Examples and random editing sessions check these, with and without snapping and a grid:
- The hand-placed segments that the proofs leave out only go when a box covers them or nothing is left of them. Hand-placed segments keep their order, and with no obstacles they keep the bends between them. Those that share a line each touch their own place, and no other segment gains or loses a mark.
- A dragged segment that a box would cover waits a margin from one of the two boxes. One that's lined up with an end keeps its mark on an obstacle or inside its margin, and wherever moving a distant box would otherwise take it off that line.
- With no obstacles, and boxes that are more than two margins apart, a connector keeps its margin. That leaves out a margin that has a hand-placed segment's line through it, or the place of one that shares its line.
- A straight connector that's pulled sideways stays across from the gap between its boxes, if that's at least 3 wide.
- Where the boxes have room between them, a connector with one or two dragged segments only hits the obstacles that they were put on. An obstacle that's out of the way doesn't change a new connector.
- However little work it's allowed, a new connector hits nothing if the best route hits nothing and has no loop.
- No call takes over two seconds among 200 boxes, in six layouts and with three margins (test/crowds.sh).
- Boxes, ends, the label and dragging the whole still ignore the grid once segments have been dragged.
- A dragged label lands at the nearest point, unless it's put back. `reset` forgets what was placed, `restore` accepts what `save` wrote, and `drag_whole` only fails out of range.

These are compared with slow searches, in small diagrams with a few bends and hand-placed segments. Each file says which cases it leaves out.
- With no obstacles, no route ranks higher by the ranking in NOTES.md (tests/ranking.tests).
- With no obstacles, no route has fewer bends, and no loop stays that could go at no cost (tests/loop_model.tests). A new connector with room is also the shortest with that many bends (tests/model.tests).
- With nothing hand-placed, a connector hits no obstacle if there's a way round, and otherwise runs inside them for the least distance. It only uses a gap of less than one margin if it has to. A new one keeps every margin if it can, with the fewest bends and then the shortest length (tests/obstacle_model.tests).
- Obstacles only take a hand-placed segment from its place if no route with no more bends, no hit and no loop touches it (tests/staying.tests).

The rest of the ranking among obstacles only has examples, as does removing some loops while others have to stay.

## Limits
### Coordinates
A box's position and size may be up to a billion, and a pointer's coordinates up to four billion. The margin and the grid's spacing may be from 1 to a billion. It would take millions of segments to make a total, such as the length, too large.

### Time
With no obstacles, a move takes about 0.05 ms, plus 0.15 ms for each hand-placed segment. One that has a loop to avoid takes up to ten times that, and about 15 ms more if its search gives up. A connector from a box to itself may search once more for each of the source's sides, and a segment that strays from its place doubles the work.

These are the times for the slowest kind of move among 200 boxes of about 120 by 60, with 20 to a row (bench/main.stet). Many of the moves land on an obstacle.

| Layout | The connector's boxes | Median | 95% within | Worst of 900 |
|-|-|-:|-:|-:|
| Lined up, with gaps of about 100 | up to 3 rows and columns apart | 0.2 ms | 1 ms | 6 ms |
| | any two | 0.4 ms | 2 ms | 10 ms |
| The same, but ragged | up to 3 apart | 0.3 ms | 1.4 ms | 9 ms |
| | any two | 0.5 ms | 4 ms | 21 ms |
| Ragged and packed, with gaps of about 30 | up to 3 apart | 4 ms | 70 ms | 0.8 s |
| | any two | 23 ms | 0.3 s | 0.8 s |

So **a move can miss its frame where no gap has room for two margins,** and a smaller `margin` suits such a diagram.

### The budget
**Among 200 boxes, no call takes over two seconds,** however they're packed and whatever the margin. Each call has a budget of about a second's work for going round obstacles. It's counted and not timed, so every machine gives the same route. The time for each hand-placed segment is outside it, so the two seconds hold for up to 500 of them.

The search for the best route may use 70% of it. If that isn't enough, the connector takes the first of these that hits nothing, or else the one that hits the fewest obstacles:
1. It takes the best route so far, which may be the one that ignores the obstacles.
2. It looks for the fewest bends down the middles of gaps, however narrow they are, on half of what's left.
3. It does the same as near as 1 from any box, on half of what's left then.
4. With nothing hand-placed, its last resort is any way round at all, which may hug the boxes and be far longer than it needs.

Such a route may ignore margins, and with a hand-placed segment it may hit obstacles that it needn't. The last resort can miss a way round that needs a loop, which only matters between the boxes that keep their loops, below. It's outside the budget too, and its time grows with the square of the number of boxes. Among 10,000 ragged boxes, a short connector takes 1 ms, and one from corner to corner takes about 1 s.

### Loops
- Different boxes that are less than 3 apart, touch or overlap keep their loops. So does a connector from a box to itself whose ends can only be on one point. A connector that's pulled in a gap of 1 or 2 also takes a detour round a box.
- With several hand-placed segments, the search for fewer loops gives up after trying 2,000 segments, and the connector then keeps all of its loops. Two or three seldom take that many tries. A long connector may, above all if one of its loops can't be avoided, and one with over 2,000 segments always does.
- That search tries the lines that any route may use, one between each pair of them and two beyond. So it can miss a route that needs two segments in one narrow gap, or one along the margin of an obstacle that its route hasn't come near.
- Among obstacles, it also gives up with one hand-placed segment. The connector then takes the best route with no loop that a quicker search finds, which may have more bends or hits than it needs. Failing that, it gives up the margins, and then it ignores the obstacles. The same goes for two segments on one line that have just joined, which may then leave their places.
- Beside an obstacle, a connector with several hand-placed segments can keep a loop that could go at no cost.

### Keeping a segment at its place among obstacles
- The search for a way to stay tries the lines that any route may use, the middles of gaps, lines that are 1 from a box, and turns at each end of the place or 1 or half a margin from it. So it can miss a route that needs three segments side by side in one gap.
- It stops when the budget runs out, and gives up on avoiding a loop after 2,000 tries. About 1 random test session in 60,000 misses a route for that reason.
- Where the connector has to hit something, it only tries the routes that run inside obstacles for the least distance.
- Several segments are brought back one at a time, from the source, and none is given up for a later one.

### Routes that could be better
- Moving a distant box can still change an edited route, since any change to the obstacles is a reroute. The hand-placed segments keep their lines, but the others may move.
- A hook inside a margin can get smaller each time that one of the connector's own boxes is moved, until it's 1 wide. Its hand-placed segment stays on its line, and touches its place.
- A segment that's dragged into one of its boxes can wait as near as 1 to it, since the position that it waits at may be the other box's margin.
- A hand-placed segment narrows the margin of the connector's own boxes wherever its line passes them, however far away the segment is. That can leave an end segment as short as 1.
- Among obstacles, a connector with a hand-placed segment can have two more bends than it needs. That was about 1 first drag in 3,000.
- A connector from a box with no height to itself can have a spare bend. A long run of tests/loop_model.tests found that.
- Where an end is buried in the other box, the way through the boxes isn't always the shortest. Boxes that just touch, with fixed ends that face each other, are crossed from side to side.
- An obstacle that's listed twice may change a cramped route.
