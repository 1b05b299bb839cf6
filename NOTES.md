# Notes

## Rules that must always hold
1. Every segment is exactly horizontal or vertical.
2. Both ends stay on their boxes, and an end that I fixed stays where I fixed it.
3. A segment that I placed stays where I put it, even if another that I placed is on the same line, unless one of the connector's boxes lands on it, or its neighbors line up so that nothing is left of it. Segments that share a line keep their places even at the cost of a hit.
4. A connector never runs through its own boxes, unless they overlap or touch so that an end has no way out.
5. When I let go, there are no empty segments and no needless corners.
6. Nothing is lost until I let go: canceling, or putting everything back in one drag, restores what I had, whatever kind of drag it is.
7. The handles and the label are always on the connector.
8. With at most one hand-placed segment, no reroute leaves a loop, if the boxes are at least 3 apart, or are one box with room for two different ends: no two segments share a point, unless they're neighbors.
9. Avoiding a loop, keeping the ends apart or staying near a place never takes a segment that I placed off its line, or sends the connector through one of its boxes.
10. On a connector from a box to itself, no reroute puts a floating end on the other end's point while there's another, even if that costs bends. Two boxes are one if they have the same position and size.
11. With nothing hand-placed, no reroute hits an obstacle, other than those left out, if there's a way round that keeps the rules above. Where the only way round needs a loop, the limit of two seconds wins over this.
12. No obstacle takes a segment that I placed off its line, or makes a connector break a rule above.
13. The list of hits is exact, during a drag as well as after it.
14. A segment that I drag to a new place lands on the nearest grid line, unless it lines up or waits beside a box.
15. Until I drag a segment, the grid changes no answer.
16. A segment that I lined up with an end stays on that line when only a distant box moves.

## Other rules
- A connector is tidy during a drag too, so its handles may come and go before the release.
- Routes are ranked by, in order: staying out of the connector's own boxes, keeping hand-placed segments that share a line at their places, the least distance inside obstacles, entering them the fewest times, using the fewest narrow gaps beside them, keeping the margin, keeping bends between hand-placed segments, fewest bends, keeping the length of hand-placed segments, their least total distance from their places, shortest length, moving the fewest segments, and running down the middle of the gap.
- A segment that nobody placed runs where one did before, in line with an end, along a margin, down the middle of the gap, or two margins beyond both boxes. To get round an obstacle, it may also run along its margin or down the middle of one of its gaps. It may run as close to any box as it has to, but only if the route then hits less or uses fewer narrow gaps. The ranking is among those routes. Of a saved stretch of over ten such segments, only the first five and the last five count.
- So a segment that nobody placed stays put, and a floating end keeps its side, only until another route ranks higher. The middle of a Z isn't centered again when a box moves. Dragging a segment can change a floating end's side too.
- A hand-placed segment keeps its line, even if that takes extra bends. It grows, shrinks or turns around as its neighbors need.
- Its place is the stretch of its line that it covered when the drag began, carried sideways if it's the one that's dragged. Its distance from there is the gap along the line, and is 0 if they touch, whichever way it now runs.
- For a segment that has its line to itself, staying near its place never costs a bend or a loop, and with no obstacle near, it never costs the margin. If the nearest route would, as where loops aren't avoided or the search gives up, the places are left out of the ranking.
- A hand-placed segment gives way when a box lies on it, outline included, and the boxes and their margins leave none of it free. If the box is released there, the segment is forgotten.
- A segment that's dragged to where a box would cover it waits at the nearest free place that's a margin from either box, even off the grid. That's judged from the grid line or the place that lines it up, and not from the pointer.
- A segment may be placed inside the margin, which makes the margin that narrow on that side of the box. For the connector's own boxes, it's enough that its line passes through the margin.
- A segment that's dragged into line with an end stops being hand-placed, unless it hits an obstacle there or runs inside one's margin. That means less than a whole margin away, even in a narrower gap, and obstacles that are left out don't count. It also keeps its mark if that's the only one, and the connector hits an obstacle where a new one wouldn't. And it keeps its mark whenever a reroute with nothing changed would otherwise take it off that line, or take another hand-placed segment on that line from its place. Making it shorter counts as taking it off if that adds bends or leaves nothing of its place. One that a moving box lines up with is still hand-placed.
- An end that moves into line dissolves nothing if the joined segment would go through a box, or meet an end from behind. A floating end is judged on the side that it was on.
- A segment that's dragged back to exactly where it was is left as it was, even off the grid. So is one that the grid or lining up puts there. That isn't a reroute, so it may hit an obstacle that was added during the drag. The way back is exact: one unit away, it goes to the grid.
- A label that's dragged back to exactly where it was keeps the share that it had, even if the obstacles have changed during the drag.
- Boxes closer than two margins share the gap between them. Two floating ends avoid a gap of less than one margin, unless they can go straight across or a hand-placed segment is in it.
- Each takes only a third of that gap if a hand-placed segment runs the way across it, and isn't in line with an end. That leaves one way to the segment and another back, if the gap is at least 3 wide.
- Where the margins meet, a segment that's in line with one of an end's attachment points may come within the margin of that end's box. A loose end, or a box that's at most 1 thick, has a margin like any other.
- If an end is buried in the other box, the connector runs inside boxes for as short a distance as it can on the lines above, even if a longer way through them would miss an obstacle.
- If the best route has a loop, it's replaced. With at most one hand-placed segment, avoiding the loop ranks just after keeping the margin. With several, having the fewest loops ranks just after the fewest bends. README.md gives the limits on those searches.
- Hand-placed segments that share a line each touch their own place, even if that costs bends, a margin or a hit. A segment may run across an end of such a place, to get there.
- Two of them with no other hand-placed segment between them join into one, unless the stretch between their places has a box on it or enters an obstacle's margin. That one touches both places, and is an ordinary hand-placed segment from then on. Until they join, they count as two in the rules for loops.
- A segment that only comes back to a hand-placed one's line isn't hand-placed, unless that one met the next at a bend.
- To avoid a loop, a segment may run halfway between two others, however close they are, or a margin or two beyond the outermost. It may also run in the middle third of the gap between close boxes, even one that floating ends would avoid. That's only done where it saves a loop or a bend.
- A saved connector opens with any loop that it had, even with both ends on one point, and keeps it until a drag of a segment, a box or an end reroutes it, or it's reset.
- Starting a different kind of drag, or taking another handle, releases the drag in progress. Replacing the obstacles alone joins whatever drag is in progress, and otherwise begins one. In a drag of a segment or of the whole, it reroutes what the last move showed.
- Options and obstacles aren't saved with a connector.

### The grid
- Grid lines run both ways at the grid's multiples, counted from 0. Halfway between two, a dragged segment takes the greater coordinate. Lines beyond a pointer's range don't count.
- Lining up wins. A segment goes to the nearest place that lines it up within the snap distance of the pointer, or failing that, of the chosen grid line.
- Boxes, ends, the label, dragging the whole and segments that aren't being dragged all ignore the grid.

### Obstacles
- A connector hits an obstacle if they share any point, outline included. Distance along an outline counts as inside, and distance inside several at once counts once.
- An obstacle that contains one of the connector's own boxes, or lies within one, is left out altogether, even if they share an outline.
- An obstacle that's listed twice may change a cramped route.
- Canceling restores the list. Once the pointer and the list are both back, in either order, the route is exactly what it was, even if it had a hit. When only obstacles change, the route changes only if another now ranks higher, or if it was saved with a loop that no reroute may leave. Beside an obstacle, a route with no loop isn't given up for one with as many bends and hits that leaves a place, or that only moves segments halfway toward others.
- Dragging the whole, opening a saved connector and giving the same list again don't reroute, so they may leave hits until the next reroute.
- The connector keeps the margin from obstacles. A hand-placed segment whose place is inside that margin makes it that narrow on that side.
- Where an obstacle is less than two margins from another box, a segment may run down the middle of the wider of their gaps, and on along either box. The middle is rounded down, but a segment that's in line with something may be on the other side of it. Any other segment keeps the whole margin from both.
- A hand-placed segment doesn't leave its place for the sake of an obstacle's margin or a narrow gap, on a drag or a later move. If a route with no more bends, no more hits and no more loops keeps it touching its place, it stays. The connector keeps its margins if it can then, and otherwise comes as close as it has to, to its own boxes too. README.md gives the limits on that search.
- A gap of less than one margin is narrow, unless a hand-placed segment's place is in it.
- An obstacle never makes a hand-placed segment give way, and never holds a dragged one back. One that a hand-placed segment's place hits isn't avoided in that reroute, and has no margin.
- Among 200 boxes, no call takes over two seconds. Where the best route can't be found that soon, a worse one is taken, which keeps the rules that must always hold and is the same on every machine. The other rules about obstacles and margins then give way. README.md gives that limit.
- Where there's no way round without a loop that rule 8 forbids, the connector hits an obstacle instead.
