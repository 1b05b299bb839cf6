# Notes
README.md explains the words that these rules use, and gives the limits on each search.

## Rules that must always hold
1. Every segment is exactly horizontal or vertical.
2. Both ends stay on their boxes, and an end that I fixed stays where I fixed it.
3. A segment that I placed stays where I put it, unless one of the connector's boxes lands on it, or its neighbors line up so that nothing is left of it. Segments that share a line each keep their own place, even at the cost of bends, a margin or a hit.
4. A connector never runs through its own boxes, unless they overlap or touch so that an end has no way out.
5. When I let go, there are no empty segments and no needless corners.
6. Nothing is lost until I let go: canceling, or putting everything back in one drag, restores what I had, whatever kind of drag it is.
7. The handles and the label are always on the connector.
8. With at most one hand-placed segment, no reroute leaves a loop, if the boxes are at least 3 apart, or are one box with room for two different ends.
9. Going round an obstacle, avoiding a loop, keeping the ends apart or staying near a place never takes a segment that I placed off its line, or breaks a rule above.
10. On a connector from a box to itself, no reroute puts a floating end on the other end's point while there's another, even if that costs bends. Two boxes are one if they have the same position and size.
11. With nothing hand-placed, no reroute hits an obstacle, other than those left out, if there's a way round that keeps the rules above. If there isn't, it hits one rather than break them.
12. Among 200 boxes, no call takes over two seconds. That wins over rule 11 where the only way round needs a loop, and over what "Other rules" says about obstacles and margins.
13. The list of hits is exact, during a drag as well as after it.
14. A segment that I drag lands on the nearest grid line, unless it lines up, waits beside a box or is put back. The grid changes nothing else.
15. A segment that I lined up with an end stays on that line when only a distant box moves.

## Other rules
### Choosing a route
- Routes are ranked by, in order: staying out of the connector's own boxes, keeping hand-placed segments that share a line at their places, the least distance inside obstacles, entering them the fewest times, using the fewest narrow gaps beside them, keeping the margin, keeping bends between hand-placed segments, fewest bends, keeping the length of hand-placed segments, their least total distance from their places, shortest length, moving the fewest segments, and running down the middle of the gap.
- The ranking is among routes on these lines. A segment that nobody placed runs where one did before, in line with an end, along a margin, down the middle of the gap, or two margins beyond both boxes. To get round an obstacle, it may also run along its margin or down the middle of one of its gaps. It may run as close to any box as it has to, but only if the route then hits less or uses fewer narrow gaps. Of a saved stretch of over ten such segments, only the first five and the last five count.
- A segment that nobody placed stays put, and a floating end keeps its side, only until another route ranks higher. So the middle of a Z isn't centered again when a box moves, and dragging a segment can change a floating end's side.
- If an end is buried in the other box, the connector runs inside boxes for as short a distance as it can on those lines, even if a longer way through them would miss an obstacle.
- When only the obstacles change, the route changes only if another now ranks higher, or if it was saved with a loop or with ends that no reroute may leave. Beside an obstacle, a route with no loop isn't given up for one with as many bends and hits that leaves a place, or that only moves segments halfway toward others.

### Hand-placed segments
- A hand-placed segment keeps its line, even if that takes extra bends, and turns around if its neighbors need it to. The place of the one that's being dragged is carried sideways with it. A segment's distance from its place is the gap along the line, and is 0 if they touch.
- For a segment that has its line to itself, staying near its place never costs a bend or a loop, and with no obstacle near, it never costs the margin. If the nearest route would, the places are left out of the ranking. But it doesn't leave its place for the sake of an obstacle's margin or a narrow gap, if a route with no more bends, hits or loops keeps it there. That route keeps its margins if it can, and otherwise comes as close as it has to, to the connector's own boxes too.
- A segment may run across an end of a place that shares its line, to get there. Two hand-placed segments on one line, with no other between them, join into one unless the stretch between their places has a box on it or enters an obstacle's margin. That one touches both places, and is an ordinary hand-placed segment from then on. Until they join, they count as two in the rules for loops.
- A segment that only comes back to a hand-placed one's line isn't hand-placed, unless that one met the next at a bend.
- A hand-placed segment gives way when one of the connector's boxes lies on it, outline included, and the boxes and their margins leave none of it free. If the box is released there, the segment is forgotten. One that's dragged to where it would give way waits at the nearest free position that's a margin from either box. That's judged from the grid line or the position that lines it up, and not from the pointer.
- An obstacle never holds a dragged segment back. One that a segment's place hits isn't avoided in that reroute, and has no margin.

### Dragging
- A segment that's dragged into line with an end loses its mark, but one that a moving box lines up with doesn't. The dragged one also keeps it in each of these cases:
  - It hits an obstacle, or is less than a whole margin from one, even in a narrower gap. Obstacles that are left out don't count.
  - It's the only hand-placed segment, and the connector hits an obstacle where a new one wouldn't.
  - Without the mark, a reroute with nothing changed would take it off that line, or take another hand-placed segment on that line from its place. Making it shorter counts if that adds bends or leaves nothing of its place.
  - The call's budget runs short.
- An end that moves into line dissolves nothing if the joined segment would go through a box, or meet an end from behind. A floating end is judged on the side that it was on.
- Dragging back has to be exact: one unit away, a segment goes to the grid. A segment that's put back isn't rerouted, so it may hit an obstacle that was added during the drag, and a label gets its share back even if the obstacles have changed. Once the list of obstacles is back too, so is the route, even if it had a hit.
- A connector is tidy during a drag too, so its handles may come and go before the release.
- Replacing the obstacles during a drag of a segment or of the whole reroutes what the last move showed.

### Margins and gaps
- A hand-placed segment that's inside a margin makes it that narrow on that side of the box. For an obstacle, its place has to be inside the margin. For the connector's own boxes, it's enough that its line passes through.
- The connector's own boxes share the gap between them if they're closer than two margins. Two floating ends avoid a gap of less than one margin, unless they can go straight across or a hand-placed segment is in it.
- Each of those boxes takes only a third of that gap if a hand-placed segment runs the way across it, and isn't in line with an end. That leaves one way to the segment and another back, if the gap is at least 3 wide.
- Where their margins meet, a segment that's in line with one of an end's attachment points may come within the margin of that end's box. A loose end, or a box that's at most 1 thick, has a margin like any other.
- Where an obstacle is less than two margins from another box, a segment may run down the middle of the wider of their gaps, and on along either box. The middle is rounded down, but a segment that's in line with something may be on the other side of it. Any other segment keeps the whole margin from both.
- A gap of less than one margin beside an obstacle is narrow, unless a hand-placed segment's place is in it.
- Distance along an obstacle's outline counts as inside it, and distance inside several at once counts once. An obstacle that contains one of the connector's boxes, or lies within one, is left out even if they share an outline.

### Loops
- With at most one hand-placed segment, avoiding a loop ranks just after keeping the margin, so it's worth a bend. With several, having the fewest loops ranks just after the fewest bends.
- To avoid a loop, a segment may run halfway between two others, however close they are, or a margin or two beyond the outermost. It may also run in the middle third of the gap between close boxes, even one that floating ends would avoid. That's only done where it saves a loop or a bend.
- A saved connector opens with any loop that it had, even with both ends on one point, and keeps it until it's rerouted or reset.
