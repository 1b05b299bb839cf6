# Reviews

## 2027-01-09, at 301c8e9
I called the built package from a program of my own, with about 220,000 random edits of realistic and cramped diagrams, and 200-box diagrams in eight layouts. I compared going round with a separate search, and moved a faraway obstacle after edits. I also shifted diagrams, shuffled and repeated their obstacles, saved and reopened through JSON, and damaged that JSON. Nothing panicked, and rule 11 held. I found four bugs.

Below, a box is given by its top left corner, and is 120 by 60 unless its size is given. A fixed end is in the middle of its side. Options are the defaults, and each drag is released, unless a case says otherwise.

### Bugs
**1. Dragging a segment onto the line of a hand-placed one, elsewhere on the connector, loses one of the two.** The grid makes this easy to do.

The grid is 20. The source is fixed to the left of a box at 0,100, and the target to the bottom of one at 440,0. Drag the segment on y = 80 to y = 140, which gives `0,130 -20,130 -20,180 140,180 140,140 500,140 500,60`. Then drag the first segment, on the other side of the source's box, to y = 140.
- Right: the segment from 140,140 to 500,140 stays, as it does if the second drag goes to 120 or 160. No box is on it and its neighbors don't line up, so SPEC.md and rule 3 keep it.
- Got: `0,130 -20,130 -20,140 -40,140 -40,80 500,80 500,60`. The first drag is undone.

It can be the second drag that's lost. The grid is 10, the source is fixed to the right of a box at 0,0, and the target to the left of one at 800,0. There's an obstacle at 420,-40, 80 by 160. Drag the first segment to y = 0, which gives `120,30 140,30 140,0 400,0 400,-60 520,-60 520,30 800,30`. Then drag the last segment to y = 0, to match.
- Right: it runs on y = 0 from 520 to 780, by rule 14. Dragged to y = 10, it does run there on that line.
- Got: the route doesn't change, and the segment is still on y = 30.

NOTES.md counts pieces of one line, with only a detour between them, as one segment. But these are two segments, each placed by its own drag.

**2. One move of a segment takes two and a half minutes among 200 close boxes.** For i from 0 to 199, box i is at x = `i % 20 * 135 + i * i % 7` and y = `i / 20 * 75 + i * i % 11 % 7`, so the gaps are about 15. All are passed as obstacles. The source is fixed to the right of box 118, and the target to the left of box 89. Drag segment 14, which is on y = 221, to y = 231.
- Right: seconds at the very most. The ticket for obstacles asked for 16 ms on a flowchart of 200. README.md warns of missed frames in a packed diagram, but its worst time is 0.8 s.
- Got: 152 s for that one call, after 4 to 5 s for the new connector. With a margin of 5, the new connector and a drag each take 1 ms or less.

It isn't a lone case. Of 78 random first drags in this diagram, the median took about 1 s, and 10 took over 10 s. A drag also ran for over 40 s, when I stopped it, among 200 boxes that were dropped at random on 1,500 by 900, and on a ragged flowchart with gaps of about 100 and a margin of 100.

**3. A segment that's dragged into a box can wait 1 unit from it, and not a margin.** The ends are fixed to the right of boxes at 0,0 and 400,19. Drag the segment on x = 260 to x = 380, which gives `120,30 380,30 380,-1 540,-1 540,49 520,49`. Then drag the segment on y = -1 to y = 65, into the target's box.
- Right: it waits on y = 99, a margin below that box, as the ticket, README.md and NOTES.md say. With both boxes at y = 15, it does wait a margin below.
- Got: `120,30 380,30 380,80 540,80 540,49 520,49`. It's hand-placed on y = 80, and runs the whole width of the box, whose bottom is on y = 79.

**4. Dragging everything back doesn't restore the route, if `drag_obstacles` joined a drag of the whole or of a segment.** Floating ends are on boxes at 0,0 and 400,0. The obstacles are one at 220,-10, 80 by 100, and one at 900,900, 50 by 50. Drag the whole by 0,50, which gives `60,50 60,20 460,20 460,50`. Then, without releasing, call `drag_whole(10, 0)`, `drag_obstacles` with the second obstacle at 910,900, `drag_whole(0, 0)`, and `drag_obstacles` with the first list.
- Right: `60,50 60,20 460,20 460,50`, by rule 6 and NOTES.md's "dragging everything back restores the route".
- Got: `60,110 60,130 460,130 460,110`.

For a segment, start from the first case below, just after its drag. Without releasing, drag the segment on y = 80 to 120, move the obstacle, drag the segment back, and move the obstacle back. The route is `60,60 60,330 180,330`, and not `60,60 60,80 240,80 240,300`.

### For the owner to decide
These follow NOTES.md, but could hurt a user.
- **Lining a segment up with a floating end is undone when any other box moves.** The source is fixed to the bottom of a box at 0,0, and the target floats on one at 180,300. There's an obstacle at 900,900, 50 by 50. Drag the first segment of `60,60 60,330 180,330` to x = 240. That gives `60,60 60,80 240,80 240,300`, with nothing hand-placed. Move the obstacle by 10, and the old route is back. The last ticket mended this only beside an obstacle. Should a segment keep its mark whenever the next reroute would move it?
- **A segment that's dragged exactly back can leave a hit.** The source is fixed to the right of a box at 0,0, and the target to the left of one at 400,200. In one drag, take the middle segment from x = 260 to 300, add an obstacle at 240,100, 40 by 40, and go back to 260. The connector runs through the obstacle with nothing hand-placed. The hit is listed. Should it go round?
- **An obstacle that's listed twice can change a cramped route.** The source floats on a box at 120,140, and the target is fixed to the left of one at 260,200. With the obstacles at 500,380, 420,180, 140,200 and 400,0, the route has four bends, and with that list twice over it has two. NOTES.md only says that distance inside several obstacles counts once. Should distance inside their margins count once too?

## 2027-01-09, at 705dd17
This looked where the review above didn't, with over a million random edits through a caller of my own. I compared edits with their mirror images, their transposes, and the same edits with the source and target exchanged. I also tried self-connectors and loose ends among obstacles, margins after several drags, boxes that touch or nest, lanes, groups and tables, labels at the limits of every range, and README.md's example in a new project. Nothing panicked. I found four more bugs, none of which loses a hand-placed segment.

The code hasn't changed, so bugs 1 to 4 stand, and the numbers go on from there. Cases are written as above.

### Bugs
**5. When two boxes are pushed together until they touch, the connector runs through the whole of both.** The source is fixed to the right of a box at 0,0, and the target to the left of one at 400,0. Move the target's box to 120,0. A new connector between those boxes is the same.
- Right: both ends are buried, so by NOTES.md it "runs inside boxes for as short a distance as it can". `120,30 140,30 140,-20 100,-20 100,30 120,30` is inside them for 100, and only uses their margins' lines. A new connector has that shape when the target's box is at 119,0.
- Got: `120,30 260,30 260,80 -20,80 -20,30 120,30`, which is inside them for 240. With boxes that are 400 wide, it's 800.

**6. Beside one obstacle, two drags tie a loop that could go at no cost.** The source floats on a box at 0,160, and the target is fixed to the left of one at 640,40. There's an obstacle at 460,40. Drag the last segment to y = 20, which gives `60,160 60,20 620,20 620,70 640,70`. Then drag the last segment to y = 100.
- Right: `60,160 60,20 600,20 600,100 620,100 620,70 640,70`. It has the same bends and hand-placed lines, keeps every margin and is no longer. README.md says that there are as few loops as there can be without another bend. With the source and target exchanged, the same drags give this route.
- Got: `60,160 60,20 620,20 620,100 600,100 600,70 640,70`, which crosses itself at 620,70.

It isn't README.md's limit of 2,000 tries, since a copy with a limit of two million gave the same. On a ragged flowchart of 60 boxes, at least 4 of the 33 loops that a second drag left could have gone without another bend.

**7. A hand-placed segment takes away the margin of a box that's 460 away.** The source is fixed to the bottom of a box at 590,19, and the target to the left of one at 0,0. Drag the last segment to y = 60, and then the segment on x = -40 to x = 130, which gives `650,79 650,99 355,99 355,60 130,60 130,-20 -20,-20 -20,30 0,30`. Then drag the segment on y = -20 to y = 80.
- Right: the route still begins `650,79 650,99 355,99`, as it does if that drag goes to 78 or 100. README.md says that the margin is kept, and NOTES.md only narrows it for a segment that's placed inside it. This one runs from 130,80 to -20,80.
- Got: `650,79 650,80 355,80 355,60 130,60 130,80 -20,80 -20,30 0,30`. The first segment is 1 long, which leaves no room for an arrowhead, and the second runs 1 from the source's box, though nobody placed it.

**8. Among obstacles, one drag can add two bends that aren't needed.** The ends are fixed to the left of boxes at 390,0 and 160,270. The obstacles are at 190,60 and 0,110. Drag the last segment of `390,30 140,30 140,300 160,300` to y = 107.
- Right: `390,30 170,30 170,107 140,107 140,300 160,300`, which has four bends, is shorter and keeps every margin. NOTES.md ranks the fewest bends before everything in which the two differ. With the source and target exchanged, the same drag gives this route.
- Got: `390,30 140,30 140,107 170,107 170,165 140,165 140,300 160,300`, with six.

This is rare: about 1 first drag in 3,000 on a ragged flowchart of 30 boxes.

### For the owner to decide
- **A connector that crosses a swimlane goes round the end of it.** Three lanes are at 0,0, 0,200 and 0,400, each 2,000 by 200, and are passed as obstacles. Floating ends are on boxes at 900,70 and 900,470. The route is `900,100 -20,100 -20,500 900,500`, which is 2,240 long, where a straight one is 340. That follows the rules, but README.md says that you can pass the whole diagram, and the ticket for obstacles added "with its lanes and groups". Should README.md say to leave lanes out, or should a connector be able to cross one?
- **`drag_obstacles` with the same list doesn't reroute,** though README.md says that it "replaces the list of obstacles, and reroutes". Floating ends are on boxes at 0,0 and 400,0, with an obstacle at 220,-10, 80 by 100. Drag the whole by 0,50, which leaves a hit, or open that connector from its saved data. Call `drag_obstacles` with the same list, and the hit stays. Add an obstacle at 900,900, and it goes. So with nothing changed, the only call that clears such a hit is `reset`, which forgets what was placed. Should there be one that just reroutes?
- **Lining up is undone with fixed ends too.** The review above found this for a floating end. The source is fixed to the bottom of a box at 70,0, and the target to the right of one at 0,130. There's an obstacle at 900,900, 50 by 50. Drag the segment on x = 140 to x = 130, which straightens the route to `130,60 130,160 120,160`. Move the obstacle by 10, and `130,60 130,95 140,95 140,160 120,160` is back. So the answer to that question should cover both kinds of end.
