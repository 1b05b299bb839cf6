# Notes

## Open questions
- **When would a hand-placed segment "send the connector through one of its own boxes"?** With enough extra bends, any segment can be kept. We keep it, and add bends, until a box lands on it and leaves no usable part of it.
- **Does "rerouting only what has to move" cover segments that nobody placed?** We say yes, so the middle of a Z stays put when a box moves, and isn't centered again.
- **Should a connector avoid other people's boxes?** The spec only speaks of its own two, so it doesn't.

## Rules that must always hold
1. Every segment is exactly horizontal or vertical.
2. Both ends stay on their boxes, and an end that I fixed stays where I fixed it.
3. A segment that I placed stays where I put it, unless one of the connector's boxes lands on it, or its neighbors line up so that nothing is left of it.
4. A connector never runs through its own boxes, unless they overlap or touch so that an end has no way out.
5. When I let go, there are no empty segments and no needless corners.
6. Nothing is lost until I let go: dragging back, or canceling, restores what I had.
7. The handles and the label are always on the connector.
