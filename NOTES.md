# Notes

## Open questions
- **What if a cause arrives after the quiet period?** The spec says that a quiet period completes an
  event, and also that a cause stays with its error. The error has been returned by then, so the late
  lines come out as an event whose `continues` is the error's id.
- **What if a source goes quiet in the middle of a line?** Returning half of it would put one line in
  two events. So the finished lines come out, and the half waits for its newline or for the close.
- **What if one line is over the size limit?** It's cut across pieces, which are all of one event.

## Rules that must always hold
1. Nothing is lost, repeated or reordered: a source's events, end to end, are the bytes it pushed.
2. Every line is in exactly one event.
3. Sources never mix: what one source pushes has no effect on another's lines.
4. A recognized cause stays with the error before it.
5. Nothing over the size limit comes out. A larger event comes out as pieces numbered 1, 2, 3 and so on.
6. No finished line is kept waiting once its source has been quiet for the quiet period, or has closed.
7. How the collector happens to cut the bytes into pushes doesn't change the events.
