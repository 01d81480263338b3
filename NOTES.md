# Notes

## Open questions
- **What does the listing look like?** The spec doesn't say. It's a CSV file, and so are the pairs.
- **Whose clock is the true one?** One camera is the reference, and the others are set by it. A
  camera is unaligned if no chain of pairs leads from it to the reference.
- **What is a natural pause?** A fixed length for each kind of group, which the user can set. Groups
  are made by pauses alone, so a burst can hold frames from several cameras.

## Rules that must always hold
1. A raw file and its companions are shown, chosen and printed together.
2. Two pictures that only share a number are never taken for one.
3. Correcting the clocks never changes the order of one camera's own pictures.
4. Two pictures that I said show the same moment get the same time, or I'm told why not.
5. A camera is marked as unaligned exactly when no chain of pairs links it to the reference.
6. Every picture is in one event, one scene and one burst, and groups are split only at pauses.
7. What's printed is every file that I chose, once, in true order, and nothing else.
