# Notes

## Open questions
- **What is "the selection"?** The brief names one, but doesn't list it among what the program passes.
  It's taken to be the artist's own selection, as an optional mask. It only clips the paint: its
  edge isn't a wall, and the ink alone decides the region.

## Rules that must always hold
1. Paint never escapes into a neighboring open area through a gap narrower than the size I chose.
2. My ink layer is never changed.
3. No pixel outside my selection is changed.
4. Clicking the same spot again changes nothing further.
5. The area that I clicked is filled completely: into its sharp tips, and under the soft edge of its ink.
6. I'm told of each gap that was closed for me.
7. A click that's refused leaves my colors as they were.
