# Notes

## Open questions
- Zhang-Suen thinning erases some dots and diagonal strokes. SPEC.md asks for that method and for a
  warning, so the program says what was lost and doesn't put it back. Would the engraver rather have
  it put back? The result would then no longer be Zhang-Suen's.

## Rules that must always hold
1. Thinning never puts ink where my scan had none.
2. Running the result through again changes nothing.
3. The result is, pixel for pixel, what a plain version gives that tests each pixel separately.
4. No dot or diagonal stroke is lost without my being told where it was.
5. My scan is never overwritten, and a damaged file is refused instead of being engraved in part.
6. A sheet about four thousand pixels square is thinned in seconds.
