# Notes

## Open questions about the spec
1. **Can an area be both exact and whole?** Not always: the triangle (0, 0), (1, 0), (0, 1) encloses
   half a square centimetre. Exactness wins here. Nothing is rounded, and such an area is shown with
   `.5`.
2. **Is a contour that appears or vanishes enough to send a digest, if it's smaller than the
   tolerance?** The spec says that it's "always listed", and also that nothing is sent unless
   something changed past the tolerance. It's sent, since a missed alert costs more than a spare one.
3. **Does a digest list areas that moved, but stayed within the tolerance?** It doesn't. "Each changed
   contour" is read as each one that changed past the tolerance.
4. **Is the tolerance an area or a percentage?** It's an area, the same for every contour.
5. **What does a contour that crosses itself enclose?** The usual formula lets the loops of a figure
   of eight cancel, which could hide a change. So its file is refused, and no digest is sent until
   the contour is redrawn.

## Rules that must always hold
1. A contour's area is exact, whichever vertex it starts at and whichever way it runs.
2. I hear of every area that grew or shrank by more than the tolerance, with its old area, its new
   area and the change.
3. A contour that vanishes or appears is always listed.
4. A contour whose vertices are unchanged is never listed, and with nothing to list I get no mail.
5. Every line of the digest is under 998 bytes, and a long note is wrapped, never cut.
6. The command never reports success for a digest that the mail relay didn't accept.
