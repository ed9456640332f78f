# Notes

## Open questions about the spec
1. **Can an area be both exact and whole?** Not always: the triangle (0, 0), (1, 0), (0, 1) encloses
   half a square centimetre. Exactness wins here. Nothing is rounded, and such an area is shown with
   `.5`.
2. **Is a contour that appears or vanishes enough to send a digest, if it's smaller than the
   tolerance?** The spec says that it's "always listed", and also that nothing is sent unless
   something changed past the tolerance. It's sent, since a missed alert costs more than a spare one.
3. **Does a digest list areas that moved, but stayed within the tolerance?** It doesn't. "Each changed
   contour" is read as each one that changed past the tolerance.
4. **Is the tolerance an area or a percentage?** It's an area, the same for every contour.
5. **What does a contour that crosses itself enclose?** The usual formula lets the loops of a figure
   of eight cancel, which could hide a change. So its file is refused, and no digest is sent until
   the contour is redrawn. That holds back the alerts for every other contour too, even if the fault
   is in the previous file. The alternative is to mail the rest, and list that one as unmeasured.
6. **Does an outline cross itself where three edges pass through one point?** Not if it still goes
   round all of its ground once, and in one direction, as the three blades of a pinwheel do. Its area
   is then exact, so it's accepted. That's the test for every outline, wherever its vertices are put.
7. **Is `300.0` a whole number of centimetres?** A coordinate that's written with a point or an
   exponent is refused, though some mapping programs export them so. The alternative is to accept any
   whose value is whole.

## Rules that must always hold
1. A contour's area is exact, whichever vertex it starts at and whichever way it runs.
2. I hear of every area that grew or shrank by more than the tolerance, with its old area, its new
   area and the change.
3. A contour that vanishes or appears is always listed.
4. A contour whose vertices are unchanged is never listed, and with nothing to list I get no mail.
5. Every line of the digest is under 998 bytes, and a long note is wrapped, never cut.
6. The command never reports success for a digest that the mail relay didn't accept, or failure for
   one that it said it had accepted.

## Other rules
- A change of exactly the tolerance isn't listed.
- Nothing is remembered between runs. An area that creeps by less than the tolerance each day is only
  listed if an older file is given as the previous one.
- Labels match exactly, including case and spaces, so a renamed contour vanishes and appears. Levels
  match by value, so 50 is 50.0.
- A contour that moves or gets a new note, but keeps its area, isn't listed.
- Each contour's area stands alone. One that lies inside another isn't subtracted from it.
- The digest is in order of level, and then of label, byte by byte. It shows the new note, or the old
  one for a contour that vanished.
- Lines break at spaces, at about 72 bytes. A word is only split if it's over 900 bytes. A label or
  a file's name that needs more lines goes on indented like a note, so it can't pass for an entry.
- In a note, line breaks (LF, CR or CR LF) are kept, and a tab becomes a space. Any other control
  character, a Unicode line or paragraph separator, or a mark of text direction becomes �. A note that's
  only white space is left out.
- One mistake in either file, even an unknown field, stops the run. An empty file is a mistake, and a
  day with no contours is `{"contours": []}`.
- The addresses, and outside a dry run the form of the relay's settings, are checked even when
  there's nothing to send. `SMTP=log` is refused.
- An option that's given twice is refused, so the digest has one recipient. To reach several people,
  give a mailing list's address.
- If a real run can't print its closing line, it says so on standard error, and still exits with 0.
