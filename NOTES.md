# Notes

## Rules that must always hold
1. Any area that I'm shown is exact and never rounded, whichever vertex its contour starts at and
   whichever way it runs. So I'm never shown a figure for an outline that crosses itself.
2. I hear of every area that grew or shrank by more than the tolerance, with its old area, its new
   area and the change, even if another contour crosses itself.
3. A contour that vanishes or appears is always listed, and so is a redrawn one that crosses itself on
   either day. With `--match place`, no contour is lost or counted twice: each is set aside, is in
   exactly one pair, or is listed as having appeared or vanished.
4. A contour whose vertices are unchanged is never listed, even if it crosses itself, and with nothing
   to list I get no mail.
5. Every line of the digest is under 998 bytes, and a long note is wrapped, never cut.
6. The command never reports success for a digest that the mail relay didn't accept, or failure for
   one that it said it had accepted.
7. With `--match place`, relabelling or reordering either file's contours never changes which outlines
   are paired or listed, so renumbering alone sends no mail.
8. The units never change which contours are listed, their order, or whether a mail is sent.
9. When a file is refused for a bad character, the place that I'm given is where that character is.
10. No option is accepted twice.

## Other rules
**Files**
- A coordinate in quotes, such as `"300"`, is refused, but a level in quotes is accepted. An empty file
  is refused.
- Of several kinds of mistake in a file, a byte that isn't UTF-8 is reported first. A file that's cut
  short inside a whole surrogate pair, or has `\ud83d` outside quotes, is refused for its syntax, and not
  for half of a pair.

**Comparing**
- Labels match and sort byte by byte, including case, spaces and characters that can't be seen, so by
  label a renamed contour vanishes and appears. Levels go by value, so 50 is 50.0.
- Vertices are unchanged if they're the same ones in the same order round the outline, from any start, in
  either direction and however their numbers are written. A vertex that's repeated straight after itself,
  or the first repeated at the end, counts once. One that's added along a straight edge is a change.
- Whether an outline crosses itself doesn't depend on where its vertices are put along it. So three
  edges may pass through one point, as in a pinwheel.
- A box with no width or no height shares no area, even with a box that it lies inside. So by place,
  such an outline is never paired, and if it's redrawn it vanishes and appears.

**The digest**
- An entry shows the new contour's label and note, and by place its box, or the old one's if it
  vanished. The subject counts every entry, and a pair is one.
- A redrawn contour that crosses itself on either day is listed as `can't be compared`. A crossed
  outline's area reads `unknown (the outline crosses itself)`, and its entry's change `unknown`.
- A change of zero has no sign, in either unit. Any other change has one, however small it is.
- Lines break at spaces, at about 72 bytes. A word is only split if it's over 900 bytes. A label or
  a file's name that needs more lines goes on indented like a note.
- In a note, a line break is LF, CR or CR LF, a tab becomes a space, and a Unicode line or paragraph
  separator becomes �. A note that's only white space is left out.

**The command**
- Standard error names each contour that crosses itself, listed or not, once for PREVIOUS and once for
  NEW if it crosses in both. The lines come in the file's order, as soon as that file is accepted, and
  don't affect the exit code.
- The addresses, and outside a dry run the form of the relay's settings, are checked even when
  there's nothing to send. `SMTP=log` is refused.
- A relay that hangs up without a word gets the same message as one that never greets, but at once.
- `--help` prints the help and runs nothing, even if it or a switch is given twice.
- If a real run can't print its closing line, it says so on standard error, and still exits with 0.
