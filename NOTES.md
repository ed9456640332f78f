# Notes

## Rules that must always hold
1. Any area that I'm shown is exact, whichever vertex its contour starts at and whichever way it runs.
2. I hear of every area that grew or shrank by more than the tolerance, with its old area, its new
   area and the change.
3. A contour that vanishes or appears is always listed. With `--match place`, that's one that is
   neither set aside nor paired.
4. A contour whose vertices are unchanged is never listed, even if it crosses itself, and with nothing
   to list I get no mail.
5. Every line of the digest is under 998 bytes, and a long note is wrapped, never cut.
6. The command never reports success for a digest that the mail relay didn't accept, or failure for
   one that it said it had accepted.
7. A contour that crosses itself never keeps me from hearing of a change to another contour.
8. I'm never shown a figure for the area of an outline that crosses itself, and I always hear when
   such an outline appears, vanishes or is redrawn.
9. With `--match place`, relabelling or reordering either file's contours never changes which outlines
   are paired or listed, so renumbering alone sends no mail.
10. With `--match place`, no contour is lost or counted twice: each is set aside, is in exactly one
    pair, or is listed as having appeared or vanished.
11. The units never change which contours are listed, their order, or whether a mail is sent.
12. When a file is refused for a bad character, the place that I'm given is where that character is.
13. No option is accepted twice.

## Other rules
- An area is never rounded. The triangle (0, 0), (1, 0), (0, 1) encloses half a square centimetre, and
  such an area is shown with `.5` in square centimetres, and as `0.00005 m²` in square metres.
- In square metres, an area, a change or the tolerance has two decimal places, or else the fewest that
  show it exactly. Each figure goes by its own value, so those in one entry may differ in their places.
- A change of zero has no sign, in either unit. Any other change has one, however small it is.
- The tolerance is an area, the same for every contour, and not a percentage.
- An area that moved by exactly the tolerance, or by less, isn't listed, even in a digest that's sent
  for another contour.
- A contour that appears or vanishes is enough to send a digest, even if it's smaller than the
  tolerance.
- An outline crosses itself unless it goes round all of its ground once, and in one direction,
  wherever its vertices are put. So three edges may pass through one point, as in a pinwheel.
- The area of an outline that crosses itself is shown as `unknown (the outline crosses itself)`, and
  its entry's change as `unknown`. A known area on the other day is shown as usual.
- A contour that's in both files, and crosses itself in either, is listed as `can't be compared`
  whatever the tolerance, unless its vertices are unchanged. That entry has its note and its place in
  the order, counts in the subject, and is enough to send a digest.
- Vertices are unchanged if they're the same ones in the same order round the outline, from any start
  and in either direction. A vertex that's repeated straight after itself, or the first repeated at
  the end, counts once. One that's added along a straight edge is a change.
- Standard error names each contour that crosses itself, listed or not, once for PREVIOUS and once for
  NEW if it crosses in both. The lines come in the file's order, as soon as that file is accepted, and
  don't affect the exit code.
- A coordinate is any JSON number whose exact value is whole and in range, such as `300.0`, `3e2` or
  `-0.0`, and it's the same vertex however it's written. Nothing is rounded, and `"300"` in quotes is
  refused.
- Nothing is remembered between runs. An area that creeps by less than the tolerance each day is only
  listed if an older file is given as the previous one.
- Labels match exactly, including case, spaces and characters that can't be seen, so by label a renamed
  contour vanishes and appears. Levels match by value, so 50 is 50.0.
- A contour that moves or gets a new note, but keeps its known area, isn't listed. By place, that
  only holds while it's still paired.
- By place, an outline is only set aside for unchanged vertices at its own level. One that's given
  another level vanishes and appears.
- A box with no width or no height shares no area, even with a box that it lies inside. So by place,
  such an outline is never paired, and if it's redrawn it vanishes and appears.
- By place, a pair is compared like a contour that's in both files, and is one entry. A contour that's
  paired with nothing is one entry too, and the subject counts the entries.
- Each contour's area stands alone. One that lies inside another isn't subtracted from it.
- The digest is in order of level, and then of the title's label, byte by byte. If two entries share
  both, the one that vanished comes first. An entry shows the new contour's label and note, and by
  place its box, or the old one's if it vanished.
- Lines break at spaces, at about 72 bytes. A word is only split if it's over 900 bytes. A label or
  a file's name that needs more lines goes on indented like a note, so it can't pass for an entry.
- In a note, line breaks (LF, CR or CR LF) are kept, and a tab becomes a space. Any other control
  character, a Unicode line or paragraph separator, or a mark of text direction becomes �. A note that's
  only white space is left out.
- Any mistake in either file but a crossing, even an unknown field, stops the run. An empty file is a
  mistake, and a day with no contours is `{"contours": []}`.
- Of several kinds of mistake in a file, a byte that isn't UTF-8 is reported first. A syntax error keeps
  its own message, even in a file that's cut short inside a whole pair, or has `\ud83d` outside quotes.
- The addresses, and outside a dry run the form of the relay's settings, are checked even when
  there's nothing to send. `SMTP=log` is refused.
- A relay that hangs up without a word gets the same message as one that never greets, but at once.
- Since `--to` can't be repeated, the digest has one recipient. To reach several people, give a mailing
  list's address.
- `--help` prints the help and runs nothing, even if it or a switch is given twice.
- If a real run can't print its closing line, it says so on standard error, and still exits with 0.
