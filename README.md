# Isopach Change Alerts

This command tells a geologist when a field team's map of a layer has changed enough to need a look.

The team measures how thick a layer is across a site, such as peat, fill or a sediment bed. An
*isopach contour* is a closed line on the map, or *ring*, that joins the places where the layer has one
thickness, which is the contour's *level*. The 50 cm contour round a peat basin, for example, encloses the
ground where the peat is at least 50 cm thick. The team redraws these contours after each day's work.

The command compares the new contours with the previous set, and works out the area that each one
encloses. If an area has changed by more than your tolerance, or a contour has appeared or vanished, it
mails the geologist a *digest* that lists those contours. If there's nothing to list, it sends nothing.

## A first run
Build the command with `stet release -o out/isopach`, and keep the files in out/ together. It takes the
previous day's file and then the new one. With `--dry-run` it prints the digest and sends nothing, so you
don't need a mail server yet. Then try it:

    out/isopach examples/monday.json examples/tuesday.json --tolerance 10000 \
      --from field@example.com --to geologist@example.com --dry-run

which prints this digest:

    Previous contours: examples/monday.json
    New contours: examples/tuesday.json
    Tolerance: 10,000 cm²

    50 cm "basin" grew
      Old area: 60,000 cm²
      New area: 72,000 cm²
      Change:   +12,000 cm²
      Note:
        Soft ground continues east of the ditch.

    150 cm "pocket" appeared
      Old area: none
      New area: 52.5 cm²
      Change:   +52.5 cm²

The tolerance is an area in whole square centimetres, and is the same for every contour, so 10000 is one
square metre. The files also have a contour called "core". It only grew by 500 cm², so it isn't listed.

## The contour files
Each day's contours are one JSON file:

    {"contours": [
      {"level_cm": 50, "label": "basin", "vertices": [[0, 0], [300, 0], [300, 200]], "note": "Soft."}
    ]}

- `level_cm` is the thickness, from 0 up, with at most three decimal places. With `label`, it names
  the contour, and no two in a file may share both, however they're matched.
- `vertices` are three or more `[x, y]` pairs in whole centimetres, within 100,000 km of the origin.
  The last is joined to the first, which you may repeat. `300.0` and `3e2` both mean 300, but `300.5`
  is refused.
- `note` is optional, and may be any length. The digest wraps a long one, and never cuts it.

A day with no contours is `{"contours": []}`. A mistake in either file, even an unknown field, stops the
run with a message, and nothing is sent.

## Mailing the digest
To mail the digest, leave out `--dry-run`, and set the environment variable `SMTP` to the `HOST:PORT` of
your *relay*, which is the server that you send mail through. If it needs a login, set `SMTP_LOGIN` to
`user:password@HOST`. The relay has to offer TLS, unless it's on this machine and you pass
`--local-relay`. TLS from the start only works on port 465, and any other port needs STARTTLS.

No option may be given twice, so to reach several people, give `--to` a mailing list's address.

| Exit code | Meaning |
|-|-|
| 0 | The relay accepted the digest, there was nothing to send, or a dry run printed its result. |
| 1 | The digest wasn't sent, or a dry run couldn't print. Run the command again once the cause is mended. |
| 2 | An option, a setting or a file is wrong, and nothing was sent. |
| 3 | The relay didn't confirm the digest. Running it again may send a second copy. |

## What's listed, and what isn't
A contour is normally compared with the one that had the same level and label in the previous file. It's
listed if its area grew or shrank by more than the tolerance. One that appeared or vanished is always
listed, however small it is. A new note alone is no reason to list a contour.

**Know these three limits before you rely on the digest:**
- **A new ring round a hole is listed as a gain.** Each contour's area stands alone, and one that lies
  inside another isn't subtracted from it. So if the team draws a ring round a thin patch inside a
  basin, that ring has `appeared` with a `+` change, though there's less thick ground than before.
- **Growth that stays within the tolerance each day is never reported,** however much it adds up to.
  Nothing is remembered between runs. To see slow growth, give an older file as the previous one.
- **By label, a ring that moves but keeps its area isn't listed,** however far it moves.
  [Matching by place](#matching-by-place) does list one that moves well clear of where it was.

## Outlines that cross themselves
An outline may touch itself, but it only has a known area if it goes round all of its ground once, and
in one direction. One that crosses itself is named on standard error, so that it can be redrawn, and
the rest of the site is compared as usual. The digest lists it, with its area as unknown, if it
appeared, vanished or was redrawn, whatever the tolerance.

The crossing check can take seconds for a very jagged outline of over 10,000 vertices, and the time
grows with the square of their number. Matching the vertices of a crossed outline that goes over the
same path again and again grows in the same way, to about a second at 100,000.

## Matching by place
Matching by level and label is the default, and is `--match label`. If your contouring program numbers
its rings afresh each day, add `--match place`. Each level is then worked on its own, and labels play no
part:

1. A contour whose vertices are unchanged from those of any in the other file is set aside, and is
   never listed. So is a second copy of it.
2. Of the rest, an old contour and a new one are candidates if their boxes share some area. A box is
   the smallest rectangle, with sides along x and y, that holds the vertices.
3. Two are paired if each is strictly nearer to the other than its other candidates are, going by how
   far the box's four sides moved, added up. A tie pairs nothing, and there are no second choices.
4. A pair is compared as usual, and every contour that's left over has vanished or appeared.

Each entry then says where to look, and has an `Old label:` line if a pair's labels differ. With
`--match place`, the first example prints:

    Previous contours: examples/monday.json
    New contours: examples/tuesday.json
    Tolerance: 10,000 cm²
    Matched by: place

    50 cm "basin" grew
      Old area: 60,000 cm²
      New area: 72,000 cm²
      Change:   +12,000 cm²
      Box:      x 0 to 360, y 0 to 200
      Note:
        Soft ground continues east of the ditch.

    150 cm "pocket" appeared
      Old area: none
      New area: 52.5 cm²
      Change:   +52.5 cm²
      Box:      x 90 to 105, y 90 to 97

### Limits
Boxes can't always tell which ring is which. If no other ring is nearer, this is what you'll see:
- **A ring splits.** The part whose box is nearer to the old one is paired with it, and is listed as
  `shrank` if it's smaller by more than the tolerance. The other part has `appeared`, though its ground
  isn't new. If the two are equally near, the old ring has `vanished` and both parts have `appeared`.
- **Two rings merge.** The merged ring is paired with the nearer old one, and is listed as `grew` if
  it's larger by more than the tolerance. That change includes the ground of the other, which has
  `vanished`. If the two are equally near, both have `vanished` and the merged ring has `appeared`.
- **One ring vanishes as another appears in its box.** They're taken for one ring, even if they share
  no ground, and it `grew` or `shrank`. **If their areas are within the tolerance of each other, you see
  nothing.** If either crosses itself, you always get a `can't be compared` entry.
- **A ring moves clear of its old box.** It has `vanished` and `appeared`, even if its area is the same.

10,000 small contours at one level in each file take about a second. The time grows with the square of
the number that changed at one level, to over a minute at 100,000. A crossed outline that goes over
the same path again and again is slower by place too, and takes about 20 seconds at 100,000 vertices.

## Square metres
Areas are shown in square centimetres, which is `--units cm2`. For square metres, add `--units m2`
to the first example, and the same command prints:

    Previous contours: examples/monday.json
    New contours: examples/tuesday.json
    Tolerance: 1.00 m²

    50 cm "basin" grew
      Old area: 6.00 m²
      New area: 7.20 m²
      Change:   +1.20 m²
      Note:
        Soft ground continues east of the ditch.

    150 cm "pocket" appeared
      Old area: none
      New area: 0.00525 m²
      Change:   +0.00525 m²

**Nothing is rounded.** A figure has two decimal places if it's a multiple of 100 cm². Any other gets
the three, four or five that it needs to be exact, as the pocket's does.

`--tolerance` is still given in square centimetres, so the units never change what's listed or whether
a mail is sent. Levels and boxes stay in centimetres, and labels and notes are left alone.

## Bad characters in a file
A file has to be in UTF-8, and can't have half of a surrogate pair, such as a lone `\ud83d`, which is an
emoji cut in half. The message says which mistake it is, and where the first one starts:

    isopach: n.json: has half of a surrogate pair at line 4, column 106

Lines and columns count from 1, and a line ends at LF. Columns count characters as they're written, so
`é` is one and `\u00e9` is six. A leading byte-order mark isn't counted.

## How long the relay is waited for
The command waits 60 seconds for the relay's greeting, and for each later reply before the mail's text
is sent, and then gives up with exit code 1. Each wait starts when its command is sent, so if the relay
takes several commands at once (PIPELINING), their replies share the 60 seconds. The command waits
10 minutes for the answer to the finished mail, and then gives up with exit code 3.

## What's proved
Stet's compiler has proved the statements in this section for every input, where a test only tries some.
The proofs start once the options are read and the files' JSON is decoded or refused, and end where the
mail is handed to the mail library. They don't rule out a crash. An outline is "crossed" here if the
program's crossing check says so. That the check gives the right answer is only tested.

**Files and areas**
- A file that decodes is only refused for a repeated level and label, and never for a crossing.
- If a file is refused for a bad character, it has that mistake at the line and column that were found,
  and none of that kind earlier. Writing them into the message is only tested.
- The comparison is from PREVIOUS to NEW, with your tolerance and way of matching. It gets every
  contour in each file, with its level, label, vertices and note, and no other.
- A crossed outline's area and change are shown as unknown. Any other area is exactly what the shoelace
  formula, the usual one for a polygon, gives. That's so whichever vertex the outline starts at and
  whichever way it runs.

**What's listed**
- By label, a contour is listed if it appeared, vanished or changed past the tolerance, or if it was
  redrawn and is crossed on either day. No other is listed.
- By place, contours are set aside and paired exactly by the rules above. Each is set aside, is in
  exactly one pair, or is listed as having appeared or vanished. A pair is listed, or not, by the same
  rule as a contour that's matched by label.
- By place, relabelling or reordering a file's contours never changes which outlines are set aside,
  paired or left over. If that's all that differs between the files, nothing is listed.
- A contour with the same level, label and vertices is never listed, and by place its label may differ
  too. A new start, a new direction or a vertex repeated in a row makes no difference.
- Nothing is listed twice. Entries are in order of level and then of label, and if two share both, the
  one that vanished comes first.
- The units never change what's listed, its order, or whether a mail is sent.

**The digest**
- Apart from spaces and line breaks, the digest is exactly a heading and an entry for each listed
  contour, whether it's mailed or printed by a dry run.
- Each entry rightly gives what happened, the old area, the new area, the change, and the whole note
  unless that's blank. By place, it also gives the box and any old label.
- In a note, a mark of text direction is shown as �. So is a control character, unless it's a tab or a
  line break.
- The tolerance, the areas and the changes are in your units, and are never rounded. In square metres,
  each has two decimal places, or else the fewest that are exact.
- Every line of the mail's text is under 998 bytes. Its headers and its encoded lines are only tested.

**The mail**
- If anything is listed, a real run offers the digest to the relay, unless it has refused an option, a
  setting or a file. That it accepts good options and settings is only tested.
- Options that have been read are always acted on, unless a switch such as `--dry-run` really comes twice.
- A run sends at most one mail, and none in a dry run or if nothing is listed.
- The mail is from `--from`, and goes to `--to` and nobody else.
- The exit code follows the mail library's report: 0 if the mail was accepted, 1 if it wasn't sent, and
  3 if it's unconfirmed. A real run with something to list has no other way to exit with 0, and nothing
  else gives 3.

## What's only tested
These are tried on chosen or generated cases, and aren't proved.
- The crossing check agrees with a slow model on small outlines of any slopes, and on those outlines
  redrawn and enlarged.
- Crossed outlines are named on standard error, and losing those lines stops no mail.
- The options, the relay's settings and the JSON are read rightly, including a coordinate's exact value.
- No option is accepted twice, and every file with a bad character is refused.
- A refused option, setting or file gives exit code 2, and a quiet day gives 0 and says so.
- A title writes a contour's level and label rightly, an old label is quoted, and the digest's subject
  counts its entries.
- A note keeps its spaces and line breaks, and no label, note or file's name can pass for a title or a
  figure.
- 10,000 contours at one level are matched by place within seconds.
- A relay receives the whole mail, with its encoded lines under 998 bytes, even for a site with a
  million vertices.
- The messages and exit codes are right when a relay fails, and so are the exit codes when output is lost.
- Each of the relay's replies is waited for as long as this page says. That's tested on a simulated
  clock, and without TLS.
- A login is only sent to the host that it names, over TLS with a trusted certificate. The tests use
  STARTTLS and AUTH PLAIN. TLS from the start, on port 465, is left to the mail library.
- The examples on this page run as shown, and the limits on what's listed are as it describes them.

`stet prove --thorough` checks the proofs, and `stet test --thorough --scripts` runs the tests, which
need `python3` and `openssl`.
