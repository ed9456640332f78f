# Isopach Change Alerts

Compares a site's new isopach contours with the previous set, and mails the geologist a digest if an
enclosed area has changed by more than the tolerance, a contour has appeared or vanished, or a
redrawn one can't be compared because it crosses itself. Otherwise it sends nothing.

## Running it
Build it with `stet release -o out/isopach`, and keep the files in out/ together. Then try it:

    out/isopach examples/monday.json examples/tuesday.json --tolerance 10000 \
      --from field@example.com --to geologist@example.com --dry-run

which prints this digest:

    Previous contours: examples/monday.json
    New contours: examples/tuesday.json
    Tolerance: 10,000 cm²

    50 cm "basin" grew
      Old area: 60,000 cm²
      New area: 72,000 cm²
      Change:   +12,000 cm²
      Note:
        Soft ground continues east of the ditch.

    150 cm "pocket" appeared
      Old area: none
      New area: 52.5 cm²
      Change:   +52.5 cm²

The tolerance is in square centimetres, so 10000 is one square metre. To mail the digest, leave out
`--dry-run`, and set `SMTP` to your relay's `HOST:PORT`. If it needs a login, set `SMTP_LOGIN` to
`user:password@HOST`. The relay has to offer TLS, unless it's on this machine and you pass
`--local-relay`.

| Exit code | Meaning |
|-|-|
| 0 | The relay accepted the digest, there was nothing to send, or a dry run printed its result. |
| 1 | The digest wasn't sent, or a dry run couldn't print. Run the command again once the cause is mended. |
| 2 | An option, a setting or a file is wrong, and nothing was sent. |
| 3 | The relay didn't confirm the digest. Running it again may send a second copy. |

## The contour files
Each day's contours are one JSON file:

    {"contours": [
      {"level_cm": 50, "label": "basin", "vertices": [[0, 0], [300, 0], [300, 200]], "note": "Soft."}
    ]}

- `level_cm` is the thickness, from 0 up, with at most three decimal places. With `label`, it names
  the contour, and no two in a file may share both.
- `vertices` are three or more `[x, y]` pairs in whole centimetres, within 100,000 km of the origin.
  The last is joined to the first, which you may repeat. `300.0` and `3e2` both mean 300, but `300.5`
  is refused.
- `note` is optional, and may be any length.

An outline may touch itself, but it only has a known area if it goes round all of its ground once, and
in one direction. One that crosses itself is named on standard error, so that it can be redrawn, and
the rest of the site is compared as usual. The digest lists it, with its area as unknown, if it
appeared, vanished or was redrawn, whatever the tolerance.

The crossing check can take seconds for a very jagged outline of over 10,000 vertices, and the time
grows with the square of their number. Matching the vertices of a crossed outline that goes over the
same path again and again grows in the same way, to about a second at 100,000.

## What's proved
These follow a run from the command line to the mail that's handed to the mail library. They don't
rule out a crash.
- A file that can be read and decoded is only refused for a repeated level and label, and never for a
  crossing. Only a bad option, setting or file stops a real run from offering its digest to the relay.
- The comparison is from PREVIOUS to NEW, with your tolerance. It's given every contour that was
  decoded from each file, with its level, label, vertices and note, and no other.
- An outline that fails the crossing check has its area and its change shown as unknown. Any other
  area is exactly what the shoelace formula gives, whichever vertex the polygon starts at and whichever
  way it runs. That the check gives the right answer is only tested.
- The comparison finds every contour that appeared, vanished or changed past the tolerance, and every
  redrawn one that fails the crossing check on either day. It finds no other, and never one whose
  vertices are unchanged apart from their start, their direction and repeats in a row. Each is listed
  once, in order of level and then of label, with the right kind of change, areas and note.
- Apart from its spaces and line breaks, the text that's mailed, or printed by a dry run, is exactly a
  heading and an entry for each of those contours. An entry has the contour's title, what happened to
  it, its old area, its new area, the change, and its whole note unless that's blank. Any other control
  character, or a mark of text direction, is shown as �.
- Every line of the mailed text is under 998 bytes.
- The mail is from `--from`, and goes to `--to` and nobody else.
- A run sends at most one mail, and none in a dry run or if the comparison found nothing. If it found
  something, a real run only exits with 0 once the relay has accepted the mail.
- The command exits with 0 if the mail library reports the mail as accepted, with 1 if as not sent,
  and with 3 just if as unconfirmed.

## What's only tested
- The crossing check, against a slow model on small outlines of any slopes, and on those outlines
  redrawn and enlarged.
- The lines on standard error that name crossed outlines, and that losing them stops no mail.
- Reading the options and the relay's settings, and decoding the JSON, including a coordinate's exact
  value.
- How a title writes a contour's level and label, and the digest's subject.
- The digest's spaces and line breaks: that a note keeps its spaces, and that no label, note or file's
  name can pass for a title or a figure.
- The mail as a relay receives it, including its encoded lines' lengths, on a site with a million
  vertices, the messages and exit codes when a relay fails, and the exit codes when output is lost.
- That a login is only sent to the host that it names, over TLS with a trusted certificate. The tests
  use STARTTLS and AUTH PLAIN. TLS from the start, on port 465, is left to the mail library.
- The examples on this page.

`stet prove --thorough` checks the proofs, and `stet test --thorough --scripts` runs the tests, which
need `python3` and `openssl`.
