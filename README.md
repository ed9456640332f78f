# Isopach Change Alerts

Compares a site's new isopach contours with the previous set, and mails the geologist a digest if an
enclosed area has changed by more than the tolerance, or a contour has appeared or vanished.
Otherwise it sends nothing.

## Running it
Build it with `stet release -o out/isopach`, and keep the files in out/ together. Then try it:

    out/isopach examples/monday.json examples/tuesday.json --tolerance 10000 \
      --from field@example.com --to geologist@example.com --dry-run

which prints this digest:

    Previous contours: examples/monday.json
    New contours: examples/tuesday.json
    Tolerance: 10,000 cm²

    50 cm "basin" grew
      Old area: 60,000 cm²
      New area: 72,000 cm²
      Change:   +12,000 cm²
      Note:
        Soft ground continues east of the ditch.

    150 cm "pocket" appeared
      Old area: none
      New area: 52.5 cm²
      Change:   +52.5 cm²

The tolerance is in square centimetres, so 10000 is one square metre. To mail the digest, leave out
`--dry-run`, and set `SMTP` to your relay's `HOST:PORT`. If it needs a login, set `SMTP_LOGIN` to
`user:password@HOST`. The relay has to offer TLS, unless it's on this machine and you pass
`--local-relay`.

| Exit code | Meaning |
|-|-|
| 0 | The relay accepted the digest, there was nothing to send, or it was a dry run. |
| 1 | The digest wasn't sent. Run the command again once the cause is mended. |
| 2 | An option, a setting or a file is wrong, and nothing was sent. |
| 3 | The relay didn't confirm the digest. Running it again may send a second copy. |

## The contour files
Each day's contours are one JSON file:

    {"contours": [
      {"level_cm": 50, "label": "basin", "vertices": [[0, 0], [300, 0], [300, 200]], "note": "Soft."}
    ]}

- `level_cm` is the thickness, from 0 up, with at most three decimal places. With `label`, it names
  the contour, and no two in a file may share both.
- `vertices` are three or more `[x, y]` pairs in whole centimetres, within 100,000 km of the origin.
  The last is joined to the first, which you may repeat. An outline may touch itself, but not cross.
- `note` is optional, and may be any length.

## What's proved
- An area is exactly what the shoelace formula gives, whichever vertex the polygon starts at and
  whichever way it runs.
- The comparison finds every contour that appeared, vanished or changed past the tolerance, with its
  areas and note. It finds no other, and never one whose vertices are unchanged.
- Every line of the text that's mailed is under 998 bytes, and wrapping a paragraph loses none of it.
- A run sends at most one mail, and none in a dry run or if the comparison found nothing. If it found
  something, a real run only exits with 0 once the relay has accepted the mail.

## What's only tested
- Reading the files, and refusing outlines that cross themselves, for which the formula would be wrong.
- That each change is listed once and in order, and that the digest shows its figures and whole note.
- The mail as a relay receives it, including its encoded lines' lengths, on a site with a million
  vertices, and the messages when a relay fails.

Sending with TLS and a login is left to the mail library. It was tried by hand, and no test logs in.
