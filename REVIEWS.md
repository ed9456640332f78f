# Reviews

## 2027-01-07, of commit 26faef7
One small bug. I found no wrong area, missed change, lost text, overlong line or panic.

### Bugs
1. **A switch that's given twice isn't refused.** No value is lost, so it does little harm.
   - Input: `tmp/main examples/monday.json examples/tuesday.json --tolerance 0 --from f@example.com
     --to g@example.com --dry-run --dry-run`, or a real run with `--local-relay --local-relay`.
   - Right answer: exit code 2, and nothing sent. NOTES.md says "An option that's given twice is
     refused", with no exception, and the help lists both switches as options.
   - What it did: printed the digest, or mailed it, and exited with 0. Each of the five options that
     take a value is refused when it's repeated.

### For the owner to decide
These look deliberate, and README.md or NOTES.md names each. I saw them all.
1. **`--units m2` seldom gives the two decimal places that were asked for.** A ring of 7,237 by 7,237 cm
   that becomes 7,237 by 7,001 shows `5,237.4169 m²`, `5,066.6237 m²` and `-170.7932 m²`. The figures are
   exact. Should they be rounded? That's the open question in NOTES.md.
2. **By place, one ring can vanish and another appear with no mail.** The triangle
   `[[0,0],[1000,0],[0,1000]]` is replaced by `[[1100,100],[1100,1100],[100,1100]]`, under a new label.
   They're 50 m² each and share no ground, but the run says "No contour changed past the tolerance."
3. **Slow growth is never reported from day to day.** With `--tolerance 10000`, a ring goes from 100 to
   100.9 to 101.8 m², and neither day lists it. Only comparing the first day with the last does.
4. **A hole is listed as a gain.** If a 25 m² ring is newly drawn inside an unchanged 100 m² ring of its
   level, as round a thin patch, the only entry is `appeared`, with `+250,000 cm²`. Nothing says that it's
   inside the other, or that the ground at that thickness has shrunk.
5. **Two very large inputs are slow by place.** 100,000 changed contours at one level took 98 s, against
   1 to 2 s for 10,000. An outline of 100,000 vertices that laps one square took about 30 s.

### What I tried, on the built program
- **Areas and crossings:** 30,000 outlines against my own model in exact fractions, with spikes,
  pinwheels and coordinates in the billions. About half crossed themselves. All agreed.
- **Whole digests:** 1,500 random pairs of days, with ties, copies and redrawn starts, by label and by
  place and in both units. Each matched my model byte for byte.
- **Input:** odd spellings and limits of coordinates, levels and the tolerance; repeated, unknown and
  null fields; other encodings; files that are empty, cut short, joined, linked, the same twice or
  piped in slowly; and a digest piped back in. A level in quotes, `"50"`, is accepted, unlike a coordinate.
- **Mail, through a relay on this machine:** 300 awkward labels and notes, including ones that imitate
  entries; a 40 MB note; odd addresses and file names; and 21 good, bad and garbled replies. The text
  arrived whole, in lines under 998 bytes, and no refused mail was reported as sent. I didn't try TLS
  or a login.
- **Size:** the largest square that the coordinates allow, a ring of a million vertices (under 1 s), a
  very jagged one of 20,000 (4 s), and 1,000 jagged rings of 900 by place (5 s).

## 2027-01-07, of commit 6fcf293
A second review of the same code, looking where the first didn't. I found no new bug. The one above,
a switch that's given twice, is still there.

### For the owner to decide
I saw each of these. None breaks a rule in SPEC.md, README.md or NOTES.md.
1. **By label, a ring can move any distance with no mail.** The square
   `[[0,0],[100,0],[100,100],[0,100]]` is moved 1 km east, with the new note "Datum was wrong". Even with
   `--tolerance 0`, the run says "No contour changed past the tolerance." NOTES.md names this. By place,
   it's listed as `vanished` and `appeared`.
2. **One bad character stops the site's digest, and the message doesn't say where it is.** With
   `"note": "Soft \ud83d"`, an emoji cut in half, on one of 500 contours, the run exits with 2 and says only
   `"*": has half of a surrogate pair` after the file's name. One Latin-1 `é` gives only
   `must be JSON in UTF-8`. The other mistakes that I tried give the contour's position or a byte.
3. **A relay that never greets holds the run for five minutes, with nothing printed.** One that expects
   TLS from the start, on any port but 465, does that. The run then rightly exits with 1, but says only
   that the exchange `broke off at the step "greeting"`.

### What I tried, on the release build
- **TLS and logins, through a relay on this machine:** STARTTLS, TLS 1.2, and TLS from the start on port
  465; AUTH PLAIN and LOGIN, with odd passwords; chained, expired and wrongly named certificates; a
  reply slipped in before the handshake; and hosts that only look local. No password went out
  unencrypted or was printed.
- **The end of a send:** a relay that resets, closes or hangs straight after accepting, takes 75 s to
  accept, or refuses a large mail part way. Each exit code was right. A run that's killed while it waits
  for the relay's answer ends by that signal and prints nothing, though the mail may arrive.
- **Running it:** 30 runs at once, through a link, with its standard streams closed, and into slow and
  non-blocking pipes. No entry or warning was lost to a slow reader. Without its TLS file beside it, even
  a dry run stops with exit code 101 and names the missing file.
- **Files:** 300 runs on a file that was being replaced or rewritten, each of which read one whole
  version or refused it; a pipe that took 75 s; huge exponents and deep nesting; and paths of 3,600 bytes,
  or with line breaks or bad bytes, in the subject.
- **Realistic contours:** 8,297 rings of up to 1,096 vertices, traced from noisy thickness grids at map
  coordinates. Each area agreed with my own exact model, and neither found a crossing. Renumbered,
  reversed and started elsewhere, they listed nothing by place.
- **Wrapping:** 2,592 notes with a word near 72 bytes or up to 900, in characters of one to four bytes.
  No such word was split.
- **Size:** 200,000 contours changed by label, renumbered by place, or each at its own level (under 2 s
  each); 10,000 nested or identical rings and a ring of a million vertices by place (about 1 s each);
  and a comb of 100,000 vertices (6 s lying east to west, and 0.1 s north to south).
