# Reviews

## 2027-01-09, at 69ef850

Unless stated, cases use TICKET.md's setup: the 750 kW example at 0.5 Hz, its *sound* files at 1,800,
1,440 and 1,800 rpm, and *spikes* of height 10. Each case below was seen in Chromium.

**Tried:** 29 odd files (a BOM, UTF-16, decimal commas, NaN, huge and zero heights, one file doubled),
odd numbers in the form, double clicks, keys in the dialog, Undo, reloads, two windows and a 360 px
screen. Four stages of extreme counts and speeds gave no panic. With 20 bearings and three
26,000-point files, the start and a change of charts each took under a second. In an uncommitted test
I gave right answers for every fault and pair of faults of both examples. A single fault was always
among the parts given, and the requests for finer charts always ended. I broke no claim.

### Bugs, worst first

**1. Mending the second chart gives the all-clear, with no word of growth that the page now sees.**
- Input: the first file has a height of 1.8 at 232.5 Hz. Type 1445 as the second speed, so that the
  page says to go by eye. Answer "No peak" to all 20 questions, which is fair for a peak under twice
  its healthy height. Choose "Change charts", "Use 1,440.1 rpm" and "Go on with these charts".
- Right: a question about 230.65 to 235.31 Hz, saying that it grew 1.8 times. README.md says that such
  a peak "is put to you, with its growth, before any verdict". That does happen if 1440 is typed from
  the start, or if it's the healthy file's speed that's mended.
- Seen: the green "No gear or bearing is complaining". She was never told the growth, and the report
  has only "No peak" there.
- It's the same with full spikes at 232.5 Hz and, on the second file, 186 Hz. It's also the same if she
  removes a second file that doesn't fit, where the first ends at 690 Hz with a spike there. TICKET.md
  asks for that question "whenever the page can answer from the files".

**2. The verdict says that parts "raise the same peaks" when they share none.**
- Input: two worn inner races. The first file has spikes at 277, 307, 337, 614 and 921 Hz, and at 44.25,
  46.25, 48.25, 92.5 and 138.75 Hz. The second has them at the points nearest 0.8 times those.
- Right: only the intermediate rollers and the low-speed inner race overlap. The high-speed inner race
  has five moving peaks that neither shares, so this chart does tell it from them. It's named if the
  spike at 138.75 Hz is taken away.
- Seen, on the page and in the report: "High-speed shaft bearing, inner race or Intermediate shaft
  bearing, rollers or Low-speed shaft bearing, inner race. At 0.5 Hz, these raise the same peaks, so
  this chart can't say which it is." The high-speed race is only to be inspected "if no finer chart can
  be had". A note does say that more than one may be damaged. With every peak answered, 14 of this
  example's 300 pairs of faults give that sentence wrongly.

**3. A reload loses the field that's being typed in the first form.** This one is small.
- Input: type 1650 in "Generator speed", stay in the field, and reload or leave the page.
- Right: 1650. README.md says that what's typed there "is kept, even before you use it", and the
  editor's fields are kept in just this case.
- Seen: 1800.0.

### For the owner to decide

These follow the rules as they're written, but could hurt a user. The first six end in the green
all-clear, with "Keep these charts as the baseline", once "No peak" is said of anything else.
- **"Can't tell" of a peak that grew** (README.md's open question). The first file has 100 at 232.5 and
  697.5 Hz, and the second has 100 there and at 186 and 558 Hz. The question itself says "If one stands
  out in both places, you can't tell". She says so of both, and the race is "Clear", with no note.
- **Peaks with no healthy height.** The first file has 100 at 465 and 697.5 Hz, and the healthy one ends
  at 400 Hz, or is 0 round both. Neither peak is asked about or noted.
- **Growth just outside a zone.** With 100 at 235.75, 471 and 706.25 Hz, each is too far for the zone
  and too near for the note on a stray point, so nothing is said.
- **A stray point.** With 100 at 657 Hz there's a note, but the verdict is still green.
- **Today's file loaded as the healthy one too,** with 100 at 232.5, 465 and 697.5 Hz. Nothing warns
  that the two are the same.
- **A moving peak read as a hum.** The first file has a spike at 37.5 Hz, and a second file at 926 rpm has
  it at 19.25 Hz. One tooth line lands where it was, and another beside where it went. The page answers
  "stays put", and says that it's "no gear or bearing". It says the same of a race whose three lines are
  2 on the first file and 1.4 on the second, though that ends "Damage can't be ruled out".
- **Her earlier "moves" outlasts files that show a hum.** She says that 233 and 466 Hz move, and then
  loads files with spikes at 232.5 and 465 Hz on both charts. The race is still named, with no word that
  the page reads them otherwise.
- **Two faults can get a sound part named.** On the 5 MW example at 1,170 and 800 rpm, answer rightly by
  eye for a worn stage 1 planet gear and that planet bearing's outer race. It ends "Likeliest damage:
  Stage 1 sun gear", with no note and no request for a finer chart.
- **A second fault's overlap gets no finer chart,** though SPEC.md asks for one when two suspects overlap.
  Bug 2's files without the spike at 138.75 Hz give only a note with both parts.
- **A shared peak's row gives every part in it,** where TICKET.md asks for the nearest line (README.md's
  open question). A top at 27.5 Hz is also "from" the planet bearing's inner race, whose band begins at
  28.72 Hz, over two resolutions away.
- **Undo after "Use this gearbox" discards the numbers that she had just entered,** with no way back.
