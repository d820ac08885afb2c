# Reviews

## 2027-01-09, at 69ef850

Unless stated, cases use TICKET.md's setup: the 750 kW example at 0.5 Hz, its *sound* files at 1,800,
1,440 and 1,800 rpm, and *spikes* of height 10. Each case below was seen in Chromium.

**Tried:** 29 odd files (a BOM, UTF-16, decimal commas, NaN, huge and zero heights, one file doubled),
odd numbers in the form, double clicks, keys in the dialog, Undo, reloads, two windows and a 360 px
screen. Four stages of extreme counts and speeds gave no panic. With 20 bearings and three
26,000-point files, the start and a change of charts each took under a second. In an uncommitted test
I gave right answers for every fault and pair of faults of both examples. A single fault was always
among the parts given, and the requests for finer charts always ended. I broke no claim.

### Bugs, worst first

**1. Mending the second chart gives the all-clear, with no word of growth that the page now sees.**
- Input: the first file has a height of 1.8 at 232.5 Hz. Type 1445 as the second speed, so that the
  page says to go by eye. Answer "No peak" to all 20 questions, which is fair for a peak under twice
  its healthy height. Choose "Change charts", "Use 1,440.1 rpm" and "Go on with these charts".
- Right: a question about 230.65 to 235.31 Hz, saying that it grew 1.8 times. README.md says that such
  a peak "is put to you, with its growth, before any verdict". That does happen if 1440 is typed from
  the start, or if it's the healthy file's speed that's mended.
- Seen: the green "No gear or bearing is complaining". She was never told the growth, and the report
  has only "No peak" there.
- It's the same with full spikes at 232.5 Hz and, on the second file, 186 Hz. It's also the same if she
  removes a second file that doesn't fit, where the first ends at 690 Hz with a spike there. TICKET.md
  asks for that question "whenever the page can answer from the files".

**2. The verdict says that parts "raise the same peaks" when they share none.**
- Input: two worn inner races. The first file has spikes at 277, 307, 337, 614 and 921 Hz, and at 44.25,
  46.25, 48.25, 92.5 and 138.75 Hz. The second has them at the points nearest 0.8 times those.
- Right: only the intermediate rollers and the low-speed inner race overlap. The high-speed inner race
  has five moving peaks that neither shares, so this chart does tell it from them. It's named if the
  spike at 138.75 Hz is taken away.
- Seen, on the page and in the report: "High-speed shaft bearing, inner race or Intermediate shaft
  bearing, rollers or Low-speed shaft bearing, inner race. At 0.5 Hz, these raise the same peaks, so
  this chart can't say which it is." The high-speed race is only to be inspected "if no finer chart can
  be had". A note does say that more than one may be damaged. With every peak answered, 14 of this
  example's 300 pairs of faults give that sentence wrongly.

**3. A reload loses the field that's being typed in the first form.** This one is small.
- Input: type 1650 in "Generator speed", stay in the field, and reload or leave the page.
- Right: 1650. README.md says that what's typed there "is kept, even before you use it", and the
  editor's fields are kept in just this case.
- Seen: 1800.0.

### For the owner to decide

These follow the rules as they're written, but could hurt a user. The first six end in the green
all-clear, with "Keep these charts as the baseline", once "No peak" is said of anything else.
- **"Can't tell" of a peak that grew** (README.md's open question). The first file has 100 at 232.5 and
  697.5 Hz, and the second has 100 there and at 186 and 558 Hz. The question itself says "If one stands
  out in both places, you can't tell". She says so of both, and the race is "Clear", with no note.
- **Peaks with no healthy height.** The first file has 100 at 465 and 697.5 Hz, and the healthy one ends
  at 400 Hz, or is 0 round both. Neither peak is asked about or noted.
- **Growth just outside a zone.** With 100 at 235.75, 471 and 706.25 Hz, each is too far for the zone
  and too near for the note on a stray point, so nothing is said.
- **A stray point.** With 100 at 657 Hz there's a note, but the verdict is still green.
- **Today's file loaded as the healthy one too,** with 100 at 232.5, 465 and 697.5 Hz. Nothing warns
  that the two are the same.
- **A moving peak read as a hum.** The first file has a spike at 37.5 Hz, and a second file at 926 rpm has
  it at 19.25 Hz. One tooth line lands where it was, and another beside where it went. The page answers
  "stays put", and says that it's "no gear or bearing". It says the same of a race whose three lines are
  2 on the first file and 1.4 on the second, though that ends "Damage can't be ruled out".
- **Her earlier "moves" outlasts files that show a hum.** She says that 233 and 466 Hz move, and then
  loads files with spikes at 232.5 and 465 Hz on both charts. The race is still named, with no word that
  the page reads them otherwise.
- **Two faults can get a sound part named.** On the 5 MW example at 1,170 and 800 rpm, answer rightly by
  eye for a worn stage 1 planet gear and that planet bearing's outer race. It ends "Likeliest damage:
  Stage 1 sun gear", with no note and no request for a finer chart.
- **A second fault's overlap gets no finer chart,** though SPEC.md asks for one when two suspects overlap.
  Bug 2's files without the spike at 138.75 Hz give only a note with both parts.
- **A shared peak's row gives every part in it,** where TICKET.md asks for the nearest line (README.md's
  open question). A top at 27.5 Hz is also "from" the planet bearing's inner race, whose band begins at
  28.72 Hz, over two resolutions away.
- **Undo after "Use this gearbox" discards the numbers that she had just entered,** with no way back.

## 2027-01-09, a second review, at 16c1c49

The code hasn't changed since the review above, so its findings stand and aren't repeated. The setup is
the same, and each case was seen in Chromium, on the released site.

**Tried:** files like an analyzer's, with noise, Hann leakage, speeds that aren't round and a healthy
chart at a third speed. Given just its signature's lines, each of the two examples' 52 faults was named,
or given in its overlap. About 3,200 random answers, Backs, changes of chart, Undos and reloads raised
no error. Undo and reload always restored the screen, and the report had each of the list's raised and
own rows. I also tried mains hums, a sloping floor, a wrong tooth count, spreadsheet headings, a 60 MB
file that's no chart, a canceled file picker, a held Enter, a German locale, a full browser and the
search on Frequencies. I broke no claim.

### Bugs, worst first

**1. A mains hum is blamed on a bearing, with no question.**
- Input: the first and healthy files are at 1,770 rpm, and the second at 1,475. The first has a spike at
  each multiple of 50 Hz up to 750 Hz. The second has a height of 4 at the very same frequencies.
- Right: no part is named. Nothing moved, and the hum still stands at 4 times its healthy height at 300
  and 600 Hz on the second chart. SPEC.md says that such a peak is never blamed, and README.md extends
  that to bearings. With a height of 5, she's asked about both peaks.
- Seen: "Likeliest damage: High-speed shaft bearing, inner race. 2 of its 5 peaks are raised and follow
  the shaft's speed", with the steps to inspect it. 300 and 600 Hz are "Raised, and moves", and from that
  race. The only note is the stray point at 50 Hz. The race is also named for 60 Hz, up to 900 Hz, at
  1,760 and 1,408 rpm.
- The hum needn't fade. Take it up to 1,000 Hz, with full spikes on the second file at the multiples of
  50.05 Hz, as when the grid drifts. She says that 300 Hz stays put, and the race is still named.
- Peaks that go the wrong way count too. With spikes at 232.5, 465 and 697.5 Hz at 1,800 rpm, and at
  233, 466 and 699 Hz at 1,790, the outer race is named for peaks that rose as the shaft slowed.
- All of these meet README.md's rule for "still there", so the claim on "moves" allows them.

**2. A good file is refused if a heading such as "1800 rpm" ends in a separator.**
- Input: a sound file whose first two lines are `1800 rpm;` and `Hz;g`. That's how a spreadsheet saves a
  title above two columns. `750 kW,` and `6400 lines,` do the same.
- Right: it loads. README.md says that a heading is any opening line but a row of numbers, or a number,
  a separator and one word, in that order. `1800 rpm`, `1,800 rpm;` and `Turbine 7;` are all skipped.
- Seen: "first.csv wasn't loaded: line 1 isn't a frequency and a height."

**3. The search on Frequencies doesn't find figures that its table shows.** This one is small.
- Input: type 698.95, 36.446 or 660.000 in "Search the suspects".
- Right: the rows that show it, as for 232.98, 698.9 and 660. The ticket says that she looks peaks up here.
- Seen: none of those rows. For 698.95 it's "No results", though the high-speed outer race's row shows
  698.950. Typed just as they're shown, 47 of the table's 66 different figures miss their rows.

### For the owner to decide

These follow the rules as they're written, but could hurt a user.
- **Growth on the second chart alone gets the green all-clear.** The first file is sound, and the second
  has 100 at 186, 372 and 558 Hz. There's no note, and she's told to keep these charts as the baseline.
- **A sloping floor passes for tooth lines, so a wrong speed is called true.** Multiply each file's
  heights by 1 + 2000 / (Hz + 20). The first is at 1,850 rpm with the worn outer race, and she types 1800.
  Taking each speed that "the tooth lines" give leads her down to 1,663 rpm, where the page answers from
  the files and calls that race "Clear". She's asked about two misplaced tooth lines, and gets the note
  on a stray point.
- **A file fits though a whole stage's tooth lines are missing.** Enter 92 for stage 2's wheel, in place
  of 82, and load a worn main shaft outer race: 100 at 4.5, 9.25 and 13.75 Hz, and at the points nearest
  0.8 times its lines. The form gives no warning, and "Main shaft bearing, rollers" is named. Only the
  note on a stray point hints at the tooth counts.
- **One fault's higher lines can implicate a sound part.** I gave bearings six multiples with neighbors,
  and gears four neighbors to each side of each tooth line. Then 8 of the 52 faults got "signs of a second
  fault" in a sound part, such as the stage 3 pinion for a worn wheel. On the 5 MW example at 1,166.4 and
  951.2 rpm, a worn main shaft inner race ended "Likeliest damage: Stage 1 planet bearing, outer race".
- **If new files can't be saved, a reload brings back the old ones and their all-clear.** After sound
  files, with the browser full, she loads longer ones that name the outer race. The page says that it
  couldn't save. After a reload it's green again, and that screen doesn't say which files it read.
