# Which Gear Is Complaining

This web page helps a vibration analyst find the worn part in a wind turbine's gearbox. It works out
where each gear and bearing shakes, asks about one peak of your chart at a time, and names the
likeliest damaged part and what to inspect. When two suspects overlap, it says how fine a chart
would tell them apart.

## Running it

You need Stet, and Node 22.15 or later. Run this, and open http://127.0.0.1:8080.

    stet run --watch

The page does all its work in the browser, and keeps yours there. Stet's pages are experimental, and
this one has only been tried in Chromium.

## A first interview

The page opens on an example 750 kW gearbox, with charts at 1,800 and 1,530 rpm that resolve 0.5 Hz.
Suppose that your first chart has a new peak at 233 Hz.

1. Choose **Start the interview**.
2. Type 233 beside "Already see a peak that worries you?", and choose **Ask about it**.
3. The page asks "Does a peak stand out between 230.65 and 235.31 Hz?", and shows where that peak
   would move to on your second chart. Choose **Yes, and it moves**, or press Y.
4. Give the same answer for 461.31 to 470.63 Hz, and for 691.96 to 705.94 Hz.

You get this verdict, with what to inspect and a report to download.

> Likeliest damage: **High-speed shaft bearing, outer race**
>
> 3 of its 3 peaks are raised and follow the shaft's speed. No other part fits your answers as well.

If you skip step 2, the page picks the peaks itself. You can change any answer in the list below.

For your own turbine, first enter up to four planetary or parallel stages and their bearings on
**Gearbox**, and then your speeds and resolution on **Interview**. **Frequencies** lists every rate.
With no chart at hand, choose **Practice on a simulated turbine**, where a hidden ring gear shows
the finer measurement.

## A chart's file

If your analyzer exports its charts, the page can answer most questions for you. Both forms for
charts take three optional files: the first chart, the second, and a healthy one with its own speed.
They're kept until you replace or remove them, and practice takes none. A file begins like this.

    Turbine 7, gearbox
    Hz;g
    0;0.0011
    0.25;0.0012
    0.5;0.0010

**The files need linear heights, averaging and like loads,** which the page can't check. Decibels
hide growth, while a single record's noise or a heavier load looks like it.

A line has a frequency in Hz and a height, parted by a comma, a semicolon or blanks. Frequencies
rise, to at most 1,000 MHz, neither number is negative, and there are 16 to 26,000 points. Any other
file is refused, with the number of its first bad line, and nothing changes. So is a resolution
that's finer than twice any file's widest step.

Blank lines and opening headings are skipped. A heading is any opening line but a row of numbers, or
a number and one word with a comma or semicolon beside either of them. So "1,800 rpm" is skipped,
but "1800 rpm;" and "0;abc" are bad lines.

## What's proved and what's only tested

Here are all the rules. *Proved* means that a rule holds for every input, and *only tested* that it
held for those that were tried. The proofs go by the answers, and not by the turbine. All that the
page and the report show, and the way from the fields to the rules, is only tested.

The proofs cover calls that return, so a number that grew too large would stop the work and not give
a wrong rate. That's tested with four stages of large tooth counts, and each number's limits are
checked as it's typed or loaded.

### Rates and peaks

A part's *signature* is its rate, twice and three times that, and for most parts some neighbors
(sidebands). A bearing's line is a band of ±1%, since rollers slip. A *tooth line* is a stage's
tooth rate, or twice or three times it.

These rules are proved.
- A gearbox that the editor accepts has just the numbers that you entered. Each shaft's rate is an
  exact fraction of the next one's, by wheel / pinion or 1 + ring / sun.
- Every gear and mesh is a suspect, with just its signature's lines. Each is within a millionth of a
  hertz of where the formulas in site/src/rules/textbook.stet put it.
- Lines that are closer than the resolution are one *peak*, and so is a chain of them. No peak has a
  gap as wide as the resolution. Each question is about a whole peak, and any answer gives all of
  that peak's parts the same points.

It's only tested that a sound gearbox is accepted and saved, and that each bearing is looked for at
the frequencies that a plain model and figures worked out by hand give.

### Naming a part

A part gains 2 points for each of its peaks that's raised and moves with the shaft's speed, and
loses 1 for each that's missing or stays put. *Lookalikes* are parts with just the same peaks.

These rules are proved.
- A part needs two moving peaks to be named, to be given as equally likely or as a second fault, or
  to be inspected in an overlap.
- It's only named if it outscores every other. It's always named if it has two moving peaks and a
  score above 0 that no other could reach, even if every unchecked peak were to move.
- A peak that stays put is never blamed. It gains no part any points and puts none under suspicion,
  and the verdict and any second fault give the same parts as for "No peak".
- Lookalikes are always under the same heading of the list. A verdict or a second fault gives them
  together or not at all, as it does parts that differ only in peaks which are unasked or can't be
  read.

These are only tested.
- A named part's score is above 0. Only the verdicts above send you to inspect a part.
- The interview stops once no part with a raised peak could catch up, and offers to check the rest.
- If parts tie and no one of them explains all their moving peaks, a note says that several may be
  damaged.
- Given right answers about one fault, the interview names every fault of both examples on a fine
  chart. On generated gearboxes, the damaged part is always among those that it gives.

### Overlaps

It's proved that a part you're told to inspect now has no lookalike in its overlap. The rest is only
tested, with each fault of both examples or each pair of the 750 kW example's.
- A finer chart is asked for just when it would separate some of the verdict's parts, and it's no
  finer than it has to be. With too little evidence to inspect them they're "not named yet", and
  you're also asked for any speed check that's missing.
- Parts are only said to "raise the same peaks" if their raised peaks are just the same.
- If one of the parts that fit best has two moving peaks that none of the others shares, you're told
  to inspect it now, with its own steps, even if the rest are "not named yet". The finer chart is
  still asked for. Any other part that fits as well is given apart, and waits with those that
  overlap.

### Speed checks

These rules are proved.
- "Moves" only counts if the two speeds would move the peak by at least the resolution. So nothing
  is named from one chart alone.
- Charts taken as a speed check asks can check each peak that it lists. Of the peaks that it's asked
  to check, it leaves out none of 0.01 Hz or more.

These are only tested.
- A speed check asks for the least whole percent of change that would do, and at least 10. If that's
  over 30, it asks for 10% and the coarsest round resolution that would do, which the form for new
  charts starts from. A peak below 0.01 Hz is set apart as too low, unless 30% would do.
- If the verdict also asks for a finer chart, this is worked out for that chart, and only the finer
  resolution is given.
- A question warns you if a hum could sit where its peak would move to.

### Reading the files

A peak's *zone* is shaded on the page, and reaches half a resolution beyond it. A point's *growth*
is its height over the healthy chart's tallest within one resolution, once that chart has been
scaled for speed. It's rounded to 12 digits, so that 0.3 over 0.2 is just 1.5. A peak's *top* is the
point of its zone that grew most, or the lowest on ties, and gives the peak its growth. A point is
*still there* if the second file has one at least half as tall within half a resolution.

These rules are proved, though working out each growth and finding each top are only tested.
- The page gives no answer for a zone that the first or healthy file cuts off.
- It only answers "No peak" if each point in the zone is under 1.5 times a healthy point within one
  resolution.
- A hum can fade or drift, so it only answers "moves" if the second file reaches half a resolution
  to each side of the top, and has no point within 1% of it (or one resolution, if that's more)
  that's half as tall or grew 1.5 or more. The moved zone's top must also have gone the way of the
  speed.

These are only tested, partly against a plain model on generated charts.
- The page needs a first and a healthy file, every file at its true speed, and all median heights
  within a factor of two. Otherwise it says why, and you go by eye. A file with no speed still
  loads.
- A tooth line *shows* if the nearest point, or the taller of two, is over three times the file's
  median. One that's over a step beyond the file's end doesn't. The *true speed* is the one within
  2% of yours, in tenths, at which most show. Ties go to their greatest total height, then the
  nearest to yours, then the lower. The form offers it, or says that the file doesn't fit if fewer
  than three show.
- Growth under 1.5 is "No peak", unless a tooth line outside the peak is within two resolutions of
  it.
- Growth of 2 or more is raised, and is "Yes, can't check" if the speeds couldn't show a move. It
  stays put if its top is still there and its moved zone grew under 1.5. It moves if that zone grew
  2 or more, and the rule on hums allows it. Either needs the second file to cover both places.
- A zone where the healthy height is anywhere 0 gets no answer. If a zone is only partly seen, its
  growth is that of the points that are.
- Any other peak is left to you, and one that grew under 1.5 is only asked about when it's needed.
- On the 750 kW example, no part's tripled lines are passed over, and no hums that mimic a part get
  one blamed.

The list and the report follow a raised peak's top and growth with where it comes from, in the words
of "Whose peak it would be":

> top at 232.50 Hz, grew 10 times, from High-speed shaft bearing, outer race: the knock rate

It's proved that every part in the peak is given, by just those of its own lines that are nearest
the top, and that a peak which stays put comes from no part. The rest is only tested, including
which top it goes by.
- A top inside a bearing's band is at no distance from it. Several lines are given in that list's
  order, parted by "or". A tooth rate is from "Any gear of stage 3", which stands for the mesh too.
- A peak whose speed wasn't checked gets its part, though it could be a hum. A "No peak", your own
  answers and the note on a stray point get none.
- The list and the report say the same of it, and it changes no score, question or verdict.

### Which answers count

The page's answers count as yours under every rule, and the list and the report mark them. Back
takes back only your own, and new charts are read afresh.

These rules are proved.
- The latest answer for each peak counts, and yours overrules the page's.
- The exception is your "No peak" at a peak where the page reads a growth of 1.5 or more. That only
  counts if the page saw growth there as you gave it. Otherwise the peak is read or asked about like
  any other.
- New charts keep only answers that you gave about that very peak, so one that they split or merge
  loses its answer. At the same speed they keep each "moves" and "stays put" whose peak is
  unchanged, and at a new speed they keep nothing.
- They remember each peak that moved or was unchecked. The interview doesn't end until it's found
  again, or every peak where it could be has an answer.

These are only tested.
- A question tells you of the growth that the page sees. An answer that was saved with no record of
  its question counts as one where you weren't told.
- New charts keep your other answers that still hold. But a new file, or a new speed for the healthy
  one, drops your "No peak" wherever the first and healthy files show growth of 1.5 or more. That's
  so even if you were told, in part of a zone, or if the page can't answer from them.
- A remembered peak is looked for before anything else. It stays on the same line through new speeds
  and several changes of chart, and so does any doubt about it.

### Growth and the all-clear

These rules are proved.
- The green all-clear is only given if nothing is under suspicion and every part is clear. A part is
  only clear if one of its peaks is answered "No peak". For a gear or bearing, that peak must hold
  no tooth line.
- Whenever the page can answer from the files, there's no verdict until each peak that grew 1.5 or
  more has an answer, however little of its zone is seen.
- No part is clear while one of its peaks is in doubt. A peak is in doubt if it's answered "Can't
  tell", and it either grew 1.5 or more or could be a remembered peak that hasn't been found again.
  That second doubt outlasts further changes of chart.
- Whenever the page can answer, there's no all-clear if a point outside every zone was found to have
  grown 3 or more, unless it's a *hum*. That's a point which the two speeds would move by at least
  the resolution, but which is still there. With no second file, nothing is a hum.

These are only tested.
- Each part has two *telltales*: a gear's first neighbors, or any other part's rate and twice that.
  "No peak" at either clears it, unless a tooth line in that peak *hides* a gear's or bearing's. A
  part that neither clears, and that isn't under suspicion, "Couldn't be checked", and nor could its
  lookalikes.
- If nothing is raised and there's no all-clear, the verdict is "Damage can't be ruled out". It
  gives both of these reasons if both apply.
  - For unchecked parts, it names those with a hidden telltale, whatever you answered there, and
    their lookalikes. It asks for the coarsest round resolution that uncovers as many as any can,
    and names any that no resolution would help.
  - For growth outside the zones, it gives the point that grew most and is no hum, or the lowest on
    ties. It tells you to check the tooth counts and the bearings, and asks for a second file if
    there's none.
- Any verdict has a note on each peak that's in doubt, with its growth if it grew, even where you
  overruled the page. The doubt ends when you answer otherwise. Changing a "Yes" to "Can't tell"
  before any change of charts is just a correction, and leaves no peak to remember.
- Any verdict also has a note on a *stray point*, hum or not. Of the points a resolution or more
  from every peak, that's the one that grew most, if by 3 or more.

## Limits

The scoring and the advice are rules of thumb, and haven't been tried on a real turbine's data. A
verdict says where to look first, and doesn't replace an inspection.

These could mislead you.
- **The all-clear can miss damage.** It's still given for growth on the second chart alone, for
  peaks where the healthy file has ended or is 0, and when one file is both the first and the
  healthy chart. One quiet telltale clears a part, though its other peaks may be unasked or
  unreadable. Once you've been told of a peak's growth, a coarser resolution that leaves the peak as
  it was doesn't ask again, even if the wider zone has a point that grew more.
- **A wrong speed or tooth count can pass.** A sloping floor can pass for tooth lines, and a file
  can fit though one stage's tooth count is wrong. With no file, the speed is taken as exact. An
  error of 1 rpm at 1,800 moves the example's last tooth rate by 0.37 Hz, which is out of a 0.5 Hz
  chart's zone.
- **A moving peak can be read as a hum,** and a hum as moving. The page can miss a hum that drifts
  over 1%, or fades to under half its height and 1.5 times the healthy one, while something else
  grew in the moved zone. It also can't see a faded one where the scaled healthy file has ended or
  is 0, or a drifted one beyond the second file's end. So overrule it if you know better. Your
  earlier "moves" outlasts files that show a hum, since any answer of yours that's kept overrules
  the page.
- **A sound part can be implicated** by two faults, or by one fault's higher lines. A second fault's
  overlap gets no finer chart. "No peak" at a shared peak clears only the parts whose telltale it
  is.
- **If new files can't be saved,** the page says so, but a reload brings back the old ones and their
  verdict. Three of the longest take about 3.5 MB of the 5 MB that Chromium lets a site keep.
- **A known hum can come back** as "Not named yet", with a part in its row, if new charts split or
  merge its peak and have no second speed. It's never a part to inspect.
- **It doesn't look for** unbalance, looseness, a damaged cage or trouble in the generator. It takes
  the ring as fixed, with evenly spaced planets.

These are smaller.
- What you type in the editor and the first form is kept before you use it, but a reload loses the
  field that you're still typing in the first form.
- Undo after "Use this gearbox" discards the new numbers.
- The search on Frequencies misses some figures as they're shown, such as 698.950.
- With speeds under 1% apart, the page usually leaves a real fault's peaks to you.
- A coarse chart can blur dozens of parts into one peak, and its row then gives them all.
- The examples' tooth counts are meant to follow NREL's 750 kW and 5 MW reference gearboxes, and
  their bearings are made up.

## The code

    stet test       # runs the tests, a few of them in Chromium
    stet prove      # proves the claims
    stet release    # writes the site to site/dist

site/src/rules has the rules, with no vars or views. Read it in this order.
- `rates`, `suspects`, `textbook` and `bands` say where the peaks are.
- `answers`, `evidence`, `verdict`, `questions`, `finer`, `speed_check` and `interview` run the
  interview.
- `chart`, `true_speed`, `exports`, `growth`, `survey`, `reader`, `outside_zones`, `outgrown` and
  `origins` read the files.
- `advice`, `overlap`, `all_clear`, `inspection`, `requests`, `notes` and `report` put a verdict
  into words.

site/src/session.stet has the saved state, apart from the editor's unfinished draft. site/src/views
has the screens and the page tests, which share steps.tests and wording.tests.

The page uses Stet's look, data_table, dialog, tabs, toasts, tooltips, shortcuts, icons, and
uploads' button and drop zone. These parts might have fitted, and were left:
- extra/zoomable, since each question draws its own close-ups, at the scale of the resolution.
- extra/sortable, since a stage's place is fixed by the machine, and there are at most four.
- uploads' queue and list, since no file is sent anywhere.
- extra/undo, since Back only has to take the last answer off a list that's saved.
