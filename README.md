# Which Gear Is Complaining

A vibration interview for a wind turbine's gearbox. It works out where each gear and bearing shakes,
asks about one peak of your chart at a time, and names the likeliest damaged part and what to
inspect. When two suspects overlap, it says how fine a chart would tell them apart.

It runs in the browser with no server, and keeps your work there. It's written in Stet, whose pages
are experimental, and it has only been tried in Chromium.

## Open questions

The ticket on where a peak comes from clashes with two of SPEC.md's rules. On just those peaks the
page keeps the rule, until the owner changes it.
- **Should a peak that stays put get a part?** The ticket gives one to every row with a top. But a
  peak that ignores shaft speed is never blamed on a gear, so it gets none.
- **Should the top choose between parts that share a peak?** The ticket gives only the nearest line.
  But parts closer than the resolution are never separated by that peak, so all of them are given.

**Should "Can't tell" of a peak that grew hold back the all-clear?** No ticket says so, and it doesn't
if the part's telltales have cleared it. That's so whether the zone was wholly or partly seen.

## Using it

1. On **Gearbox**, enter up to four planetary or parallel stages, and their bearings.
2. On **Interview**, give the generator's speed, the speed of a second chart, and your resolution.
   If your analyzer exports its charts, load them there too, and the page reads what it can.
3. Answer each question by its button or key. You can change any answer, or ask about a peak that
   already worries you.
4. Read the verdict and download its report, or enter the finer chart that it asks for.

What you type in the editor and in the interview's first form is kept, even before you use it.

With no chart at hand, choose **Practice on a simulated turbine**. A hidden ring gear shows the finer
measurement. **Frequencies** lists every rate.

    stet run --watch    # serves it at http://127.0.0.1:8080, and needs Node 22.15 or later
    stet test           # runs the tests, a few of them in Chromium
    stet prove          # proves the claims
    stet release        # writes the site to site/dist

## How it decides

Each part has a signature: its rate, twice and three times that, and for most parts some neighbors
(sidebands). Lines that are closer than the resolution are one peak, and so is a chain of such lines.
A bearing's line is a band of ±1%, since rollers slip.

A part gains 2 points for each of its peaks that's raised and follows the shaft's speed, and loses 1
for each that's missing or is only a hum. To be named, it needs two moving peaks, a score above 0,
and a higher score than any other part. So nothing is named from one chart alone. The interview stops
once no part with a raised peak could catch up, and offers to check the parts that it didn't reach.
If parts tie and no one of them explains all their moving peaks, a note says that several may be
damaged.

Parts that overlap need the same evidence before you're told to inspect them. With less, they're
"not named yet", and you're asked for the finer chart and for any speed check that's missing.

A speed check asks for the least whole percent of change that lets every listed peak be checked, and
at least 10. If that's over 30, it asks for 10% and the coarsest round resolution at which that would
do, and the form for new charts starts from that resolution. If the verdict also asks for a finer
chart, this is worked out for that chart, and only the finer resolution is given. No resolution is
enough for 10% of a peak below 0.01 Hz, so unless 30% would do, that peak is set apart as too low.

Each part has two telltales: a gear's first neighbors, or any other part's rate and twice that. "No
peak" at either one clears it, unless that telltale is *hidden*. A gear's or bearing's is hidden when
its peak also holds any stage's tooth rate, or twice or three times that. A part that neither
telltale clears, and that isn't under suspicion, "Couldn't be checked", and nor could its lookalikes.
If nothing is raised, the verdict names those with a hidden telltale, whatever you answered there,
and their lookalikes. It asks for the coarsest round resolution that uncovers a telltale for as many
of them as any can, and names any that no resolution would help.

New charts at the same speed keep the answers that still hold. If they split a peak or merge it with
another, its answer is dropped, whatever it was. Any raised peak that loses its answer, even to a
new speed, is then looked for again before anything else, unless it stayed put.

If it isn't found again, and you say "Can't tell" of a peak where it could be, no part that rings in
that peak is clear, and a note gives the peak. That lasts through further charts, until you answer
otherwise there. Changing a "Yes" to "Can't tell" before any change of charts is just a correction.

## Loading your charts

Both forms for charts take three optional files: the first chart, the second, and a healthy one with
its own speed. They're kept in the browser until you replace or remove them. Practice takes none.

**The files need linear heights, averaging and like loads.** Decibels hide a peak's growth, the noise
of a single record looks like growth, and so does a heavier load. The page can't check any of these.

A line has a frequency in Hz and a height, parted by a comma, a semicolon or blanks. Opening headings
and blank lines are skipped. Frequencies rise, neither number is negative, and there are 16 to 26,000
points. Any other file is refused, with the number of its first bad line, and nothing changes. So is
a resolution that's finer than twice any file's widest step. A heading is any opening line but a row
of numbers, so "1,800 rpm" is skipped. A number, a comma or semicolon and one word, such as "0;abc",
is a bad line, and so is a frequency over 1,000 MHz. A file with no speed can be loaded, but the page
answers nothing until it has one.

**True speed.** A *tooth line* is a tooth rate, or twice or three times one. It *shows* if the file's
nearest point is over three times its median height. A file's *true* speed is the one within 2% of
yours, in tenths, at which most show. Ties go to their greatest total height, then the nearest to
yours, then the lower. The form offers it, or says that the file doesn't fit if fewer than three show.
Of two points that are equally near a line, the taller counts. A line that's over a step beyond the
file's end doesn't show, or one tall last point could make any speed fit.

**Reading.** The page only answers given a first and a healthy file, with every file at its true
speed and all medians within a factor of two. Otherwise it says why, and you go by eye. A point's
*growth* is its height over the healthy chart's tallest within one resolution, once that chart has
been scaled for speed. A peak's is the greatest in its shaded zone, at its *top*, which is the lowest
point on ties.
- Under 1.5 is "No peak", unless a tooth line outside the peak is within two resolutions of it.
- 2 or more is raised, and "Yes, can't check" if the speeds couldn't show a move.
- A raised peak is *still there* if the second file has a point at least half as tall as its top,
  within half a resolution of it. If so, and its moved zone grew under 1.5, it stays put. If not, and
  that zone grew 2 or more, it moves. Either needs that file to cover both places.
- It doesn't move if the moved zone's top is within half a resolution of the first chart's. Where the
  two zones overlap, that could be a hum that has faded to under half its height.
- A zone is *partly seen* if the first or healthy file doesn't wholly cover it, or the healthy height
  is 0 somewhere in it. The page gives no answer there, and its growth is that of the points it sees.
- Any peak that grew 1.5 or more and has no answer from the page, even one that's partly seen, is put
  to you, with its growth, before any verdict.
- The rest are asked when they're needed.

Of the points a resolution or more from every peak, a note gives the one that grew most, if by 3 or
more.

**The page's answers count as yours** under every rule. The list and the report mark them. You can
overrule any, and Back takes back only your own. New charts are read afresh, and a new file drops
your "No peak" wherever the first and healthy files show growth of 1.5 or more. That's so even in part
of a zone, and even if the page can't answer from them. A new speed for the healthy file does so too.

**Where a peak comes from.** After a raised peak's top and growth, the list and the report give its
part and line, in the words of "Whose peak it would be":

> top at 232.50 Hz, grew 10 times, from High-speed shaft bearing, outer race: the knock rate

- It's the line in that peak that's nearest the top. A top inside a bearing's band is at no distance
  from it. Lines that are equally near are all given, in that list's order, parted by "or".
- If several parts share the peak, each is given in that way, by its own nearest line. A peak is a
  chain of lines that are too close to resolve, so leaving out any part would separate two of them.
  A tooth rate is from "Any gear of stage 3", which stands for that stage's mesh and all its gears.
- A peak that stays put gets no part. Nor do the page's "No peak" answers, your own answers or the
  note on a stray point. One whose speed wasn't checked does get its part, though it could be a hum.
- The list and the report always say the same of it, and it changes no score, question or verdict.

## The rules

**Shaft and tooth rates are exact ratios of the tooth counts, including the planetary stage.**
- Proved: the editor's draft is only ever turned into a layout with just the same numbers. Each
  shaft's rate is an exact fraction of the next one's, by wheel / pinion or 1 + ring / sun.
- Proved: every gear and mesh is a suspect, with all of its signature's lines and no others. Each
  line is within a millionth of a hertz of where the tooth counts and the number of planets put it.
  The formulas that they're held to are in site/src/rules/textbook.stet.
- Only tested: that a sound layout is accepted and saved. The bearings' formulas, which use floating
  point, and the table of rates are compared with plain models on generated gearboxes, and with
  figures worked out by hand.

**Two parts closer in frequency than the instrument can resolve are never separated by that peak.**
- Proved: if two parts have lines that close, a peak that has one line has the other, and gives both
  parts the same points whatever the answer. Each question is about a whole peak, and no peak has a
  gap in it that's as wide as the resolution.
- Proved: two parts that ring in just the same peaks are given together or not at all, by any
  verdict and as a second fault. So are two that differ only in peaks which are unasked or can't
  be read. A part is only named if it outscores every other.
- Only tested, on both example gearboxes: that a finer chart is asked for just when it would
  separate some of the suspects, and is no finer than it has to be.
- Proved: two parts that ring in just the same peaks are always under the same heading of the list,
  so neither is "Clear" without the other.
- Proved: if two parts have lines that close, a raised peak that has one of them comes from both
  parts, wherever its top is. Putting those parts into a row's words is only tested.
- Not covered: a peak that parts share clears only those whose telltale it is.

**A peak that ignores shaft speed is never blamed on a gear,** or on a bearing.
- Proved: the parts that a verdict gives, whether one is named, and any second fault are just what
  they'd be if you had said "No peak" of each peak that stays put.
- Proved: a peak that stays put gives no part any points. A part that's named, given as equally
  likely, given as an overlap to inspect or given as a second fault has at least two peaks that you
  said move. So has one that's marked as named for the drawing. Neither the verdict nor the list of
  those under suspicion has a part whose only raised peaks stay put.
- Proved: your latest answer for each peak is the one that counts, or else the page's, except that a
  peak only counts as moving if the two speeds would move it by at least the resolution. Where it
  would move to is in proportion to the speeds.
- Proved: each answer that's kept for new charts is one that you gave about that very peak. At the
  same speed, each "moves" and "stays put" whose peak is unchanged is kept.
- Proved: charts that are as fine and as far apart in speed as a speed check's plan asks can check
  each peak that it lists, and it leaves out no peak of 0.01 Hz or more. That it asks for no more
  than it needs, and that the verdict's words are the plan's, is only tested.
- Proved: a peak that stays put comes from no part. That its row then names none is only tested.
- Only tested: that the wording of the other verdicts never says to inspect, and the warning that a
  hum could sit in the zone that a peak would move to.

**Damage isn't waved through.** The spec doesn't list this rule, but you'd rely on it.
- Proved: the green all-clear is only given if nothing is under suspicion and you said "No peak" of
  a peak of every part. That the peak is the part's telltale is only tested. So is the wording, which
  names any places with no bearing entered, and the report's list of what wasn't checked.
- Proved: a gear or bearing is only clear if you said "No peak" of a peak of its own that holds no
  stage's tooth rate, nor twice or three times one. Which parts the verdict names as hidden, and the
  chart that it asks for to uncover them, are only tested.
- Proved: new charts remember each peak that moved or was unchecked, by your answer or the page's,
  and the interview doesn't end until a peak there is raised again or all of them have an answer. That
  this lasts through several changes of chart in a row, and finds the same line at a new speed, is
  only tested.
- Proved: while such a peak hasn't been found again, and you've said "Can't tell" of a peak where it
  could be, no part that rings there is clear, and there's no all-clear. A change of charts keeps both
  the peak and the doubt. That the doubt lands on the same line of the new charts, that it ends when
  you answer otherwise, and the note about it are only tested.

**The page never answers "No peak" for a zone that it can't wholly see, or that grew 1.5 or more.**
- Proved: where it answers "No peak", the first file and the scaled healthy one both reach across the
  whole zone, and each point in it is under 1.5 times a healthy point within one resolution.
- Only tested: the rounding of each quotient to 12 digits, which makes 0.3 over 0.2 just 1.5.
- Proved: there's no verdict while a peak in which the page found a growth of 1.5 or more has no
  answer, and new charts keep no "No peak" of yours where they've found that a new file shows growth.
  Finding the peaks whose "No peak" is dropped is only tested.
- Proved: whenever the page can answer from the files, it finds every peak in whose zone some point's
  growth is 1.5 or more, however little of the zone is seen. That each point's growth is worked out
  wherever it can be, and isn't too low, is only tested.
- Proved: it gives no answer at all for a zone that the first or healthy file cuts off. That it gives
  none where the healthy height is 0 is only tested, apart from "No peak".

**It never answers "moves" for a peak that's still there on the second chart.**
- Proved: where it answers "moves", the second file reaches half a resolution to each side of the
  peak's top, and has no point there that's half as tall. That the top is the point of the zone that
  grew most is only tested.
- Only tested: that it does answer where it should. Its answers are compared with a plain model on
  generated charts. On the 750 kW example, no part's tripled lines are passed over, and no hums that
  mimic a part get one blamed. Reading a file, its true speed and the reasons for answering nothing
  are only tested too.

**The list and the report say the same of where a peak comes from, and it changes nothing else.**
- Proved: the lines that a raised peak comes from are, for each part in it, just those of that part's
  lines in the peak that are nearest the top.
- Only tested: their order and wording, which top they go by, and that the list and the report agree.
  Both take their words from one function.
- Only tested: that it changes no score, question or verdict. It's worked out as a row is written,
  and is kept nowhere.

It's also proved that the verdict isn't just cautious. A part is named if it has two moving peaks and
a score above 0 that no other part could reach, even if every unchecked peak were to move.

That the questions do lead to the damage is only tested. Given right answers, the interview names
every fault of both example gearboxes on a fine chart, and on generated gearboxes the damaged part is
always among those that it gives. All that the page shows, and the way from its fields to these
rules, is only tested too, by page tests that read back its questions, scores, tables and drawings.

The proofs cover calls that return. Overflow is checked at run time, where it would stop the work and
not give a wrong rate, and it's tested with four stages of large tooth counts. The limits on each
number are checked as it's typed or loaded.

## What it doesn't do

- The scoring and the advice are rules of thumb, and haven't been tried on a real turbine's data.
  A verdict says where to look first, and doesn't replace an inspection.
- With no file to check it by, it takes the speed as exact. At 1,800 rpm an error of 1 rpm moves the
  example's last tooth rate by 0.37 Hz, out of a 0.5 Hz chart's shaded zone, so a real fault can be
  answered "No peak".
- Three of the longest files take about 3.5 MB of the 5 MB that Chromium lets a site keep. If they
  can't be saved, the page says so, and they only last until a reload.
- A peak that new charts split or merge loses its speed check. If they have no second speed, a known
  hum can come back as "Not named yet", and with a part in its row, though never as a part to inspect.
- A coarse chart can blur dozens of parts into one peak, and its row then gives them all.
- It takes the ring as fixed, with evenly spaced planets.
- It doesn't look for unbalance, looseness, a damaged cage or trouble in the generator.
- The examples' tooth counts are meant to follow NREL's 750 kW and 5 MW reference gearboxes. Their
  bearings are made up.

## The code

site/src/rules has the rules, with no vars or views. Read it in this order: `rates`, `suspects`,
`textbook`, `bands`, `evidence`, `verdict`, `questions`, `finer`, `speed_check`. For files, go on to
`chart`, `true_speed`, `exports`, `growth`, `reader` and `origins`. site/src/session.stet has the saved
state, and site/src/views has the screens. The editor saves its own unfinished draft.

It uses Stet's look, data_table, dialog, tabs, toasts, tooltips, shortcuts, icons, and uploads' button
and drop zone. These parts might have fitted, and were left:
- extra/zoomable, since each question draws its own close-ups, at the scale of the resolution.
- extra/sortable, since a stage's place is fixed by the machine, and there are at most four.
- uploads' queue and list, since no file is sent anywhere.
- extra/undo, since Back only has to take the last answer off a list that's saved.
