# Which Gear Is Complaining

A vibration interview for a wind turbine's gearbox. It works out where each gear and bearing shakes,
asks about one peak of your chart at a time, and names the likeliest damaged part and what to
inspect. When two suspects overlap, it says how fine a chart would tell them apart.

It runs in the browser with no server, and keeps your work there. It's written in Stet, whose pages
are experimental, and it has only been tried in Chromium.

## Open questions

- **Should a verdict that's already "Damage can't be ruled out" also give growth outside the zones?**
  The ticket leaves "other verdicts" unchanged. This one gives it, or a part that no chart can check
  would keep that growth from ever being mentioned.
- **Should a plain fault be inspected while the rest of its overlap is "not named yet"?** It is, since
  it has two moving peaks of its own. The ticket's case only has an overlap whose peaks all move.

## Using it

1. On **Gearbox**, enter up to four planetary or parallel stages, and their bearings.
2. On **Interview**, give the generator's speed, the speed of a second chart, and your resolution.
   If your analyzer exports its charts, load them there too, and the page reads what it can.
3. Answer each question by its button or key. You can change any answer, or ask about a peak that
   already worries you.
4. Read the verdict and download its report, or enter the finer chart that it asks for.

What you type in the editor and in the interview's first form is kept, even before you use it.

With no chart at hand, choose **Practice on a simulated turbine**. A hidden ring gear shows the finer
measurement. **Frequencies** lists every rate.

    stet run --watch    # serves it at http://127.0.0.1:8080, and needs Node 22.15 or later
    stet test           # runs the tests, a few of them in Chromium
    stet prove          # proves the claims
    stet release        # writes the site to site/dist

## How it decides

Each part has a signature: its rate, twice and three times that, and for most parts some neighbors
(sidebands). Lines that are closer than the resolution are one peak, and so is a chain of such lines.
A bearing's line is a band of ±1%, since rollers slip.

A part gains 2 points for each of its peaks that's raised and follows the shaft's speed, and loses 1
for each that's missing or is only a hum. To be named, it needs two moving peaks, a score above 0,
and a higher score than any other part. So nothing is named from one chart alone. The interview stops
once no part with a raised peak could catch up, and offers to check the parts that it didn't reach.
If parts tie and no one of them explains all their moving peaks, a note says that several may be
damaged.

Parts that overlap need the same evidence before you're told to inspect them. With less, they're
"not named yet", and you're asked for the finer chart and for any speed check that's missing.

Parts in an overlap are only said to "raise the same peaks" if their raised peaks are just the same.
If one of the parts that fit best has two moving peaks that none of the others shares, you're told to
inspect it now, with its own steps, even if the rest are "not named yet". The finer chart is still asked
for. Any other part that fits as well is given apart, and waits with those that overlap.

A speed check asks for the least whole percent of change that lets every listed peak be checked, and
at least 10. If that's over 30, it asks for 10% and the coarsest round resolution at which that would
do, and the form for new charts starts from that resolution. If the verdict also asks for a finer
chart, this is worked out for that chart, and only the finer resolution is given. No resolution is
enough for 10% of a peak below 0.01 Hz, so unless 30% would do, that peak is set apart as too low.

Each part has two telltales: a gear's first neighbors, or any other part's rate and twice that. "No
peak" at either one clears it, unless that telltale is *hidden*. A gear's or bearing's is hidden when
its peak also holds any stage's tooth rate, or twice or three times that. A part that neither
telltale clears, and that isn't under suspicion, "Couldn't be checked", and nor could its lookalikes.
If nothing is raised, the verdict names those with a hidden telltale, whatever you answered there,
and their lookalikes. It asks for the coarsest round resolution that uncovers a telltale for as many
of them as any can, and names any that no resolution would help.

New charts at the same speed keep the answers that still hold. If they split a peak or merge it with
another, its answer is dropped, whatever it was. Any raised peak that loses its answer, even to a
new speed, is then looked for again before anything else, unless it stayed put.

If it isn't found again, and you say "Can't tell" of a peak where it could be, no part that rings in
that peak is clear, and a note gives the peak. That lasts through further charts, until you answer
otherwise there. Changing a "Yes" to "Can't tell" before any change of charts is just a correction.

## Loading your charts

Both forms for charts take three optional files: the first chart, the second, and a healthy one with
its own speed. They're kept in the browser until you replace or remove them. Practice takes none.

**The files need linear heights, averaging and like loads.** Decibels hide a peak's growth, the noise
of a single record looks like growth, and so does a heavier load. The page can't check any of these.

A line has a frequency in Hz and a height, parted by a comma, a semicolon or blanks. Opening headings
and blank lines are skipped. Frequencies rise, neither number is negative, and there are 16 to 26,000
points. Any other file is refused, with the number of its first bad line, and nothing changes. So is
a resolution that's finer than twice any file's widest step. A heading is any opening line but a row
of numbers, so "1,800 rpm" is skipped. A number, a comma or semicolon and one word, such as "0;abc",
is a bad line, and so is a frequency over 1,000 MHz. A file with no speed can be loaded, but the page
answers nothing until it has one.

**True speed.** A *tooth line* is a tooth rate, or twice or three times one. It *shows* if the file's
nearest point is over three times its median height. A file's *true* speed is the one within 2% of
yours, in tenths, at which most show. Ties go to their greatest total height, then the nearest to
yours, then the lower. The form offers it, or says that the file doesn't fit if fewer than three show.
Of two points that are equally near a line, the taller counts. A line that's over a step beyond the
file's end doesn't show, or one tall last point could make any speed fit.

**Reading.** The page only answers given a first and a healthy file, with every file at its true
speed and all medians within a factor of two. Otherwise it says why, and you go by eye. A point's
*growth* is its height over the healthy chart's tallest within one resolution, once that chart has
been scaled for speed. A peak's is the greatest in its shaded zone, at its *top*, which is the lowest
point on ties.
- Under 1.5 is "No peak", unless a tooth line outside the peak is within two resolutions of it.
- 2 or more is raised, and "Yes, can't check" if the speeds couldn't show a move.
- A raised peak is *still there* if the second file has a point at least half as tall as its top,
  within half a resolution of it. If so, and its moved zone grew under 1.5, it stays put. If not, and
  that zone grew 2 or more, it moves. Either needs that file to cover both places.
- But a hum can fade or drift. So you're asked, and the page doesn't answer "moves", if the second file
  has a point within 1% of the top, or one resolution if that's more, that's at least half as tall or
  grew 1.5 or more. You're also asked if the moved zone's top went the opposite way to the speed.
- **That rule has a limit.** A hum can still be read as moving if it drifts further, or fades to under
  half its height and under 1.5 times the healthy one, while something else grew in the moved zone. The
  page also can't see a faded hum where the healthy file, scaled to the second speed, has ended or is 0,
  or a drifted one beyond the second file's end. Files can't always settle this, so overrule it if you
  know of a hum there. And with speeds under 1% apart, you're usually asked about a real fault too.
- A zone is *partly seen* if the first or healthy file doesn't wholly cover it, or the healthy height
  is 0 somewhere in it. The page gives no answer there, and its growth is that of the points it sees.
- Any peak that grew 1.5 or more and has no answer from the page, even one that's partly seen, is put
  to you, with its growth, before any verdict.
- While such a peak is answered "Can't tell", no part in it is clear, and any verdict has a note with
  the peak and its growth. That goes for one where you overrule the page, too.
- The rest are asked when they're needed.

**Growth outside the zones.** Of the points a resolution or more from every peak, a note gives the one
that grew most, if by 3 or more. While the page can answer, any point outside every zone that grew 3 or
more also holds back the all-clear, unless it's a hum.
- A *hum* is a point that the two speeds would move by at least the resolution, but that's still there
  on the second file. With no second file, nothing is a hum.
- If nothing is raised, the verdict is then "Damage can't be ruled out". It gives the point that grew
  most, the lowest on ties, and tells you to check the tooth counts and the bearings. With no second
  file it asks for one. If some parts also couldn't be checked, it says both.

**The page's answers count as yours** under every rule. The list and the report mark them. You can
overrule any, and Back takes back only your own. New charts are read afresh, and a new file drops
your "No peak" wherever the first and healthy files show growth of 1.5 or more. That's so even in part
of a zone, and even if the page can't answer from them. A new speed for the healthy file does so too.

Whenever the page can answer, your "No peak" at a peak that grew 1.5 or more only stands if its question
told you of growth. Otherwise it's dropped, and the peak is read or asked about like any other. An
answer that was saved with no record of its question counts as one where you weren't told.

**Where a peak comes from.** After a raised peak's top and growth, the list and the report give its
part and line, in the words of "Whose peak it would be":

> top at 232.50 Hz, grew 10 times, from High-speed shaft bearing, outer race: the knock rate

- It's the line in that peak that's nearest the top. A top inside a bearing's band is at no distance
  from it. Lines that are equally near are all given, in that list's order, parted by "or".
- The top never chooses between parts that share a peak. Each is given, by its own nearest line. A peak
  is a chain of lines that are too close to resolve, so leaving out any part would separate two of them.
  A tooth rate is from "Any gear of stage 3", which stands for that stage's mesh and all its gears.
- A peak that stays put gets no part, since one that ignores shaft speed is never blamed on a gear. Nor
  do the page's "No peak" answers, your own answers or the note on a stray point. One whose speed wasn't
  checked does get its part, though it could be a hum.
- The list and the report always say the same of it, and it changes no score, question or verdict.

## The rules

*Proved* means that it holds for every input, and *only tested* that it held for those that were
tried. Three limits apply to all of the rules.
- The proofs go by the answers, whether yours or the page's, and not by the turbine. Yours overrules
  the page's. Except for "No peak", that's so even if you gave it before you loaded files that disagree.
- That each bearing you enter is looked for, and at the right frequencies, is only tested. Its lines
  are compared with a plain model and with figures worked out by hand.
- All that the page and the report show, and the way from the fields to these rules, is only tested.

**Shaft and tooth rates are exact ratios of the tooth counts, including the planetary stage.**
- Proved: a gearbox that the editor accepts has just the numbers that you entered. Each shaft's rate
  is an exact fraction of the next one's, by wheel / pinion or 1 + ring / sun.
- Proved: every gear and mesh is a suspect, with all of its signature's lines and no others. Each
  line is within a millionth of a hertz of where the formulas in site/src/rules/textbook.stet put it.
- Only tested: that a sound gearbox is accepted and saved, and the tables on Frequencies.

**Two parts closer in frequency than the instrument can resolve are never separated by that peak.**
- Proved: two lines that close are in one peak, which gives both parts the same points whatever the
  answer. If it's raised and doesn't stay put, it comes from both parts, wherever its top is.
- Proved: each question is about a whole peak, and no peak has a gap as wide as the resolution.
- Proved: *lookalikes*, which are parts with just the same peaks, are always under the same heading
  of the list. A verdict or a second fault gives them together or not at all. That's also so of parts
  that differ only in peaks which are unasked or can't be read.
- Proved: a part that you're told to inspect now has no lookalike among the rest of its overlap.
- Only tested, with every pair of the 750 kW example's faults: which parts are said to raise the same
  peaks, and that each with two moving peaks of its own is to be inspected now.
- Only tested, with one fault at a time on both examples: a finer chart is asked for just when it would
  separate some of the verdict's parts, and is no finer than it has to be. None is asked for a second
  fault.
- Not covered: "No peak" at a shared peak clears only the parts whose telltale it is.

**A peak that ignores shaft speed is never blamed on a gear,** or on a bearing.
- Proved: a peak answered "stays put" gains no part any points, puts none under suspicion and comes
  from none. The verdict and any second fault give the same parts as if the answer were "No peak".
- Proved: a part needs two peaks answered "moves" to be named, to be given as equally likely or as a
  second fault, or to be a part of an overlap that you're told to inspect.
- Proved: the latest answer for each peak is the one that counts, unless it's a "No peak" that's dropped
  for growth you weren't told of. But "moves" only counts if the two speeds would move the peak by at
  least the resolution, in proportion to them.
- Proved: new charts keep only answers that you gave about that very peak. At the same speed, they
  keep each "moves" and "stays put" whose peak is unchanged.
- Proved: charts taken as a speed check asks can check each peak that it lists. Of the peaks that it's
  asked to check, it leaves out none of 0.01 Hz or more.
- Only tested: that a speed check asks for no more than it needs, that no other verdict says to
  inspect, and the warning that a hum could sit where a peak would move to.

**Damage isn't waved through.** The spec doesn't list this rule, but you'd rely on it.
- Proved: the green all-clear is only given if nothing is under suspicion and every part is clear. A
  part is only clear if one of its peaks is answered "No peak". For a gear or bearing, that peak must
  hold no tooth rate, nor twice or three times one.
- Proved: while a peak that the page found to have grown 1.5 or more is answered "Can't tell", no part
  in it is clear, and there's no all-clear. Its note is only tested.
- Not covered: otherwise one quiet peak is enough. A part's other peaks may be unasked, or answered
  "Can't tell".
- Proved: whenever the page can answer from the files, there's no all-clear if a point outside every
  zone was found to have grown 3 or more, and isn't a hum. Which point is given is only tested.
- Proved: new charts remember each peak that moved or was unchecked. The interview doesn't end until
  it's found again, or every peak where it could be has an answer. If one of those is "Can't tell" and
  it hasn't been found, no part in that peak is clear and there's no all-clear, even after another
  change of charts.
- Only tested: that a remembered peak, or a doubt about it, stays on the same line through new speeds
  and several changes of chart, and that the doubt ends when you answer otherwise.
- Only tested: that the peak which clears a part is its telltale, which parts are named as hidden or
  not checked, and the chart that's asked for to uncover them.

**The page never answers "No peak" for a zone that it can't wholly see, or that grew 1.5 or more.**
- Proved: where it answers "No peak", each point in the zone is under 1.5 times a healthy point within
  one resolution. It gives no answer at all for a zone that the first or healthy file cuts off.
- Proved: whenever it can answer from the files, the interview doesn't end until each peak that grew
  1.5 or more has an answer, however little of its zone is seen. Your "No peak" there only counts if
  the page saw growth in that peak as you gave it. That the question then shows it is only tested.
- Not covered: once you've been told of a peak's growth, a coarser resolution that leaves the peak
  as it was doesn't ask again, even if its wider zone takes in a point that grew more.
- Only tested: that each point's growth is worked out wherever it can be, and isn't too low. It's
  rounded to 12 digits, which makes 0.3 over 0.2 just 1.5.
- Only tested: that a new file drops your "No peak" wherever it shows growth, and that a zone with a
  healthy height of 0 gets no answer. That it gets no "No peak" is proved.
- Not covered: the page sees no growth where the healthy file has ended or is 0. Nor does growth on
  the second chart alone hold back the all-clear.

**The page never answers "moves" for a peak that still stands out within 1% of its old place.**
- Proved: where it answers "moves", the second file reaches half a resolution to each side of the
  peak's top. Within 1% or one resolution, it has no point that's half as tall, and none whose growth
  was found to be 1.5 or more. The moved zone's top went the way of the speed.
- Only tested: that a top is the point of its zone that grew most, and each point's growth.
- Only tested: that it does answer where it should, and all of its "stays put" answers. They're
  compared with a plain model on generated charts. On the 750 kW example, no part's tripled lines are
  passed over, and no hums that mimic a part get one blamed.
- Only tested: reading a file, its true speed and the reasons for answering nothing.

**The list and the report say the same of where a peak comes from, and it changes nothing else.**
- Proved: for each part in a raised peak, the lines given are just those of its own that are nearest
  the top.
- Only tested: which top they go by, their order and wording, that the list and the report agree, and
  that no score, question or verdict changes.

**The part that fits best is named.**
- Proved: a part is only named if it outscores every other. It's always named if it has two moving
  peaks and a score above 0 that no other part could reach, even if every unchecked peak were to move.
- Only tested, with one fault at a time: that the questions lead to the damage. Given right answers,
  the interview names every fault of both examples on a fine chart. On generated gearboxes, the damaged
  part is always among those that it gives.
- Not covered: with two faults at once, a sound part that shares their peaks can be named.

The proofs cover calls that return. A number that grew too large would stop the work, and not give a
wrong rate. That's tested with four stages of large tooth counts. The limits on each number are
checked as it's typed or loaded.

## What it doesn't do

- The scoring and the advice are rules of thumb, and haven't been tried on a real turbine's data.
  A verdict says where to look first, and doesn't replace an inspection.
- With no file to check it by, it takes the speed as exact. At 1,800 rpm an error of 1 rpm moves the
  example's last tooth rate by 0.37 Hz, out of a 0.5 Hz chart's shaded zone, so a real fault can be
  answered "No peak".
- Three of the longest files take about 3.5 MB of the 5 MB that Chromium lets a site keep. If they
  can't be saved, the page says so, and they only last until a reload.
- A peak that new charts split or merge loses its speed check. If they have no second speed, a known
  hum can come back as "Not named yet", and with a part in its row, though never as a part to inspect.
- A coarse chart can blur dozens of parts into one peak, and its row then gives them all.
- It takes the ring as fixed, with evenly spaced planets.
- It doesn't look for unbalance, looseness, a damaged cage or trouble in the generator.
- The examples' tooth counts are meant to follow NREL's 750 kW and 5 MW reference gearboxes. Their
  bearings are made up.

## The code

site/src/rules has the rules, with no vars or views. Read it in this order: `rates`, `suspects`,
`textbook`, `bands`, `evidence`, `verdict`, `questions`, `finer`, `speed_check`. For files, go on to
`chart`, `true_speed`, `exports`, `growth`, `reader` and `origins`. site/src/session.stet has the saved
state, and site/src/views has the screens. The editor saves its own unfinished draft.

It uses Stet's look, data_table, dialog, tabs, toasts, tooltips, shortcuts, icons, and uploads' button
and drop zone. These parts might have fitted, and were left:
- extra/zoomable, since each question draws its own close-ups, at the scale of the resolution.
- extra/sortable, since a stage's place is fixed by the machine, and there are at most four.
- uploads' queue and list, since no file is sent anywhere.
- extra/undo, since Back only has to take the last answer off a list that's saved.
