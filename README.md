# Which Gear Is Complaining

A vibration interview for a wind turbine's gearbox. It works out where each gear and bearing shakes,
asks about one peak of your chart at a time, and names the likeliest damaged part and what to
inspect. When two suspects overlap, it says how fine a chart would tell them apart.

It runs in the browser with no server, and keeps your work there. It's written in Stet, whose pages
are experimental, and it has only been tried in Chromium.

## Using it

1. On **Gearbox**, enter up to four planetary or parallel stages, and their bearings.
2. On **Interview**, give the generator's speed, the speed of a second chart, and your resolution.
3. Answer each question by its button or key. You can change any answer, or ask about a peak that
   already worries you.
4. Read the verdict and download its report, or enter the finer chart that it asks for.

With no chart at hand, choose **Practice on a simulated turbine**. A hidden ring gear shows the finer
measurement. **Frequencies** lists every rate.

    stet run --watch    # serves it at http://127.0.0.1:8080, and needs Node 22.15 or later
    stet test           # runs the tests, a few of them in Chromium
    stet prove          # proves the claims
    stet release        # writes the site to site/dist

## How it decides

Each part has a signature: its rate, twice and three times that, and for most parts some neighbors
(sidebands). Lines that are closer than the resolution are one peak, and so is a chain of such lines.
A bearing's line is a band of ±1%, since rollers slip.

A part gains 2 points for each of its peaks that's raised and follows the shaft's speed, and loses 1
for each that's missing. To be named, it needs two such peaks, a score above 0, and a higher score
than any other part. So nothing is named from one chart alone. The interview stops once no part with
a raised peak could catch up, and offers to check the parts that it didn't reach.

## The rules

**Shaft and tooth rates are exact ratios of the tooth counts, including the planetary stage.**
- Proved: each shaft's rate is an exact fraction of the next one's, by wheel / pinion or
  1 + ring / sun. A stage's counts pass the same number of teeth on both sides of every mesh, and
  are scaled with no rounding. A rate's place on the chart is within a millionth of a hertz.
- Only tested, against figures worked out by hand: putting those together into each gear's
  signature, and the bearings' formulas, which use floating point.

**Two parts closer in frequency than the instrument can resolve are never separated by that peak.**
- Proved: if two parts have lines that close, a peak that has one line has the other, and gives both
  parts the same points whatever the answer. A part is only named if it outscores every other, so of
  two parts that ring in just the same peaks, neither is ever named over the other.
- Only tested: that no more is blurred than has to be, and that the finer chart which is asked for
  does separate the suspects.

**A peak that ignores shaft speed is never blamed on a gear,** or on a bearing.
- Proved: a peak that stays put gives no part any points. A part that's named, given as equally
  likely or given as a second fault has at least two peaks that you said move. The verdict mentions
  no part whose only raised peaks stay put. A peak only counts as moving if the two speeds would move
  it by at least the resolution.

That the interview does find the damage is only tested. Given right answers, it names every fault of
both example gearboxes on a fine chart, and on generated gearboxes the damaged part is always among
those that it gives. All that the page shows is only tested too, by page tests that read back its
questions, scores, tables and drawings. The proofs cover calls that return.

## What it doesn't do

- The scoring and the advice are rules of thumb, and haven't been tried on a real turbine's data.
  A verdict says where to look first, and doesn't replace an inspection.
- It takes the speed that you enter as exact, and the ring as fixed, with evenly spaced planets.
- It doesn't look for unbalance, looseness, a damaged cage or trouble in the generator.
- The examples' tooth counts are meant to follow NREL's 750 kW and 5 MW reference gearboxes. Their
  bearings are made up.

## The code

site/src/rules has the rules, with no vars or views. Read it in this order: `rates`, `suspects`,
`bands`, `evidence`, `verdict`, `questions`. site/src/session.stet has the saved state, and
site/src/views has the screens.

It uses Stet's look, data_table, dialog, tabs, toasts, tooltips, shortcuts and icons. These parts
might have fitted, and were left:
- extra/zoomable, since each question draws its own close-ups, at the scale of the resolution.
- extra/sortable, since a stage's place is fixed by the machine, and there are at most four.
- extra/undo, since Back only has to take the last answer off a list that's saved.
