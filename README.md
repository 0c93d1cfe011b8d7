# Where to Cut the Stem

A drill for forest harvester trainees. You divide a felled spruce into logs, and the page shows the best division and what each of your cuts cost. It also looks for habits in your cuts, and serves stems on which your costliest habit is expensive.

It's written in Stet, and has no server. Stet's pages are experimental, and this one has been tried only in Chromium.

    stet run --watch    # serves it on port 8080, and needs Node 22.15 or later
    stet test           # runs the tests, some of which need Chromium
    stet prove          # proves the claims
    stet release        # writes the site to site/dist

## Using it

1. **Cut.** Click the stem, or press a length to cut the next log. Drag a handle to move a cut. Pointing at the stem measures a log before you cut it.
2. **Check.** Your division is shown above the best one, with the money that was lost at each cut.
3. **Go on.** Once a habit shows, two stems in three are picked to punish it. "Drill" gives you such a stem for any habit.

You can change the price list's limits, prices and lengths at any time. The list, your cuts and your last 100 stems are kept in the browser.

## How it reckons

The stems and the standard prices are made up for the drill, and aren't any mill's.

- Cuts fall on marks 10 cm apart. The top, past the last cut, is always waste.
- A log sells as the best-paying grade that's bought in its exact length and whose limits it keeps. Its bend is the furthest that its center strays from the line between its ends. Its rot is the worst at any of its marks, as a share of the diameter.
- Volume comes from the length and the thin end, with 10 mm of taper a meter, to the nearest liter. Value is rounded down to a cent, and marks to a whole percent.
- A *trap* is a point where following a habit was sure to lose at least 20 cents. A habit shows when, over your last 8 stems, you fell for at least two of its traps, and for more than half of them.
- To punish a habit, the page grows 40 stems, and serves the one where an operator with only that fault gets the lowest marks.
- Only your first check of a stem is recorded. Changing prices afterward changes the review on the screen, but not the record.

## What's proved

These hold for every stem, price list and set of cuts, whenever the calculation returns an answer. The claims are in site/src/rules.

| Rule | File |
|-|-|
| Logs and waste add up to the stem's exact length, and each piece begins where the last one ended. | division.stet |
| The best value is exact: no cuts at the marks earn more, and the best cuts earn just that. | best.stet |
| A division gets full marks if it matches the best value, and only then. | marking.stet |
| A log that breaks a grade's limit on thin end, bend or rot is never sold as that grade. It gets the highest price among the grades whose limits it keeps. | grading.stet |
| The losses at each cut and in the top are never negative, and add up to the money lost. | best.stet |
| On any one stem, a habit is never blamed for more than was lost, nor found in a division with the best value. | evidence.stet |
| Checking again, after you've seen the best division, leaves the record as it was. | drill.stet |

## What's only tested

- The formula for volume, and the growing of stems.
- Which cuts count as following a habit, which habit is the costliest, and the choice of a stem to punish it. A simulated operator with each of the six habits is found to have that one. None of this has been tried on real trainees.
- Editing the price list, and the record's totals.
- All that the page draws, and how it answers the pointer, touch and the keyboard. The tests read its figures back and compare them with ones that were worked out separately.

That saved cuts lie on their stem is checked whenever they're loaded or changed.

## The code

site/src/rules has the rules, with no vars or views. site/src/session.stet has the page's state, and site/src/views draws it.

It uses Stet's look, data_table, undo, tabs, dialog, toasts, shortcuts and icons. It leaves out these parts:

- **zoomable**, since it takes drags and double clicks, which here move and place cuts. On a narrow screen the stem scrolls, under an overview.
- **panes** and **range_slider** for the cuts, since panes are sized in pixels and not marks, and the slider has only two thumbs.
- **data_table's grid** for the price list, since a grade's column mixes limits and prices, whose ranges differ. Its cells are plain fields.
- **tooltips**, since the gauge under the stem does that job, and works by touch too.
