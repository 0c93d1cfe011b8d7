# Where to Cut the Stem

A drill for forest harvester trainees. You divide a felled spruce into logs, and the page shows the best division and what each of your cuts cost. It also looks for habits in your cuts, and serves stems on which your costliest habit is expensive.

It's written in Stet, and has no server. Stet's pages are experimental, and this one has been tried only in Chromium.

    stet run --watch    # serves it on port 8080, and needs Node 22.15 or later
    stet test           # runs the tests, some of which need Chromium; --scripts adds those in test/
    stet prove          # proves the claims
    stet release        # writes the site to site/dist

## Using it

1. **Cut.** Click the stem, or press a length to cut the next log. Drag a handle to move a cut. While you hold it, other fingers on the stem move, make and remove no cut. Pointing at the stem measures a log before you cut it.
2. **Check.** Your division is shown above the best one, with the money that was lost at each cut.
3. **Go on.** Once a habit shows, two stems in three are picked to punish it. "Drill" gives you such a stem for any habit, and asks first if you have cuts that haven't been checked.

You can change the price list's limits, prices, lengths and diameter classes at any time. Each grade has a table of its classes and lengths, under "Diameter classes", where Tab and the up and down arrows move between prices. If a grade has several classes, the main table shows the range of its prices, which leads there. "Sawmill list" loads a list with four classes of sawlog, and "Reset prices" the standard one. Both ask first, unless the list in force is one of those two. The list, your cuts and your last 100 stems are kept in the browser. If another tab has changed the drill without this one hearing of it, your next step is dropped, and you're shown the newer drill.

The browser's storage is the only copy. It can be cleared, a browser that's killed can lose a minute of saves, and of two saves within a few milliseconds in two tabs, one may be lost. A length, a class or a whole list that's been removed or replaced can be put back for only ten seconds.

"Start over" is how a computer is handed to the next trainee. So it erases the record and always goes back to stem no. 70, which then counts as a first go.

### Opening a stem by its number

Type a number beside the stem's heading and press "Open", or press a stem's number in your record. The page's address always ends in the number of the stem on the screen, as in `?stem=345`, so you can copy it and send it. **The link carries only the stem. Everyone cuts it at her own prices,** so a class that wants to compare its marks has to agree on a price list first.

- A stem that's opened comes up uncut, and isn't picked for a habit. If it's in your record already, it's for practice.
- If you have cuts that haven't been checked, you're asked first, by a link too. If you keep them, the stem and its address stay.
- An address opens its stem only when you go to it afresh, by a link, a bookmark or typing it. That includes a link that you open in a background tab, and one that failed to load and is reloaded. If the browser loaded it ahead of time, it opens when you really go there, and asks then about any unchecked cuts.
- A reload, a tab that wakes or is restored, and Back and Forward all show the stem that you're on, with no question. The address then has that stem's number. An address without a number shows that stem too.
- Asking for the stem that's on the screen changes nothing.
- A number is written in digits alone, from 1 to 999999, with any spaces around it. Anything else gets a message, and the stem stays.
- Changing stems adds no steps to Back.
- A browser has one drill, so a link that's opened in a new tab changes the stem in your other tabs too.

The rule on addresses has these limits, since the page knows only what the browser tells it:

- It has been tried only in Chromium. A browser that loads a link ahead of time without saying so is taken to have opened it in a background tab.
- When you reload the browser's error page, the page isn't told what failed, so each tab keeps a note of the stem that it last showed. An address with that number is taken for a reload, and any other for a link. So a failed link to that very stem has to be followed again, and a step Back that failed can open an earlier stem when it's reloaded.
- A link is forgotten if its tab is put to sleep or restored before it has loaded, or before you've answered its question.

## How it reckons

The stems, the standard prices and the sawmill list are made up for the drill, and aren't any mill's.

- Cuts fall on marks 10 cm apart. The top, past the last cut, is always waste.
- A log sells as the best-paying grade that's bought in its exact length and its class, and whose limits it keeps. Its bend is the furthest that its center strays from the line between its ends. Its rot is the worst at any of its marks, as a share of the diameter.
- A grade has 1 to 12 *classes*, each with its own price for every length. The first begins at the grade's minimum thin end, and a log is in the last one that begins at or below its own. A blank price there means that the grade doesn't buy the log, whatever other classes pay. A class is *unused* while the next one begins at or below the minimum.
- Where a log's grade has several classes, the gauge and the tables give its class and price, and how far it fell short of the nearest thicker class that pays more for its length.
- A new class has to begin above the minimum, and starts with the prices of the class that it splits. A new length copies the nearest one in every class.
- A class or a length that's put back regains all of its prices, in whichever order several are put back, and a class comes back even if the minimum has passed it. For a length that was added meanwhile, a class gets its own price for the nearest length. For a class that was added meanwhile, a length gets its price for the class below. A tab knows only of its own removals, so one that another tab has put back counts as added meanwhile. If you add one again by hand, a class and a length can be removed with different figures for the price that they share, and the one that's put back last decides.
- Volume comes from the length and the thin end, with 10 mm of taper a meter, to the nearest liter. Value is rounded down to a cent, and marks to a whole percent.
- A *trap* is the start of one of your logs or offcuts, if following a habit from there was sure to lose at least 20 cents. That limit is the same at any prices, so at €1 a cubic meter there may be no traps. A habit shows when, over your last 8 stems, you fell for at least two of its traps, and for more than half of them.
- An *offcut* is a piece whose length isn't on the price list. For habits, offcuts that lie end to end count as one. Its traps are counted once, where it begins, and its loss is the sum of its pieces' losses. The picture and the table show each piece with its own loss. The top is no offcut, and isn't judged.
- A joined offcut stays waste, even if its whole length is on the list and would have sold. It can follow no habit but "Dumping all rot".
- Waste of a listed length is a *spoiled log*. It's never joined to anything, so a rotten 5.5 m log counts as "Leaving rot in".
- Waste *dumps* rot if it holds some, ends in sound wood, and has no sound stretch as long as the shortest log. Dumping is a trap only if it was sure to lose 20 cents, whether in one piece or in slices.
- A sold log *drops a class* if a shorter one from the same start would have sold as the same grade, in a class that pays more than the log's own. Both prices are those for the log's own length. Stems that were recorded before this habit was added have no traps of it.
- To punish a habit, the page grows 40 stems, and serves the one where an operator with only that fault gets the lowest marks. Where the habit leaves that operator a choice, she makes the cut that costs least. The stem need only cost her a cent. At the standard prices it costs about 20 to 75 marks, and with prices that hardly differ it may be 4. "Dropping a class" costs about 15 to 25 on the sawmill list, and nothing on the standard one. The stem stays if you then change the prices, and says so if it no longer punishes.
- Only your first check of a stem is recorded, at the prices of that moment. Changing them afterward changes the review on the screen, but not the record. If a stem that's in your record is drawn or opened again, it's for practice.

## What's proved

These hold for every stem, price list and set of cuts. Dividing a stem, finding its best division and marking it are proved always to return an answer, short of running out of memory. The other rules hold whenever their calculation returns one. The claims are in site/src/rules, unless they're in app.stet.

| Cutting and marking | File |
|-|-|
| Logs and waste add up to the stem's exact length, and each piece begins where the last one ended. | division.stet |
| The best value is exact: no cuts at the marks earn more, and the best cuts earn just that. | best.stet |
| A division gets full marks if it matches the best value, and only then. Other marks are its share of that value, rounded down. | marking.stet |
| A log that breaks a grade's limit on thin end, bend or rot is never sold as that grade. It gets the highest price among the grades whose limits it keeps. | grading.stet, division.stet |
| In each grade, a log's price is the one for its length in the last class that begins at or below its thin end, and no other class's. | prices.stet, grading.stet |
| A class is unused just when no log that keeps the grade's minimum is in it. The class that a log fell short of pays more for its length, no nearer one does, and there's none only if no thicker class pays more. | prices.stet |
| Volume follows the formula above, to the nearest liter, with 355/113 for pi. | grading.stet |
| The losses at each cut and in the top are never negative, and add up to the money lost. | best.stet |
| Changing a price or a grade's limits, or adding or removing a length, changes nothing else on the list. A length is always added if there's room. | prices.stet |
| A class is refused just when it's already there, isn't above the minimum or would be the thirteenth, and the list then stays as it was. Removing one sends its logs to the class below, and changes no other price. | prices.stet |
| Removing a length or a class sets aside all of its prices, and those that it shares with one that's waiting to be put back, however full the list is. It's always put back if there's room, gets those prices, and changes no other. Keeping track of which are waiting, and pricing what was added meanwhile, are only tested. | removals.stet |
| Once you've been asked about replacing your price list, only a yes replaces it. The yes also covers any edits that another tab has made since you were asked. That it asks whenever you've edited the list is only tested. | app.stet |
| Adding a class changes no piece's grade or value, nor the best value or your marks, nor any habit's traps or loss. | splitting.stet |

| Coaching | File |
|-|-|
| On any one stem, a habit is never blamed for more than was lost, nor found in a division with the best value. | evidence.stet |
| Slicing an offcut into two shorter offcuts changes neither your marks, nor any habit's traps or loss. | evidence.stet |
| Offcuts that meet are always joined, and a piece of a listed length never is. Joining leaves the total loss as it was. | spans.stet |
| An offcut, joined or not, follows no habit but "Dumping all rot". | habits.stet |
| A cut follows "Dropping a class" just when it meets the rule above. It's only tested that the habit's traps come from those cuts. | habits.stet |
| Traps are counted once at the start of each log or joined offcut. They're just those that were sure to lose 20 cents or more, and a habit is blamed for just the ones that you fell for. | evidence.stet |
| A habit shows just when the last 8 stems meet the rule above. The costliest habit is one that shows, and none that shows has cost more. | evidence.stet, coach.stet |
| The next stem's target is the costliest habit, unless the last two in the record were both picked. | coach.stet |
| The operator with one habit makes the cheapest cut that follows it, and a perfect cut where it doesn't apply. She stops only when nothing more would sell. | habits.stet |
| A stem that's "Picked to punish" a habit costs that operator money at your prices when it's picked, and none of the 40 that were tried gives her lower marks. The search gives up only if she loses nothing on any of them. | coach.stet, app.stet |

| Your record | File |
|-|-|
| A first check adds just one attempt, with the marks and habits of your cuts on that stem at your own prices. It drops none, except the oldest of 100. | drill.stet, app.stet |
| Checking again leaves the record as it was, however you've tried again and moved your cuts in between. No stem is in the record twice, but one that has dropped out of your last 100 counts as new. | drill.stet |
| Nothing else changes the record, apart from "Start over", which happens only after a yes. | drill.stet, app.stet |
| A new stem replaces cuts that haven't been checked only after a yes, whether it's served or opened by its number. The yes also covers any cuts that another tab has made since you were asked. | app.stet |
| A stem that's opened by its number begins uncut, and isn't picked for a habit. Asking for the one that you're on never begins it again. Telling a fresh visit from a tab that comes back is only tested. | drill.stet, app.stet |
| Text is read as a stem's number just when, without the spaces around it, it's the digits of a number from 1 to 999999, and it's read as that number. | forest.stet |
| Any cuts count as unchecked once you change them or try again, on a practice go too, and none do after a check. So a new stem can replace checked cuts without asking. | drill.stet |

### Where the proofs stop

- **What the page draws** is only tested. The record and the review get their marks from the same proved calculation, but nothing proves that the review gives it the right stem, cuts and prices.
- **That each control does the right thing** is only tested. This covers the price list's fields and buttons, which number a link or a press opens, and that "Next stem" asks for the right habit and serves the stem that was found among 40 random ones.
- **Saving.** It's proved that the page saves your drill and prices in only three ways: a step in the drill, a change of prices and "Start over". That takes on trust one line that asks the browser whether it's loading the page ahead of time. Opening a stem can't reach the change of prices. That a step changes only the drill on the screen, and only by the rules above, is only tested. Nothing is proved about what the browser then does with its storage.
- **Which cuts count as following a habit** is only tested, apart from the rules above on offcuts and on dropping a class. The other coaching rules take it as given.
- **A joined offcut's loss** is proved only as part of the stem's total. That each one loses just the sum of its own pieces' losses is only tested.
- **Adding a class** leaves the picking of stems as it was, but that's only tested.
- The claims in app.stet cover every control, but rest on Stet's experimental model of a page.

## What's only tested

- The growing of stems. All 999,999 are grown, and a checksum shows that none has changed, since a saved drill or a link holds only its stem's number. Growing one takes nothing but that number, and a few are compared across browser profiles and ways of opening them, though only in Chromium.
- That the address follows the stem, adds no steps to Back, and opens a stem only on a fresh visit. test/arrivals.mjs has Chromium itself put tabs to sleep, restore them, go Back and prerender links, each with a review on the screen and with an unchecked cut.
- Which cuts count as following a habit. They're compared with a plain description of each habit, on generated stems and prices, and so is all that's found in a generated division. A simulated operator with each of the seven habits is found to have that one, on one run of 8 stems, with the sawmill list for the seventh. A trainee who never sells rot is found out on at least three runs in four, whether she takes it off whole or in half-meter slices. None of this has been tried on real trainees.
- That a tab which has missed another's saves spoils none of them, that taking back a reset or the sawmill list asks before it replaces newer prices, that putting a length or a class back replaces only its own prices, and that a picked stem says when it no longer punishes.
- Which of two grades that pay the same a log gets, which length is the nearest for a new one to copy, and the record's totals. Runs of changes to the list are compared with a plain sheet of figures.
- That a record, cuts and prices from before there were classes load as they were. The test's files were saved by that version of the page.
- All that the page draws, and how it answers the pointer, touch and the keyboard, including a second finger during a drag. Touch is only emulated. The tests read its figures back, at the standard prices and at edited ones, and compare them with ones that were worked out separately.

## What's checked as it runs

Saved cuts have to lie on their stem, and a price list has to have at most nine lengths, in order and each once, and in each grade at most 12 classes, in order, each once and with a price for every length. Both are checked whenever they're loaded or changed, and cuts are checked for their order when they're loaded. Saved text that fails is set aside, and the page says so and starts with a new drill or the standard prices.

## The code

site/src/rules has the rules, with no vars or views. site/src/session.stet has the page's state, and site/src/views draws it.

It uses Stet's look, data_table, undo, tabs, dialog, toasts, shortcuts and icons. It leaves out these parts:

- **zoomable**, since it takes drags and double clicks, which here move and place cuts. On a narrow screen the stem scrolls, under an overview.
- **panes** and **range_slider** for the cuts, since panes are sized in pixels and not marks, and the slider has only two thumbs.
- **data_table's grid** for the price list, since a grade's column mixes limits and prices, whose ranges differ. A grade's classes leave it too, since it edits the fixed fields of a row's type, while the lengths here come and go, and nine of them have to fit a phone. The cells of both are plain fields, which take one tap.
- **tooltips**, since the gauge under the stem does that job, and works by touch too.
