# Where to Cut the Stem

This is a drill for people who are learning to run a forest harvester. A harvester cuts each felled tree into logs, and what a log earns depends on its length, its thickness, its bends and its rot. Here you divide a spruce stem yourself, and the page shows you the best division and what each of your cuts cost. It also looks for habits in your cuts, and serves stems on which your costliest habit is expensive.

## Start it

You need Stet, and Node 22.15 or later. Run this command in the project's folder, and then open http://127.0.0.1:8080.

    stet run --watch

The drill runs in your browser, and has no server of its own. Stet's pages are experimental, and this one has been tried only in Chromium.

## Divide your first stem

A new browser begins on spruce no. 70, at the standard prices. The stem is 19.26 m long, and the dark core at its thick end is rot.

1. Press "3.1 m", "4.3 m" and "3.7 m", under the stem. Each button cuts the next log. The first is too rotten to sell, and the other two are sawlogs, so "Your value" is €29.52.
2. Press "Check my cuts". You get 56 marks out of 100, because the best division earns €52.68. It's drawn under yours, and red figures show where the other €23.16 went. Your first cut cost €15.23, since it threw away good wood with the rot.
3. Press "Try this stem again", and then "Clear". Press "Trim" 17 times, which takes off just the rotten 1.7 m.
4. Press "3.1 m", "5.5 m", "3.1 m" and "3.7 m", and check again. These logs earn €52.68, so you get full marks. Your record keeps the 56 from your first go.
5. Press "Next stem" to go on.

You can also click the stem to cut it, and drag a handle to move a cut. Pointing at the stem measures a log before you cut it.

## What's proved, and what's only tested

A rule that's *proved* has been shown to hold for every stem, price list and set of cuts. One that's *only tested* has been tried on examples.

The sums are proved: how a stem is divided, what its logs earn, what the best value is and what marks you get. So are most of the rules on editing prices, counting habits and keeping your record.

What the page draws, and how it answers the mouse, the keyboard and touch, is only tested. So are the growing of stems, the page's address, and most of the rules on which cuts follow a habit. The coaching hasn't been tried on real trainees.

That's all that you need to begin. The rest of this page is for looking things up.

## The rules

A rule is only tested unless it's said to be proved. The files that are named are in site/src/rules, apart from app.stet and session.stet in site/src.

### Cutting and marking

Cuts fall at positions 10 cm apart. The *top*, past the last cut, is always waste. While one finger or the mouse holds a cut, no other moves, makes or removes one.

These rules are proved, in division.stet, best.stet and marking.stet:

- Logs and waste add up to the stem's exact length, and each piece begins where the last one ended.
- The best value is exact. No cuts at those positions earn more, and the best cuts earn just that.
- A division gets full marks if it matches the best value, and only then. Other marks are its share of that value, rounded down to a whole percent.
- The losses at each cut and in the top are never negative, and add up to the money lost.

### What a log earns

The stems, the standard prices and the sawmill list are made up for the drill, and aren't any mill's.

Each grade has limits on a log's thin end, bend and rot. A log's *bend* is the furthest that its center strays from the line between its ends. Its *rot* is the worst at any of its positions, as a share of the diameter. A grade also has 1 to 12 diameter *classes*, each with its own price for every length. The first class begins at the grade's minimum thin end.

These rules are proved, in grading.stet, division.stet and prices/lookups.stet:

- A log sells as the best-paying grade that buys it and whose limits it keeps. It's never sold as a grade whose limits it breaks.
- In each grade, a log's price is the one for its exact length, in the last class that begins at or below its thin end. If that price is blank, the grade doesn't buy the log, whatever other classes pay.
- Volume comes from the length and the thin end, with 10 mm of taper a meter and 355/113 for pi, to the nearest liter. Value is rounded down to a cent.
- A class is *unused* just when no log that keeps the grade's minimum is in it, which is while the next class begins at or below the minimum.
- The class that a log *fell short of* is the nearest thicker one that pays more for its length. There's none only if no thicker class pays more.

Of two grades that pay the same, a log gets the one that's listed first. Where its grade has several classes, the gauge under the stem and the tables give its class, its price and how far it fell short.

### Changing the price list

You can change the limits, prices, lengths and classes at any time. The list has room for nine lengths. Each grade has a table under "Diameter classes", where Tab and the up and down arrows move between prices. If a grade has several classes, the main table shows the range of its prices, which leads there.

A new length copies the nearest one's prices in every class. "Sawmill list" loads a list with four classes of sawlog, and "Reset prices" loads the standard one. Both ask first, unless the list in force is one of those two.

These rules are proved, in prices/, splitting.stet and app.stet:

- Changing a price or a grade's limits, or adding or removing a length, changes nothing else on the list. A length is always added if there's room.
- A new class is refused just when it's already there, isn't above the minimum or would be the thirteenth. The list then stays as it was.
- A new class starts with the prices of the class that it splits. So it changes no piece's grade or value, nor the best value or your marks, nor any habit's traps or loss. That it leaves the picking of stems as it was is only tested.
- Removing a class sends its logs to the class below, and changes no other price.
- The step that overwrites your list, whatever is in it, is taken only after a yes. The yes also covers any edits that another tab has made since you were asked. It's only tested that you're asked whenever you should be, and that each question needs its own yes.

### Putting things back

A length, a class or a whole list that's been removed or replaced can be put back for only ten seconds. Putting a list back asks first if you've changed the prices since.

These rules are proved, in removals.stet:

- Removing a length or a class sets aside all of its prices, however full the list is. That includes those that it shares with one that's waiting to be put back.
- It's always put back if there's room, even if it's a class that the minimum has passed. It regains those prices, and changes no other.

Keeping track of which ones are waiting is only tested, and so are these rules:

- Several can be put back in any order, and no price is lost. But if you add one again by hand, a class and a length can be removed with different figures for the price that they share. Then the one that's put back last decides.
- For a length that was added meanwhile, a class gets its own price for the nearest length. For a class that was added meanwhile, a length gets its price for the class below.
- A tab knows only of its own removals, so one that another tab has put back counts as added meanwhile.

### Habits

An *offcut* is a piece whose length isn't on the price list. Waste of a listed length is a *spoiled log*, and is judged as a log, so a rotten 5.5 m log counts as "Leaving rot in". The top is neither, and isn't judged.

A *trap* is the start of one of your logs or offcuts, if following a habit from there was sure to lose at least 20 cents. That limit is the same at any prices, so at €1 a cubic meter there may be no traps.

Waste *dumps* rot if it holds some, ends in sound wood, and has no sound stretch as long as the shortest log. Dumping is a trap only if it was sure to lose that much both in one piece and in slices.

These rules are proved, in spans.stet, habits.stet, evidence.stet and coach.stet:

- For habits, offcuts that lie end to end are always joined into one, and a piece of a listed length is never joined to anything. Joining leaves the total loss as it was.
- Slicing an offcut into two shorter offcuts changes neither your marks, nor any habit's traps or loss.
- An offcut, joined or not, follows no habit but "Dumping all rot".
- A sold log follows "Dropping a class" just when a shorter one from the same start would have sold as the same grade, in a class that pays more than the log's own. Both prices are those for the log's own length. It's only tested that the habit's traps come from those cuts.
- Each trap is counted once, at the start of a log or a joined offcut, and nothing else is counted. A habit is blamed for just the traps that you fell for.
- On any one stem, a habit is never blamed for more than was lost, nor found in a division with the best value.
- A habit *shows* just when, over your last 8 stems, you fell for at least two of its traps, and for more than half of them. The costliest habit is one that shows, and none that shows has cost more.

Beyond those rules, the proofs take as given which cuts follow a habit.

A joined offcut stays waste, even if its whole length is on the list and would have sold. Its loss is the sum of its pieces' losses, and the picture and the table show each piece with its own. Stems that were recorded before "Dropping a class" was added have no traps of it.

### Stems that punish a habit

Once a habit shows, two stems in three are picked to punish it. The page grows 40 random stems, and tries each on an operator who has only that fault. "Drill" gives you such a stem for any habit. The stem stays if you then change the prices, and says so if it no longer punishes.

These rules are proved, in habits.stet, coach.stet and app.stet:

- The next stem is to punish the costliest habit, unless the last two in your record were both picked.
- The operator makes the cheapest cut that follows her habit, and a perfect cut where it doesn't apply. She stops only when nothing more would sell.
- A stem that's "Picked to punish" a habit costs her at least a cent, at your prices when it's picked, and none of the 40 gives her lower marks. The search gives up only if she loses nothing on any of them.

In a trial of 50 picks for each habit, a picked stem cost her 18 to 98 marks at the standard prices. "Dropping a class" cost 9 to 29 on the sawmill list, and costs nothing on the standard one. Those aren't limits: a second trial had a stem that cost 15, and with prices that hardly differ it may be 4.

### Your record

These rules are proved, in drill.stet and app.stet:

- Your first check of a stem adds just one attempt, with the marks and habits of your cuts at your prices of that moment. It drops none, except the oldest of 100.
- No stem is in the record twice. One that's there is for practice, whether you try it again or it's drawn or opened again. One that has dropped out of your last 100 counts as new.
- Nothing else changes the record, apart from "Start over", which happens only after a yes.
- Any cuts count as *unchecked* once you change them or try again, on a practice go too, and none do after a check.
- A new stem replaces unchecked cuts only after a yes, whether it's served, opened by its number or linked to. The yes also covers any cuts that another tab has made since you were asked. Checked cuts can be replaced without asking.

The review on the screen follows any prices that you change after a check. "Start over" is how a computer is handed to the next trainee. So it erases the record and always goes back to no. 70, which then counts as a first go.

### Opening a stem by its number

Type a number beside the stem's heading and press "Open", or press a stem's number in your record. A number that can't be read gets a message, and the stem stays.

These rules are proved, in forest.stet, drill.stet and app.stet:

- Text is read as a stem's number just when, without the spaces around it, it's the digits of a number from 1 to 999999. It's then read as that number.
- A stem that's opened begins uncut, and isn't picked for a habit.
- Asking for the stem that you're on never begins it again. That it changes nothing else is only tested.

### Links and the address

The page's address always ends in the number of the stem on the screen, as in `?stem=345`, so you can copy it and send it. **The link carries only the stem. Everyone cuts it at her own prices,** so trainees who want to compare their marks have to agree on a price list first.

- An address opens its stem only when you go to it afresh, by a link, a bookmark or typing it. That includes a link that you open in a background tab, and one that failed to load and is reloaded.
- If the browser loaded the link ahead of time, it opens, or asks about unchecked cuts, only when you really go there.
- If you answer that you'll keep your cuts, the stem and its address stay.
- A reload, a tab that wakes or is restored, Back and Forward all show the stem that you're on, with no question. So does an address without a number.
- Changing stems adds no steps to Back.

The page knows only what the browser tells it, so these rules have limits:

- A browser that loads a link ahead of time without saying so is taken to have opened it in a background tab.
- When you reload the browser's error page, the page isn't told what failed, so each tab keeps a note of the stem that it last showed. An address with that number is taken for a reload, and any other for a link. So a failed link to that very stem has to be followed again, and a step Back that failed can open an earlier stem when it's reloaded.
- A link is forgotten if its tab is put to sleep or restored before it has loaded, or before you've answered its question.

### Saving, and several tabs

The price list, your cuts and your record are kept in the browser's storage, which is the only copy. It can be cleared, and a browser that's killed can lose a minute of saves. Of two saves within a few milliseconds in two tabs, one may be lost. What was saved before there were classes still loads as it was.

A browser has one drill, so a link that's opened in a new tab changes the stem in your other tabs too. A tab that has missed another's saves spoils none of them. If it missed a change to the drill, your next step is dropped, and you're shown the newer drill.

It's proved, in app.stet and session.stet, that the page saves your drill and prices in only three ways: a step in the drill, a change of prices and "Start over". Opening a stem can't reach the change of prices. It's only tested that a step changes just the drill on the screen, and just by the rules above.

Two rules are checked as the page runs, whenever the data is loaded or changed:

- Cuts have to lie on their stem. Their order is checked when they're loaded.
- A price list's lengths, and each grade's classes, have to be in order, each there once and no more than there's room for. Every class needs a price for every length.

Saved text that fails is set aside. The page says so, and starts with a new drill or the standard prices.

## For the programmer

    stet test           # runs the tests, some of which need Chromium; --scripts adds those in test/
    stet prove          # proves the claims
    stet release        # writes the site to site/dist

In site/src, rules/ has the rules, with no vars or views. session.stet has the page's state, address.stet runs its address, and views/ draws it. The page tests are beside them in a file for each subject, such as putting_back.tests, and their helpers are in support/.

### Where the proofs stop

- Dividing a stem, finding its best division and marking it are proved always to return an answer, short of running out of memory. The other proved rules hold whenever their calculation returns one.
- The record and the review get their marks from the same proved calculation, but nothing proves that the review gives it the right stem, cuts and prices.
- Nothing proves that a control does the right thing. That goes for the price list's fields and buttons, for which number a link or a press opens, and for "Next stem" asking for the right habit and serving the stem that was found.
- The claims in app.stet cover every control, but rest on Stet's experimental model of a page.
- The claim on saving takes on trust one line, which asks the browser whether it's loading the page ahead of time. That's in `is_loaded_ahead`, the only function that may use the AnyScript opt-out. Nothing is proved about what the browser does with its storage.

### How the rest is tested

- The page tests run the example above. They read the page's figures back, at standard and edited prices, and compare them with ones that were worked out separately. Touch is only emulated. The old saves that they load were written by the page as it was before classes.
- All 999,999 stems are grown, and a checksum shows that none has changed, since a saved drill or a link holds only its stem's number. Growing one takes nothing but that number, and a few are compared across browser profiles and ways of opening them.
- test/arrivals.mjs has Chromium itself put tabs to sleep, restore them, go Back and prerender links, each with a review on the screen and with an unchecked cut.
- Each habit's cuts, and all that's found in a division, are compared with a plain description of the habits, on generated stems and prices. A simulated operator with each of the seven habits is found to have that one, on one run of 8 stems, with the sawmill list for the seventh. A trainee who never sells rot is found out on at least three runs in four, whether she takes it off whole or in half-meter slices.
- Runs of changes to the price list are compared with a plain sheet of figures.

### Stet's parts

The page uses Stet's look, data_table, undo, tabs, dialog, toasts, shortcuts and icons. It leaves out these parts:

- **zoomable** takes drags and double clicks, which here move and place cuts. On a narrow screen the stem scrolls instead, under an overview.
- **panes** and **range_slider** don't suit the cuts, since panes are sized in pixels and not along the stem, and the slider has only two thumbs.
- **data_table's grid** doesn't suit the price list, since a grade's column mixes limits and prices, whose ranges differ. Nor does it suit a grade's classes, since it edits the fixed fields of a row's type, while the lengths here come and go, and nine of them have to fit a phone. The cells of both are plain fields, which take one tap.
- **tooltips** aren't needed, since the gauge under the stem does that job, and works by touch too.
