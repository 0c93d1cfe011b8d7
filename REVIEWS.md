# Reviews

## 2027-01-09, at e20b0e5

Two bugs were found, both in the built page in Chromium 156.

### 1. A tab that the browser has put to sleep takes the drill back to its old stem

Chromium discards idle tabs to save memory, and reloads them when they're next shown. A trainee who's been sent links is likely to have such tabs.

**Input**

1. Go to `?stem=12` in one tab, and open the page in a second.
2. Have the browser discard the first tab, by "Proactive Discard" at chrome://discards. Close any debugger on that tab first.
3. In the second, go to `?stem=345`, press "4.3 m", and check. The review gives 13 marks.
4. Switch to the first tab.

**Right answer:** both tabs show no. 345 and its review. She asked for no stem, and README.md says that a reload changes nothing, "even in a tab whose address is behind another tab's". That's what happens if the tab was only frozen.

**What it did:** both tabs went to no. 12, uncut, with no question or notice. The review and her cuts on no. 345 were gone for good, though its line in the record stayed. Pressing "No. 345" brings it up uncut.

- A stem from "Drill" that she hasn't cut yet is lost in the same way, and isn't in the record to go back to.
- With unchecked cuts she's asked "Leave this stem?", though she followed no link.
- It also happens without her touching the old tab. In place of step 4, quit the browser and restore the session. Both tabs come back on no. 12.

### 2. A class that's put back gets a wrong price, if the list was full when it was removed

**Input**, with about two seconds between the presses from step 2 on

1. Press "Sawmill list", and add the lengths 2.5, 6.1, 6.7 and 7.3 m, which makes nine. The 240 mm sawlog class pays 106 for 4.3 m.
2. Remove 4.3 m, add 4.0 m, and remove the 240 mm sawlog class.
3. Press "Put back 4.3 m". The page says that the list is full, so remove 4.0 m and press it again.
4. Press "Put back the 240 mm sawlog class".

**Right answer:** that class pays 106 for 4.3 m again. README.md says that "a class or a length that's put back regains all of its prices, in whichever order several are put back".

**What it did:** it pays 98, and nothing says so. The list is saved that way. It takes an unusual run of steps.

### For the owner to decide

README.md names or allows each of these. Each was seen, and could hurt a trainee.

- **Should a yes cover cuts that were made after the question?** Leave "Leave this stem?" open in one tab. In another, check, go to the next stem and cut two logs. "Leave it" in the first then erases those two cuts. They do show behind the question.
- **Should Back ask before it ends a review?** Leave `?stem=12` for another site, check a different stem in another tab, and press Back. No. 12 opens, and that review and its cuts can't be had again.
- **Should "Sawmill list" and "Reset prices" ask first?** One press replaces a list that was typed by hand. It's gone for good after ten seconds, or at once on a reload.
- **Should a stem be practice for ever?** No. 345 was recorded as a first go again once 100 later stems had pushed it out of the record.
- **Is the browser's storage enough?** Killing the browser two seconds after a check lost that check, with no notice. A saved drill that's cut short gives a notice and a new drill, and the page has no way to get the old record back. With storage full, `?stem=345` opens with a notice, but a reload then goes to no. 70.

### What else was tried, and held

- 200 random price lists and sets of cuts on 14 stems, against a separate model of grading, volume and the best division. They included empty lists, tied prices, nine lengths with 12 classes in every grade, and a cut at every mark. The verdict, the losses, the lengths and the recorded money all agreed. At the largest list, "Drill" took under 0.1 s.
- 105 stems in a row: the record stops at 100, and two stems in three are picked. It sorts by stem number properly.
- Odd stem numbers, prices and lengths, such as a very long number, wide digits, no-break spaces and "84,5". A price that's typed and left by a click or an arrow key is saved to its own cell.
- Back and Forward with the page in the browser's cache, a frozen tab, keys pressed behind a question, and two replaced lists put back in turn.
- Double clicks on "Check my cuts" and "Next stem" at seven screen sizes, and the layout at 360 pixels.

Not tried: other browsers, touch and dragging. Which cuts follow each habit was only read, and not compared with a model.

## 2027-01-09, second review, at b96e4be

This one looked at what the first left out: touch, dragging and habits. Two more bugs were found, both in the built page in Chromium 156. They're numbered on from the two above, whose code hasn't changed.

### 3. The stem changes when the browser loads a link ahead of time, though she never goes to it

Chromium loads and runs a page out of sight when it expects a visit. The address that it remembers for this page always has a stem's number in it. The harm is that of bug 1, but here there's no old tab, and the page is never shown.

**Input**, in a new browser, with the site served over HTTPS

1. Go to `?stem=12`, and open a new tab. Its page has a tile for the drill.
2. In the first tab, open no. 345 from the field, press "4.3 m", and check. The review gives 13 marks.
3. In the new tab, hold the mouse down on the tile for a second, move off it, and let go. That tab goes nowhere.
4. Switch to the first tab.

**Right answer:** it still shows no. 345 and its review. The ticket has a stem open on "going to such an address", and she didn't go to it.

**What it did:** it showed no. 12, uncut, with no question or notice. The review and her cuts were gone for good, though the line in the record stayed.

It also happens with no press at all, on opening another page of the same site that asks to prerender `/?stem=12`. Only prefetching it, or hovering over the tile, changes nothing. Chromium can also prerender an address that it completes as you type, which would be the likeliest way to meet this. That couldn't be tried here.

### 4. While one finger holds a cut's handle, the cut jumps to any other finger on the stem

**Input**, on no. 70 at the standard prices, by emulated touch on a screen of 1180 by 820

1. Tap the stem at 1.9, 6.2, 10.5 and 14.8 m. "Your value" is €38.28.
2. Hold the handle at 6.2 m, and keep that finger still.
3. Rest another finger on the wood at 9.0 m, let it slip 2 pixels, and lift both.

**Right answer:** the cut stays at 6.2 m, since its handle wasn't dragged.

**What it did:** the cut jumped to 9.0 m and was saved there, and "Your value" fell to €2.92. It shows on the screen, and "Undo" takes it back.

It's the same on a phone's screen, and if the resting finger comes down first. With fingers on the first two handles, nudging the first left that cut where it was, and sent the second from 6.2 to 2.0 m.

### For the owner to decide

- **Should a cut's ✕ be further from its handle on a phone?** At 390 pixels wide they overlap, and a tap on the handle's lowest 2 pixels removes the cut. A tap just beside the handle makes a new cut. "Undo" takes back either.
- **Should a price be saved as it's typed?** Type 100 over 84, and reload without pressing Enter or leaving the field. It's 84 again, with no notice.

### What else was tried, and held

- Each habit's traps, falls and loss, as recorded and as shown, against a separate model. That took 240 divisions that leaned toward the habits, half of them on random price lists, and all agreed.
- In that model, trainees who always cut 5.5 m, always cut 3.1 m, take the top price, or plan as if there were no bends or no rot. Each was found to have the matching habit in at least 34 of 40 runs of 8 stems, on both lists. A picked stem cost about 15 to 97 marks at the standard prices, where README.md says about 20 to 75.
- Dragging by the mouse or one finger, letting go off the stem, a second mouse button in mid-drag, and swiping or pinching on the wood.
- Double clicks and taps on "Start over", "Drill" and a length's ✕, and Enter held down on "Open", "Check my cuts" and "Start over". None answered a question or removed a second length.
- Prices and lengths with commas and points, in English, German, Finnish and Swedish browsers. A price that's half typed when she checks, or when another tab removes a length.
- Storage that's blocked altogether, the pages of a table of 150 pieces, and the length keys on screens down to 320 by 480 and 667 by 280.

Not tried: other browsers, a real touch screen, a pen and a screen reader.
