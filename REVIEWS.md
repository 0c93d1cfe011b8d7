# Reviews

## 2027-01-09, at e20b0e5

Two bugs were found, both in the built page in Chromium 156.

### 1. A tab that the browser has put to sleep takes the drill back to its old stem

Chromium discards idle tabs to save memory, and reloads them when they're next shown. A trainee who's been sent links is likely to have such tabs.

**Input**

1. Go to `?stem=12` in one tab, and open the page in a second.
2. Have the browser discard the first tab, by "Proactive Discard" at chrome://discards. Close any debugger on that tab first.
3. In the second, go to `?stem=345`, press "4.3 m", and check. The review gives 13 marks.
4. Switch to the first tab.

**Right answer:** both tabs show no. 345 and its review. She asked for no stem, and README.md says that a reload changes nothing, "even in a tab whose address is behind another tab's". That's what happens if the tab was only frozen.

**What it did:** both tabs went to no. 12, uncut, with no question or notice. The review and her cuts on no. 345 were gone for good, though its line in the record stayed. Pressing "No. 345" brings it up uncut.

- A stem from "Drill" that she hasn't cut yet is lost in the same way, and isn't in the record to go back to.
- With unchecked cuts she's asked "Leave this stem?", though she followed no link.
- It also happens without her touching the old tab. In place of step 4, quit the browser and restore the session. Both tabs come back on no. 12.

### 2. A class that's put back gets a wrong price, if the list was full when it was removed

**Input**, with about two seconds between the presses from step 2 on

1. Press "Sawmill list", and add the lengths 2.5, 6.1, 6.7 and 7.3 m, which makes nine. The 240 mm sawlog class pays 106 for 4.3 m.
2. Remove 4.3 m, add 4.0 m, and remove the 240 mm sawlog class.
3. Press "Put back 4.3 m". The page says that the list is full, so remove 4.0 m and press it again.
4. Press "Put back the 240 mm sawlog class".

**Right answer:** that class pays 106 for 4.3 m again. README.md says that "a class or a length that's put back regains all of its prices, in whichever order several are put back".

**What it did:** it pays 98, and nothing says so. The list is saved that way. It takes an unusual run of steps.

### For the owner to decide

README.md names or allows each of these. Each was seen, and could hurt a trainee.

- **Should a yes cover cuts that were made after the question?** Leave "Leave this stem?" open in one tab. In another, check, go to the next stem and cut two logs. "Leave it" in the first then erases those two cuts. They do show behind the question.
- **Should Back ask before it ends a review?** Leave `?stem=12` for another site, check a different stem in another tab, and press Back. No. 12 opens, and that review and its cuts can't be had again.
- **Should "Sawmill list" and "Reset prices" ask first?** One press replaces a list that was typed by hand. It's gone for good after ten seconds, or at once on a reload.
- **Should a stem be practice for ever?** No. 345 was recorded as a first go again once 100 later stems had pushed it out of the record.
- **Is the browser's storage enough?** Killing the browser two seconds after a check lost that check, with no notice. A saved drill that's cut short gives a notice and a new drill, and the page has no way to get the old record back. With storage full, `?stem=345` opens with a notice, but a reload then goes to no. 70.

### What else was tried, and held

- 200 random price lists and sets of cuts on 14 stems, against a separate model of grading, volume and the best division. They included empty lists, tied prices, nine lengths with 12 classes in every grade, and a cut at every mark. The verdict, the losses, the lengths and the recorded money all agreed. At the largest list, "Drill" took under 0.1 s.
- 105 stems in a row: the record stops at 100, and two stems in three are picked. It sorts by stem number properly.
- Odd stem numbers, prices and lengths, such as a very long number, wide digits, no-break spaces and "84,5". A price that's typed and left by a click or an arrow key is saved to its own cell.
- Back and Forward with the page in the browser's cache, a frozen tab, keys pressed behind a question, and two replaced lists put back in turn.
- Double clicks on "Check my cuts" and "Next stem" at seven screen sizes, and the layout at 360 pixels.

Not tried: other browsers, touch and dragging. Which cuts follow each habit was only read, and not compared with a model.
