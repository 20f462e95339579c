# Reviews

The five bugs below have since been fixed. The owner has settled the six questions: the page stays as it is, and README.md gives each limit.

## 8 January 2027, at 60e1338

Two bugs, both in the page. None was found in the sharing, a mark, a round or a merge.

**Tried** on the built site in Chromium, with real key, mouse and touch events:

- 45 drawn sheets, with figures up to their limits, each taken through a mark, a merge and a round. The CSV and the saved sheet matched a model written for this review, and 20 merges were rightly refused.
- Odd names, dates and figures, pastes with blanks, quotes or too many rows, estimates, sorted grids and double clicks.
- Files that were empty, cut short or doubled, a full storage, two tabs, replacing a sheet and getting it back, and a merge on a phone.
- Printing to A4, with long names and with 150 shelters.
- Size. With 100,000 packs of each supply, an edit takes about 1 s for 500 shelters and 6 s for 2,000.

Not tried: another browser or language, or a screen reader.

### Bugs

Each starts from the example, counted on 8 January 2027.

**1. In a sorted grid, a figure goes to another shelter than the one that she clicked.**

- Input: click the heading "Maize days of cover", so that the ridge is first and the clinic second. Click the ridge's maize on hand and type 400, without Enter. Click the clinic's maize on hand, just below it, type 75 and press Enter.
- Right: the ridge has 400 kg, the clinic has 75, and Guara-Guara school still has 300. She clicked the clinic's cell, and README.md says that leaving a field saves it. Enter in place of the click does go to the clinic.
- Seen: the click selects the school. Its 300 kg become 75, and the clinic keeps 60. That's saved with no message, and the school is sent 49 sacks. The rows move as she clicks, so the wrong cell is under her pointer and looks like the right one. A double click does the same, and so does a grid sorted by people or by delivery day, when the first entry moves its row.

**2. "Replace this sheet?" promises an Undo that may not be there, and then the old sheet is lost.**

- Input: rename a shelter, and choose New, Empty sheet. The question says "Undo can bring the present one back until you close or reload this page." Click Replace. Then, without closing or reloading, either (a) open a second tab and click Add boat there, or (b) add a boat, and add 25 shelters, each with a name, people, a day and four stocks, which is 201 edits.
- Right: Undo brings the old sheet back, as she was told. Or else the question doesn't promise that, so that she knows to download it first.
- Seen: in (a), Undo is disabled in the first tab. In (b), it stops after 200 steps, at the empty sheet. Either way the page can't bring the old sheet back, and gives no warning. README.md mentions neither limit.

### For the owner to decide

README.md describes each of these, and each could hurt someone.

1. **A shelter that closes while its boat is under way can't be merged, and README.md's first way round it puts the stock wrong.** Mark Boa Viagem as left, with 43 sacks of maize, which leaves 67 in the warehouse. To merge the mission into the church, click "Not left after all", merge, and mark the boat again. The page now has 21 sacks aboard and 89 in the warehouse, so 22 that are on the river count as on the shelves. Should packs aboard follow the people?
2. **A shelter with an unknown population can't be merged.** The camp into the school is refused until she types a figure. A guess typed to get past that looks like a count, and ends the notice. Should the merge go ahead, and stay listed for attention?
3. **Whoever is cut off longest drops out of the figure for an airdrop.** With the clinic's day on 21 January, maize has 15 sacks missing. On 22 January it has none, and "Before the boat comes" is gone. Those sacks are then among the packs short.
4. **Days without count as days of cover.** With its day on 21 January, the clinic gets one sack and shows "1.0 → 13.8", though it goes 12 days without. Those days are in red and listed for attention, but the sharing and a sort by cover treat it as the best off.
5. **A recount counts a delivery twice, unless a round comes first.** Mark Esperança as left, change "Stock counted on" to 10 January, and type the school's 2,088 kg, which include the delivery. Its 46 sacks are still aboard, so its cover is 17.1 days and not 8.1. It's listed for attention, but only as having a day before the count.

## 8 January 2027, a second review, at ac1f22f

Three more bugs, all in entering figures in the grid. The code is as it was for the review above, so its two bugs are still open.

**Tried** on the built site in Chromium, where that review didn't look:

- Typing down a column and along a row, adding and removing a shelter in a sorted grid, scrolling away from a half-typed entry, and Ctrl+Z in a field or behind a dialog.
- Entering figures by touch, at a phone's size and a tablet's.
- Figures in nine browser languages, three of them Portuguese, and days in Portuguese words. Each was read rightly or refused.
- Unreadable figures in the warehouse's and the boats' fields, and double clicks on a boat's Remove and on "Start the round".
- Killing the browser 0.3 s after a mark, blocked storage, and a host that hangs or answers 404 or 503.
- A file with a byte-order mark, one opened twice, names like formulas in the CSV, the playback with packs aboard, and printing a grid of 120 shelters.

Not tried: another browser, a real phone or its keyboard, or a screen reader. Touch and the languages were Chromium's emulation.

### Bugs

Each starts from the example, counted on 8 January 2027.

**1. In a sorted grid, Add shelter selects an existing shelter, and what she types for the new one overwrites it.**

- Input: click the heading "People". Click Add shelter, and type `Nova escola`, Tab, `80`, Enter.
- Right: the new row is Nova escola, with 80 people, and the other seven are as they were. That's what the same keys do in an unsorted grid, and the grid's own hint is "Add a shelter, and then type along its row."
- Seen: the cursor goes to the name of Guara-Guara school. That becomes Nova escola, its 640 people become 80, and its 46 sacks of maize become 3. It's saved with no message, and the school is gone from the sheet and from Shortfalls. The new row stays "Shelter 8". The school is also selected after a sort by day, boat or maize cover. With 60 shelters, it's the first of them.

**2. An arrow key doesn't end an entry, so two shelters' figures are joined into one.**

- Input: click the school's maize on hand. Type `250`, Down, `60`, Enter.
- Right: the school has 250 kg and Bandua church has 60, as with Enter in place of Down. README.md says that the grid has a spreadsheet's keys, and in a spreadsheet an arrow keeps an entry that was begun by typing, and moves on.
- Seen: Down does nothing, and the school is saved with 25,060 kg. It has under a day of maize, but shows 97.8 days, is sent no sacks in place of 42, and isn't listed for attention. The church keeps 650. There's no message. Right does the same.

**3. On a touch screen, touching another row throws away a good entry, and says that it was badly written.**

- Input: at 390 px with touch, double tap the people of Inharongue camp, and type `900`. Tap the clinic's people, just below.
- Right: the camp has 900 people. README.md says that an entry is saved when you leave its field. Enter does save it, and so do a mouse's click on another row, and a tap in the same row or outside the grid.
- Seen: the camp is still unknown, and planned as 250. The page says "“900” wasn't kept. Give a whole number from 0 to 100,000, such as 1200." A swipe that starts on another row does the same. At a tablet's size, a name, a day, a boat, a stock and an allocation were each lost that way too.

### For the owner to decide

1. **Mark as left records the list as it is now, which may not be the one that was printed and loaded.** Esperança's list has 58 sacks of maize. While it's being loaded, type 600 as the people of the camp, which is on another boat. Then mark Esperança. The page has 50 sacks aboard and 60 in the warehouse, where 52 are left, and shares out all 60. Nothing says that the list has changed, and the two printouts would have the same heading and date. README.md doesn't warn of it. Should printing fix a list, or should marking say that it has changed since?
