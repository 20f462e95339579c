# Flood Relief Ration Sheet

A page for a field coordinator after a flood. It shares scarce maize, beans, oil and soap among shelters, one pack at a time, to whichever would run out first. It has no server, and keeps the sheet in the browser. It's written in Stet, whose pages are experimental.

    stet run --watch    # serves it, and prints the address
    stet prove          # proves the claims
    stet test           # runs the tests, and needs Chromium
    stet test --scripts # also tries the built site with no signal, and needs Python 3
    stet release        # writes the site to site/dist

## Using it

It opens with an invented example. **New** starts an empty sheet.

1. On **Ration sheet**, set the warehouse's stock, the pack sizes and the daily rations, and add the boats with their weight limits.
2. Add the shelters. Type each one's population, next reachable day, boat and stock, and leave the population blank if it's unknown. The grid has a spreadsheet's keys, and takes a paste over rows that are already there.
3. Read the days of cover. "1.1 → 10.1" means that the stock runs out 1.1 days after it was counted, or 10.1 days after with this delivery. Under the grid, the selected row is explained.
4. Type over an allocation to fix it. Delete frees it. Copying those cells copies only the typed figures, and **Download** has them all as CSV, with the packs short and the packs missing.
5. Print **Loading lists** and **Shortfalls**. **Pack by pack** plays the sharing back.
6. When a boat sails, click **Mark as left** on its loading list. When it's time to plan again, click **Next round**.
7. When a shelter closes, select its row, and click **Merge into…** under the grid.

**Download** and **Open** move a sheet to another device. An entry is saved at Enter or when you leave its field, so a reload loses one that's half typed. If the browser can't save, the page says so, and asks before it's closed.

**Undo goes back at most 200 steps,** and not past closing or reloading the page, or a change in another tab. So before **New** or **Open** replaces a sheet, download it to keep it.

## Entries in the grid

**Up and Down end an entry,** as Enter does, and move one cell that way, or stay put at the grid's edge. Page Up and Page Down end it too, and move a page. So do Left and Right, by one cell, if the entry was begun by typing. In one that was opened by Enter, F2 or a double click, they move within the text. An entry that can't be read stays open, with the reason. In the list of boats, Up and Down pick a boat. An arrow with Shift or Ctrl ends an entry as a plain one does.

**An entry that Enter would save is also saved when you leave its cell,** by a key, a click, a tap, or a swipe that starts elsewhere in the grid. A swipe leaves the cursor where it is. Only Escape throws the entry away. If it can't be read, a click, a tap or a swipe drops it, and the page says so.

**A click, a double click or a tap acts on the shelter and column that you first pressed,** even if saving the last entry moves the rows or the columns. A key likewise goes to the shelter that was that way before the entry was saved.

**Add shelter** returns a sorted grid to the sheet's order, with the cursor on the new shelter's name.

## Boats that have left

**Mark as left** puts a list's packs aboard, and takes them off the warehouse's figures, which always mean what's still on the shelves. It changes no allocation, cover or number of packs short. The list, the boat and the grid say that it has left, the cards give the packs aboard apart from those to send, and Pack by pack starts with them in place. The CSV's last column, "Aboard", is yes for each stop that is.

**Marking records the list that's on the screen,** which may not be the one that was printed. After any edit since printing, even for another boat, check the list against what was loaded, and type those allocations before marking.

**The boat takes no more packs.** A shelter may still be moved to it, unless packs are typed for that shelter. For its shelters with a day in time, every shortfall's cause is "boat has left".

**A stop that's aboard** may change its name, people, stock and day. An edit is refused, with the reason, if it would type or free the stop's allocations, blank its day, change its boat, remove it or merge it into another. So is removing the boat, a limit below its load, and a new size for a pack of which any is aboard. Clearing the typed allocations skips these stops, and its button doesn't count them. Undo, Redo, New and Open still replace the whole sheet.

**Not left after all** is only for a boat that hasn't really sailed, or else packs on the river would count as on the shelves. It returns what's aboard to the warehouse, unless that would then have over 100,000 packs of a supply. What was typed is still typed, and the rest is shared again.

## The next round

**Next round** asks for a date, offers today's, and refuses one before the count. It lists the stops that will count as delivered, and names each unmarked boat with a stop due by then, since that boat will deliver nothing. Then, as one step for Undo:

- The date becomes the count's.
- Each stop aboard whose listed day is on or before that date is delivered. That shelter loses its delivery day and its typed allocations, and keeps its boat. Later stops stay aboard. A boat with nothing aboard can be loaded again, even on the same day.
- Each stock becomes what would be left that morning. Delivered packs join it on their listed day. Every day before the new date uses a day's rations, or what there is, so days without aren't owed afterwards. It's rounded down to 0.01 kg, once, at the end. An unknown population eats as the assumed one, and stays unknown.
- All else that was typed stays.

The round is refused if a stock would be over 1,000,000 kg. Changing "Stock counted on" by hand uses up nothing, and delivers nothing.

**Type a recount that includes a delivery after the round that delivers it.** Until then those packs are still aboard, so the delivery would count twice.

**A stock whose figure the round changes is an estimate.** The grid marks it until it's typed or pasted over, even with the same figure, or deleted. While any estimate remains, the printed lists say that some stock is estimated.

A reload, Download and Open keep what's aboard and what's estimated. An older sheet opens with neither. A device that still has the older page ignores both, and would load a boat that has left, so visit the page there with a signal before opening a newer sheet.

If another tab has changed the sheet without this one hearing, a mark, an unmark or a round is refused, and the page shows the newer sheet.

## Merging a shelter that closes

**Merge into…** offers the other shelters in the sheet's order, with none picked, and isn't there if there's no other. Shelters that share a name are numbered in that order, and given with their people and boat. Before it's confirmed, it shows the people and the stock that the picked shelter will have, and lists any allocations typed for the closing one, which go with its row. Then, as one step for Undo:

- The closing shelter's people and stock are added to the other's, and its row goes. A stock is an estimate if either part was.
- The shelter that stays keeps its name, place, day, boat, typed allocations and anything that's aboard for it. It becomes the selected row, and a sorted grid stays sorted.
- The packs are shared again.

Each supply's stock on hand, over all the shelters, is the same as before, and so is the number of people planned for. Nothing changes that was entered for another shelter, a boat or the warehouse.

A merge is refused, with the reason, if:

- it would make over 100,000 people, or over 1,000,000 kg of a supply.
- packs are aboard for the closing shelter, since that stop can't be removed. Merge it after the round that delivers them.
- either population is unknown, unless the other is 0, in which case the shelter that stays is unknown. Type a figure first. Left unknown, the sum would be planned as just the assumed 250, as if one of the two had been empty. Given a number, it would pass a guess off as a count, and leave the list for attention.
- another tab has changed or removed either shelter since she chose it.

## What it points out

**Packs missing** are the fewest whole packs that would feed the days between the end of a shelter's stock and its delivery day. They're the figure for an airdrop. **Shortfalls** prints them under "Before the boat comes", for each shelter whose day is in time, with or without a boat. Whoever runs out soonest is first, and a tie keeps the sheet's order. That supply's cover isn't green, and its card gives the total. **Packs short** are for the days from the delivery on, so no day is in both. A shelter with no day, or one past the days to cover, has only packs short, which count all its days, **so an airdrop has to allow for those too.**

**Cover ends when a supply runs out for good,** even if there are days without before the boat. So a shelter with one day's stock and a late delivery may show "1.0 → 13.8", and the sharing and a sort by cover go by the 13.8. Its days without are drawn in red, and listed for attention.

**Packs typed for a shelter of 0 people** stay fixed and are loaded. The shelter is listed for attention with those packs, and its stop has a warning.

**A count that isn't today's** has its age on the ration sheet and on each printed list, and a stop whose listed day is before today is marked "Passed". Today is the device's own, and turns at midnight on an open page too. No figure depends on it, since everything runs from the count.

**A saved sheet that can't be read** gives way to the example, with a notice whose button downloads the text as it was found. Each damaged sheet keeps its notice until that's dismissed. Once the example has been edited, the notice is left off printouts. The last text to be dismissed stays in the browser as "ration-sheet.dismissed", if there's room, where a programmer could find it.

## With no signal

After one visit, the page opens and does everything without a signal. That visit has to last until the page has saved its copy, some 150 KB compressed, so try a reload in flight mode before setting out. A later visit with a signal fetches any new release. Clearing the browser's data for the site removes the copy, and the sheet too. Safari may do that by itself after a week without a visit, so download the sheet to keep it.

The host has to:

- use HTTPS with a valid certificate. Over plain HTTP a browser keeps no copy, except from localhost.
- serve all of site/dist, unchanged, at the top of its site. That includes /index.html by that name, /assets/, and /sw.js as JavaScript with no redirect.
- stay at the same address, since the copy and the sheet belong to it.

## Dates, figures and boats

**A delivery day in numbers is day, month, year,** in every browser, whether it's typed or pasted. 05/03/2027, 5-3-27, 05.03.2027 and 5/3 are all 5 March. One that begins with a four-digit year is year, month, day. It's never read month first, so 03/13/2027 is refused. **Dates from a month-first spreadsheet must be pasted as 2027-03-05.**

The month may be in English words, as in 5 Mar. A missing year is this year. If that puts the day over half a year away, as with 3/1 typed in December, it's refused until it has its year. A span, such as 10-12 Mar, is refused.

**A figure in the grid is read as in the warehouse's and the boats' fields.** 12.5 and 1200 work everywhere. Where the browser's language has a decimal comma, as Portuguese does, 12,5 works too and 1,200 is refused. Elsewhere 1,200 works and 12,5 is refused. 1.200 is always refused.

**A boat is picked from the list, or typed or pasted by its name,** in any case and with or without accents. A first letter will do if only one boat has it, and anything else is refused. If two boats have one name, the later is called "Heron (2)".

## Where the brief was silent

- **An unknown population** is planned as an assumed number of people, which is 250 until you change it and can't be 0. Only a typed 0 makes a shelter empty. Blank stock is none on hand.
- **Typed allocations are never cut.** So an edit is refused, with the reason, if it would leave them over the warehouse's stock or a boat's limit, or without a boat or a day. Lower or free them first.
- **The delivery day** is when this delivery can arrive. Packs can't feed the days before it. Those days are drawn in red, listed for attention, and counted as packs missing.
- **Sharing stops at the days to cover,** which start at 14. A shortfall is the packs still needed to last that long. A shelter with no boat, no day or a day past the target gets no share, and is listed with its shortfall. With no day, or one past the target, that counts every day from the count, and packs typed for such a late day don't reduce it.
- **A boat carries one load** for all its shelters, whatever their days. For a second trip, add the boat again. A pack's weight counts both as supply and as cargo, so leave room in the limit for packaging and crew.
- **The four supplies compete equally** for a boat. If a sack doesn't fit, a lighter carton may still go. Times are compared to the second, and a tie goes to the shelter that was added first.

## The rules, and how they're checked

The claims are in site/src, in the files named below.

### Proved

A sheet **has a plan** when all that's typed or aboard can be sent: each such pack has a boat and a day, is within that boat's limit, and is in the warehouse or aboard already. A **shared** pack is one that the page handed out, and not one that was typed.

**Sharing** (plan.stet, sharing.stet, cover.stet, sheet.stet)

- Allocations are whole packs. Those that have yet to leave never come to more than is still in the warehouse, and no boat's load is over its limit.
- A boat that has left brings each shelter just what's aboard for it.
- A typed allocation is kept exactly. A sheet has no plan only if what's typed or aboard can't be sent, if a boat that has left has other packs typed than it's carrying, or if two shelters or two boats have the same id, as in a damaged file.
- A shelter with an unknown population is planned as the assumed number of people, never as none.
- A supply's cover ends at the second when it runs out for good. Packs feed no day before they arrive, so people may still go without before the boat comes. "Better off", below, means only that the cover ends later.
- Nobody is shared a pack while better off than someone who's still short and could have had that pack, or its place on the boat. That leaves out a typed allocation, a shelter with no boat or no day in time, and one whose boat has left.
- A pack that's left behind for lack of room wouldn't fit even without all that was shared to those who were better off.
- A shelter that has a boat and a day in time goes short only if the warehouse is empty, its boat is full or has left, or that allocation was typed.
- Nobody is shared more packs than it takes to last the days to cover.
- Each shelter is planned with its own boat and day. A day before the count is taken as the count's.

**Loading lists** (loading.stet)

- Each shelter that gets packs is one stop, on its own boat's one list, with exactly the plan's packs. There are no other stops, and they're in order of day.
- A list's rows weigh what its heading says, which is within the boat's limit. All the lists add up to what's aboard and what the plan takes from the warehouse.
- No two boats are given the same label, even if they have one name (sheet.stet).

**Boats that have left, and rounds** (departure.stet, cargo.stet, round.stet, cover.stet, sheet.stet, desk.stet, app.stet)

- Marking puts aboard exactly the plan's packs for that boat, and unmarking takes off all that it has. The warehouse and the boats together have as many packs as before, and nothing else on the sheet changes.
- Marking always leaves a sheet that has a plan. So does unmarking, which is refused just when the warehouse would pass its limit.
- Only marking, unmarking, a round, New, Open, Undo and Redo can change what's aboard. That includes the size of those packs, their stop's boat and typed allocations, and removing that stop, its day or its boat. A merge is proved to leave all that alone. Every other edit is checked when it's made, and the check is proved to refuse just those changes.
- Clearing the typed allocations frees all but those of the stops that are aboard, and leaves a sheet that has a plan.
- A round leaves each stock as handing out the rations a day at a time would, rounded down once. It delivers just the stops aboard that are due, marks as estimates just the stocks that it changes or that were so already, and changes nothing else but the count's date.
- In a round, what a shelter has on hand and aboard never grows, and falls by no more than its rations and under 0.01 kg of rounding.
- A round leaves a sheet that has a plan, and is refused just for a date before the count or a stock past its limit.

**Merging** (merge.stet)

- Each supply's stock on hand, added over all the shelters, is the same after a merge as before. So is the number of people planned for.
- The closing shelter's row goes. The one that stays has the sum of their people and of each stock, which is an estimate just if either part was. Its population is unknown if either was. Nothing else on the sheet changes, not even the order of the rows.
- A merge leaves a sheet that has a plan. It's refused just for a figure past its limit, packs aboard for the closing shelter, an unknown population with any but 0, or a shelter that's no longer on the sheet as it was.

**Shortfalls and attention** (outlook.stet, cover.stet, attention.stet)

- Whenever people would go without a supply within the days to cover, it has packs missing or packs short, and no day is counted in both.
- The packs missing are the fewest that would last, with the stock, until a delivery in time. With no day, or too late a day, there are none. A supply that has any is never classed as covered, which is what's drawn green.
- A supply has a shortfall just when it runs out for good before the target. That's the fewest more packs that would last, and its cause is true: "boat full", for one, means that the warehouse has a pack and the boat has no room for it.
- The list of shortfalls has every shelter that's short, once, and no other. So has "Before the boat comes", for those with packs missing.
- A shelter with an unknown population is listed for attention. So is one with no boat, no day or a day past the target, with that reason, unless it's empty. An empty one that's sent any packs is listed with exactly those.

**Editing** (desk.stet, sound_sheet.stet, grid_rows.stet, figures.stet, sheet_file.stet, damaged_sheets.stet, app.stet)

- Whatever is edited, pasted, undone or opened, the sheet that's shown and the one that's saved have a plan. The check for that refuses no sheet that has one.
- An entry or a paste in the grid changes a population or a typed allocation only if its own cell was edited, and then to what was read there. For names, days, boats and stock, that's only tested.
- A blank population is read as unknown, and nothing else is.
- Adding a shelter, or editing the settings, the warehouse or the boats, removes no shelter, and changes nothing of one but its boat.
- **Remove shelter**, **New** and **Open** act only after a yes. Undo and Redo don't ask.
- Before an edit, Undo or Redo is saved, the page takes its step of looking for another tab's changes. That it finds and keeps them is only tested.
- Dismissing a damaged sheet's notice never writes a sheet. That it removes only the damaged text is only tested.
- A sheet that has a plan reads back from its text as it was written.

Working out the plan always ends. Neither that nor working out the cover, each shortfall, the notices or the loading lists can panic, unless a total overflows, which takes hundreds of millions of shelters. Working out a mark, an unmark, a round or a merge of two shelters can't panic.

### Where the proofs stop

They cover the working out, and not the clicks before it or the drawing after it. It isn't proved that a click or a key reaches the cell that she meant. Nor is it proved that a button acts on the boat, shelter or date that she chose, or that the answer that was worked out is the one that's saved and shown.

They assume that the page runs as Stet's experimental model says. Drawing the page, handling a click and reading what's typed could still panic.

What the browser's storage gives back is checked at run time. If it has no plan, the page says so and shows the example.

### Only tested

- The exact order of the packs, including ties, and its playback; the order of the shortfalls and of "Before the boat comes"; and the notices of a passed day and of days without. A slow model (slow_model.tests) works these out for itself, with the packs, the refusals, the cover, the packs missing, the shortfalls and the loading lists. It's compared on drawn sheets of up to eight shelters and three boats, in which every figure varies, boats and days may be missing, and boats may have left.
- That marking a boat changes no allocation, cover or number of packs short, and that unmarking it at once gives the same sheet back. That's tried for every boat of drawn sheets.
- That the stops and boats named before a round are the right ones, which the slow model works out too, with the round itself. So is that a mark, an unmark or a round is refused if another tab has changed the sheet unheard.
- That the two shelters merged are those that she chose, and only once she confirms; what the dialog offers, shows and warns of; and which row is selected afterwards. That's tried in a sorted grid, from the keyboard, on a phone and with three tabs at once. The slow model also works out every merge of drawn sheets.
- That what's typed goes to the shelter and column that she chose, changes no other, and is saved however she leaves its cell. Entries are drawn for names, people, days, boats and maize, in the sheet's order and five sorts, and ended by keys, clicks, double clicks, taps, swipes and Add shelter. A model (entries.tests) has the sheet and the next cell that she meant. A test can't make a true double tap, so that was only tried by hand.
- That Undo goes back just as far as "Replace this sheet?" says.
- That an estimate ends when it's typed or pasted over, and not before, and that older sheets open.
- All that the page draws, prints and downloads as CSV, including the totals short and missing, the warning at an empty stop and the reason for a refusal. The page tests compare those with a small sheet that was worked out by hand. They also read back the loading lists of 120 shelters, draw every screen with extreme figures, and check that no figure is cut in the grid, or in a field from 320 to 1,920 px, and that each boat has one label everywhere. On drawn sheets, the green covers, the cards and the shortfalls are compared with handing out the rations a day at a time.
- The count's age and the passed stops, across midnight in two time zones. Catching up after a laptop's sleep was only tried by hand, by moving the clock before a print.
- Opening with no signal. test/offline.py visits the built site once, and then uses it in a restarted browser with its host gone.
- Reading dates, figures and boats, and saying when an entry wasn't kept. Drawn days are pasted in six browser languages, and drawn figures are compared with the warehouse's and a boat's fields in three. The compiler does check that the reader of days asks the browser nothing.
- That each field and column edits the figure that it's labelled with, that an edit is saved at all, and that Undo brings back the right sheet. So are two tabs at once, that a yes removes the shelter that was asked about, a full storage, damaged sheets, and opening and downloading files.

It has been tried only in Chromium, whose touch screen is emulated, and not with a real phone, a screen reader or a real printer.

## Stet's parts

It uses the look, extra/data_table and its grid, extra/undo, uploads, icons, dialog, toasts, tabs, menus, shortcuts and combobox. A shelter's boat isn't picked with the grid's own select, which takes only the first key of a name, and copies a hidden id. The shelter to merge into is picked with the browser's own select, and not a combobox, which would bring a phone's keyboard up over the totals.

The grid drops an entry that leaves a cell's text as it was. So an estimate's text begins with a space, which nothing that's entered keeps, and Ctrl+C is taken from the grid to copy it without one.

The grid ends an entry only at Enter or Tab, so grid_keys.stet adds the other keys. It also follows whichever cell is under the pointer, so grid_presses.stet hears clicks and touches first, and holds them to the cell that was pressed.
