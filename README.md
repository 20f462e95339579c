# Flood Relief Ration Sheet

This page is for a field coordinator who has too little maize, beans, oil and soap for the shelters after a flood. She types what each shelter has, what's in the warehouse and what the boats can carry. The page hands out the warehouse one pack at a time, to whichever shelter would run out first, and prints a loading list for each boat and a list of what's still short. It has no server, and keeps the sheet in the browser.

## Starting it

It's written in Stet, whose pages are experimental. Run the first command, and open the address that it prints.

    stet run --watch    # serves the page
    stet prove          # proves the claims
    stet test           # runs the tests, and needs Chromium
    stet test --scripts # also tries the built site with no signal, and needs Python 3
    stet release        # writes the site to site/dist

## From the count to the printed lists

The page opens with an invented district. This smaller example has two shelters and one boat, and sends only maize. A test (worked_example.tests) follows it step by step.

1. Click **New**, **Empty sheet** and **Replace**.
2. Set **Stock counted on** to 1 March 2027, and **Days to cover** to 10. On any other day the page will point out the count's age, which changes no figure.
3. On the maize card, type 12 under **Warehouse**, and leave a sack at 50 kg and the ration at 400 g. On the other three cards, set **Daily ration** to 0.
4. Click **Add boat**, name it Heron, and give it a limit of 1000 kg.
5. For each row below, click **Add shelter** and type along the row, pressing the Right arrow after each cell. Pass over the church's people, since nobody has counted them, and over the boat, which is filled in because there's only one.

   | Shelter | People | Next delivery | Boat | Maize kg on hand |
   |-|-|-|-|-|
   | School | 125 | 1/3/2027 | Heron | 100 |
   | Church | | 3/3/2027 | Heron | 100 |

6. Read the plan. The school is sent 4 sacks, and its days of cover are "2.0 → 6.0": its maize runs out 2 days after the count, or 6 days after with this delivery. The church is sent 8, for "1.0 → 6.0". **Needs attention** says that the church is planned as 250 people, and goes a day without maize before it can be reached. The selected row is explained under the grid, and **Pack by pack** plays the sharing back.
7. To overrule the plan, type 6 over the school's sacks to send, and press Enter. The school now has "2.0 → 8.0", and the church is left 6 sacks, for "1.0 → 5.0".
8. Open **Loading lists**, and click **Print loading lists**. Heron's list has 6 sacks for the school on Mar 1 and 6 for the church on Mar 3, and says "Load 600 kg. The limit is 1,000 kg."
9. Open **Shortfalls**, and click **Print shortfalls**. The church is missing 2 sacks before the boat comes. After this delivery it's 10 sacks short and the school is 2 short, which is another 600 kg.

When the boat sails, click **Mark as left** on its list. When it's time to plan again, click **Next round**.

## What is proved, and what is only tested

**Most of the working out is proved,** for every sheet. The three main rules are:

- Allocations are whole packs. Those that have yet to leave never come to more than is still in the warehouse, and no boat's load is over its limit.
- A typed allocation is kept exactly, while the rest are shared again.
- A shelter with an unknown population is listed for attention, and planned as the assumed number of people, never as none.

Also proved are the fairness of the sharing, each loading list, each shortfall, and what a mark, a round or a merge does to the sheet. The exact order of the packs, the order and totals of the shortfalls, and the reading of dates, figures and boats are only tested. In the rules below, *Proved* covers what comes before it in its paragraph, and **whatever isn't marked is only tested.**

Working out the plan always ends. Neither that nor working out the cover, each shortfall, the notices or the loading lists can panic, unless a total overflows, which takes hundreds of millions of shelters. Working out a mark, an unmark, a round or a merge of two shelters can't panic.

**The clicks before the working out, and the drawing after it, are only tested.** It isn't proved that a key or a click reaches the cell that she meant, or that a button acts on the boat, shelter or date that she chose. Nor is it proved that the answer that was worked out is the one that's saved, shown, printed and downloaded. Drawing the page, handling a click and reading what's typed could still panic, and the proofs assume that the page runs as Stet's experimental model says.

The tests compare the page with small sheets that were worked out by hand, and the working out with a slow model, on drawn sheets of up to eight shelters and three boats. A second model checks drawn entries in the grid, however they're sorted and ended. Other tests use 120 shelters, extreme figures, six browser languages, widths from 320 to 1,920 px, several tabs at once, a full storage and no signal.

It has been tried only in Chromium, whose touch screen is emulated, and not with a real phone, a screen reader or a real printer. A true double tap, and catching up after a laptop's sleep, were only tried by hand.

## The rules

### Limits

An entry, a merge, a round or an unmark that would pass one of these is refused.

| Figure | Limit |
|-|-|
| A shelter's people | 0 to 100,000 |
| People to assume if unknown | 1 to 100,000, and 250 at first |
| Days to cover | 1 to 90, and 14 at first |
| Packs of a supply, in the warehouse or typed | 0 to 100,000 |
| A shelter's stock of a supply, or a boat's limit | 0 to 1,000,000 kg, with two decimals |
| A pack | 0.1 to 1,000 kg |
| A daily ration | 0 to 5,000 g |

### Sharing

A **shared** pack is one that the page handed out, and not one that was typed. A delivery day is **in time** if it falls within the days to cover.

- Only a typed 0 makes a shelter empty. Blank stock is none on hand.
- Each shelter is planned with its own boat and day. A day before the count is taken as the count's. *Proved.*
- Packs feed no day before they arrive. A supply's cover ends at the second when it runs out for good, even if there are days without before the boat. *Proved.*
- So a shelter with one day's stock and a late delivery may show "1.0 → 13.8", and a sort by cover goes by the 13.8. So does the sharing, in which "better off" means only that the cover ends later.
- Nobody is shared a pack while better off than someone who's still short and could have had that pack, or its place on the boat. That leaves out a typed allocation, a shelter whose boat has left, and one with no boat or no day in time, which get no share. *Proved.*
- A pack that's left behind for lack of room wouldn't fit even without all that was shared to those who were better off. *Proved.*
- A shelter that has a boat and a day in time goes short only if the warehouse is empty, its boat is full or has left, or that allocation was typed. Nobody is shared more packs than it takes to last the days to cover. *Proved.*
- A tie goes to the shelter that was added first. The four supplies compete equally for a boat, and if a sack doesn't fit, a lighter carton may still go.
- A pack's weight counts both as supply and as cargo, so leave room in a boat's limit for packaging and crew.
- A sheet **has a plan** just when all that's typed or aboard can be sent. Each such pack has to have a boat and a day, be within that boat's limit, and be in the warehouse or aboard already. A boat that has left can't have other packs typed than it's carrying, and no two shelters or boats can have one id, as they might in a damaged file. Whatever is edited, pasted, undone or opened, the sheet that's shown and the one that's saved have a plan. *Proved.*
- So an edit that would leave no plan is refused, with the reason. Lower the typed allocations first, or free them with Delete.
- Clearing the typed allocations frees all but those of the stops that are aboard, and leaves a sheet that has a plan. *Proved.* Its button counts only those that it would free.

### Packs missing, packs short and attention

Whenever people would go without a supply within the days to cover, it has packs missing or packs short, and no day is counted in both. *Proved.*

- **Packs missing** are the fewest that would last, with the stock, until a delivery day that's in time, with or without a boat. "Before the boat comes" has each shelter that has any, once, and no other. A supply that has any is never classed as covered, which is what's drawn green. *Proved.*
- They're the figure for an airdrop, and each supply's card gives their total. Those days without are drawn in red, and listed for attention.
- **Packs short** are the fewest more that would last the days to cover, and there are some just when the supply runs out for good before then. Their cause is true: "boat full", for one, means that the warehouse has a pack and the boat has no room for it. The list of shortfalls has every shelter that's short, once, and no other. *Proved.*
- A shelter with no day in time has no packs missing. Its packs short count every day from the count, and packs that are typed or aboard for such a late day don't reduce them. *Proved.* **So an airdrop has to allow for those too.**
- In both lists, whoever runs out soonest is first, and a tie keeps the sheet's order.
- A shelter with no boat or no day in time is listed for attention with that reason, unless it's empty. An empty one that's still sent packs, because they're typed or aboard, is listed with exactly those. *Proved.* Its stop has a warning too.
- A count that isn't today's has its age on the ration sheet and on each printed list, and a stop whose listed day is before today is marked "Passed". A shelter whose day is before the count is listed for attention. Today is the device's own, and turns at midnight on an open page too. No figure depends on it, since everything runs from the count.

### Boats and loading lists

- Each shelter that gets packs is one stop, on its own boat's one list, with exactly the plan's packs. There are no other stops, and they're in order of day. *Proved.*
- A list's rows weigh what its heading says. All the lists add up to what's aboard and what the plan takes from the warehouse. *Proved.*
- A boat carries one load in a round, for all its shelters, whatever their days. For a second trip, start the next round: a boat with nothing left aboard can be loaded again, even on the same day. To plan both trips at once instead, add the boat again.
- No two boats are given the same label. *Proved.* If two have one name, the later is called "Heron (2)".

### Boats that have left

- **Mark as left** puts aboard exactly the plan's packs for that boat, and **Not left after all** takes off all that it has. The warehouse and the boats together have as many packs as before, nothing else on the sheet changes, and it still has a plan. The rules refuse an unmark just for the warehouse's limit. *Proved.*
- So the warehouse's figures always mean what's still on the shelves. Unmark only a boat that hasn't really sailed, or packs on the river would count as on the shelves.
- Marking changes no allocation, cover or number of packs short. After an unmark, what was typed is still typed, and the rest is shared again.
- **Marking records the list that's on the screen,** which may not be the one that was printed. After any edit since printing, even for another boat, check the list against what was loaded, and type those allocations before marking.
- The list, the boat and the grid say that it has left, the cards give the packs aboard apart from those to send, and Pack by pack starts with them in place.
- A boat that has left brings each shelter just what's aboard for it, and for its shelters with a day in time, every shortfall's cause is "boat has left". *Proved.* A shelter may still be moved to it, unless packs are typed for that shelter.
- Only marking, unmarking, a round, New, Open, Undo and Redo can change what's aboard. Every other edit but a merge, which leaves it alone, is checked when it's made. The check refuses just an edit that would type or free such a stop's allocations, blank its day, change its boat, remove it or its boat, or resize a pack of which any is aboard. *Proved.*
- So a stop that's aboard may still change its name, people, stock and day.

### The next round

**Next round** asks for a date, and offers today's. It lists the stops that will count as delivered, and names each unmarked boat with a stop due by then, since that boat will deliver nothing. Changing "Stock counted on" by hand uses up nothing, and delivers nothing. All of this list is *proved*:

- The round's date becomes the count's.
- Each stop aboard whose listed day is on or before that date is delivered. That shelter loses its delivery day and its typed allocations, and keeps its boat. Later stops stay aboard.
- Each stock becomes what would be left that morning. Delivered packs join it on their listed day. Every day before the new date uses a day's rations, or what there is, so days without aren't owed afterwards. It's rounded down to 0.01 kg, once, at the end. An unknown population eats as the assumed one, and stays unknown.
- A stock whose figure changes becomes an estimate. Nothing else on the sheet changes, and it still has a plan.
- What a shelter has on hand and aboard never grows, and falls by no more than its rations and the rounding.
- The rules refuse a round just for a date before the count, or a stock past its limit.

The grid marks an estimate until it's typed or pasted over, even with the same figure, or deleted. While any remains, the printed lists say that some stock is estimated.

**Type a recount that includes a delivery after the round that delivers it.** Until then those packs are still aboard, so the delivery would count twice.

### Merging a shelter that closes

Select its row, and click **Merge into…** under the grid, which isn't there if there's no other shelter. It offers the others in the sheet's order, with none picked. Shelters that share a name are numbered in that order, and given with their people and boat. Before it's confirmed, it shows the people and the stock that the picked shelter will have, and lists any allocations typed for the closing one. Afterwards the shelter that stays is the selected row, a sorted grid stays sorted, and the packs are shared again. All of this list is *proved*:

- The closing shelter's row goes, with its typed allocations. The one that stays has the sum of their people and of each stock, which is an estimate just if either part was. Nothing else on the sheet changes, not even the order of the rows, and it still has a plan.
- Each supply's stock on hand, over all the shelters, is the same as before, and so is the number of people planned for.
- A merge is refused just if a sum would pass its limit, if packs are aboard for the closing shelter, if either shelter is no longer on the sheet as she saw it, or if either population is unknown and the other isn't 0. Unknown and 0 make unknown.

Merge a stop that's aboard after the round that delivers it. For an unknown population, type a figure first. If the sum were left unknown, it would be planned as if one of the two had been empty, and if the page gave it a number, a guess would pass for a count.

### Editing

- The grid has a spreadsheet's keys, and takes a paste over rows that are already there. Copying allocations copies only the typed ones.
- An entry or a paste changes a population or a typed allocation only if its own cell was edited, and then to what was read there. A blank population is read as unknown, and nothing else is. *Proved.* The same goes for names, days, boats and stock, but is only tested.
- Adding a shelter, or editing the settings, the warehouse or the boats, removes no shelter, and changes nothing of one but its boat. **Remove shelter**, **New** and **Open** act only after a yes. *Proved.*
- **Add shelter** returns a sorted grid to the sheet's order, with the cursor on the new shelter's name.
- **An entry is saved at Enter, or when you leave its field or cell,** by a key, a click, a tap, or a swipe that starts elsewhere in the grid. A swipe leaves the cursor where it is. Only Escape or a reload throws a good entry away.
- Up and Down end an entry, and move one cell that way, or stay put at the grid's edge. Page Up and Page Down end it too, and move a page. So do Left and Right, by one cell, if the entry was begun by typing. In one that was opened by Enter, F2 or a double click, they move within the text. An arrow with Shift or Ctrl ends an entry as a plain one does. In the list of boats, Up and Down pick a boat.
- An entry that can't be read, such as a blank name, stays open at any of those keys, with the reason. A click, a tap or a swipe drops it, and the page says so.
- A click, a double click or a tap acts on the shelter and column that you first pressed, even if saving the last entry moves the rows or the columns. A key likewise goes to the shelter that was that way before the entry was saved.

### Dates, figures and boats' names

- **A delivery day in numbers is day, month, year,** in every browser, whether it's typed or pasted. 05/03/2027, 5-3-27, 05.03.2027 and 5/3 are all 5 March. One that begins with a four-digit year is year, month, day. The compiler checks that this reader asks the browser nothing. A day is never read month first, so 03/13/2027 is refused. **Dates from a month-first spreadsheet must be pasted as 2027-03-05.**
- The month may be in English words, in full or cut short, as in 5 Mar. So "6 de mar" is read, and "6 de março" isn't. A missing year is this year. If that puts the day over half a year away, as with 3/1 typed in December, it's refused until it has its year. A span, such as 10-12 Mar, is refused.
- **A figure in the grid is read as in the warehouse's and the boats' fields.** 12.5 and 1200 work everywhere. Where the browser's language has a decimal comma, as Portuguese does, 12,5 works too and 1,200 is refused. Elsewhere 1,200 works and 12,5 is refused. 1.200 is always refused.
- **A boat is picked from the list, or typed or pasted by its name,** in any case and with or without accents. A first letter will do if only one boat has it, and anything else is refused.

### Undo, saving and files

- An entry, a paste, a mark, a round and a merge are each one step for Undo, unless nothing changed. Undo and Redo replace the whole sheet, and don't ask.
- **Undo goes back at most 200 steps,** and not past closing or reloading the page, or a change in another tab. So before **New** or **Open** replaces a sheet, download it to keep it.
- Before an edit, Undo or Redo is saved, the page takes its step of looking for another tab's changes. *Proved.* That it finds and keeps them is only tested. If it finds any before a mark, an unmark or a round, that's refused, and the page shows the newer sheet.
- If the browser can't save, the page says so, and asks before it's closed.
- A sheet that has a plan reads back from its text as it was written, with what's aboard and what's estimated. *Proved.* **Download** and **Open** move that text to another device.
- An older sheet opens with nothing aboard or estimated. A device that still has the older page ignores both, and would load a boat that has left, so visit the page there with a signal before opening a newer sheet.
- **Download** also has all the allocations as CSV, with the packs short and the packs missing. Its last column, "Aboard", is yes for each stop that is. A name that a spreadsheet would take for a formula gets an apostrophe before it.
- What the browser's storage gives back is checked each time. A sheet that can't be read, or has no plan, gives way to the example, with a notice whose button downloads the text as it was found. Each damaged sheet keeps its notice until that's dismissed. Once the example has been edited, the notice is left off printouts.
- Dismissing that notice never writes a sheet. *Proved.* It removes only the damaged text. The last text to be dismissed stays in the browser as "ration-sheet.dismissed", if there's room, where a programmer could find it.

### With no signal

After one visit, the page opens and does everything without a signal. That visit has to last until the page has saved its copy, some 150 KB compressed, so try a reload in flight mode before setting out. A later visit with a signal fetches any new release. Clearing the browser's data for the site removes the copy, and the sheet too. Safari may do that by itself after a week without a visit, so download the sheet to keep it.

The host has to:

- use HTTPS with a valid certificate. Over plain HTTP a browser keeps no copy, except from localhost.
- serve all of site/dist, unchanged, at the top of its site. That includes /index.html by that name, /assets/, and /sw.js as JavaScript with no redirect.
- stay at the same address, since the copy and the sheet belong to it.

## For a programmer

The code, its claims and its tests are in site/src. The claims about the sharing are on `Plan`, in plan.stet, and those about what may be saved are at the top of app.stet. The rest stand beside the code that they're about. The two models are slow_model.tests and entry_model.tests.

It uses Stet's look, extra/data_table and its grid, extra/undo, uploads, icons, dialog, toasts, tabs, menus, shortcuts and combobox. A shelter's boat isn't picked with the grid's own select, which takes only the first key of a name, and copies a hidden id. The shelter to merge into is picked with the browser's own select, and not a combobox, which would bring a phone's keyboard up over the totals.

Four files work round the grid, and each says why: grid_keys.stet for the keys that end an entry, grid_presses.stet for clicks and touches, grid_news.stet for an entry that wasn't saved, and stock_cell.stet for typing over an estimate.
