# Notes

## Rules that must always hold
1. No food is sent after its use-by date, or before it has arrived.
2. No plan overfills a storage area today or on any later day, and an overfull area never changes another area's plan or suggestions.
3. Every case that's counted, received since the count or planned to come is delivered, remaining or wasted, exactly once.
4. A pantry gets food only on its delivery days, no more than it can take, with the days left that it needs, and the earliest-dated first. Food is wasted only if no pantry had room for it.
5. The suggested pallets fit, all reach pantries in time, and waste no other food. No suggestion leaves out a load promised for its area.
6. Before I accept an offer, I see all the extra waste that it causes in food that I already have or have promised to take.
7. Unless the area is overfull, before I receive a load in a dated area or undo any receipt, I see all the extra waste in other food from the count's day on, and every promise that would lose its room. Before I receive it, I see its own waste too.
8. A load that I've promised to take is never dropped without my being told. While the program is running, nor is a receipt or a move.
9. A promise never loses its room to a newer one. Food that has come keeps its room ahead of every promise.
10. A moved load is expected exactly once, on its latest day, on every screen, in every file written afterward, and after a restart. A move never changes its pallets or use-by date.
11. If nothing is edited or newly decided, and each planned load is received as promised, a later morning's stock in a dated area is just what the earlier plan gave. For an overdue load, "as promised" means on the day that the earlier plan had it arriving.
12. The program never changes my sheets, or a correction that's only in estimate.csv.
13. Nothing that I type in a field saves, undoes or closes anything before Enter or Esc.

## Other rules

### Plans
- "Food already promised" is the stock on hand and every accepted load. An offer crowds it out if more of it would be wasted, or if an accepted load would have no room. Going out later, but still in date, isn't crowding out.
- Of lots with the same date, stock goes out first, and then loads in the order that they were accepted, whether or not they've come. On one day, pantries are served in the order of pantries.csv.
- Food may go out on its use-by date, and what's left is wasted that night. Stock that's already out of date takes up space on the day that it's counted, and a load on the day that it comes.
- Every lot is followed until it's gone, however far off that is.
- Promises get their room in the order that they were accepted, moved or not. One that no longer fits is left out of the plan, and gets no reply until it fits again.
- An area is overfull by this morning's stock and the loads that came today. Its lots aren't on the stock and deliveries screens, though its totals since the count are. Its promises stay in the queue and on the calendar, with no spaces figure and no reply. Every action but taking an offer is allowed there. The question before a move, a dated receipt or undoing a receipt says that waste can't be shown.

### Offers
- A blocked offer has no suggestion or projection. An undecided offer whose arrival day has passed is "missed", even where it would be blocked. Either can be referred, but not taken.
- An offer is known by its whole row, though its area may be written in any capitals, in any sheet. When its row goes, a received load stays in the queue until a count takes it in. Other received offers, and referred ones, leave with their rows, so such a receipt can't be undone until its row is put back.
- An unlisted promise with the same donor or food as an offer is found in any capitals and any area. The warning is in an open or blocked offer's panel, and in the question before it's taken. The offer may still be taken.
- In a referral, even one that's already saved, each control character becomes a space, as does a line separator or a mark that changes the text's direction. Spaces at either end are then dropped.

### Moves and receipts
- Unless its area is overfull, a move is refused if the load would have no room on the new day, even if it has none now, or if any other promise would lose its room, even one that was accepted after it. A move that wastes food may be made, once its own waste and the extra waste in other food have been shown.
- A moved load's panel says "Moved from" the day first offered, even once it's received, and its reply ends "This replaces" that day. Moved back to that day, it's as if never moved. Undoing its receipt keeps the move, and undoing the promise forgets it.
- In an undated area, a load can be marked as received only from the day after it's due, since stock may go out at once. That holds for a truck that comes early too, and only the question on the screen stops a late one from being marked on the day that it comes.
- In a dated area, a load can't have come after today, and a receipt that would make the area overfull is refused. The day it came is filled in as today, unless it was due before the count's day. Only then do its panel and `m` say that it may already be in the count, and the day has to be typed. An overdue load in an undated area is only called overdue.
- A load that came before the count's day isn't added to the count, nor is one that was received in an undated area or by an earlier version. Only for these does undoing the receipt say to take the load out of stock.csv. If an area's date is blanked, a load that came today is still added.
- The question before a move, a dated receipt or undoing a receipt compares its waste with the plan as it stands. A promise that would lose its room is named, and its cases aren't counted as waste. If that lets another promise back into the plan, all of that one's waste counts as extra.
- The question before undoing a receipt also says if the load itself would have no room. It goes by the sheets as loaded, and `l` there cancels it and loads them.

### Screens
- Every screen counts the overfull areas, the promises with no room and the counts that are more than seven days old, in that order. It names them as far as six, three and two lines allow, and gives an overfull area's pallets and spaces. Other lists of loads are also counted, and named as far as the screen allows.
- A promise has one warning, and "area overfull" or "NO ROOM" comes before any other. Then the queue puts "unlisted" before "overdue", while the calendar and receiving.csv put "overdue" first. An overdue load's panel always says so too.
- On the calendar, a load's warning, area and spaces go on a row below it if they'd crowd it, and the area's name is cut short to fit.
- "This morning" is before any truck. So a load that came today is in the plan, but isn't yet in estimate.csv or in the stock screen's cases received. The stock screen gives each lot's cases from this morning on, and leaves out lots that had gone by then. It also gives each dated area's cases counted, received, sent, wasted and left, up to this morning.
- The first thing that's typed or pasted in a field replaces what was filled in, unless I've begun to edit it. Deleting or moving the cursor counts as that, and moving between fields, with Tab or ↑ ↓, doesn't. Enter confirms from any field, and leaves the question open if it's refused. Ctrl-C still quits, and saves nothing.

### Files
- A decision is refused if the date, the sheets or the decisions have changed since they were loaded. Marking a load as received in an undated area takes the new date and sheets instead, unless they give the area a date.
- When loading again finds that decisions.json has lost something, a load that has changed is named with its old day or receipt. If `w` found that, it writes nothing until it's pressed again. A receipt that has gone is named even if stock.csv already accounts for it, but last. The program can't tell an older copy from another terminal's work, so a move or an undo there is reported too, and so is a load that was both moved and received there.
- When the program won't start for want of decisions.json, it names the loads in receiving.csv and changes no file. A receiving.csv that can't be read stops it too.
- The folder isn't loaded if a sheet lacks a column, if an area, an offer or a pantry's delivery is listed twice, or if decisions.json decides an offer twice. Nor is it loaded if a promised load's area is missing, or a received load's, until every area has been counted since the day that load came. The area may only have been renamed.
- So that totals can't overflow, a row may have at most a million pallets, a million cases on a pallet, and a trillion cases. A receipt may have a trillion cases too.
- estimate.csv leaves out lots with no cases. A name that a spreadsheet would take for a formula or a number is written there with a ' before it, which is dropped when stock.csv is read.
- `w` replaces estimate.csv only if it's just as the program last wrote it, or as it's about to, or the same as stock.csv. Otherwise it writes the other two files, and says that estimate.csv was kept and isn't up to date. The program knows its own by a copy, .last-estimate, byte for byte. So one may be kept though no figure changed, if a spreadsheet has saved it again, an earlier version wrote it, or its `w` was cut short by a crash or a full disk.
- `w` writes nothing, and says why, if a sheet, decisions.json or estimate.csv is the same file as another that `w` writes, whichever is the link, and even by a hard link.
