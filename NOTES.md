# Notes

## Open questions about the spec
- Should an overdue load in an undated area say that it may already be in the count? It says only "overdue". The ticket's warning is about "Day it came", which such an area doesn't ask for, and marking a load there never adds it to the stock.
- Should I be told when a receipt that stock.csv already accounts for goes from decisions.json altogether? No stock is lost then, but rule 17 makes no exception, so I am. Such loads are named last.

## Rules that must always hold
1. No food is sent after its use-by date, or before it has arrived.
2. No plan overfills a storage area today or on any later day, and an overfull area never changes another area's plan or suggestions.
3. Every case is delivered, remaining or wasted. None is lost or counted twice.
4. Before I accept an offer, I see all the extra waste that it causes in food that I already have or have promised to take.
5. The suggested pallets fit, all reach pantries in time, and waste no other food.
6. A pantry gets food only on its delivery days, no more than it can take, with the days left that it needs, and the earliest-dated first. Food is wasted only if no pantry had room for it.
7. A load that I've promised to take is never dropped without my being told, and never loses its room to a newer promise. Food that has come keeps its room ahead of every promise.
8. Before I undo a receipt in an area that isn't overfull, I see all the extra waste that it causes, and every promise that would lose its room.
9. No suggestion leaves out a load promised for its area.
10. Every case counted, or received since the count, is sent, wasted or on hand, exactly once.
11. If nothing is edited or newly decided, and each planned load is received as promised, a later morning's stock in a dated area is just what the earlier plan gave. For an overdue load, "as promised" means on the day that the earlier plan had it arriving.
12. Before I receive a load in a dated area that isn't overfull, I see its own waste, all the extra waste in other food from the count's day on, and every promise that would lose its room.
13. The program never changes my sheets, or a correction that's only in estimate.csv.
14. A moved load is expected exactly once, on its latest day, on every screen, in every file written afterward, and after a restart.
15. A move never changes the load's pallets or use-by date.
16. Nothing that I type in a field saves, undoes or closes anything before Enter or Esc.
17. While the program is running, no receipt or move is lost without my being told.

## Other rules
- "Food already promised" is the stock on hand and every accepted load. An offer crowds it out if more of it would be wasted, or if an accepted load would have no room. Going out later, but still in date, isn't crowding out.
- What a pantry can take is a number of cases for each delivery, from each storage area. Any food in the area can fill that.
- An offer that wastes food may be taken once the waste has been shown. One that overfills an area never may.
- Of lots with the same date, stock goes out first, and then loads in the order that they were accepted, whether or not they've come. On one day, pantries are served in the order of pantries.csv.
- Food may go out on its use-by date, and what's left is wasted that night. Stock that's already out of date takes up space on the day that it's counted, and a load on the day that it comes.
- Each suggestion allows for the stock and the accepted loads, but not for other undecided offers.
- An undecided offer is "blocked" if its area is overfull, or a promise there has no room. It has no suggestion or projection, says what to settle first, and can be referred but not taken. One whose arrival day has passed still shows as "missed".
- An undecided offer whose arrival day has passed can be referred, but not taken.
- A move that wastes food may be made once its own waste and the extra waste in other food have been shown, counted as for a receipt. Unless the area is overfull, it's refused if the load would have no room on the new day, even if it has none now, or if any other promise would lose its room, even one that was accepted after it.
- Promises get their room in the order that they were accepted, moved or not.
- A moved load keeps its turn. Its panel says "Moved from" the day first offered, even once it's received, and its reply ends "This replaces" that day. Moved back to that day, it's as if never moved. Undoing its receipt keeps the move, and undoing the promise forgets it.
- An accepted load stays in the plan until it's marked as received or undone. In an undated area, it can be marked only from the day after it's due, since stock may go out at once. That holds for a truck that comes early too, and only the question on the screen stops a late one from being marked on the day that it comes. If it's overdue, it's planned as arriving today. Undoing a receipt makes it expected again, with the turn that it had when it was accepted.
- An overdue load's row says "unlisted", "NO ROOM" or "area overfull" in place of "overdue", if one of those applies. Its panel says both.
- A dated area is worked forward from its count, with the loads that came on or after the count's day. Promises play no part in past days, and past days' space isn't checked.
- A load that came before the count's day isn't added, nor is one that was received in an undated area or by an earlier version. Only for these does undoing the receipt say to take the load out of stock.csv. If an area's date is blanked, a load that came today is still added.
- In a dated area, the day that a load came is filled in as today, unless its latest day is before the count's. A receipt that would make the area overfull is refused. The promise as it stands is what its waste is compared with.
- "This morning" is before any truck. So a load that came today is in the plan, but isn't yet in estimate.csv or in the stock screen's cases received. The stock screen gives each lot's cases from this morning on, and leaves out lots that had gone by then.
- On the calendar, a load's warning, area and spaces go on a row below it if they'd crowd it, and the area's name is cut short to fit.
- Every screen counts the areas whose counts are more than seven days old, and names them as far as two lines allow.
- estimate.csv leaves out lots with no cases. A name that a spreadsheet would take for a formula or a number is written there with a ' before it, which is dropped when stock.csv is read.
- estimate.csv is compared byte for byte, so one that a spreadsheet has saved again may be kept though no figure changed. So may one whose `w` was cut short by a crash or a full disk.
- `w` writes nothing if a sheet, decisions.json or estimate.csv is the same file as another that `w` writes, whichever is the link, and even by a hard link.
- The question before undoing a receipt goes by the sheets as loaded, and `l` there cancels it and loads them. It also says if the load itself would have no room. A promise that would lose its room is named, and its cases aren't counted as waste. If that lets another promise back into the plan, all of that one's waste counts as extra. The question before a receipt counts waste in the same way.
- An offer is known by its whole row, though its area may be written in any capitals, in any sheet. If the row changes, it's a new offer, and a promise made for the old one stays, marked "unlisted". A received load that's added to its area's count stays in the queue too, until a count takes it in. Other received offers, and referred ones, leave the queue with their rows, so such a receipt can't be undone until its row is put back.
- If an open or blocked offer has the same donor or the same food as an unlisted promise, in any capitals and any area, its panel warns of that, and so does the question before it's taken. They count such promises, and name them as far as the screen allows. The offer may still be taken.
- If the sheets change so that accepted loads no longer all fit, older promises keep their room. The others are left out of the plan, counted on every screen, named there as far as three lines allow, and given no reply. Their area's offers are blocked until they're undone, received or fit again.
- An area is overfull if this morning's stock and the loads that came today take more spaces than it has. It has no plan, so its lots aren't on the stock and deliveries screens, though its totals since the count are. Every screen counts such areas, and gives each one's name, pallets and spaces as far as six lines allow.
- An overfull area's promises stay in the queue and on the calendar, with no spaces figure and no reply. Their warning is "area overfull", in place of any other. They can be moved, received or undone, its receipts can be undone, and its offers can be referred, but no offer can be taken there. The question before a move, a dated receipt or undoing a receipt says that waste can't be shown.
- Moving the cursor in a field counts as beginning to edit it, and moving between fields doesn't. Enter confirms from any field, and leaves the question open if it's refused. Ctrl-C still quits, and saves nothing.
- In a referral, even one that's already saved, each control character becomes a space, as does a line separator or a mark that changes the text's direction. Spaces at either end are then dropped.
- A decision is refused if the date, the sheets or the decisions have changed since they were loaded. Marking a load as received in an undated area takes the new date and sheets instead, unless they give the area a date.
- When loading again finds that decisions.json has lost something, the loads are counted, and named as far as the screen allows. One that has changed is named with its old day or receipt. The program can't tell an older copy from another terminal's work, so a move or an undo there is reported too, and so is a load that was both moved and received there.
- If decisions.json is missing at the start, a receiving.csv that can't be read stops the program, as one that lists a load does.
- The folder isn't loaded if a sheet lacks a column, if an area with a promised load is missing, if an area, an offer or a pantry's delivery is listed twice, or if decisions.json decides an offer twice.
- Nor is it loaded if a received load's area is missing, until every area has been counted since the day that load came. The area may only have been renamed.
- So that totals can't overflow, a row may have at most a million pallets, a million cases on a pallet, and a trillion cases. A receipt may have a trillion cases too.
