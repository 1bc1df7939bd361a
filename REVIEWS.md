# Reviews

## 2027-01-08, at be4269d

Dates are in January 2027. Unless it says otherwise, each case starts from the sample on Mon 11, by taking 2 pallets of Yogurt (`p`, `y`). "Dated" means that all three areas were counted on Mon 11.

### Bug: typing "January" as a date deletes the promise

- **Input:** Press `d`, clear the field, and type `14 January`, a key at a time. `January 14` does the same. So does `19 January` in the "Use by" field of a receipt (dated, open on Tue 12, press `m`).
- **Right answer:** The promise is as it was. The ticket says "If a move can't be made, say why and change nothing", and by rule 7 a promised load is never dropped without her being told. The same text, when pasted, is refused with "Write the new day as a date on the calendar, like 2027-01-11."
- **What it did:** The question closed partway through the word, and the question about undoing came up and was answered by the rest of it. The screen said only "Saved.", and decisions.json was `{"decisions": []}`. The Yogurt was back to "suggest 2 of 10", with its turn lost and its room open to other offers, while the donor's truck is still coming. If the load was unlisted, it left the queue altogether, and the next `w` wrote a receiving.csv without it and gave no warning.

### For the owner to decide

These look deliberate, or README.md or NOTES.md names them. I saw each one, and each could hurt.

1. **An older decisions.json, restored during a run, silently loses receipts and moves.** Only a load that has gone altogether is reported. Copy the file after taking the Yogurt, with the areas dated.
   - Receive it on Tue 12 as 400 cases, open on Wed 13, restore the copy and press `w`. It says "Wrote…", the 400 cases go from estimate.csv, and the load is back in receiving.csv as overdue.
   - Or move it to Thu 14, restore the copy and press `w`. receiving.csv and the reply go back to Tue 12, and the last record of Thu 14 is written over.
2. **A move in an overfull area can take another promise's room** (an open question in NOTES.md). A Cooler has 4 spaces and sends 80 cases a day. Take 4 pallets of 80 Apples for Tue 12, and then 4 of Beets for Wed 20. Moving the Apples to Wed 20 is refused. Make the Cooler overfull with a wrong row in stock.csv, and it's allowed, with a warning about waste but none about room. Correct the row, and it's the Beets that have NO ROOM, though they were promised that day first.
3. **Undoing a promise can cost another its room, and the question doesn't say so.** Take 2, 4 and 2 pallets for one day, and cut the area to 4 spaces, so that the second has no room. Undo the first. The second gets its room back and the third loses its own, which is shown only afterward. Undoing a receipt does warn first.
4. **Losing decisions.json between runs drops received food with no warning.** Dated, receive the Yogurt on Tue 12, press `w` on Wed 13, quit and delete the file. The program starts, and `w` writes estimate.csv without the 160 cases.
5. **Wrong stock gives confident answers.**
   - With no decisions and stock.csv cut to its first two lots, the Yogurt is "suggest 6 of 10", not 2.
   - Saving estimate.csv as stock.csv on Wed 13 without changing the dates takes two days off again: 200 cases of Milk become none.
   - An undated area's stock is taken as this morning's a week later. A column headed "counted on", as on the stock screen, is ignored, so its areas are undated without a word.
6. **A late truck in an undated area can be planned for the day it comes.** If the Yogurt comes on Thu 14, and is added to an empty stock.csv and marked that day, 120 cases are listed for that day's delivery. Only the question's wording warns against it.
7. **Correcting both the donor and the food gives no warning of the old promise.** Change the row to "Meadow Dairy Co, Yoghurt", and the same truck is an open offer beside its unlisted promise.

### What else I tried

I ran the built program on an 80 by 24 terminal, and found no other bug.

- **Moves:** to the use-by date, to 9999-12-31, onto another promise's room, with badly written dates, with keys sent in one burst, across a restart, and from two terminals at once, where the second is refused. The ticket's case 8 is as written. A question with 28 wasted lots shows the total first, and scrolls.
- **Sheets:** an empty one, one cut in mid-row, the same content twice, repeated and blank columns, stray quotes, CR line ends, thousands separators, and names such as `#10 cans`, `=A`, `007` and `豆腐`. Each was read as CSV has it, or refused with a reason, and estimate.csv read back unchanged.
- **decisions.json:** cut short or deleted during a run, which `w` reports, and as a link to another folder, which stops the program with "access is denied".
- **Respelling an area** keeps a moved promise, though `l` then selects the first offer instead of that one.
- **Size:** with 10,000 past offers, loading, saving and `d` each take about a second or less. An offer of 100,000 pallets of a million cases, good until 9999, took 19 s to open.

## 2027-01-08, at c5ab754

A second look, where the review above didn't go. Cases start as they do there. No code has changed, so its bug is still open, and is worse than this one.

### Bug (minor): a long area name makes the receiving calendar unreadable

- **Input:** In all four sheets of the sample, rename the Cooler `"Walk-in cooler 1, walk-in cooler 2 and reefer trailer"` (53 characters). Take the Yogurt, open on Wed 13 on an 80 by 24 terminal, and press `2`.
- **Right answer:** A calendar that says legibly which truck is due, and how full its area will be. README.md allows that screen and says to list coolers as one area, and nothing limits a name's length. The stock screen shortens a long name, and stays readable.
- **What it did:** "2 pallets of Yogurt from Meadow Dairy" ran down the screen one letter to a row, so that one truck filled more than the whole calendar. Its spaces were cut to "21 of 2…". On Mon 11, before it was overdue, it had three letters to a row. receiving.csv was right.

### For the owner to decide

These look deliberate, or README.md or NOTES.md names them. I saw each one, and each could hurt.

1. **A load that's counted before it's marked is counted twice.** In a dated area, 420 cases of Pasta come on Tue 12, and nobody presses `m`. They're in the count on Mon 18. The offers screen says only "taking 6 of 6", since it never says "overdue". `m` is filled in with Mon 18, and doesn't say that the load was due before the count. After `y`, the next morning's estimate.csv has the Pasta twice, as 410 and 420 cases.
2. **Correcting a row after its truck has come offers that truck again, with no warning.** Dated, receive the Yogurt on Tue 12, correct its use-by date in offers.csv to Mon 25, and press `l`. It's "suggest 6 of 10", below the received one. Take that, and receiving.csv expects 6 more pallets that day. Only an unlisted promise is warned of, and not a received load.
3. **A moved load outranks one that was promised its new day first, even if the area is never overfull.** In 8 spaces, with 80 cases going out a day, take 4 pallets of 80 Apples for Tue 12, and then 4 of Beets for Wed 20. Move the Apples to Wed 20, where both fit. Cut the area to 7, and it's the Beets that have NO ROOM. NOTES.md calls the new day "the newer promise" when it refuses a move.
4. **A move to an empty day can be refused.** Take 2, 4 and 2 pallets for Tue 12, and cut the area to 4 spaces, so that the second has no room. Moving the first to 10 February is refused, since the second would get its room back and the third lose its own. The reason names Tue 12, the day that the truck is leaving.
5. **`w` writes over a count that's being corrected in estimate.csv.** Correct a lot there, then take an offer and press `w` for its reply. The correction is gone. And if stock.csv is a link to estimate.csv, each `w` changes the stock: dated and on Wed 13, 300 cases of Milk became 200, and then none.
6. **"Not written" can follow two files being replaced.** If only estimate.csv can't be saved, receiving.csv and replies.txt have already been written over.
7. **Long pantry names can't be told apart on the deliveries screen.** At 80 columns, "St Mary of the Assumption Community Pantry North" and its "South" are both "St Mary of the Assumption Co…". No file has the delivery list.
8. **A screen that's left open overnight still gives yesterday's deliveries,** under yesterday's date, until `l` or `w`. A decision there is refused, as it should be.

### What else I tried

I ran the built program, and found no other bug.

- **Random use:** 300 small food banks, each over six runs, with random keys, clicks, resizing, moves, receipts, edited sheets, new counts and passing days, and with commas, semicolons or tabs in the sheets. Nothing panicked. After each run, estimate.csv and receiving.csv matched a day-by-day model that I wrote separately, given the same sheets and decisions.json.
- **Dates and numbers:** time zones on both sides of the date line, an unknown zone, midnight during a run, `--today` before a receipt's day, and cells such as `1.000`, `1e3` and `27-01-16`, which are refused. So is `1/16/2027`, which a spreadsheet may write when it saves estimate.csv.
- **Screens:** clicks and arrows behind a question, a referral typed in one burst, and scrolling a projection to 9999. The folder may be reached through a link.
- **Size, when a promise has no room:** with 5,000 lots, 500 pantries and 200 promises, each digit of a receipt's cases takes about 1.5 s, or 5 s if the promises are all in one area. With 900 lots, 150 pantries and 60 promises, it's about 0.1 s.
