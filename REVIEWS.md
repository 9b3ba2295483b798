# Reviews

## 2027-01-08, of 3fb8634

Tried on the built page in Chromium, with real keys, mouse, touch, clipboard and files:

- 150 drawn jobs, of up to 30 sieves and with the largest weights, prices and orders, against a
  separate model in exact fractions. Every blend, count, leeway, cost, tonnage and largest order
  agreed. With 8 piles and 30 sieves, a change took 0.4 s.
- Oddly written numbers, in English and German; pastes with blanks, sizes or too many rows; fast
  typing; double clicks; picks at the edge of a stock; and a printout.
- Undo, two tabs, closing in the middle of an entry, the same file twice, damaged files and storage,
  and bringing back a replaced worksheet.

### Bugs

Each starts from the example.

1. **On a touch screen, a refused limit or weight is dropped without a word.**
   - Input: on a phone or a tablet, tap Most at 9.5 mm, type 65.25, and tap the next cell, Most at
     4.75 mm.
   - Right: the entry is refused "and the page says what's wanted" (README.md, Numbers), as it does
     after Enter.
   - Seen: no message at any time, and no mark. The cell goes back to 70.0, and the green tick stays
     on 26/35/39, which passes 69.4% there. With 65.2, the blend is 32/29/39. Likewise, 5.25 for Most
     at 0.3 mm leaves no limit and a green tick, though with 5.3 nothing fits, and 1,245 for Stone at
     25 mm leaves the old 1230.0. With a mouse, the page says "“65.25” wasn't kept.", but not what's
     wanted.
2. **Ctrl+Z in a number field can join the new number to the old.** This is minor, and nothing is lost.
   - Input: click Stone's price, press Ctrl+A and Backspace, type 20, and press Enter and then Ctrl+Z.
   - Right: the price goes back to 18.50, or at least the field still holds a number.
   - Seen: the field reads "20.0018.50", and the blend is still priced at 20. Enter then gives an
     error. An order of 300 becomes "300.0250.0" in the same way.

### For the owner to decide

These were all seen too. They follow README.md, but could hurt a user.

- **The rounded tonnes can miss the customer's limits under a green tick,** since only the shares are
  judged. An order of 4 t gives 1, 1.4 and 1.6 t, which pass 70.28% at 9.5 mm against a most of 70,
  and 8.05% at 0.075 mm against 8. With a most of 69.4 at 9.5 mm, 12.5 t gives 3.2, 4.4 and 4.9 t,
  which pass 69.70%. Should the page warn?
- **They can also break a least or most share.** With a least of 26% for Stone and a most of 39% for
  Rock dust, 12.5 t gives them 25.6% and 39.2%, and "suits the plant". An order of 0.1 t is all Rock
  dust. README.md read as if this were proved not to happen, and is corrected in the next commit.
- **Taking out a sieve that wasn't weighed lets its pile into the blend.** Clear Stone's 12 g at
  0.3 mm, and Stone is kept out. Take that sieve out, and Stone is back with a green tick and no
  warning. The 12 g counts as passing, so 0.15 mm goes from 0.6% to 0.8%. The allowed loss bounds this.
- **Sizes that are pasted one column too far right become limits.** The row 19, 70, 92, pasted on
  Least at 19 mm, gives a least of 19 and a most of 70. The page says only "Changed 2 cells. 1 cell
  can't be edited."
- **Some work can't be had back.** One click removes a pile with its weights, and after a reload
  neither Undo nor New has it. A saved worksheet that's cut short gives a warning and the example,
  with no way to get at the rest of it.

## 2027-01-08, of 4dd6531

The code is as it was for the review above, so its two bugs are still open, and the arithmetic wasn't
tried again. Tried on the built page in Chromium, with real keys, mouse and clipboard, and emulated
touch:

- Printouts, read as PDFs: after a paste or a refusal, in dark mode, and with 8 piles and 30 sieves.
- Ctrl+Z after buttons, ticks and cells, and in the dialog. The arrows, Tab and shifted digits in
  the grids. Ragged pastes, and a whole grid copied, cleared and pasted back.
- A click or a tap straight after typing, in a dozen sizes of window.
- Going back to the page after another tab has changed the job, and serving it over plain HTTP.
- Odd names for a saved job, files that were edited by hand, and switching between jobs under New.

### Bugs

Each starts from the example.

1. **After a paste or Delete in a grid, the printout can lose rows of that grid.**
   - Input: in a window of 1400 by 900, click Limits in the top bar. Click Least at 9.5 mm, paste the
     two cells 50 and 65, and print on A4.
   - Right: all twelve sieves are printed, as they are when the 65 is typed.
   - Seen: "Changed 1 cell" is printed on a white strip over 0.15 and 0.075 mm. The customer's limits
     seem to end at 0.3 mm, so the most of 8% for fines, and the blend's 7.9%, aren't in the table.
     Delete on Most at 0.6 mm does the same, and so do windows of 1366 by 650 and 1920 by 950.
   - Which rows go depends on how far the page is scrolled, and sometimes none does. With the page
     at its top, pasting 1231 on Stone at 25 mm hides every pile's Whole sample.
2. **Ctrl+Z after Add a pile keeps the pile, and takes back an earlier entry.**
   - Input: type 30 for Rock dust's Most, and press Enter, which gives 23/47/30. Click Add a pile,
     and press Ctrl+Z. The pile is still there, so click its ×.
   - Right: Ctrl+Z takes away the new pile, as the last change, or at least changes nothing else.
     Rock dust keeps its most of 30.
   - Seen: the most is erased and that's saved, with no message. The page gives a green tick to
     26/35/39, which the plant can't make. A price of 20.50 for Stone goes back to 18.50 in the same
     way, even when a limit was typed in between. Unlike bug 2 above, this changes the worksheet.
3. **In a narrow window, a click straight after typing can miss, or land on another sieve.** This is
   minor. It needs a window under 992 pixels wide, with the blend in view above the entries.
   - Input: in a window of 960 by 1000, or on a tablet of 820 by 1180, type 45 for Stone's stock.
     Without pressing Enter, click or tap Rock dust's tick.
   - Right: Rock dust is unticked, as it is in a wide window.
   - Seen: the list jumps down by about 90 pixels, and Rock dust stays ticked and in the blend.
   - In a tall window, a weight goes on the wrong sieve. At 960 by 1300, remove Sharp sand and Pit
     run, and scroll down 100 pixels. Click Stone at 25 mm and type 1000, then click Stone at 19 mm,
     type 2640 and press Enter. The 2640 replaces the 1000 at 25 mm, and 19 mm keeps its 2410. Stone
     is then kept out for a gain of 1398 g, though what was typed adds up.

### For the owner to decide

- **An arrow key doesn't end an entry in a grid, so two numbers can join.** On Least at 12.5 mm, type
  6, press →, type 8 and press Enter. That gives a least of 68 and no most, with no message. A
  spreadsheet would give 6 and 8. With ↓, weights of 1231 and 24 become 123124, though the check for
  loss catches that.
- **Switching between two jobs pushes all the others out of New.** The ten that are kept are versions,
  and not jobs. Open three jobs, and then switch between the last two ten times with Bring back,
  changing the order each time. The first job is gone. The menu has "Bring back A" five times and
  "Bring back B" four, with no date or anything else to tell them apart.
