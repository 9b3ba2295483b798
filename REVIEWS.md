# Reviews

## 2027-01-08, of 3fb8634

Tried on the built page in Chromium, with real keys, mouse, touch, clipboard and files:

- 150 drawn jobs, of up to 30 sieves and with the largest weights, prices and orders, against a
  separate model in exact fractions. Every blend, count, leeway, cost, tonnage and largest order
  agreed. With 8 piles and 30 sieves, a change took 0.4 s.
- Oddly written numbers, in English and German; pastes with blanks, sizes or too many rows; fast
  typing; double clicks; picks at the edge of a stock; and a printout.
- Undo, two tabs, closing in the middle of an entry, the same file twice, damaged files and storage,
  and bringing back a replaced worksheet.

### Bugs

Each starts from the example.

1. **On a touch screen, a refused limit or weight is dropped without a word.**
   - Input: on a phone or a tablet, tap Most at 9.5 mm, type 65.25, and tap the next cell, Most at
     4.75 mm.
   - Right: the entry is refused "and the page says what's wanted" (README.md, Numbers), as it does
     after Enter.
   - Seen: no message at any time, and no mark. The cell goes back to 70.0, and the green tick stays
     on 26/35/39, which passes 69.4% there. With 65.2, the blend is 32/29/39. Likewise, 5.25 for Most
     at 0.3 mm leaves no limit and a green tick, though with 5.3 nothing fits, and 1,245 for Stone at
     25 mm leaves the old 1230.0. With a mouse, the page says "“65.25” wasn't kept.", but not what's
     wanted.
2. **Ctrl+Z in a number field can join the new number to the old.** This is minor, and nothing is lost.
   - Input: click Stone's price, press Ctrl+A and Backspace, type 20, and press Enter and then Ctrl+Z.
   - Right: the price goes back to 18.50, or at least the field still holds a number.
   - Seen: the field reads "20.0018.50", and the blend is still priced at 20. Enter then gives an
     error. An order of 300 becomes "300.0250.0" in the same way.

### For the owner to decide

These were all seen too. They follow README.md, but could hurt a user.

- **The rounded tonnes can miss the customer's limits under a green tick,** since only the shares are
  judged. An order of 4 t gives 1, 1.4 and 1.6 t, which pass 70.28% at 9.5 mm against a most of 70,
  and 8.05% at 0.075 mm against 8. With a most of 69.4 at 9.5 mm, 12.5 t gives 3.2, 4.4 and 4.9 t,
  which pass 69.70%. Should the page warn?
- **They can also break a least or most share.** With a least of 26% for Stone and a most of 39% for
  Rock dust, 12.5 t gives them 25.6% and 39.2%, and "suits the plant". An order of 0.1 t is all Rock
  dust. README.md read as if this were proved not to happen, and is corrected in the next commit.
- **Taking out a sieve that wasn't weighed lets its pile into the blend.** Clear Stone's 12 g at
  0.3 mm, and Stone is kept out. Take that sieve out, and Stone is back with a green tick and no
  warning. The 12 g counts as passing, so 0.15 mm goes from 0.6% to 0.8%. The allowed loss bounds this.
- **Sizes that are pasted one column too far right become limits.** The row 19, 70, 92, pasted on
  Least at 19 mm, gives a least of 19 and a most of 70. The page says only "Changed 2 cells. 1 cell
  can't be edited."
- **Some work can't be had back.** One click removes a pile with its weights, and after a reload
  neither Undo nor New has it. A saved worksheet that's cut short gives a warning and the example,
  with no way to get at the rest of it.
