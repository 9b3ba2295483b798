# Gravel Sieve Worksheet

This web page is for the technician at a gravel pit, who shakes a sample of each stockpile through a
stack of sieves and weighs what each sieve caught. It turns those weights into grading curves, and
finds the cheapest blend of up to three piles that meets a customer's limits. It has no server, and
keeps its worksheet in the browser.

## Finding a blend

Start the page with the first of these commands, and open http://127.0.0.1:8080.

    stet run --watch       # serves the page, and needs Node 22.15 or later
    stet prove             # proves the claims
    stet test --scripts    # runs the tests, which need Chromium

It opens on a finished example. To do a small job of your own:

1. Choose **New** and **Blank worksheet**, and then **Add a pile**. Both piles are ticked.
2. Name the first Stone, at 20 a tonne, and the second Sand, at 10.
3. Under **Weights**, type these, and a 0 for every other sieve. Enter goes down the stack.

   | Sieve | Stone | Sand |
   |-|-|-|
   | Whole sample | 1000 | 1000 |
   | 4.75 mm | 900 | 100 |
   | Pan | 100 | 900 |

4. Under **Customer's limits**, give 4.75 mm a least of 30 and a most of 42.
5. Beside the blend, type an **Order** of 25 t.

The page gives a green tick to 60% Stone and 40% Sand, at 16.00 a tonne. The order takes 15 t of
Stone and 10 t of Sand, and costs 400.00. Stone passes 10% at that sieve and Sand 90%, so the blend
passes exactly 42%, and any more of the cheaper pile would fail.

The cheapest blend usually sits close to a limit like that. The map shows all the others, and you
can drag on it to try one with more room. If the plant is limited, give a pile's stock or its least
and most share, and how far the feeders drift. You can also paste from a spreadsheet, edit the stack
with **Change sieves**, undo any change, and print the worksheet or save it as a file.

## What is proved

Each of these holds for every input, as [the rules](#the-rules) define it. The files are in
site/src.

- **The green tick goes to just the blends that its rule allows,** and the rounded tonnes are
  reported just when the shares fit and they miss (outcome.stet).
- **The percentage passing never rises as the sieves get finer,** and is from 0 to 100, for a pile
  or a blend, before or after rounding (grading.stet).
- **Every curve is exact,** and so is a blend's cost, which is never below its cheapest pile or
  above its dearest. An order's cost is to the nearest hundredth (sample.stet, blend.stet,
  recipe.stet).
- **A sample that lost more than the allowed weight is kept out.** Just the piles that qualify are
  blended, once each, and the reason for keeping one out is true (worksheet.stet, pile.stet).
- **Shares are whole percentages that total exactly one hundred** (shares.stet, recipe.stet).
- **Passing is judged before any rounding,** and each miss has the right side and size, for the
  shares and for the rounded tonnes (band.stet, recipe.stet, outcome.stet).
- **The search tries every blend once, and proposes the best** whenever any can be made. Each
  blend's cost, miss and leeway are exact, and so are both counts (search.stet, leeway.stet).
- **A proposed blend never takes more of a pile than its stock,** in exact or in rounded tonnes, and
  its percentages are within each least and most (search.stet, plant.stet).
- **The reasons that a blend can't be made, or that none can, are true,** with their figures. The
  stocks cover the largest order, and wouldn't cover 0.1 t more (plant.stet, supply.stet).
- **The piles' tonnes total exactly the order,** and each is rounded by the rule, to less than 0.1 t
  from its exact share (loads.stet, recipe.stet).
- **Changing the stack never drops a limit or a weight,** and the reason that a sieve stays is true
  (worksheet.stet).
- **A change to a pile, a sieve or the limits touches nothing else,** and a new pile has no figures
  (worksheet.stet).
- **Setting a worksheet aside keeps it, and the nine before it** (shelf.stet).
- **The map's key has the lowest and highest cost** of the blends that it's given (triangle.stet).
- **No worksheet makes these overflow or crash:** checking the samples, the search, judging a blend,
  saying why it can't be made, finding its largest order, rounding its tonnes or a curve, and taking
  out a sieve. Elsewhere, a rule is proved only for a step that doesn't crash.

Some things are checked as the page runs. A typed number has to be in its range. A worksheet from a
file or the browser is refused unless it has its sieves in order, a place for every weight, and at
most three ticks. The search's curves have to match the stack, and its shares the number of piles.

## What is only tested

The proofs stop where the page begins, so all the rest is only tested.

- **What the page shows is tested by reading it back.** That covers the tick, the warnings and their
  wording, the chart, the map, which blends its key is given, and a pile's count of blank weights.
- **That the page hands the right worksheet to the rules is tested against a model,** which weighs
  out each batch and sieves it (model.tests). Its drawn jobs have up to three piles and four sieves,
  with losses, gains, stocks, shares and drift. The search is compared with it too, and the tonnes
  with a model that loads a tenth at a time (loads.tests).
- **Reading a number is tested on drawn digits** (entry.tests).
- **Typing in a grid is tested against a model of a spreadsheet,** and each way of leaving a cell is
  tried with a mouse and a finger (number_grid.tests). Ctrl+Z is tried from each kind of control.
- **Saving is tested in the page, and by killing a real browser** (test/killed_browser.mjs).
- **Printing is tested on real PDFs,** whose text has to be the same whatever was done last
  (test/printout.mjs). Another script looks at what's painted beside the tables (test/shading.mjs).
- **Plain tests cover the remainder:** pasting, copying, Undo, tabs, adding a pile, forgetting a
  pick, the sliders' proportions, that New and Open set aside what they replace, and that the cost
  of an order of 1,000,000 t doesn't overflow.

## The rules

### Piles and their samples

- A worksheet holds up to 8 piles, of which up to three are ticked. A new pile has no weights,
  price, stock or shares. Prices have no currency.
- A pile is blended if it's ticked, priced, fully weighed, not empty and within the allowed loss. If
  it's kept out, the page says why. A blank weight isn't a zero.
- The allowed loss is a percentage of each sample, and starts at 0.3. Exactly the allowance passes.
  A gain is held to the same limit, since it means that a weight is wrong.
- The recovered weight includes the pan. There's no row for washing, so add any washed-out fines to
  the pan, or they'll count as lost.
- What passes a sieve is the whole sample, less what that sieve and the coarser ones caught, as a
  percentage of the whole sample. So what was lost counts as passing. If a sample gained, its
  recovered weight counts as the whole, which never lowers a percentage. If nothing was recovered,
  it has no curve.

### Sieves and limits

- The stack holds from 1 to 30 sieves, in order of size. A new sieve is blank, and every other
  weight and limit stays with its own sieve.
- When a sieve is taken out, each weight on it is added to the one below, or to the pan. A 0 or a
  blank just goes with its sieve. If that blank did hold something, it then counts as lost.
- A sieve can't be taken out while it has a limit, even a least of 0, or if a weight would fall onto
  a blank or make more than 1,000,000 g. Then nothing changes, and the page says why, limits first.
- A blend **fits** if it's within every limit, and a figure that's exactly on a limit is within it.
  That's judged in exact fractions, so a blend can show as 35.0 against a least of 35, and fail.
- Only sieves that have limits are judged, so the chart's shading between them is just a guide.
  There's no search while there are no limits, or while a sieve's least is above its most.

### The plant

- A blend **can be made** if each blended pile's share is within its least and most, and its exact
  tonnes of the order are no more than its stock. A blank restricts nothing, and nor does a stock
  when there's no order. Entries on a pile that isn't blended are ignored.
- The **leeway** of a blend that fits is the most whole points, up to 10, by which all its shares
  may be off at once, up or down, with every such blend still fitting. The moved shares are whole,
  never below 0, and total 100. A share of 0 isn't fed, so it stays 0. Stocks and least and most
  shares don't restrict the moves.
- A blend **stands the drift** if its leeway is at least the feed drift, which starts at 0.

### The search

A blend's curve and cost are its piles', weighted by their shares. A ticked pile may get a share of
0, unless it has a least. Among the blends that can be made, the search takes the first of these:

1. It takes the cheapest that fits and stands the drift.
2. Of those that fit, it takes the one with the most leeway, and then the cheapest.
3. It takes the closest, which has the fewest percentage points outside the limits, added up over
   the sieves. If others fit, the page says that the stock or the shares rule them out.

Any tie goes to the cheaper blend, and then to the one nearer the middle of the band, added up over
the sieves that have a limit.

If no blend can be made, the page gives the first reason that applies. A pile's least is above what
its most or its stock allows, or the leasts total over 100, or the piles supply under 100% in whole
shares. The order and the map stay, and the sliders start from even shares.

### The verdict

- A blend gets the **green tick** just when it fits both by its shares and by its rounded tonnes,
  can be made, and stands the drift.
- If its shares miss, the page gives each sieve that's missed. If they fit but its rounded tonnes
  miss, a warning gives those sieves, and the page doesn't look for another blend. A blend that's
  short of the drift gets a warning too. The badge above the map gives the worst of a blend's
  faults.
- Each pile that can't give its share has one reason: its least, or else its most, or else its
  stock. The warning about a stock has the pile's rounded tonnes. If those were rounded down to the
  stock, it says "It needs just over 45 t of Stone, and the stock is 45 t."
- The verdict gives the leeway of any blend that fits. If a pile with a share above 0 has a stock,
  it gives the largest order that the stocks allow, rounded down to 0.1 t.
- It counts the blends that fit. If fewer also can be made and stand the drift, it counts those too.

### The tonnes

- The loader's scale reads to 0.1 t, so each pile's exact tonnes are rounded down to a tenth. The
  tenths that are left over go, one each, to the piles that lost the most, or in a tie to the one
  that's listed first.
- That gives each pile its nearest tenth, unless those wouldn't total the order. For 12.5 t of the
  example that the page opens on, 3.25, 4.375 and 4.875 t are given as 3.2, 4.4 and 4.9 t.
- The rounded tonnes make a slightly different mix, most of all in a small order. For 2.5 t of that
  example, 26/35/39 is loaded as 24/36/40, which is 0.98 over at 9.5 mm.
- The search, the map, the chart, the table of limits, the leeway, the counts, the largest order,
  the costs and a pile's least and most all go by the shares.

### The map, and picking a blend

- Blends that fit, can be made and stand the drift are green, and the key's range of costs is
  theirs. One that's short of the drift is amber. One that can't be made is hatched, in red if it
  fits.
- A pile's name has two lines at a lower corner, or one at the top, and then ends in "…".
- Any blend may be picked, even one that can't be made, and gets a verdict of its own.
- A pick isn't saved. It gives way to the search's blend when there's a change to which piles are
  blended, their curves, prices, stocks or least and most shares, the stack, the limits or the
  drift. Then it's forgotten, even after Undo. It outlasts a change of order, and is judged afresh.

### Numbers

A number that's typed or pasted is taken exactly, and never rounded. Otherwise it's refused, nothing
changes, and the page says what's wanted. Its decimal mark may be a point or a comma.

| Number | Range | Decimal places | It may also have |
|-|-|-|-|
| A weight | 0 to 1,000,000 g | 1 | a second place that's 0 |
| A limit | 0 to 100 | 1 | a second place that's 0, and a % |
| The allowed loss | 0 to 10 | 2 | a % |
| A price | 0 to 10,000,000 | 2 | commas for thousands |
| The order | 0.1 to 1,000,000 t | 1 | a second place that's 0, and commas for thousands |
| A stock | 0 to 1,000,000 t | 1 | a second place that's 0, and commas for thousands |
| A least or most share | 0 to 100 | 0 | one or two places that are 0, and a % |
| The feed drift | 0 to 10 points | 0 | one or two places that are 0 |
| A sieve's size | 0.001 to 500 mm | 3 | more zeros at the end |

- The allowed loss and the feed drift can't be blank. A least share may be typed above its most.
- A weight or a limit such as 1,230 or 1.200 is refused, since it could be thousands.
- A price, an order or a stock of 1,850 is 1850. But if the browser's language has a decimal comma,
  commas for thousands are refused, since 18,500 may be eighteen and a half.
- In a sieve's size, a comma is always the decimal mark, so 1,700 is 1.7 mm.
- A number may have an exponent, as in 2e1. A weight, a limit, a share or the drift can't have
  decimals as well, as in 1.5e1, since a spreadsheet's narrow column rounds a figure to that form.

### Typing and pasting

- An entry counts once Enter is pressed, its field is left, or the page is closed or printed.
- In a grid, an arrow ends an entry and moves to the next cell that way. But ← and → move within a
  number that's being amended: one opened by Enter, F2 or a double click, or clicked while it's
  open. After a tap, typing replaces the number, unless ← or → comes first.
- After Enter, Tab or an arrow, a refused weight or limit stays open to be mended, and Escape drops
  it. If its cell is left in any other way, the old number comes back, and a message gives the
  entry, its cell and what's wanted. That stays for 15 seconds, or until it's dismissed if the
  window was left. A number that's typed on a sum or a result gets a message too.
- One refused cell refuses a whole paste. A table may be pasted with its sizes, starting in the
  Sieve column. Each has to be that of the row where it lands, or nothing is pasted.

### Undo, saving and printing

- Ctrl+Z and Ctrl+Shift+Z, or ⌘ for Ctrl, do as Undo and Redo do, wherever the focus is. But while
  an entry is half typed, Ctrl+Z puts back what its field held, and Ctrl+Shift+Z then brings back
  the typing. A field that's been put back isn't half typed, so a second Ctrl+Z undoes a change.
- Tabs share one job, so New in one changes them all. A reload, or a change in another tab, ends
  what can be undone.
- New can bring back any of the last ten worksheets that New or Open replaced, apart from a blank
  one or the example that wasn't touched.
- If the saved worksheet can't be read, the page says so, and shows the example.
- A printout has every row of every table, the drift, and the stocks and shares that aren't blank.
  It says how the percentages passing are counted, and has no notice, message, menu or dialog.

## Known limits

- The rounded tonnes can be outside a pile's least or most share, with no warning. With a least of
  26% for Stone, 12.5 t of the opening example has 25.6%, and an order of 0.1 t is all Rock dust.
- Taking out a sieve that a pile wasn't weighed on can let that pile into the blend, with no
  warning. Only the allowed loss bounds what went unweighed.
- Sizes are checked only if they're pasted in the Sieve column. One column further right, they're
  taken as figures: the row 19, 70, 92, pasted on Least, gives a least of 19 and a most of 70.
- In a window under 992 pixels wide, the blend is above the entries, and moves them when its height
  changes. So a click or a tap straight after typing can miss, or put the next weight on the wrong
  sieve. Ending the entry with Enter first avoids that.
- If the page is closed or reloaded in the middle of an entry that would be refused, the old number
  stays, and there's no message.
- One click removes a pile, a sieve or the limits, and once Undo has ended, they can't be had back.
- A saved worksheet that can't be read stays in the browser's storage, but isn't offered as a file.
- The ten worksheets under New are versions, and not jobs. Switching between two jobs and changing
  them fills it with their versions, which are named alike and have no dates, and pushes other jobs
  out. Save a job as a file to be sure of keeping it.
- With 8 piles and 30 sieves, a change that needs a new search takes about 0.2 s.
- Messages are at the foot of the window. The page asks a phone's keyboard not to cover them, which
  Safari may ignore. Touch has only been tried in emulation, with no keyboard on the screen.
- The page is written in Stet, whose pages are experimental, and has been tried only in Chromium.

## Stet's parts

The tables are extra/data_table and its grid, and Undo is extra/undo. The look, icons, uploads,
dialog, menus, toasts, tooltips and shortcuts are Stet's too, though shortcuts only names the keys,
since its listener leaves Ctrl+Z to a text field. Tabs were left out, so that all the tables print
together. The stockpiles are a list of small forms, and not a data table. Sieves are ordered by
size, so there's nothing to sort or drag. Stet has no part for charts, so the chart and the map are
plain SVG.
