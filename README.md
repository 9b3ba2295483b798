# Gravel Sieve Worksheet

A web page that turns sieve weights into grading curves, and finds the cheapest blend of stockpiles
that meets a customer's limits. It has no server, and keeps its worksheet in the browser. It's
written in Stet, whose pages are experimental, and has been tried only in Chromium.

    stet run --watch       # serves it on port 8080, and needs Node 22.15 or later
    stet prove             # proves the claims
    stet test --scripts    # runs the tests, which need Chromium

## Using it

The page opens on an example. **New** starts a blank worksheet, or brings back one of the last ten
that another took the place of.

1. Add the stockpiles, give each a price, and tick up to three. If the plant is limited, give a
   pile's stock or its least and most share, and how far the feeders drift.
2. Type each sample's weight, and what each sieve caught. Enter goes down the stack, an arrow
   goes its own way, and you can paste from a spreadsheet. **Change sieves** edits the stack.
3. Type the customer's limits.
4. Read the cheapest blend that fits and that the plant can make, or the sieves where the closest
   one fails. Give an order's size to get the tonnes of each pile, to 0.1 t.

The cheapest blend usually sits close to a limit. The map shows all the others, and you can drag on
it to try one with more room. Any change to the worksheet can be undone, and it can be printed or
saved as a file.

## Numbers

A number that's typed or pasted is taken exactly, and never rounded. Otherwise it's refused, nothing
changes, and the page says what's wanted. Its decimal mark may be a point or a comma.

| Number | Range | Decimal places | It may also have |
|-|-|-|-|
| A weight | 0 to 1,000,000 g | 1 | a second place that's 0 |
| A limit | 0 to 100 | 1 | a second place that's 0, and a % |
| The allowed loss | 0 to 10 | 2 | a % |
| A price | 0 to 10,000,000 | 2 | commas for thousands |
| The order | 0.1 to 1,000,000 t | 1 | a second place that's 0, and commas for thousands |
| A stock | 0 to 1,000,000 t | 1 | a second place that's 0, and commas for thousands |
| A least or most share | 0 to 100 | 0 | one or two places that are 0, and a % |
| The feed drift | 0 to 10 points | 0 | one or two places that are 0 |
| A sieve's size | 0.001 to 500 mm | 3 | more zeros at the end |

- A weight or a limit such as 1,230 or 1.200 is refused, since it could be thousands. One refused
  cell refuses a whole paste.
- After Enter, Tab or an arrow, a refused weight or limit stays open to be mended, and Escape drops
  it. If its cell is left in any other way, the old number comes back, and a message gives the entry,
  its cell and what's wanted. That stays for 15 seconds, or until it's dismissed if the window was
  left. A number that's typed on a sum or a result gets a message too.
- A price, an order or a stock of 1,850 is 1850. But if the browser's language has a decimal comma,
  commas for thousands are refused, since 18,500 may be eighteen and a half.
- In a sieve's size, a comma is always the decimal mark, so 1,700 is 1.7 mm.

## What the plant can make

A blend **can be made** if each blended pile's share is within its least and most, and its exact
tonnes of the order are no more than its stock. A blank restricts nothing, and nor does a stock when
there's no order. Entries on a pile that isn't blended are ignored.

The **leeway** of a blend that fits is the most whole points, up to 10, by which all its shares may
be off at once, up or down, with every such blend still fitting. The moved shares are whole, never
below 0, and total 100. A share of 0 isn't fed, so it stays 0. Stocks and least and most shares
don't restrict the moves. A blend **stands the drift** if its leeway is at least the feed drift.

The search takes the first of these among the blends that can be made:

1. The cheapest that fits and stands the drift.
2. Of those that fit, the one with the most leeway, and then the cheapest, with a warning.
3. The closest, with its misses. If others fit, the page says that stock or shares rule them out.
4. None, and why: a pile's least is above what its most or its stock allows, or else the leasts
   total over 100, or else the piles supply under 100% in whole shares.

The answer gives the leeway of any blend that fits. If a pile with a share above 0 has a stock, it
gives the largest order that the stocks allow, rounded down to 0.1 t. When it differs from the count
of blends that fit, a second count gives those that also can be made and stand the drift.

On the map those are green, and the key's range of costs is theirs. A blend that fits but is short
of the drift is amber. One that can't be made is hatched, in red if it fits.

## How the tonnes are rounded

The loader's scale reads to 0.1 t, so each pile's tonnes of the order are given in whole tenths, and
they still total exactly the order. Each pile's exact tonnes are rounded down, and the tenths that
this leaves over go, one each, to the piles that lost the most. In a tie, the pile that's listed
first gets one. A figure that's already in whole tenths stays as it is.

That gives each pile its nearest tenth, unless those wouldn't total the order. For 12.5 t of the
example, the exact 3.25, 4.375 and 4.875 t are given as 3.2, 4.4 and 4.9 t, since 3.3 t of the first
would make 12.6 t.

The rounded tonnes make a slightly different mix from the shares, most of all in a small order. If a
blend's shares fit but that mix misses a limit, it gets no green tick, and a warning gives each sieve
that's missed. For 2.5 t of the example, 26/35/39 is loaded as 24/36/40, which is 0.98 over at
9.5 mm. The badge above the map says so too. The page doesn't look for another blend.

The search, the map, the chart, the table of limits, the leeway, the counts, the largest order, the
costs and a pile's least and most go by the shares. So the rounded tonnes can be outside a least or
most share with no warning. And a pile may need more than its stock, and yet be rounded down to it.
The warning about a stock always has the pile's rounded tonnes, and in that case it says "It needs
just over 45 t of Stone, and the stock is 45 t."

## The rules that it keeps

These are proved, in the files named, which are in site/src.

- **A blend that gets the green tick is within every limit, both by its shares and by its rounded
  tonnes,** before any rounding of what passes. Such a blend gets it unless it can't be made or is
  short of the drift. The tonnes are reported just when the shares fit and they miss, with each miss
  on the right side and of the right size (outcome.stet). Drawing the tick and the warning is only
  tested.
- **The percentage passing never rises as the sieves get finer,** for a pile or a blend, before or
  after rounding, and is always from 0 to 100 (grading.stet).
- **What passes a sieve is the whole sample, less what that sieve and the coarser ones caught, as a
  percentage of the whole sample.** So what was lost counts as passing. If a sample gained, its
  recovered weight counts as the whole, which never lowers a percentage. If nothing was recovered,
  it has no curve (sample.stet). A blend's curve is exactly its piles' curves, averaged by their
  shares (blend.stet).
- **A sample that lost more than the allowed weight is kept out of blends.** The piles that are
  blended are just those that are ticked, priced, fully weighed, not empty and within the
  allowance. Each is used once, and there are never more than three (worksheet.stet). The reason
  for keeping a pile out is true, and so are its loss and limit (pile.stet). Counting its blanks is
  only tested.
- **Shares are whole percentages that total exactly one hundred** (shares.stet, recipe.stet).
- **The piles' tonnes are whole tenths, and total exactly the order.** Each is less than 0.1 t from
  its exact share, and is rounded as described above (loads.stet, recipe.stet).
- **Passing is judged before any rounding,** in exact fractions. So a blend can show as 35.0 against
  a least of 35, and fail. Each miss is rightly given as over or under, and by how much (band.stet,
  recipe.stet).
- **A blend costs its piles' prices, weighted by their shares,** which is never below the cheapest
  or above the dearest (blend.stet). An order's cost is to the nearest hundredth (recipe.stet).
- **A proposed blend never takes more of a pile than its stock,** in exact or in rounded tonnes. Each
  of its percentages is within that pile's least and most. A blend is proposed whenever any can be
  made (search.stet, plant.stet).
- **A leeway is exact.** Every blend within it fits before any rounding, and unless it's 10, one
  more point would let in a blend that fails. Every blend that fits has one (leeway.stet,
  search.stet).
- **Of the blends that can be made, the search gives the cheapest that fits and stands the drift.**
  If some fit but none stands it, it gives the one with the most leeway, and then the cheapest. If
  none fits, it gives the closest. "Other rules" says what's closest, and how ties go. With no
  stocks, least or most shares or drift, only the limits and the cost decide, whatever the order's
  size (search.stet).
- **The reason that a blend can't be made is true, and so are its figures.** Each pile that can't
  give its share has one. A stock is judged by the exact tonnes, and the warning has the rounded
  ones, which are never below the stock. Saying "just over" when they're equal is only tested. When
  no blend can be made, the reason is the first that applies, of the three under "What the plant
  can make" (plant.stet).
- **The stocks cover the largest order,** and wouldn't cover 0.1 t more (plant.stet).
- **Every blend is tried once,** and gets the right cost and miss. Both counts of blends are exact
  (search.stet). The map's key has the lowest and highest cost of the blends that are passed to it
  (triangle.stet). That those are the green ones is only tested.
- **Changing the stack never drops a limit or a weight.** A sieve with limits can't be taken out. Nor
  can one whose weights can't be added to the row below. Then nothing changes, and the reason is
  true, with limits named first. A new sieve is blank, and every other weight and limit stays with
  its own sieve (worksheet.stet).
- **A change touches nothing else.** That goes for setting a weight, a price, a stock, a least or
  most share, a tick, a name or a sieve's limits, clearing the limits, and adding or removing a pile
  or a sieve. None of them changes the allowed loss, the job's name, the order or the drift. A new
  pile has no weights, price, stock or shares (worksheet.stet).
- **Setting a worksheet aside keeps it, and the nine before it** (shelf.stet). That New and Open set
  aside the one that they replace is only tested.
- **No worksheet makes these overflow or crash:** checking the samples, the search, judging a blend,
  saying why it can't be made, finding its largest order, rounding its tonnes or a curve, and taking
  out a sieve. Elsewhere, a rule is proved only for a step that doesn't crash.

The proofs stop where the page begins. These are checked as it runs:

- A typed number is in its range, and a worksheet that's read from a file or the browser has its
  sieves in order, a place for every weight, and at most three ticks. Otherwise it's refused.
- The page gives the search curves that match the stack's size, and shares that suit the number of
  piles.

Everything else is only tested: that the page hands the right worksheet to those rules, all that it
writes and draws, its warnings and its tick, reading what's typed or pasted, forgetting a pick,
copying, printing, the sliders' proportions, that the cost of an order of 1,000,000 t doesn't
overflow, that a pile is added when there's room, saving, tabs and Undo. Each kind of number is
compared with a value that's worked out from drawn digits (entry.tests). The search, and the verdict
that the page shows, are also compared with a model that weighs out each batch and sieves it, on
drawn jobs of one to three piles and one to four sieves, whose samples lose and gain weight, with
and without drawn stocks, shares and drift (model.tests). The rounding of tonnes is compared with a
model that loads a tenth at a time (loads.tests). Drawn runs of numbers and keys are compared with a
model of a spreadsheet, and each way of leaving a cell is tried with a mouse and a finger
(number_grid.tests). Ctrl+Z is tried from each kind of control (undo_keys.tests). One script kills a
real browser to see that the worksheet outlasts it, another looks at what's painted beside the
tables, on screen and on paper, and a third checks that a printout's text is the same whatever was
done last (test/).

## Other rules

- The weight that was recovered includes the pan. There's no row for washing, so add any washed-out
  fines to the pan, or they'll count toward the allowed loss.
- The allowed loss is a percentage of each sample, which starts at 0.3. A gain is held to the same
  limit, since it means that a weight is wrong. Exactly the allowance passes.
- A blank weight isn't a zero. A pile with a blank, or with no price, is kept out, and the page
  says why.
- A sieve can't be taken out until its least and its most are cleared, even a least of 0.
- When a sieve is taken out, each weight on it is added to the one below, or to the pan. If any
  would fall onto a blank, or make more than 1,000,000 g, the sieve stays, and the page says why.
  A 0 or a blank just goes with its sieve, and leaves the one below as it was. If that blank did
  hold something, it then counts as lost, and so as passing.
- A table may be pasted with its sizes, starting in the Sieve column. Each has to be that of the
  row where it lands, or nothing is pasted.
- A figure that's exactly on a limit is within it. Only sieves that have limits are judged, so the
  shading between them on the chart is just a guide. There's no search while a least is above its
  most.
- A ticked pile may get a share of 0, unless it has a least.
- A least share may be typed above its most, and then no blend can be made. The feed drift starts at
  0, and can't be blank.
- On the map, a name has two lines at a lower corner, or one at the top, and then ends in "…".
- Any blend may be picked by hand. The page warns if it's short of the drift, and if it can't be
  made, gives each pile's reason and no green tick. A pile has one reason: its least, or else its
  most, or else its stock.
- Only a blend that fits by its shares and by its rounded tonnes, can be made and stands the drift
  gets the green tick.
- When no blend can be made, the order and the map stay, and the sliders start from even shares.
- A pick isn't saved. It gives way to the search's when there's a change to which piles are blended,
  their curves, prices, stocks or least and most shares, the stack, the limits or the drift. Then
  it's forgotten for good, even after Undo. It outlasts a change of order, and is judged afresh.
- A printout has the drift, and the stocks and shares that aren't blank. It says how the percentages
  passing are counted. It has every row of every table, and no notice, message, menu or dialog.
- The closest blend has the fewest percentage points outside the limits, added up over the sieves.
  Any tie goes to the cheaper blend, and then to the one nearer the middle of the band, added up over
  the sieves that have a limit.
- Prices have no currency. A worksheet holds up to 8 piles and 30 sieves.
- An entry counts once Enter is pressed, its field is left, or the page is closed or printed.
- In a grid, an arrow ends an entry and moves to the next cell that way. But ← and → move within a
  number that's being amended: one opened by Enter, F2 or a double click, or clicked while it's open.
  After a tap, typing replaces the number, unless ← or → comes first.
- Ctrl+Z and Ctrl+Shift+Z, or ⌘ for Ctrl, do as Undo and Redo do, wherever the focus is. But while
  an entry is half typed, Ctrl+Z puts back what its field held, and Ctrl+Shift+Z then brings back
  the typing. A field that's been put back isn't half typed, so a second Ctrl+Z undoes a change.
- Tabs share one job, so New in one changes them all. A reload, or a change in another tab, ends
  what can be undone. After that, a whole worksheet can be brought back from New, but a pile, a
  sieve or limits that were removed can't.
- If the saved worksheet can't be read, the page says so, and shows the example. The text stays in
  the browser's storage, and isn't offered as a file.

## Known limits

- In a window under 992 pixels wide, the blend is above the entries, and moves them when its height
  changes. So a click or a tap straight after typing can miss, or put the next weight on the wrong
  sieve. Ending the entry with Enter first avoids that.
- Sizes are checked only if they're pasted in the Sieve column. One column further right, they're
  taken as figures: the row 19, 70, 92, pasted on Least, gives a least of 19 and a most of 70.
- Taking out a sieve that a pile wasn't weighed on can let that pile into the blend, with no warning.
  Only the allowed loss bounds what went unweighed.
- The ten worksheets under New are versions, and not jobs. Switching between two jobs and changing
  them fills it with their versions, which are named alike, and pushes other jobs out. Save a job as
  a file to be sure of keeping it.
- If the page is closed or reloaded in the middle of an entry that would be refused, the old number
  stays, and there's no message.
- Messages are at the foot of the window. The page asks a phone's keyboard not to cover them, which
  Safari may ignore. Touch has only been tried in emulation, with no keyboard on the screen.

## Stet's parts

The tables are extra/data_table and its grid, and Undo is extra/undo. The look, icons, uploads,
dialog, menus, toasts, tooltips and shortcuts are Stet's too, though shortcuts only names the keys,
since its listener leaves Ctrl+Z to a text field. Tabs were left out, so that all the tables print
together. The stockpiles are a list of small forms, and not a data table. Sieves are ordered by
size, so there's nothing to sort or drag. Stet has no part for charts, so the chart and the map are
plain SVG.
