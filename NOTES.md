# Notes

## Open questions about the spec
None.

## Rules that must always hold
1. A piece of meat is never planned for two conflicting cutting patterns, or for a pattern and a customer, even if it's pooled with other meat.
2. Cuts, trimmings, bone and recorded loss add up to the starting weight in grams, however many lots go in.
3. Cutting, grinding or pooling never gives meat a later use-by date than its earliest-dated source.
4. No meat leaves the cooler twice, and none goes missing from the books.
5. Meat that's past its use-by date is never cut, sold or promised to a customer.
6. No order is left short while the plan has its cut to spare, and no piece is cut that spare meat would have saved. Unsold meat that would serve if pooled is meat to spare, also where it must be ground first, and so is what cutting a batch's steps together would give.
7. No order is given a piece that it can do without.
8. No plan uses fresher meat and leaves unsold older meat of the same cut, if that was ready, in date, and would have done instead.
9. No more than a fifth of a lot is ever newly put down to drying.
10. Only an owner can list accounts, and no list gives away a token.
11. A plan that stopped looking ahead never shows an order as short without a warning.
12. The sheet can be worked as written. Each step is in just one batch, no batch needs meat that isn't made yet, and none shortens a date that the plan shows.
13. Only an owner can correct a date, and doing so never changes a weight or a count of pieces.
14. While its jobs keep within a fiftieth of the estimate, loose meat gives at least the estimate's pieces.
15. No step is too small to make a piece of its pattern's heaviest output, if that's counted.
16. No batch is promised more pieces than its job would be expected to give.

The owner accepts that rules 6 and 8 can slip at the search's limits, which README.md lists.

## Other rules

### Accounts, lots and jobs
- An account is never removed, and stays in the list after its token is replaced.
- Meat is good through its use-by date. A job that has already started can be finished after that.
- A cut's `keeps_days` count from the day that its job started, and changing them leaves existing lots as they are.
- When a lot's date is corrected, its sales, jobs and fills stand, though the new date may be before them. A job that's under way goes by its sources' new dates.
- A job starts from the weight on the scale. A weight above the books is refused.
- The fifth that may dry is for the whole life of a lot, so its earlier drying counts. Canceling a job undoes the drying that it recorded. A lot that has already lost more can still be taken at its weight on the books.
- A finished job, a sale or a write-off can't be undone. A mistaken delivery is written off, unless only its date is wrong.
- A job may be as small as the cutter likes, and may give cuts that its pattern's estimate left out.

### Orders
- An order can't be placed for a day that has passed. One that becomes overdue is planned for today.
- Loose meat can't be ordered by the piece.
- Filling an order closes it, whatever quantity was handed over. For the rest of a part order, place a new one.
- When meat is short, it goes to the order that's due first, and then to the one that was placed first, even if that only part fills it. That includes meat which comes free as the plan is revised.
- An order by weight for a counted cut gets whole pieces. A piece that it can do without is free for later orders, and nothing is cut just to make one.

### What a step is expected to give
- A lot's pieces are planned as if they weighed the same. One tub of loose meat may be shared by weight, and is cut by the gram, however many pieces it makes.
- If two racks make a crown, one rack makes none. A step that rounds down for its batch's sake gives the same weight in fewer pieces.
- Whether loose meat's pieces go by the estimate is decided for each cut, and still is once 20 jobs have pushed the estimate out of the samples.
- If outputs tie for the heaviest, a step has to make a piece of each that's counted.
- A lot isn't cut for pieces that would be under a gram each if it were all cut, though a job that's under way is expected to give as many as weigh a gram.
- A plan counts on the expected outputs of a job that's under way, if it has a pattern.

### Which meat goes first
- A plan uses finished cuts, then meat that's already broken, and then whole carcasses. Filling orders comes before avoiding surplus, so an order for bones can break a carcass.
- Of the meat of one cut that a plan has anyway, in the cooler, from jobs or left by its steps, the earliest use-by date goes first, whether to be handed over or cut. On the same date, a lot in the cooler goes first. An order that has to be cut for anyway takes the earliest date first, even if the cooler then has fresher meat to spare.
- Between lots that tie, where one piece would finish an order by weight, it gets the lightest that does. The same goes for the joint or carcass that's cut for it.
- What a step leaves over is ready for every order of that day, even one that was placed earlier.
- Nothing is cut just to get meat with an earlier date, and a plan doesn't make more of a cut while what it has will do, except for a swap.
- What a plan makes from meat of the same cut, such as the trimmings left by grinding trimmings, isn't cut again in that plan, unless it was made just to be cut. That goes for what a pool makes if any of its inputs came of that cut.
- A step that's cut for a counted cut takes no piece that adds nothing to the number of those it gives, so three racks make one crown and leave a rack. It's cut for whatever its own order takes from it. One that's cut for trimmings may still take a third rack, even by joining a crown's step, and is then expected to give a heavier crown, as is a job that's under way.

### Sparing
- A piece is spared if unsold meat would serve its orders as well. That's meat of the cuts that it was cut for, which the plan has without it, and which is ready and in date. It may be handed over, or go through the same later patterns, whichever order it was cut for. Loose meat is spared in the same way, by the gram.
- A carcass is also spared if broken meat that's unsold would serve its orders by any patterns. So a plan bones legs and chops loins for trimmings before it breaks another lamb.
- A step that's still needed cuts only as many pieces as it must. Where either of two could be spared, but not both, it may be either.
- Sparing comes before using older meat first, and before giving an order the lightest piece that finishes it. A spared piece is free for other orders, and meat that a later order takes isn't unsold, so it spares nothing.

### Pooling, joining and swapping
- A step pools lots only to make a counted piece that they wouldn't make apart, so tubs of trimmings are ground apart and their mince is pooled. That may be the piece which makes them enough for a step, whatever it's cut for. It takes the oldest first, no more than it needs, and at most 200 lots and ten tonnes, and is expected to give what a job with those inputs would.
- An old scrap is pooled even where a fresher lot would make the piece alone: with 100 g of old mince and 1,000 g of fresh, a burger takes the 100 g and 50 g of the fresh. If that leaves a later order short, a plan that pools last is tried too.
- Meat is cut or ground to make up a pool, even from a whole carcass, but only if the pool then makes a piece.
- An order by weight doesn't pool an old piece that's so light that it would be short, if fresher ones would do unpooled. Where it has to pool, it takes the oldest whatever they weigh, and of those that tie, the heaviest if the first would leave it short.
- Steps that would share a batch are joined only where that gives a short order more, or leaves a piece whole. What joining finds goes to the earliest short order, which may be for a later day than the steps.
- In a swap, an order gives up meat that a later one needs, for another piece of the same cut and date, or for unsold meat that's cut for it. That's only done where it fills more of the later order, or keeps a carcass whole. To fill more, even a carcass may be broken for the earlier order.
- Steps are only joined, or meat swapped, if no order is then the shorter.

### The cutting list, the sheet and warnings
- The cutting list is in order of day, and a step comes after any that makes its input.
- Each step is planned for the day that its order is due. If that order does without it in the end, it passes to another that uses it. It stays as it is if moving it to a later day would leave an order shorter.
- Each of a pattern's cuts counts towards whether steps share a batch, even one that a step is too small to give. Steps fill a batch in order, and all that comes from one earlier batch counts as one lot.
- Where patterns go round in a circle, a step starts another batch only if joining one would leave that batch waiting for itself.
- While the shop hasn't changed, all of a sheet's `job`s can be started, in any order.
- A piece is only committed when a cutter weighs it into a job. Staff may cut or sell any meat that's in date, and the next plan allows for it. A plan doesn't propose what to buy.
- Looking ahead has only run out of budget if it left a choice untried. Sparing has run out of rounds if its last round still changed something, or if a move that late rounds leave out would have. The warning is about the plan that's shown, and not a draft that lost to it.
