# Notes

## Open questions about the spec
None.

## Rules that must always hold
1. A piece of meat is never planned for two conflicting cutting patterns, or for a pattern and a customer.
2. Cuts, trimmings, bone and recorded loss add up to the starting weight in grams.
3. Cutting or grinding never gives meat a later use-by date than its earliest-dated source.
4. No meat leaves the cooler twice, and none goes missing from the books.
5. Meat that's past its use-by date is never cut, sold or promised to a customer.
6. No order is left short while the plan has its cut to spare, and no piece is cut that spare meat would have saved. Unsold meat that would serve if pooled is meat to spare, also where it must be ground first, and so is what cutting a batch's steps together would give.
7. No order is given a piece that it can do without.
8. No plan uses fresher meat and leaves unsold older meat of the same cut, if that was ready, in date, and would have done instead.
9. No more than a fifth of a lot is ever newly put down to drying.
10. Only an owner can list accounts, and no list gives away a token.
11. A plan that stopped looking ahead never shows an order as short without a warning.
12. Pooled meat is used once, adds up, and never outlasts its earliest source.
13. The sheet can be worked as written. Each step is in just one batch, no batch needs meat that isn't made yet, and none shortens a date that the plan shows.
14. Only an owner can correct a date.
15. Correcting a date never changes a weight or a count of pieces.
16. While its jobs keep within a fiftieth of the estimate, loose meat gives at least the estimate's pieces.
17. No step is too small to make a piece of its pattern's heaviest output, if that's counted.
18. No batch is promised more pieces than its job would be expected to give.

The owner accepts that rules 6 and 8 can slip at the search's limits, which README.md lists.

## Other rules
- An account is never removed, and stays in the list after its token is replaced.
- Meat is good through its use-by date. After that it can only be written off, though a job that has already started can be finished.
- A cut's `keeps_days` count from the day that its job started. Changing them leaves existing lots as they are, and they don't limit a correction.
- A lot's date can be corrected to any day that rule 3 allows, even one that has passed, and even once the lot is used up. Sales, jobs and fills that were already recorded stand, though the new date may be before them. A job that's under way goes by its sources' new dates.
- When a lot's last pieces weigh less than the books say, the difference is recorded as `shrink_grams`, and a job starts from the weight on the scale. A weight above the books is refused.
- The fifth that may dry is for the whole life of a lot, so its earlier drying counts. Canceling a job undoes the drying that it recorded. A lot that lost more before there was a limit can still be taken at its weight on the books.
- A finished job, a sale or a write-off can't be undone. A mistaken delivery is written off, unless only its date is wrong.
- A pattern's yield pools its 20 latest finished jobs by weight. The owner's estimate counts as the first job, until 20 real ones push it out. A job may give cuts that the estimate left out.
- If two racks make a crown, one rack makes none. A step that rounds down for its batch's sake gives the same weight in fewer pieces.
- Whether loose meat's pieces go by the estimate is decided for each cut, and still is once 20 jobs have pushed the estimate out of the samples.
- A step that's cut for a counted cut takes no piece that adds nothing to the number of those it gives, so three racks make one crown and leave a rack. It's cut for whatever its own order takes from it. One that's cut for trimmings may still take a third rack, even by joining a crown's step, and is then expected to give a heavier crown, as is a job that's under way. Loose meat is cut by the gram, however many pieces it makes.
- If outputs tie for the heaviest, a step has to make a piece of each that's counted. Lots may be pooled to be enough for a step, whatever it's cut for. A job may be as small as the cutter likes.
- A lot's pieces are planned as if they weighed the same. A lot isn't cut for pieces that would be under a gram each if it were all cut, though a job that's under way is expected to give as many as weigh a gram.
- An order by weight for a counted cut gets whole pieces, and at least its weight where there's enough. A piece that it can do without is free for later orders, and nothing is cut just to make one. Loose meat can't be ordered by the piece.
- A piece is spared if unsold meat would serve its orders as well. That's meat of the cuts that it was cut for, which the plan has without it, and which is ready and in date. It may be handed over, or go through the same later patterns, whichever order it was cut for. Loose meat is spared in the same way, by the gram.
- A carcass is also spared if broken meat that's unsold would serve its orders by any patterns. So a plan bones legs and chops loins for trimmings before it breaks another lamb.
- A step that's still needed cuts only as many pieces as it must. Where either of two could be spared, but not both, it may be either.
- Sparing comes before using older meat first, and before giving an order the lightest piece that finishes it. A spared piece is free for other orders, and meat that a later order takes isn't unsold, so it spares nothing.
- An order that has to be cut for anyway takes the earliest date first, even if the cooler then has fresher meat to spare.
- Between lots that tie, where one piece would finish an order by weight, it gets the lightest that does. The same goes for the joint or carcass that's cut for it.
- An order can't be placed for a day that has passed. One that becomes overdue is planned for today.
- Filling an order closes it, whatever quantity was handed over. For the rest of a part order, place a new one.
- When meat is short, it goes to the order that's due first, and then to the one that was placed first, even if that only part fills it. That includes meat which comes free as the plan is revised.
- The cutting list is in order of day, and a step comes after any that makes its input.
- Each step is planned for the day that its order is due. If that order does without it in the end, it passes to another that uses it. It stays as it is if moving it to a later day would leave an order shorter.
- Unless it joins what would share a batch, a step pools lots only to make a counted piece that its inputs wouldn't make apart, so tubs of trimmings are ground apart and their mince is pooled. It takes the oldest first, no more than it needs, and at most 200 lots and ten tonnes.
- An old scrap is pooled even where a fresher lot would make the piece alone: with 100 g of old mince and 1,000 g of fresh, a burger takes the 100 g and 50 g of the fresh. If that leaves a later order short, a plan that pools last is tried too.
- The search may take its usual budget where pooling gives it new choices.
- Meat is cut or ground to make up a pool, even from a whole carcass, but only if the pool then makes a piece.
- An order by weight doesn't pool an old piece that's so light that it would be short, if fresher ones would do unpooled. Where it has to pool, it takes the oldest whatever they weigh, and of those that tie, the heaviest if the first would leave it short.
- Steps of one day and pattern share a batch if the pattern would give each of its cuts the same use-by date from any of them, even a cut that a step is too small to give. They fill it in order, up to a job's limits, and all that comes from one earlier batch counts as one lot.
- Where patterns go round in a circle, a step starts another batch only if joining one would leave that batch waiting for itself.
- While the shop hasn't changed, all of a sheet's `job`s can be started, in any order.
- Of the meat of one cut that a plan has anyway, in the cooler, from jobs or left by its steps, the earliest use-by date goes first, whether to be handed over or cut. On the same date, a lot in the cooler goes first.
- What a step leaves over is ready for every order of that day, even one that was placed earlier.
- Nothing is cut just to get meat with an earlier date, and a plan doesn't make more of a cut while what it has will do, unless that frees meat which fills more of a later order or keeps a carcass whole. To fill more, even a carcass may be broken for the earlier order.
- Steps are only joined, or meat swapped, if no order is then the shorter. What joining finds goes to the earliest short order, which may be for a later day than the steps.
- A plan counts on the expected outputs of a job that's under way, if it has a pattern.
- What a plan makes from meat of the same cut, such as the trimmings left by grinding trimmings, isn't cut again in that plan, unless it was made just to be cut. That goes for what a pool makes if any of its inputs came of that cut.
- Carcasses and cuts are counted, and each piece has one use. Trimmings, bone and ground meat are loose, so one tub may be shared by weight.
- A plan uses finished cuts, then meat that's already broken, and then whole carcasses, though with several orders it can miss a way to keep one whole. It reports what's still short, and doesn't propose what to buy.
- Filling orders comes before avoiding surplus, so an order for bones can break a carcass.
- Looking ahead has only run out of budget if it left a choice untried. Sparing has run out of rounds if its last round still changed something, or if a move that late rounds leave out would have. The warning is about the plan that's shown, and not a draft that lost to it.
- A plan or a sheet reserves nothing, and a piece is only committed when a cutter weighs it into a job. Staff may cut or sell any meat that's in date, and the next plan allows for it.
