# Selling the Whole Carcass

An HTTP service on Postgres that chooses how a butcher should divide each carcass. Cutters weigh meat into and out of jobs, counter staff enter orders, and the service learns real yields. `GET /plan` gives a cutting list, the expected surplus and the dates by which it must sell. `GET /sheet` gives the same work in batches, for the block.

## Running it

    stet build
    export ADMIN_TOKEN=$(openssl rand -hex 16)
    sh kit/bin/with-database tmp/main &

That serves http://127.0.0.1:8080 on a development database, and needs Postgres 14 or later to be installed. For real use, build with `stet release`, and set `DATABASE_URL`. `ADMIN_TOKEN` is the first owner's only token, so to replace that, change it and restart. `SHOP_ZONE`, such as `Europe/London`, says when the shop's date changes, and is UTC by default. `HOST`, `PORT` and `HOSTS` set the address and the names that it answers to.

    post() { curl -s "127.0.0.1:8080$1" -H "Authorization: Bearer $ADMIN_TOKEN" --json "$2"; echo; }

    post /cuts '{"name": "loin", "kind": "cut"}'
    post /cuts '{"name": "chop", "kind": "cut", "keeps_days": 4}'
    post /cuts '{"name": "bone", "kind": "bone"}'
    post /patterns '{"name": "chops", "input": {"cut_id": 1, "grams": 2000, "pieces": 1},
      "outputs": [{"cut_id": 2, "grams": 1600, "pieces": 8}, {"cut_id": 3, "grams": 380}]}'
    post /lots '{"cut_id": 1, "grams": 2000, "pieces": 1, "use_by": "2099-01-10"}'
    post /orders '{"customer": "Mrs Dee", "cut_id": 2, "quantity": 6, "unit": "pieces", "due": "2099-01-02"}'

    curl -s 127.0.0.1:8080/plan -H "Authorization: Bearer $ADMIN_TOKEN"

The plan says to chop lot 1 on the 2nd, which leaves two chops to sell by the 6th and 380 g of bone by the 10th. A cutter records the job, and the counter hands the chops over:

    post /jobs '{"pattern_id": 1, "inputs": [{"lot_id": 1, "grams": 2000, "pieces": 1}]}'
    post /jobs/1/finish '{"outputs": [{"cut_id": 2, "grams": 1520, "pieces": 8},
      {"cut_id": 3, "grams": 450}], "loss_grams": 30}'
    post /orders/1/fill '{"from": [{"lot_id": 2, "grams": 1140, "pieces": 6}]}'

## The API

A *cut* is anything that can be in the cooler. Those of kind `carcass` or `cut` are counted, so their weights come with `pieces`. Those of kind `trim`, `bone` or `ground` are loose. A *lot* is one weighed item, such as a carcass, a tray of chops or a tub of trimmings. A *pattern* is a way to divide one cut, given as a typical job.

Every request needs a bearer token. The owner may do everything, and all staff may read everything but the accounts.

| Route | Who | Body or query |
|-|-|-|
| `POST /accounts` | owner | `name`, and a `role` of `owner`, `cutter` or `counter` |
| `GET /accounts` | owner | Pages, by `after` and `limit`, of each `id`, `name` and `role`, in order of id |
| `POST /accounts/:id/token` | owner | Returns a new token, and ends the last one, which is how to shut out someone who has left. It refuses account 1, the first owner |
| `POST /cuts`, `PATCH /cuts/:id` | owner | `name`, `kind` (which can't change) and optional `keeps_days` after cutting |
| `POST /patterns`, `DELETE /patterns/:id` | owner | `name`, `input` and `outputs`. Deleting retires it |
| `POST /lots` | anyone | A delivery: `cut_id`, `grams`, `pieces`, `use_by` |
| `PATCH /lots/:id` | owner | Corrects its `use_by`, and returns the lot |
| `POST /lots/:id/sales` | counter | A sale with no order: `grams`, `pieces` |
| `POST /lots/:id/write-offs` | anyone | `grams`, `pieces` |
| `POST /jobs` | cutter | `inputs` and an optional `pattern_id`. With no pattern, it may mix cuts |
| `POST /jobs/:id/finish`, `/cancel` | cutter | `outputs` and `loss_grams`. Canceling puts the meat back |
| `POST /orders` | counter | `customer`, `cut_id`, `quantity`, a `unit` of `pieces` or `grams`, `due` |
| `POST /orders/:id/fill`, `/cancel` | counter | `from`, the lots that were handed over |
| `GET /cuts`, `/patterns`, `/lots`, `/jobs`, `/orders` | anyone | Pages, by `after` and `limit`. Lots take `cut_id`, and jobs and orders take `status` |
| `GET /patterns/:id`, `/lots/:id`, `/jobs/:id`, `/orders/:id` | anyone | A pattern shows its learned yield as `expected` |
| `GET /plan`, `/sheet` | anyone | |

A write that's repeated with the same `Idempotency-Key` header is done once. An error is `{"error": …}`, usually with a `code`. A weight, or a job's total, is at most ten tonnes, and a list in a request has at most 200 items. `GET /healthz` needs no token.

A lot's last pieces may weigh less than the books say, and the difference is put down to drying, as `shrink_grams`. That can be at most a fifth of the weight that the lot started with. A sale, write-off, job or fill that would record more gets 409 with the code `too_light`, and changes nothing. The error gives the weight on the books. If the scale is right, as when a slice is cut from a leg, weigh the piece into a job with no pattern, at the weight on the books, and finish it with what there really is. Meat that's past its date can't go into a job, so write that off at the weight on the books.

A lot's date can be corrected to an earlier or a later day, even one that has passed, and even after the lot has been used. No weight or count changes. Meat still can't outlast what it was made from:

- An earlier date also goes to every lot that was made from this one and would outlast it, through any number of jobs.
- A later date is for this lot alone, so correct what was made from it afterwards.
- A lot that a job made can't be given a later date than its earliest source's. That gets 409 with the code `outlasts_source`, and changes nothing. The error names the source, which has to be corrected first.

A correction that reached 3,000 lots from one tub took 0.5 s. One that reached 12,000 through the largest jobs took 7 s, and one that went down a line of 3,000 jobs took 9 s. A request has 30 s.

A plan has four lists. Each item of meat in them is `from` a `lot` in the cooler, a `job` that's under way, or an earlier `step`.

- `cutting_list`: the steps in order, each with its day, pattern, `inputs`, expected outputs and loss. `inputs` has one item for each lot, earliest date first.
- `orders`: the meat for each open order, and how much it's still `short`.
- `surplus`: what no order takes, soonest first. Each has to sell by its `use_by`.
- `expired`: what should be written off.

A step pools several lots only to make a counted piece that its inputs wouldn't make apart, such as a burger from two small tubs. It's expected to give what a job with those inputs would. It takes the oldest first and no more than it needs, up to a job's 200 lots and ten tonnes. Meat is ground or cut to make up a pool, if the pool then makes a piece.

Each order usually has its own steps. Those that would share a batch on the sheet are joined into one where that gives a short order more, or leaves a piece whole, as when one tub makes 6 burgers for three orders. A joined step may take several lots, and its `order_id` is one of the orders that it serves.

An order gives up meat that a later one needs, if it does as well with another piece of the same cut and date, or with unsold meat that's cut for it. That's only done where it fills more of the other order, or keeps a carcass whole.

The planner tries to fill orders, earliest first, then to break the least weight of whole carcasses, and then to make the least meat that nobody asked for. Of the meat that it has anyway, the oldest goes first, and an order by weight gets no piece that it can do without. Last, it leaves whole each piece whose orders can be served from what's unsold (NOTES.md has the rules), and gives what has come free to the earliest short order. It looks ahead at each choice until a budget is spent, which can take a few hundred orders, and doesn't promise the best possible plan. A plan for 2,000 varied orders took 0.1 to 0.9 s, and one for 20,000 took 1 to 3.2 s. A week that's mostly burgers is slower, and a shop whose haggises use up its trimmings can spend the whole budget, which takes about 2 s. It can be far slower where hundreds of carcasses are one lot: one such plan for 2,400 orders took 19 s before pooling, and would now probably get a first draft.

A plan has a `warning`, which says what happened, in three cases. One that reaches no limit has none, even if orders are short. **Any short order may be worth checking, warning or not.**

- Looking ahead ran out of budget, and some order is short. There may be a way to fill it, so check before turning the customer away.
- Sparing ran out of rounds or budget before it had finished. The plan may cut meat needlessly, or leave orders short.
- The search failed, or hadn't ended after 20 s, which is also logged. The plan is then a first draft, made with no looking ahead and no second thoughts, so it may waste meat or leave orders short. It pools lots that are there, but cuts nothing just to make up a pool, joins no steps and swaps no meat.

### Yields

A pattern's weights go by the average of its samples, which are its 20 latest jobs, with the owner's estimate as the first until they push it out.

Counted meat gives its average number of pieces, rounded to the nearest, but never more for each piece than the best sample gave. **A batch is rounded as a whole, as its job is, so a step rounds down if rounding up would take its batch over that.** If loins average 7.5 chops, one gives 8, the next 7, and ten give 75 however many orders they're for.

Loose meat gives whole pieces, rounded down. While the samples average more meat for each piece than the estimate, but by no more than a fiftieth, pieces go by the estimate. Otherwise they go by the average. So with an estimate of 2,500 g for a haggis, 2,500 g makes one until the average is over 2,550 g.

Where a pattern's heaviest output is counted, a step makes at least one piece of it. It takes more meat, or isn't planned, even if an order is then short. A lighter output that a step is too small to give may still count as loss, and so isn't in the surplus.

### The sheet

`GET /sheet` is the plan that `GET /plan` would give, arranged for the block. It reserves nothing. It has the plan's `date` and any `warning`, and two lists.

`batches` adds up the steps of one day and pattern, if the pattern would give each of its cuts the same use-by date from any of them, and as far as a job's limits allow. They go by day, and next is always the one with the lowest step among those whose inputs are made. Each has:

- `batch`, counted from 1, and `cut_on`, `pattern_id` and `pattern`.
- `steps`: its steps' numbers in the plan.
- `inputs`, with one item for each source, `outputs`, with one for each cut, and `loss_grams`. An item is `from` a `lot`, a `job` or a `batch`.
- `job`, if it's for today and all of its inputs are in the cooler. Send it to `POST /jobs` to start the batch. **Where it takes only some of a lot's pieces, it has the lot's average weight, so put the scale's weights in first.** Otherwise the job's true outputs won't add up, and adding loss to get past that teaches the pattern a false yield.

`to_sell` totals the surplus, with a line for each use-by date and cut: `cut_id`, `cut`, `grams`, `pieces` and `use_by`.

## What staff should watch for

- **A wrong correction reaches other lots.** An earlier date passes to all that was made from the lot, the reply doesn't list those, and their old dates aren't kept. Check the date before sending it. To undo it, correct the source and then each of them, minding `keeps_days`, which don't limit a correction.
- **A wrong weight is only caught on a lot's last piece.** A loin that's sold as 140 g for 1,400 g can't be taken back, and the plan takes the rest of its lot to be that much heavier. Weigh the last piece into a job with no pattern, at the weight on the books, and finish it with what there really is.
- **A small piece is expected to give a full count.** A loin end of 200 g is planned as 8 chops. Book such ends as a cut of their own, or as trimmings.
- **A slip in a finished job is learned,** such as 80 chops for 8, until 20 more jobs push it out. The owner can retire the pattern and enter it again.
- **An order can be short while joints go unsold** that would have freed its meat, and for the reasons under "Where the search falls short". Look at the surplus before turning the customer away. The same goes for an order by weight that's promised one outsize piece.
- **An order by weight gets at least its weight,** so a lamb may be broken because a leg is 5 g light. If the customer will take the leg, fill the order with it before the lamb is cut.

## What's proved, and what's tested

### Proved, for every input

The planner's search isn't proved. It proposes steps, and the plan's *books* check each one on every request. What's proved is that no plan which gets past them breaks these rules (src/plan.stet, src/report.stet):

- Each gram and each piece is listed once: to be cut, handed over, sold or written off. So no two steps get the same carcass or joint, even if they pool it.
- All of the meat is the shop's own, or is made by a step. The books count a lot's pieces as weighing the same, to the gram.
- Meat is only cut or handed over once it's ready, and while it's in date. It's only cut by a pattern that the shop has for its cut.
- Each order is listed, gets only its own cut, and is `short` by just what its listed meat leaves.
- A step's outputs and loss add up to its inputs, and no output is dated later than any input. The loss is whatever the outputs leave, so this doesn't say that it's realistic.
- All of the `surplus` is in date, and nothing in `expired` is.
- A plan has a `warning` if the search says that it stopped sparing early, or that it stopped looking ahead and an order is short. That the search says so when it should is only tested.

These are proved too:

- A sheet lists each of its plan's steps in just one batch. Its weights, pieces and dates are only tested. (src/block_sheet.stet)
- A job's weights are accepted just when its outputs and loss add up to its inputs. (src/cutting.stet)
- When a job is finished, nothing that it makes is dated later than any of its sources. That this still holds after a date is corrected isn't proved, but Postgres checks it. (src/cutting.stet)
- Meat can be taken from a lot just when it's there, and any new drying keeps the lot's total within a fifth of its first weight. What's taken, what's left and what has dried add up to what there was. Looking up earlier drying, and putting back a canceled job's meat, are only tested. (src/meat.stet)
- No route takes meat from a lot that's past its recorded date, except as a write-off. That sales, jobs and fills don't pass themselves off as write-offs is only tested. (src/main.stet)

The proofs don't cover:

- Whether a plan is made at all, or is a good one. An order that's shown as short may be one that could be filled.
- What a step is expected to give: its cuts, their weights and their pieces. So an order that's shown as filled may turn out short.
- Correcting a date, or who may use each route.
- The code around the proved functions, which reads requests, rows and the shop's date, saves the answers, and writes names and JSON.
- The order of the steps, or of the surplus.

### Checked at run time

- The planner's moves aren't proved. It works on a rough copy, and the books check each step that it ends with. If they refuse one, or the search doesn't end, the shop gets the first draft, which they check too. A fault in the code that picks lots, which both use, would still fail the request.
- The books also check that each step makes a piece of its pattern's heaviest output, if that's counted, that a step which takes several lots makes a piece that they wouldn't make apart, unless they'd share a batch, and that it lists each lot once, earliest first, within a job's limits.
- Every draft, even a first one, ends by comparing each batch's pieces with what its job would be expected to give. If they're more, those orders are served again until they aren't (src/promising.stet).
- Each sheet is checked for going by day, for no batch taking meat from itself or a later one, and for adding up only meat that has one date. If a check failed, so would the request.
- Postgres checks at each commit that lots and jobs add up, that no lot is overdrawn, that new drying keeps its lot within a fifth, that nothing outlasts its source, even after a correction, that no update changes both a lot's date and its weight or pieces, and that meat past its date is only written off (src/database.stet). For that last, it trusts the date that the server gives, unless that's before yesterday in UTC.

### Only tested

- On drawn shops: that no order is short while its cut is unsold, while unsold meat could be cut or pooled for it, or while later orders have meat that it could use. Also using the cooler and older meat first, sparing pieces, giving no order a piece that it can do without, listing the steps by day with each after the one that makes its input, and that revising ends soon.
- On drawn shops' sheets, including circles of patterns: that they can be worked as written and leave the plan's meat, that no date is shortened, which steps share a batch, the order of the batches, and that their jobs can be started in any order. A batch's limits are tested by examples.
- On drawn shops with past jobs: that no batch on the sheet is promised more pieces than its job would give, and that no step is too small for its heaviest output. On drawn jobs: that loose meat keeps the estimate's pieces while they're within a fiftieth of it.
- On drawn orders: that splitting one for pieces into several fills as much from no more loins or lambs, and that two orders are filled, from as few lambs, if any way to divide the lots between them would do it.
- On drawn budgets and wholesale shops: that a plan with a short order and no warning is the one that looking ahead to the end gives, and that one with no warning can't be spared further.
- On drawn lamb shops, with one order at a time: that broken meat goes before a whole carcass, that no more lambs are broken than it takes, and that none is broken for burgers that tubs would make together.
- On drawn patterns: that no step promises pieces which its meat can't make, or takes a piece that only makes the counted cut that it's for heavier. On drawn requests: that each account has one token that works, that only owners list accounts and see no token there, and that no route lets a lot dry by over a fifth.
- On drawn jobs and corrections: which corrections are refused, which lots are brought forward, and that no weight or count changes. That only an owner can correct a date, and that plans, sheets and sales go by the new one, are tested by examples.
- By examples: learning yields, that `keeps_days` count from the day a job started, which plan is chosen, falling back on a first draft, that meat in date can be cut and sold, roles, retries and simultaneous requests.
- test/busy_shop.py audits large plans and a sheet from the built server, with jobs under way and with too few carcasses. It carries one plan out, starts the largest pools, and corrects a date that reaches 2,001 lots.

### Where the search falls short

An order can be short of meat that a cutter could make, with no warning:

- A pool is only for another piece. So it isn't used to make the same pieces heavier for an order by weight, or to save the gram that grinding apart rounds off, unless the tubs would share a batch. Nor does it pass over an old rack because that's light.
- Meat is gathered for a pool by the likeliest patterns, unless looking ahead finds better. That can miss a pool that needs two unlikely choices together.
- A swap that needs three or more orders can be missed, and an order isn't moved to a piece with a later date for another's sake.
- Steps are joined along one way to an order's cut at a time, so grams that would have to come from several patterns can be missed. Joining evens out the weights of a batch's pieces, and isn't done if that leaves an order shorter. Joints aren't joined for a few grams of trimmings that still leave the order short.
- The rest of a piece isn't cut again in the same plan. If a pattern takes four steaks off a loin and leaves a loin, an order for eight is four short until the first job is recorded.

Where two racks make a crown, a step that's cut for crowns takes no third. But one that's cut for another order's trimmings may, and its one heavy crown can then be promised. It's sparing that takes the third rack out again if the trimmings are found elsewhere, so a first draft, or a plan whose sparing ran out, can miss that. Loose meat is cut by the gram, so an order by weight can be promised one heavy haggis, from one tub or from a pool.

The search is also limited by counts, so it can miss a piece to spare, leave older meat unsold, or leave an order short that could have had more (rules 6 and 8 in NOTES.md). Of these limits, only the first two give a warning:

- Looking ahead has a fixed budget, and after it each order is cut the likeliest way. Comparing ways to gather a pool has its own budget, a twenty-fifth of that, which was enough for weeks of 80 orders with haggises, and not for 800.
- Sparing stops after 24 rounds, or once it has spent a budget of steps and of work that grows with the plan. Revising and sparing also stop once they've spent a budget for gathering pools, which grows with the orders. One order that's pooled from 5,000 tubs reached it, and so do some circles of patterns. After 4 rounds sparing no longer cuts more of one thing to spare another, and after 16 it no longer moves steps to older meat.
- After 20 rounds of revising, a step that cuts is only redone if it then leaves its lot alone.
- To spare a piece, it tries 100 ways to share out what's unsold, from 8 lots at each pick.
- Joining and swapping are tried in up to 12 passes, or in one for a shop of over 500 orders. An order stops swapping after 16 tries in a row that fail. Once steps have been joined, one that over 64 others and hand-overs depend on isn't served afresh, and is only spared if unsold meat plainly covers it.
- To find a way from a lot to a short order's cut, it follows up to 2,000 amounts of meat through the patterns. To gather for a pool, it only tries the four shortest ways that start with each pattern.

How often that matters:

- Of 360,000 drawn shops of about ten orders or fewer, with lambs, crowns or scraps to pool, rule 6 slipped in none. Rule 8 slipped in two, which pooled a fresh scrap into a haggis that was ordered by weight, and left older trimmings.
- Of 150,000 shops with crowns or scraps, 3 broke a lamb for a lone order that pooling racks of several dates would have filled.
- With past jobs that gave a piece more or less, 7 of 50,000 such shops ran out of rounds, and warned of it. Rules 6 and 8 can also slip there if moving or sparing a step that rounded down would leave its batch promised too many.
- Of 120,000 such shops, pooling filled orders better in about 13,400. In 24 it left one shorter than before, as where an earlier order pooled the racks that a later one had.
- Large shops can run out of rounds, where sparing one piece frees the next. Of 90,000 lamb shops with 130 times the quantities, 69 broke lambs that more rounds would have kept whole, in some cases hundreds of kilos. A plan warns of that.
- The rules slip in a few shops with arbitrary patterns, as where those go round in a circle and loins can be made from roasts, or pieces weigh about a gram. That was about 30 of 60,000. A few such shops take seconds, and could reach the time limit.

Apart from those limits, 13 of 600,000 small shops broke a lamb though they could have filled every order with none. That figure and the one for large shops are from before pooling.
