# Selling the Whole Carcass

This service helps a butcher fill orders without piling up the cuts that nobody asked for. Counter staff enter orders, cutters weigh meat into and out of each job, and the service learns what each way of cutting really yields. It then says what to cut, what will be left over, and by when that has to sell. It's an HTTP API, written in Stet, that keeps its data in Postgres.

## Running it

You need Postgres 14 or later to be installed. These commands serve http://127.0.0.1:8080 on a development database, and wait until it's up:

    export ADMIN_TOKEN=$(openssl rand -hex 16)
    stet run &
    until curl -sf 127.0.0.1:8080/healthz; do sleep 1; done

Now describe how a loin is cut into chops, book one loin in, order six chops, and ask for the plan:

    post() { curl -s "127.0.0.1:8080$1" -H "Authorization: Bearer $ADMIN_TOKEN" --json "$2"; echo; }

    post /cuts '{"name": "loin", "kind": "cut"}'
    post /cuts '{"name": "chop", "kind": "cut", "keeps_days": 4}'
    post /cuts '{"name": "bone", "kind": "bone"}'
    post /patterns '{"name": "chops", "input": {"cut_id": 1, "grams": 2000, "pieces": 1},
      "outputs": [{"cut_id": 2, "grams": 1600, "pieces": 8}, {"cut_id": 3, "grams": 380}]}'
    post /lots '{"cut_id": 1, "grams": 2000, "pieces": 1, "use_by": "2099-01-10"}'
    post /orders '{"customer": "Mrs Dee", "cut_id": 2, "quantity": 6, "unit": "pieces", "due": "2099-01-02"}'

    curl -s 127.0.0.1:8080/plan -H "Authorization: Bearer $ADMIN_TOKEN"

The plan says to chop lot 1 on the 2nd, which leaves two chops to sell by the 6th and 380 g of bone by the 10th. A cutter records the job, and the counter hands the chops over:

    post /jobs '{"pattern_id": 1, "inputs": [{"lot_id": 1, "grams": 2000, "pieces": 1}]}'
    post /jobs/1/finish '{"outputs": [{"cut_id": 2, "grams": 1520, "pieces": 8},
      {"cut_id": 3, "grams": 450}], "loss_grams": 30}'
    post /orders/1/fill '{"from": [{"lot_id": 2, "grams": 1140, "pieces": 6}]}'

For real use, build it with `stet release`, and set `DATABASE_URL`. `ADMIN_TOKEN` is the first owner's only token, so to replace that, change it and restart. `SHOP_ZONE`, such as `Europe/London`, says when the shop's date changes, and is UTC by default. `HOST`, `PORT` and `HOSTS` set the address and the names that it answers to.

## The API

A *cut* is anything that can be in the cooler. Those of kind `carcass` or `cut` are counted, so their weights come with `pieces`. Those of kind `trim`, `bone` or `ground` are loose. A *lot* is one weighed item, such as a carcass, a tray of chops or a tub of trimmings. A *pattern* is a way to divide one cut, given as a typical job. A *job* is real work at the block, and a *step* is work that a plan proposes.

Every request needs a bearer token, except `GET /healthz`. The owner may do everything, and all staff may read everything but the accounts.

| Route | Who | Body or query |
|-|-|-|
| `POST /accounts` | owner | `name`, and a `role` of `owner`, `cutter` or `counter` |
| `GET /accounts` | owner | Pages, by `after` and `limit`, of each `id`, `name` and `role`, in order of id |
| `POST /accounts/:id/token` | owner | Returns a new token, and ends the last one, which is how to shut out someone who has left. It refuses account 1, the first owner |
| `POST /cuts`, `PATCH /cuts/:id` | owner | `name`, `kind` (which can't change) and optional `keeps_days` after cutting |
| `POST /patterns`, `DELETE /patterns/:id` | owner | `name`, `input` and `outputs`. Deleting retires it |
| `POST /lots` | anyone | A delivery: `cut_id`, `grams`, `pieces`, `use_by` |
| `PATCH /lots/:id` | owner | Corrects its `use_by`, and returns the lot |
| `POST /lots/:id/sales` | counter | A sale with no order: `grams`, `pieces` |
| `POST /lots/:id/write-offs` | anyone | `grams`, `pieces` |
| `POST /jobs` | cutter | `inputs` and an optional `pattern_id`. With no pattern, it may mix cuts |
| `POST /jobs/:id/finish`, `/cancel` | cutter | `outputs` and `loss_grams`. Canceling puts the meat back |
| `POST /orders` | counter | `customer`, `cut_id`, `quantity`, a `unit` of `pieces` or `grams`, `due` |
| `POST /orders/:id/fill`, `/cancel` | counter | `from`, the lots that were handed over |
| `GET /cuts`, `/patterns`, `/lots`, `/jobs`, `/orders` | anyone | Pages, by `after` and `limit`. Lots take `cut_id`, and jobs and orders take `status` |
| `GET /patterns/:id`, `/lots/:id`, `/jobs/:id`, `/orders/:id` | anyone | A pattern shows its learned yield as `expected` |
| `GET /plan`, `/sheet` | anyone | These reserve nothing |

A write that's repeated with the same `Idempotency-Key` header is done once. An error is `{"error": …}`, usually with a `code`. A weight, or a job's total, is at most ten tonnes, and a list in a request has at most 200 items.

### Drying

A lot's last pieces may weigh less than the books say, and the difference is put down to drying, as `shrink_grams`. That can be at most a fifth of the weight that the lot started with. A sale, write-off, job or fill that would record more gets 409 with the code `too_light`, and changes nothing. The error gives the weight on the books.

If the scale is right, as when a slice is cut from a leg, weigh the piece into a job with no pattern, at the weight on the books, and finish it with what there really is. Meat that's past its date can only be written off, so do that at the weight on the books.

### Correcting a date

A lot's date can be corrected to an earlier or a later day, even one that has passed, and even after the lot has been used. Meat still can't outlast what it was made from:

- An earlier date also goes to every lot that was made from this one and would outlast it, through any number of jobs. Reaching thousands of lots can take seconds, and a request has 30 s.
- A later date is for this lot alone, so correct what was made from it afterwards.
- A lot that a job made can't be given a later date than its earliest source's. That gets 409 with the code `outlasts_source`, and changes nothing. The error names the source, which has to be corrected first.

### The plan

The planner tries first to fill orders, earliest first, then to break the least weight of whole carcasses, and then to make the least meat that nobody asked for. It uses older meat first, and leaves a piece whole if unsold meat will do instead. It doesn't promise the best possible plan. NOTES.md has its rules in full.

A plan has four lists. Each item of meat in them is `from` a `lot` in the cooler, a `job` that's under way, or an earlier `step`.

- `cutting_list` has the steps in order, each with its day, pattern, `inputs`, expected outputs and loss. `inputs` has one item for each lot, earliest date first.
- `orders` has the meat for each open order, and how much it's still `short`.
- `surplus` has what no order takes, soonest first. Each item has to sell by its `use_by`.
- `expired` has what should be written off.

A step may *pool* several lots to make a piece that they wouldn't make apart, such as a burger from two small tubs. Each order usually has its own steps, but they may be *joined*, as when one tub makes 6 burgers for three orders. The step's `order_id` is then one of the orders that it serves.

A plan has a `warning`, which says what happened, in just three cases. **Any short order may be worth checking, warning or not.**

- *Looking ahead ran out of budget,* and some order is short. The planner had too many ways to compare, so there may be one that fills the order. This can happen from a few hundred orders on, especially if they're for pieces that have to be pooled.
- *Sparing ran out of rounds or budget.* The planner was still finding pieces that it could leave whole, so the plan may cut meat needlessly, or leave orders short. With a hundred lambs or so, that can be hundreds of kilos. Pooling thousands of tubs for one order can cause it too.
- *The planner didn't finish,* because it failed or had run for 20 s, which is also logged. The plan is then a first draft, which may waste meat or leave orders short. It pools lots that are there, but cuts nothing just to make up a pool, joins no steps and swaps no meat between orders.

A plan for 2,000 varied orders usually takes under a second, and one for 20,000 takes a few. It's slower if most of the orders need pooling, and may not finish if hundreds of carcasses are booked as one lot.

### Yields

A pattern's weights go by the average of its samples, in which a heavy job counts for more than a light one. The samples are its 20 latest finished jobs, with the owner's estimate as the first until they push it out.

Counted meat gives its average number of pieces, rounded to the nearest, but never more for each piece than the best sample gave. **A batch is rounded as a whole, as its job is, so a step rounds down if rounding up would take its batch over that.** If loins average 7.5 chops, one gives 8, the next 7, and ten give 75 however many orders they're for.

Loose meat gives whole pieces, rounded down. While the samples average more meat for each piece than the estimate, but by no more than a fiftieth, pieces go by the estimate. Otherwise they go by the average. So with an estimate of 2,500 g for a haggis, 2,500 g makes one until the average is over 2,550 g.

Where a pattern's heaviest output is counted, a step makes at least one piece of it. It takes more meat, or isn't planned, even if an order is then short. A lighter output that a step is too small to give may still count as loss, and so isn't in the surplus.

### The sheet

`GET /sheet` is the plan that `GET /plan` would give, arranged for the block. It has the plan's `date` and any `warning`, and two lists.

`batches` adds up the steps of one day and pattern, if the pattern would give each of its cuts the same use-by date from any of them, and as far as a job's limits allow. They go by day, and next is always the one with the lowest step among those whose inputs are made. Each has:

- `batch`, counted from 1, and `cut_on`, `pattern_id` and `pattern`.
- `steps`, which are its steps' numbers in the plan.
- `inputs`, with one item for each source, `outputs`, with one for each cut, and `loss_grams`. An item is `from` a `lot`, a `job` or a `batch`.
- `job`, if it's for today and all of its inputs are in the cooler. Send it to `POST /jobs` to start the batch. **Where it takes only some of a lot's pieces, it has the lot's average weight, so put the scale's weights in first.** Otherwise the job's true outputs won't add up, and adding loss to get past that teaches the pattern a false yield.

`to_sell` totals the surplus, with a line for each use-by date and cut: `cut_id`, `cut`, `grams`, `pieces` and `use_by`.

## What staff should watch for

- **A wrong correction reaches other lots.** An earlier date passes to all that was made from the lot, the reply doesn't list those, and their old dates aren't kept. Check the date before sending it. To undo it, correct the source and then each of them, minding `keeps_days`, which don't limit a correction.
- **A wrong weight is only caught on a lot's last piece.** A loin that's sold as 140 g for 1,400 g can't be taken back, and the plan takes the rest of its lot to be that much heavier. Weigh the last piece into a job with no pattern, as under "Drying".
- **A small piece is expected to give a full count.** A loin end of 200 g is planned as 8 chops. Book such ends as a cut of their own, or as trimmings.
- **A slip in a finished job is learned,** such as 80 chops for 8, until 20 more jobs push it out. The owner can retire the pattern and enter it again.
- **An order can be short while joints go unsold** that would have freed its meat. Look at the surplus before turning the customer away.
- **An order by weight can be promised one outsize piece,** such as a heavy haggis, or a crown that has a third rack in it for the sake of another order's trimmings.
- **An order by weight gets at least its weight,** so a lamb may be broken because a leg is 5 g light. If the customer will take the leg, fill the order with it before the lamb is cut.

## What the planner can miss

A plan gives no warning of these. Each can leave an order short, cut a piece that could have stayed whole, or leave older meat unsold (rules 6 and 8 in NOTES.md).

- **It doesn't go back to the rest of a piece.** If a pattern takes four steaks off a loin and leaves a loin, an order for eight is four short until the first job is recorded.
- **It only pools to make another piece.** It won't pool to make the same pieces heavier, or to save the gram that's lost by grinding tubs apart, unless they'd share a batch. Where it has to pool, it won't pass over an old rack for being light.
- **It can miss a pool** that needs two unusual ways of cutting at once, or racks of several dates. Very rarely, it puts a fresh scrap in a haggis and leaves older trimmings.
- **It only makes simple swaps.** It can miss one that takes three or more orders, and gives up on an order after 16 in a row that don't work. It won't move an order to a piece with a later date for another's sake.
- **It joins steps along one line of cutting at a time,** so it can miss grams that would have to come from several patterns. It won't join steps if evening out their pieces' weights leaves an order shorter, or join joints for a few grams of trimmings that still leave the order short.
- **It tries less in a large shop.** With over 500 orders, it looks for joins and swaps once, and otherwise up to 12 times. Once steps have been joined, it seldom changes one that more than 64 others and hand-overs depend on.
- **It doesn't try every way.** To leave a piece whole, it tries 100 ways to share out what's unsold, from the 8 oldest lots each time. It can overlook a long chain of patterns, and after many rounds of changes it stops making the smaller ones. So with several orders, it can break a carcass that wasn't needed.
- **It keeps a batch's count first.** It won't spare a step, or move it to older meat, if that would leave its batch promised too many pieces.
- **Odd patterns can defeat it,** such as those that go round in a circle, with loins made from roasts, or that give pieces of about a gram. Those can also bring on a warning.

Among shops of about ten orders that were drawn at random, about one in 50,000 broke a lamb needlessly or left older meat unsold. With such odd patterns, about one in 2,000 slipped.

## What's proved, and what's tested

Run `stet prove --thorough` for the proofs, and `stet test --thorough --scripts` for the tests.

### Proved, for every input

The planner's search isn't proved. It proposes steps, and the plan's *books* check each one on every request. What's proved is that no plan which gets past them breaks these rules (src/plan.stet, src/report.stet):

- Each gram and each piece is listed once: to be cut, handed over, sold or written off. So no two steps get the same carcass or joint, even if they pool it.
- All of the meat is the shop's own, or is made by a step. The books count a lot's pieces as weighing the same, to the gram.
- Meat is only cut or handed over once it's ready, and while it's in date. It's only cut by a pattern that the shop has for its cut.
- Each order is listed, gets only its own cut, and is `short` by just what its listed meat leaves.
- A step's outputs and loss add up to its inputs, and no output is dated later than any input. The loss is whatever the outputs leave, so this doesn't say that it's realistic.
- All of the `surplus` is in date, and nothing in `expired` is.
- A plan has a `warning` if the search says that it stopped sparing early, or that it stopped looking ahead and an order is short. That the search says so when it should is only tested.

These are proved too:

- A sheet lists each of its plan's steps in just one batch. Its weights, pieces and dates are only tested. (src/block_sheet.stet)
- A job's weights are accepted just when its outputs and loss add up to its inputs. (src/cutting.stet)
- When a job is finished, nothing that it makes is dated later than any of its sources. That this still holds after a date is corrected isn't proved, but Postgres checks it. (src/cutting.stet)
- Meat can be taken from a lot just when it's there, and any new drying keeps the lot's total within a fifth of its first weight. What's taken, what's left and what has dried add up to what there was. Looking up earlier drying, and putting back a canceled job's meat, are only tested. (src/meat.stet)
- No route takes meat from a lot that's past its recorded date, except as a write-off. That sales, jobs and fills don't pass themselves off as write-offs is only tested. (src/main.stet)

### Checked at run time

- The books check that each step makes a piece of its pattern's heaviest output, if that's counted, and only takes several lots for another piece or because they'd share a batch. They also check that it lists each lot once, earliest first, within a job's limits. If they refuse a step, the shop gets the first draft, which they check too. A fault in the code that picks lots, which both use, would still fail the request.
- Every plan, even a first draft, ends by comparing each batch's pieces with what its job would be expected to give. If they're more, those orders are served again until they aren't.
- Each sheet is checked for going by day, for no batch taking meat from itself or a later one, and for adding up only meat that has one date. If a check failed, so would the request.
- Postgres checks at each commit that lots and jobs add up, that no lot is overdrawn, that new drying keeps its lot within a fifth, and that nothing outlasts its source. It also checks that no update changes both a lot's date and its amount, and that meat past its date is only written off. For that last, it trusts the date that the server gives, unless that's before yesterday in UTC.

### Only tested

- **Whether a plan is made at all, and is a good one.** Plans for drawn shops are compared with slow models of the rules: that no order is short of meat that it could have had, that older meat goes first, that no piece is cut needlessly, and that a plan warns when it should. So is the order of the steps.
- **What a step is expected to give.** Learning yields and rounding pieces are tested by examples and on drawn jobs. An order that's shown as filled may still turn out short at the block.
- **That a sheet can be worked as written,** which steps share a batch, and that its jobs can be started in any order. These are tested on drawn shops.
- **Correcting a date, and who may use each route.** These are tested through the real server, as are tokens, retries and simultaneous requests. So is the code around the proved functions, which reads requests and rows, saves the answers, writes JSON and orders the surplus.
- **Large shops.** test/busy_shop.py audits large plans and a sheet from the built server, carries one plan out, starts the largest jobs, and corrects a date that reaches 2,001 lots.

## The source files

These are in src/, and each begins with a comment that says what it's for.

| Part | Files |
|-|-|
| The server | main starts it, access says who may reach which rows, database has the tables and their checks, and calendar gives the shop's date. |
| Routes | accounts, cuts, cooler, patterns, jobs, orders and planning each have their own. |
| Meat | meat has amounts and drying, cutting has weights and dates, and yields has what a pattern learns. rounding gives the rule for a batch's pieces, and what upholds it. |
| A plan | plan has the books, report writes a plan out, and batching and block_sheet make its sheet. |
| The search | **Start at planner,** which compares drafts. A draft serves the demand one order at a time, by chains of patterns, and picking and pooling choose its lots. effort has limits on its work. |
| The rough copy | A draft is written on a worksheet, whose lots are on shelves, and whose steps striking takes back. |
| Second thoughts | **Start at finishing,** which says when and why revising, sparing, padding, shortfalls, rescuing, joining, swapping and promising run. They serve orders again by replaying, repeating or sharing. |

Each x.tests has the tests for x.stet, and main.tests runs the whole server. The others share the cuts and patterns in samples.tests, and the helpers in reading.tests. drawn_plans.tests holds the shops of drawn_shops.tests to the slow models in models.tests.
