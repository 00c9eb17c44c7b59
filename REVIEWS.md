# Reviews

## 2027-01-08, at e3d5d42

I ran the built server on Postgres, and found three bugs, all in plans.

These gave no fault:
- Ten routes as each role and as a stranger, repeats with one `Idempotency-Key`, odd names, dates at the calendar's ends, a shop 14 hours ahead of UTC, and a job of 200 lots and ten tonnes.
- Ten callers correcting dates, selling and cutting at once. The weights added up, and nothing outlasted its source.
- Killing the server during sales, restarting it and repeating them. Each was recorded once.
- 1,251 drawn shops with learned yields. None got an error or a first draft, and every sheet's jobs started. Five warned that sparing had run out.
- Six plans at once for 3,000 orders and 1,000 jobs under way, each in under a second.

Each case below starts with an empty shop. Lots are good to day 5 and orders are due today, unless it says otherwise. **None of these plans had a warning.**

### Bug 1. A plan promises more pieces than its learned yield gives
**Input.** A pattern turns a loin of 3,000 g into 2 roasts (2,400 g) and 580 g of trim. One job is finished with 1 roast (2,400 g), 580 g of trim and 20 g of loss, and that roast is sold. So a loin has given 1.5 roasts on average. Then enter one lot of 10 loins (30,000 g), and ten orders for 2 roasts.

**Right answer.** The loins give 15 roasts, and the orders are 5 short. The program says just that for one order of 20. NOTES.md lets a step round to the nearest piece, but customers are being promised a third more than the shop has learned to expect. By rule 13, the sheet can be worked as written.

**What it did.** Nothing is short, and the sheet has one batch of 10 loins that gives 20 roasts. Post that batch's own `job`, with nothing else changed, and the plan has the last three orders short by 1, 2 and 2.

The same happens for one order of 20 if each loin is its own lot. Ordinary chops do it too: with an estimate of 8 to a loin and one job of 7, ten orders for 8 are all promised from 10 loins, and the last is 5 short once the job starts.

### Bug 2. An order is short, or a lamb is broken, though cutting the day's meat together would fill it
**Input.** A pattern turns 2 racks (2,000 g) into a crown (1,800 g) and 180 g of trim. Enter one lot of 2 racks (2,000 g), an order for 50 g of trim, and then one for a crown.

**Right answer.** Both racks are cut, and both orders are filled. The program does that if the crown is ordered first. README.md says that the planner first tries to fill orders, and this isn't among the limits that it lists.

**What it did.** It cuts one rack for the trim, leaves the other unsold, and has the crown short. With two orders for 80 g of trim before the crown's, the sheet has one batch of both racks that gives no crown, and the crown is short. Post that batch's `job`, and the plan has the crown.

Two more inputs:
- A pattern turns 2 loins (2,800 g) into 3 roasts (2,400 g) and 380 g of trim, and the cooler has those 2 loins in one lot. One order for 3 roasts is filled. Of three orders for 1, the last is short, until the sheet's job is started. If there's a lamb that gives loins, it's broken for that order. With 20 loins and 30 such orders, 10 are short.
- 1,000 g of mince makes 6 burgers (980 g), and the cooler has a tub of 1,000 g and a lamb that can be broken for trim to grind. One order for 6 burgers leaves the lamb whole. Three orders for 2 have the 20 kg lamb broken for 3 g of trim. With no lamb, the last is a burger short.

### Bug 3. Good meat is planned as loss, and is missing from the surplus
**Input.** The crown pattern above, and one that turns a loin of 1,400 g into 8 chops (1,120 g) and 260 g of trim. Each loses 20 g. Enter a rack of 1,000 g, a loin of 1,400 g, and an order for 50 g of trim.

**Right answer.** Chop the loin, or else show what's left of the rack as surplus. NOTES.md says that one rack makes no crown, but not that the rack is then thrown away. SPEC.md has the owner told the expected surplus, and the dates by which it must sell.

**What it did.** It cuts the rack into 90 g of trim and **910 g of loss**, and leaves the loin whole. Those 910 g are in neither `surplus` nor `expired`.

Two more inputs:
- A pattern turns 2,500 g of mince into one piece of 2,400 g and 50 g of trim, and the cooler has 5,000 g. An order for 40 g of trim gets a step that takes 2,000 g and loses 1,960 g.
- Learning does it too. Finish two jobs by the chop pattern, each with 260 g of trim and 20 g of loss. One gives 8 chops (1,120 g), and the other 2 chops (280 g) and a roast (840 g). The pattern now has `expected_loss_grams` of 300, and so does a step that chops one loin, though no job lost over 20 g.

### For the owner to decide
These follow README.md or NOTES.md, or aren't ruled out by them. I saw each, and each could hurt.

1. **An order is short while older meat goes unsold.** The cooler has 8 chops good to day 6, and a loin good to day 1. There are orders for 8 chops on day 0 and on day 4. The first gets the tray, the second is 8 short, and the loin is left to expire. Chopping it today would fill both. "Nothing is cut just to get meat with an earlier date" allows this, but there's no warning, and README.md's list of ways to be short leaves it out. Should filling the later order come first?
2. **A slip in a correction wipes out other lots' dates.** Trim good to day 20 is ground into mince that keeps to day 2. Correct the trim to last year by mistake, and then back. The mince stays expired, its old date is gone, and the reply named no lot but the trim. The mince can then be corrected to day 20, though it keeps for 2 days. Should the reply list the lots that changed, with their old dates? Should `keeps_days` limit a correction?
3. **A dropped zero is only caught on a lot's last piece.** From 2 loins (2,800 g), a sale of one at 140 g is accepted, and can't be undone. The plan then promises a loin of 2,660 g, and selling the real one at 1,400 g gets `too_light`.
4. **A small piece is expected to give a full count.** A loin end of 200 g, such as is left by README.md's way to sell a slice, fills an order for 8 chops with chops of 20 g.
5. **The limits that README.md lists do turn customers away, with no warning.** An order for 8 steaks is 4 short, while the rest of the loin that it was cut from is surplus. An order for 1,800 g of crown is 270 g short because an old rack of 700 g is pooled, though two fresher ones of 1,000 g would fill it. And an order for 4,500 g of haggis is promised as one, where the pattern's weighs 2,400 g.

## 2027-01-08, second review, at 93ae0e0

I ran the built server on Postgres, looking where the review above didn't, and found two more bugs, both in plans. The program hasn't changed since that review, so its three are still open.

These gave no fault:
- Two copies of the server on one database, with finishing, canceling, correcting and filling racing on the same job and order, 100 times. Just one of each set of rivals won. Also 32 callers on one lot.
- 1,000 sales, retried across both copies while the database's connections were being cut. Each was recorded once.
- The build from before date corrections, upgraded with a job under way, and then left running beside the new one.
- Jobs and an order left overnight, by reading the shop from a zone where it was already tomorrow.
- A history of 20,000 jobs, fills and sales. Nothing slowed down.
- Eight plans and sheets at once that all reached the 20 s limit. Each got a first draft and its warning, and a sale meanwhile took 0.02 s.
- Misspelled and repeated fields, NULs, huge ids, another list's page marker, and one `Idempotency-Key` used by two people or for two requests.
- About 12,000 drawn shops, none of which got an error or a first draft. In 6,500, adding a later order never left an earlier one worse off, nor did adding a lot make the plan fill orders worse. In 2,000 with learned yields and jobs under way, every sheet's jobs started.

Each case below starts with an empty shop. Lots are good to day 5 and orders are due today. **None of these plans had a warning.**

### Bug 4. One gram in a past job makes a pattern lose a whole piece
**Input.** A pattern turns 2,500 g of mince into one haggis (2,400 g) and 50 g of trim. Finish 20 jobs by it, each giving just that, and write off what they made. The first takes 2,501 g, and the other 19 take 2,500 g. Then enter a tub of 2,500 g, and an order for one haggis.

**Right answer.** The order is filled. The owner's estimate says that 2,500 g makes a haggis, and so did each of the last 19 jobs. SPEC.md says that the service learns real yields.

**What it did.** The order is short, and the tub is surplus. `GET /patterns/1` expects no haggis from 2,500 g, but 49 g of trim and **2,451 g of loss**, though no job lost over 51 g. Start the job anyway, and the order is still short, and the haggis is nowhere in the plan. A single job of 2,510 g on a new pattern loses the haggis too.

Working the sheet exactly as written sets it off. A pattern turns 1,000 g of mince into 6 burgers (980 g). For an order of one burger, the sheet says to make 163 g of burger from 167 g of mince. Record just that, and fill the order. The pattern now expects 5 burgers from 1,000 g. With a tub of 1,000 g, an order for 6 is one short. If there's a lamb that gives trim to grind, all 20 kg of it is broken for 1 g of mince.

### Bug 5. Which of two joints was booked in first decides whether an order is filled
**Input.** There are no patterns. Enter a leg of 3,000 g, and then a leg of 2,000 g with the same date. Order 1 leg by the piece, and then 2,500 g of leg.

**Right answer.** The first order gets the light leg and the second the heavy one, so both are filled with nothing cut. The program does that if the legs are entered the other way round. Their dates tie, so using older meat first doesn't decide it. README.md doesn't promise the best plan, but says that filling orders comes first, and this isn't among the limits that it lists.

**What it did.** The order by the piece gets the heavy leg, and the other is **500 g short**. If there's a lamb that gives legs, it's broken, and the 2,000 g leg is left unsold. NOTES.md allows that a plan can miss a way to keep a carcass whole, but here no cutting was needed at all.

It also happens where the second order is cut. A pattern turns a loin of 1,400 g into 8 chops (1,120 g) and 260 g of trim. Enter loins of 1,800 g and then 1,200 g, and order 1 loin and then 1,400 g of chops. The chops are 440 g short. With the loins entered the other way round, nothing is.

### For the owner to decide
These follow README.md or NOTES.md, or aren't ruled out by them. I saw each, and each could hurt. The first two use the chop pattern above.

6. **The sheet's `job` books a guessed weight as if it had been weighed.** One lot has loins of 1,300 g and 1,500 g. For 8 chops, the `job` takes one loin at 1,400 g, and README.md says to send it as it is. Finishing with either loin's true weights then gets `unbalanced`. A cutter who gets past that by adding 100 g of loss to the light loin teaches the pattern that loss, and selling the other loin at its real 1,500 g gets `not_enough`. Should README.md say to put the scale's weights into the `job`, or the sheet mark those that are averages?
7. **A slip in a finished job is learned, and can't be taken back.** Type 80 chops for 8 on a pattern's first job, and the next plan fills an order for 40 chops from one loin. Type the id of beef steak for that of chop, and it promises 4 beef steaks from a lamb loin. The slip counts until 20 more jobs push it out, unless the pattern is retired and entered again. Should the owner be able to leave a job out of the learning?
8. **An order gets nothing while joints that would have freed its meat go unsold.** The cooler has one lot of 2 legs (5,474 g) and one of 3 loins (5,098 g). The orders are for 2 roasts, 2,600 g of sausages and 8 steaks, and the patterns are below. The plan uses both legs for the first two orders, has all 8 steaks short, and leaves 2 loins unsold. Add a fourth order, for 1,400 g of sausages, and it makes the roasts from loins and finds 6 of the steaks. README.md doesn't promise the best plan, but only warns of a short order when looking ahead runs out. Should every short order say that there may be a way to fill it?
   - A loin of 1,400 g gives 8 chops (1,120 g) and 260 g of trim, or a roast (900 g), 200 g of trim and 280 g of bone.
   - A leg of 2,500 g gives 6 steaks (1,800 g), 300 g of trim and 380 g of bone, or 2 roasts (1,900 g), 200 g of trim and 380 g of bone, or 2,000 g of trim and 480 g of bone.
   - 1,000 g of trim gives 12 sausages (960 g).
9. **A lamb is broken because a joint is 5 g light.** The cooler has a leg of 2,495 g and a 20 kg lamb, and the order is for 2,500 g of leg. The lamb is broken, and the leg that was there goes unsold, with the rest of the lamb. NOTES.md gives an order "at least its weight". Should a joint that's within a few percent do?
