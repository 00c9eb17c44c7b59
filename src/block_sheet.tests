import random
import ./cutting { Meat, Portion }
import ./drawn_shops { any_of, draw_lots }
import ./meat { Amount, Cut, History }
import ./plan { Shop }
import ./planner
import ./reading { written }
import ./samples {
  bone, break_lamb, burger, chop, into_chops, into_mince, into_roast, lamb, loin, march, mince,
  order, pattern, roast, shop_with, some_of, trim,
}

const one_day_burger = Cut { ..burger, keeps_days: 1 }

// The last two go round in circles, from mince and from roasts.
const patterns: List<Pattern> = [
  break_lamb,
  into_chops,
  into_roast,
  into_mince,
  pattern(5, some_of(mince, 1000), [some_of(one_day_burger, 900, 6), some_of(trim, 80)]),
  pattern(6, some_of(roast, 1200, 1), [some_of(loin, 900, 1), some_of(mince, 200)]),
]

const a_lamb = some_of(lamb, 10_000, 1)

const to_cut: List<Portion> = [
  some_of(loin, 2000, 1),
  some_of(roast, 1200, 1),
  some_of(trim, 200),
  some_of(mince, 100),
]

const finished: List<Portion> = [some_of(burger, 300, 2), some_of(chop, 800, 4), some_of(bone, 300)]

// It has many orders on two days, so that their steps often share a batch.
fn drawn_shop(edit rng: random.Rng) -> Shop {
  in_use = patterns.filter(_ => rng.chance(0.9))
  lots = draw_lots(rng.between(1, 12), [a_lamb] + to_cut, 5, 0.1, edit rng)
  orders = List.filled_by(rng.between(1, 14), id => {
    usual = any_of(to_cut + finished, edit rng)
    order(id, usual.cut, usual.amount.grams * rng.between(1, 3), :grams, rng.between(1, 2))
  })

  shop_with(lots, orders, in_use)
}

fn check_sheets(seed: u32, rule: fn(Shop, Report, Sheet)) {
  var rng = random.new(seed)
  for _ in 0..20 {
    shop = drawn_shop(edit rng)
    plan = written(planner.propose(shop, effort: 0))
    rule(shop, plan, write(plan, shop.patterns))
  }
}

fn Batch.planned(self, plan: Report) -> List<PlannedStep> {
  @steps.map(number => plan.cutting_list[number - 1])
}

fn Batch.used(self) -> Pattern {
  patterns.first_where(each => each.id == @pattern_id) else panic("it's one of them")
}

// The dates that a job would give each of its pattern's cuts, from meat that's good to `earliest`.
fn Batch.dates_from(self, earliest: Date) -> List<(Int, Date)> {
  portions = @used().yield.shares.map(share => some_of(share.cut, 1))
  source = Meat { cut_id: 0, amount: Amount { grams: portions.size }, use_by: earliest }
  cutting.divide([source], @cut_on, portions, 0).map(made => (made.cut_id, made.use_by))
}

fn Batch.dates(self) -> List<(Int, Date)> {
  @dates_from(@inputs.map(input => input.use_by).min() else panic("it has an input"))
}

test "a sheet can be worked as written, and leaves what the plan's orders and surplus need" (
  seed: u32,
) {
  check_sheets(seed, (shop, plan, sheet) => {
    var stock = Map<(Source, Int), (Int, Int, Date)>()
    for lot in shop.supplies {
      source: Source = match lot.origin {
        :lot(id) => :lot(id)
        :job(id) => :job(id)
        :step(_) => panic("no step made it")
      }

      stock[(source, lot.meat.cut_id)] =
        (lot.meat.amount.grams, lot.meat.amount.pieces, lot.meat.use_by)
    }

    for batch in sheet.batches {
      for input in batch.inputs {
        edit left = stock[(input.from, input.cut_id)]
        left = (left.0 - input.grams, left.1 - input.pieces, left.2)
        expect left.0 >= 0 and left.1 >= 0 and batch.cut_on <= left.2 == input.use_by
      }

      expect batch.outputs.sum(output => output.grams) + batch.loss_grams
        == batch.inputs.sum(input => input.grams)
      for output in batch.outputs {
        expect batch.dates().has((output.cut_id, output.use_by))
        stock[(:batch(batch.batch), output.cut_id)] = (output.grams, output.pieces, output.use_by)
      }
    }

    promised = plan.orders.flat_map(each => each.meat)
    for (_, cut_id), (_, _, use_by) in stock {
      left =
        stock.filter_map((key, lot) => if key.1 == cut_id and lot.2 == use_by { lot } else { none })
      given = promised.filter(item => item.cut_id == cut_id and item.use_by == use_by)
      unsold = sheet.to_sell.filter(line => line.cut_id == cut_id and line.use_by == use_by)
      expect left.sum(lot => lot.0)
        == given.sum(item => item.grams) + unsold.sum(line => line.grams)
      expect left.sum(lot => lot.1)
        == given.sum(item => item.pieces) + unsold.sum(line => line.pieces)
    }
  })
}

test "each step is in one batch of its day and pattern, and its meat keeps its date" (seed: u32) {
  check_sheets(seed, (_, plan, sheet) => {
    expect sheet.batches.flat_map(batch => batch.steps).sorted()
      == plan.cutting_list.map(step => step.step)
    for batch in sheet.batches {
      expect batch.steps.is_sorted()
      for step in batch.planned(plan) {
        expect step.cut_on == batch.cut_on and step.pattern_id == batch.pattern_id
        expect batch.dates_from(step.inputs[0].use_by) == batch.dates()
      }
    }
  })
}

fn Sheet.makers_of(self, batch: Batch) -> List<Size> {
  batch.inputs.filter_map(input => if input.from is :batch(maker) { maker } else { none })
}

fn Sheet.comes_of(self, batch: Batch, earlier: Batch) -> Bool {
  @makers_of(batch).any(maker => maker == earlier.batch or @comes_of(@batches[maker - 1], earlier))
}

test "batches are only apart if they must be, and none waits behind one with later steps" (
  seed: u32,
) {
  check_sheets(seed, (_, _, sheet) => {
    for at, batch in sheet.batches {
      for later in sheet.batches[at + 1..] {
        is_ready = sheet.makers_of(later).all(maker => maker < batch.batch)
        expect not is_ready or batch.steps[0] < later.steps[0]

        is_alike = (later.cut_on, later.pattern_id) == (batch.cut_on, batch.pattern_id)
          and later.dates() == batch.dates()
        expect not is_alike or sheet.comes_of(later, batch)
      }
    }
  })
}

test "just today's batches from the cooler have jobs, and they can be started in any order" (
  seed: u32,
) {
  var rng = random.new(seed)
  check_sheets(seed, (shop, _, sheet) => {
    var left = shop.supplies.map(lot => lot.meat.amount), batches = copy sheet.batches
    rng.shuffle(edit batches)
    for batch in batches {
      is_ready = batch.cut_on == shop.today and batch.inputs.all(input => input.from is :lot(_))
      expect (batch.job is not none) == is_ready

      job = batch.job else continue
      expect job.pattern_id == batch.pattern_id
      expect job.inputs.map(each => (Source.lot(each.lot_id), each.grams, each.pieces))
        == batch.inputs.map(input => (input.from, input.grams, input.pieces))
      for each in job.inputs {
        taken = Amount { grams: each.grams, pieces: each.pieces }
        history = History { first_grams: shop.supplies[each.lot_id].meat.amount.grams }
        outcome = meat.withdraw(left[each.lot_id], taken, history)
        expect outcome.shrink_grams == 0
        left[each.lot_id] = outcome.left
      }
    }
  })
}

test "a sheet lists each source, cut and date to sell once, and in order" (seed: u32) {
  check_sheets(seed, (_, plan, sheet) => {
    lines = sheet.to_sell.map(line => (line.use_by, line.cut_id))
    expect lines == Set.of(plan.surplus.map(item => (item.use_by, item.cut_id))).keys().sorted()

    places: List<Size> = plan.cutting_list.map(step => {
      sheet.batches.find_where(batch => batch.steps.has(step.step)) else panic("it's in one")
    })

    for batch in sheet.batches {
      steps = batch.planned(plan)
      sources = steps.flat_map(step => step.inputs).map(input => item_of(input, places).from)
      expect batch.inputs.map(input => input.from) == Set.of(sources).keys()

      cut_ids = steps.flat_map(step => step.outputs).map(output => output.cut_id)
      expect batch.outputs.map(output => output.cut_id) == Set.of(cut_ids).keys().sorted()
    }
  })
}

test "a batch that takes from itself, or comes before an earlier day's, is out of order" {
  first = Batch { batch: 1, cut_on: march(2), pattern_id: 1, pattern: "" }
  from = Source.batch(1)
  input = Item { from, cut_id: 1, cut: "", grams: 1, pieces: 0, use_by: march(2) }
  expect is_in_order([first, Batch { ..first, batch: 2, inputs: [input] }])
  expect not is_in_order([Batch { ..first, inputs: [input] }])
  expect not is_in_order([first, Batch { ..first, batch: 2, cut_on: march(1) }])
  expect not is_in_order([first, first])
}
