// The routes for the plan and its sheet. A plan is worked out from one snapshot of the shop, and
// never stored, so there is no older plan for it to conflict with.
import error
import sql { Row }
import tasks
import time { Date }
import server/db { Tx }
import server/http
import server/verbs { Verbs }
import ./access { Employee }
import ./block_sheet { Sheet }
import ./calendar
import ./cooler
import ./cutting { Meat }
import ./patterns
import ./plan { Lot, Order, Shop }
import ./planner
import ./report { Names, Report }

pub fn add_routes(edit router: http.Router<Text>) {
  router.with(http.Options { cpu: 10s }, group => {
    group.read("GET /plan", show_plan)
    group.read("GET /sheet", show_sheet)
  })
}

fn show_plan(_: Employee, request: http.Request) -> Report {
  (shop, names) = db.snapshot(tx => (read_shop(edit tx), read_names(edit tx)))
  plan_for(shop, names, request)
}

fn show_sheet(_: Employee, request: http.Request) -> Sheet {
  (shop, names) = db.snapshot(tx => (read_shop(edit tx), read_names(edit tx)))
  block_sheet.write(plan_for(shop, names, request), shop.patterns)
}

fn plan_for(shop: Shop, names: Names, request: http.Request) -> Report {
  best_or_first_draft(
    () => request.compute(() => report.write(planner.propose(shop), names)),
    () => request.compute(() => report.write(planner.first_draft(shop), names)),
  )
}

// This leaves time for a first draft within a request's 30 s. It goes by the clock, since a search
// may have to wait behind other people's.
const search_limit = 20s

// The search's moves aren't proved. If the books refuse one, or it doesn't end in time, the shop
// still has to cut today.
fn best_or_first_draft(
  best: concurrent fn() -> Report fails error.Error,
  first_draft: fn() -> Report fails error.Error,
) -> Report {
  tasks.limit_waits(search_limit, () => tasks.isolated(best)) catch stop {
    Log.line("the planner failed or ran out of time, so a first draft is shown: {stop}")
    Report {
      ..first_draft(),
      warning: "The planner didn't finish. This first draft may waste meat, or leave orders short.",
    }
  }
}

fn read_shop(edit tx: Tx) -> Shop {
  today = calendar.today()
  Shop {
    today,
    carcass_cuts: Set.of(tx.all<Int>("select id from {access.cuts()} where kind = 'carcass'")),
    patterns: patterns.in_use(edit tx),
    supplies: in_cooler(edit tx, today) + on_the_block(edit tx, today),

    // An overdue order is planned for today.
    orders: tx.all<Order>("""
      select id, cut_id, quantity, unit, greatest(due, {today}) as day from {access.orders()}
      where status = 'open' order by due, id
      """),
  }
}

data Stocked is Row { id: Int, meat: Meat }

fn in_cooler(edit tx: Tx, today: Date) -> List<Lot> {
  stock = tx.all<Stocked>("""
    select id, cut_id, left_grams as grams, left_pieces as pieces, use_by from {access.lots()}
    where left_grams > 0 order by use_by, id
    """)
  stock.map(each => Lot { origin: :lot(each.id), meat: each.meat, ready_on: today })
}

data UnderWay is Row { id: Int, pattern_id: Int, started_on: Date }

// What the jobs that are under way should give. Nothing is expected of one that has no pattern.
fn on_the_block(edit tx: Tx, today: Date) -> List<Lot> {
  jobs = tx.all<UnderWay>("""
    select id, pattern_id, started_on from {access.jobs()}
    where status = 'under_way' and pattern_id is not null order by id
    """)
  followed = patterns.by_id(edit tx, jobs.map(job => job.pattern_id))

  var lots = List<Lot>()
  for job in jobs {
    sources = cooler.sources_of(edit tx, job.id)
    (made, _) = followed[job.pattern_id].yield.forecast_job(sources, job.started_on)
    for meat in made {
      lots.push(Lot { origin: :job(job.id), meat, ready_on: today })
    }
  }

  lots
}

data Named is Row { id: Int, name: Text }

fn read_names(edit tx: Tx) -> Names {
  Names {
    cuts: names_by_id(tx.all<Named>("select id, name from {access.cuts()}")),
    patterns: names_by_id(
      tx.all<Named>("select id, name from {access.patterns()} where not is_retired")
    ),
  }
}

fn names_by_id(rows: [Named]) -> Map<Int, Text> { Map.of(rows, row => (row.id, row.name)) }
