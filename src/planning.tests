import sim
import system { FakeLog }
import ./plan { Plan }
import ./reading { written }
import ./samples { chop, into_chops, loin, order, piece, shop_with }

fn shop() -> Shop {
  shop_with([piece(1, loin, 2000, use_by_day: 10)], [order(1, chop, 4, :pieces)], [into_chops])
}

fn first_draft() -> Report { written(planner.first_draft(shop())) }

test "a search that works has no warning" {
  shown = best_or_first_draft(() => written(planner.propose(shop())), first_draft)
  expect shown.warning is none and shown.cutting_list.size == 1
}

test "a move that the books refuse leaves the shop with a first draft, which says so"
    with Log = FakeLog.new() {
  sim.allow_panics(1)
  shown = best_or_first_draft(() => {
    var plan = Plan.new(shop())
    plan.hand_over(0, plan.left[0], 0)  // a loin, for an order of chops
    written(plan)
  }, first_draft)

  expect shown.warning is not none and shown.cutting_list.size == 1
  expect Log.line.calls.size == 1
}

// As `request.compute` does, this waits for its turn and its work, and fails if time runs out.
fn search_taking(duration: Duration) -> Report {
  if tasks.sleep(duration) is not :woke { fail error.new(503) }
  written(planner.propose(shop()))
}

test "a search that's kept waiting by others leaves time for a first draft" {
  shown = tasks.limit_waits(30s, () => best_or_first_draft(() => search_taking(2m), first_draft))
  expect shown.warning is not none and shown.cutting_list.size == 1
}

type Seconds = Int where 0 <= it <= 120

test "however long a search takes, there's a plan in time, with a warning just if it's a draft" (
  seconds: Seconds,
) {
  began = Clock.monotonic()
  shown = tasks.limit_waits(30s, () => {
    best_or_first_draft(() => search_taking(1s * seconds + 500ms), first_draft)
  })

  expect Clock.monotonic() - began <= 21s
  expect shown.cutting_list.size == 1 and (shown.warning is none) == (seconds < 20)
}
