// Serves orders again, once entries that they depended on have been struck out. Each goes by the
// same patterns as before, but picks its meat afresh.
import ./chains { Chain, Stage }
import ./picking { Picker, Redo }
import ./worksheet { Worksheet }

// How to make up for a hand-over that's been struck out. Its meat only came by more than one way if
// it was pooled.
pub data Replay { picker: Picker, ways: List<Chain> }

pub fn Replay.serve(self, edit worksheet: Worksheet) {
  if @ways.size < 2 { return @picker.serve_by_any(edit worksheet, @ways) }

  // All that one lot makes is used before the next lot is cut.
  onward = @ways.filter_map(way => way.after(0))
  @picker.serve_by_any(edit worksheet, onward + @ways)
}

// Strikes out an entry and all that depend on it, and returns how to make up for them.
pub fn strike_out(
  edit worksheet: Worksheet,
  family: [Size],
  redoing: Redo? = none,
) -> List<Replay> {
  replays = replays_of(worksheet, family, redoing)
  for each in reverse family { worksheet.strike(each) }
  replays
}

pub fn all_served(worksheet: Worksheet, replays: [Replay]) -> Bool {
  replays.all(replay => replay.picker.need(worksheet) is none)
}

// Returns whether each order has enough, once it has taken what's already cut.
pub fn top_up_all(edit worksheet: Worksheet, replays: [Replay]) -> Bool {
  for replay in replays { replay.picker.serve(edit worksheet) }
  all_served(worksheet, replays)
}

// One for each hand-over that depends on the first of `family`, in the orders' turn.
// Each only has to give what the order's later ones don't, and nothing over its quantity.
fn replays_of(worksheet: Worksheet, family: [Size], redoing: Redo?) -> List<Replay> {
  hand_overs = family
    .filter(at => worksheet.entries[at].is_hand_over())
    .sorted_by(at => (worksheet.entries[at].basket, at))
  ways = ways_through(worksheet, family)
  var replays = List<Replay>(), goals = Map<Size, Int>()
  for at in reverse hand_overs {
    basket = worksheet.entries[at].basket
    edit goal = goals.get_or_insert(
      basket,
      min(worksheet.baskets[basket].given, worksheet.baskets[basket].order.quantity),
    )
    picker = Picker { basket, goal, redoing }
    replays.push(Replay { picker, ways: ways[at] })
    goal -= worksheet.entries[at].given()
  }

  replays.reverse()
  replays
}

// For each of `family`, the ways that its meat was made from what the first takes.
fn ways_through(worksheet: Worksheet, family: [Size]) -> Map<Size, List<Chain>> {
  var ways = Map<Size, List<Chain>>()
  for at in family {
    var own = List<Chain>()
    for input in worksheet.entries[at].inputs {
      :step(maker) = worksheet.lots[input.lot].origin else continue
      earlier = ways.get(maker) else continue
      last = stage_making(worksheet, input.lot)
      if maker == family[0] { own.push(Chain { stages: [last] }) }
      for way in earlier { own.push_unique(Chain { stages: way.stages + [last] }) }
    }

    ways[at] = own
  }

  ways
}

// The step's pattern, with the output that each of these users takes.
pub fn stages_to(worksheet: Worksheet, at: Size, users: [Size]) -> List<Stage> {
  worksheet.entries[at].made
    .filter(lot => users.any(user => not worksheet.entries[user].taken_from(lot).is_empty()))
    .map(lot => stage_making(worksheet, lot))
}

fn stage_making(worksheet: Worksheet, lot: Size) -> Stage {
  :step(maker) = worksheet.lots[lot].origin else panic("a step made it")
  cutting = worksheet.entries[maker].cutting else panic("only cutting makes a lot")
  cutting.stage_for(cutting.pattern.yield.share_of(worksheet.lots[lot].meat.cut_id))
}
