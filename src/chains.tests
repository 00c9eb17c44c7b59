import ./meat { Cut }
import ./samples {
  break_lamb, chop, into_chops, into_mince, into_roast, lamb, mince, pattern, some_of, trim,
}

fn chains_to(target: Cut, patterns: [Pattern]) -> List<Chain> {
  leading_to(target.id, patterns.map(each => Frozen.of(each)))
}

fn pattern_ids(chains: [Chain]) -> Text {
  chains.map(chain => chain.stages.map(stage => "{stage.pattern.id}").join(">")).join(" ")
}

test "every way to make mince is found, shortest first" {
  patterns = [into_chops, into_roast, into_mince, break_lamb]
  expect pattern_ids(chains_to(mince, patterns)) == "3 1>3 2>3 4>3 4>1>3 4>2>3"
  expect chains_to(lamb, patterns).is_empty()
}

test "patterns that go round in a circle make no endless chain" {
  regrind = pattern(9, some_of(mince, 100), [some_of(trim, 50), some_of(mince, 50)])
  expect pattern_ids(chains_to(mince, [into_mince, regrind])) == "3"
}

test "thirty levels of two patterns each don't make a billion chains" {
  var patterns = List<Pattern>()
  for id in 0..60 {
    (from, to) = (Cut { id: id / 2, kind: :trim }, Cut { id: id / 2 + 1, kind: :trim })
    patterns.push(pattern(id, some_of(from, 10), [some_of(to, 10)]))
  }

  chains = chains_to(Cut { id: 30, kind: :trim }, patterns)
  expect chains.size <= 240 and chains.any(chain => chain.source() == 0)
}

test "a way is found from just the meat that's enough for it" {
  patterns = [into_chops, into_roast, into_mince, break_lamb]
  frozen = patterns.map(each => Frozen.of(each))
  var finder = Finder.new(mince.id, chains_to(mince, patterns), frozen)
  expect finder.sources() == [mince.id, trim.id, into_chops.cut_id, lamb.id]

  // Chopping this loin would leave a gram of trimmings, which is too little to grind.
  way = finder.way_from(into_chops.cut_id, Amount { grams: 14, pieces: 1 }) else []
  expect way.map(stage => stage.pattern.id) == [into_roast.id, into_mince.id]
  expect finder.way_from(into_chops.cut_id, Amount { grams: 13, pieces: 1 }) is none
}

test "no more is taken than the order needs" {
  grind = chains_to(mince, [into_mince])[0].stages
  expect least_to_take(Amount { grams: 5000 }, grind, 490, :grams) == 500
  expect least_to_take(Amount { grams: 5000 }, grind, 491, :grams) == 502
  expect least_to_take(Amount { grams: 5000 }, grind, 9000, :grams) == 5000

  slice = chains_to(chop, [into_chops])[0].stages
  expect least_to_take(Amount { grams: 6000, pieces: 3 }, slice, 9, :pieces) == 2
  expect least_to_take(Amount { grams: 1600, pieces: 8 }, [], 401, :grams) == 3
}
