// What a cutting pattern can be expected to give, going by what it has given before.
import time { Date }
import ./cutting { Meat, Portion }
import ./meat { Amount, Cut, Grams, no_meat }

// Only this many of the latest samples count, so that a new supplier or cutter soon shows.
pub const max_samples = 20

// One job's weights, or the owner's estimate of one. What the portions don't account for was lost.
pub data Sample { input: Amount, portions: List<Portion> }

fn Sample.pieces_of(self, cut_id: Int) -> Size {
  @portions.sum(portion => if portion.cut.id == cut_id { portion.amount.pieces } else { 0 })
}

// So many pieces `made` from so many that were `used`, or from so many grams of loose meat.
pub data Rate { made: Size, used: Int where it > 0 }

fn Rate.beats(self, other: Rate) -> Bool { @made * other.used > other.made * @used }

// Whether it uses more for each piece than `other`, but by no more than a fiftieth.
fn Rate.is_just_under(self, other: Rate) -> Bool {
  other.beats(self) and 50 * @used * other.made <= 51 * other.used * @made
}

// The total of one cut, over all of the samples, and the `best` that any one of them did. It has
// the owner's `estimate` while pieces of loose meat go by that.
pub data Share {
  cut: Cut,
  place: Size,  // among the yield's shares
  grams: Size = 0,
  pieces: Size = 0,
  best: Rate = Rate { made: 0, used: 1 },
  estimate: Rate? = none,
}

// The samples are pooled, so a heavy job counts for more than a light one.
pub type Yield {
  pub readonly in_grams: Int where it > 0,
  pub readonly in_pieces: Size,
  pub readonly shares: List<Share>,

  // The heaviest share, or each that ties for that, if it's counted. A step has to make a piece.
  pub readonly required: List<Share>,

  // Whether any cut's pieces can round up, and whether any averages under one for each that's cut.
  pub readonly can_round_up: Bool,
  pub readonly may_need_several: Bool,

  // How the rest of the batch was rounded, if this is for one of its steps.
  pub readonly before: Rounding = Rounding {},
  is_for_job: Bool = false,
}

pub data Pattern { id: Int, cut_id: Int, yield: Yield }

// Steps may share a batch if they have one day and pattern, and would give each of its cuts the
// same date. They do just when they agree on the latest of those dates, which is `use_by`.
pub data Likeness { cut_on: Date, pattern_id: Int, use_by: Date }

// `earliest` is the date of a step's earliest input.
pub fn Pattern.likeness(self, earliest: Date, cut_on: Date) -> Likeness {
  var use_by = cut_on
  for share in @yield.shares {
    use_by = max(use_by, cutting.use_by(earliest, cut_on, share.cut.keeps_days))
  }

  Likeness { cut_on, pattern_id: @id, use_by }
}

// Whether one step may take all of `inputs`, which are from different lots. They have to make a
// piece that they wouldn't make apart, or be such that they'd share a batch anyway.
pub fn Pattern.may_take(self, inputs: [Meat], cut_on: Date) -> Bool {
  inputs.all(each => @likeness(each.use_by, cut_on) == @likeness(inputs[0].use_by, cut_on))
    or @yield.gains_by_pooling(inputs.map(input => input.amount))
}

// `samples` are the owner's estimate, and then jobs from oldest to newest.
pub fn learn(samples: [Sample]) -> Yield {
  require not samples.is_empty()

  latest = samples.last_items(max_samples)
  var shares = Map<Int, Share>()
  for sample in latest {
    var made = Map<Int, Size>()  // A job may weigh out one cut on several trays.
    for portion in sample.portions {
      place = shares.size
      edit share = shares.get_or_insert(portion.cut.id, Share { cut: portion.cut, place })
      share.grams += portion.amount.grams
      share.pieces += portion.amount.pieces
      if not sample.input.is_counted() { continue }

      made.get_or_insert(portion.cut.id, 0) += portion.amount.pieces
      rate = Rate { made: made[portion.cut.id], used: sample.input.pieces }
      if rate.beats(share.best) { share.best = rate }
    }
  }

  in_grams = latest.sum(sample => sample.input.grams)
  in_pieces = latest.sum(sample => sample.input.pieces)
  if in_pieces == 0 {
    // Pieces of loose meat round down, so one gram too many in a job would lose a whole piece.
    for cut_id, edit share in shares {
      estimate = Rate { made: samples[0].pieces_of(cut_id), used: samples[0].input.grams }
      average = Rate { made: share.pieces, used: in_grams }
      if average.is_just_under(estimate) { share.estimate = estimate }
    }
  }

  all = shares.values()
  heaviest = all.map(share => share.grams).max()
  required = all.filter(share => share.grams == heaviest and share.cut.kind.is_counted)

  // Pieces only round up as far as some job has gone.
  can_round_up = all.any(share => {
    in_pieces > 0 and share.best.beats(Rate { made: share.pieces, used: in_pieces })
  })

  Yield {
    in_grams,
    in_pieces,
    shares: all,
    required,
    can_round_up,
    may_need_several: all.any(share => 0 < share.pieces < in_pieces),
  }
}

pub fn Yield.share_of(self, cut_id: Int) -> Share {
  @shares.first_where(share => share.cut.id == cut_id)
    else panic("a pattern only makes its own outputs")
}

pub fn Yield.is_of_loose_meat(self) -> Bool { @in_pieces == 0 }

// The part of the input's weight that has gone to one share's cut.
pub fn Yield.fraction(self, share: Share) -> F64 { F64(share.grams) / F64(@in_grams) }

// Whether a piece of the input can add nothing to the number of a share's pieces, as a third rack
// doesn't where two make a crown.
pub fn Yield.takes_several_for(self, share: Share) -> Bool {
  share.cut.kind.is_counted and share.pieces < @in_pieces
}

// Whether meat can give more of a share's pieces together than apart. It can't if each piece of it
// gives a whole number of them.
pub fn Yield.can_gain_pieces_of(self, share: Share) -> Bool {
  share.cut.kind.is_counted and (@in_pieces == 0 or share.pieces % @in_pieces != 0)
}

// How much of one share's cut `input` should give. Weights round down. A counted input gives its
// usual number of pieces whatever it weighs, since a heavy lamb still has two loins.
pub fn Yield.amount_of(self, share: Share, input: Amount) -> Amount {
  grams = input.grams * share.grams / @in_grams
  if not share.cut.kind.is_counted { return Amount { grams } }

  pieces = if @in_pieces > 0 {
    // One spoiled job doesn't stop a loin from giving a roast, but half of a crown isn't a crown.
    half = (@in_pieces - 2 * @before.of(share)).clamp(0, @in_pieces)  // what's left of it
    nearest = (2 * input.pieces * share.pieces + half) / (2 * @in_pieces)
    min(nearest, input.pieces * share.best.made / share.best.used)
  } else {
    rate = share.estimate else Rate { made: share.pieces, used: @in_grams }
    input.grams * rate.made / rate.used
  }

  if pieces == 0 or (pieces > grams and not @is_for_job) { return no_meat }
  Amount { grams, pieces: min(pieces, grams) }
}

// No step is expected to give pieces of under a gram. A job gives as many as weigh one, or a step
// of crumbs could leave it with none of what the batch's other steps were promised.
pub fn Yield.for_job(self) -> Yield { Yield { ..self, is_for_job: true } }

// ## Rounding up
// A job's pieces go to the nearest, so it rounds up by at most half a piece. The steps of a batch
// share that half, so one that would take them over it rounds down.

// How far some steps' pieces are over the average, for each share in turn. It counts in parts, of
// which `in_pieces` make a piece, and any that it doesn't list are 0.
pub data Rounding { parts: List<Int> = [] }

fn Rounding.of(self, share: Share) -> Int { @parts.get(share.place) else 0 }

pub fn Rounding.add(edit self, more: Rounding, times: Int) {
  @parts.grow_to(max(@parts.size, more.parts.size), 0)
  for at, parts in more.parts { @parts[at] += times * parts }
}

// The pattern, for one more step of a batch that has this rounding so far.
pub fn Pattern.after(self, take rounding: Rounding) -> Pattern {
  Pattern { ..self, yield: Yield { ..@yield, before: rounding } }
}

// A rounding after which every share rounds down.
pub fn Yield.all_rounded_up(self) -> Rounding {
  Rounding { parts: List.filled(@shares.size, Int(@in_pieces)) }
}

pub fn Yield.rounding_of(self, input: Amount) -> Rounding {
  Rounding {
    parts: @shares.map(share => {
      @amount_of(share, input).pieces * @in_pieces - input.pieces * share.pieces
    }),
  }
}

// How many more pieces some steps are promised than rounding their total could give.
pub fn Yield.pieces_over(self, rounding: Rounding) -> Int {
  rounding.parts.sum(parts => max(2 * parts - @in_pieces, 0).ceil_div(2 * @in_pieces))
}

// ## Steps

// Whether a step would throw most of `input` away, as one rack would where two make a crown.
pub fn Yield.is_too_little(self, input: Amount) -> Bool {
  @required.any(share => @amount_of(share, input).is_empty())
}

// What a step of a plan can get of one share's cut. It's nothing if there can be no such step.
pub fn Yield.step_gives(self, share: Share, input: Amount) -> Amount {
  is_too_little = @required.any(each => {
    each.cut.id != share.cut.id and @amount_of(each, input).is_empty()
  })

  if is_too_little { no_meat } else { @amount_of(share, input) }
}

// Whether `inputs` make a counted piece together that they wouldn't make apart.
pub fn Yield.gains_by_pooling(self, inputs: [Amount]) -> Bool {
  pooled = meat.total(inputs)
  @shares.any(share => {
    @step_gives(share, pooled).pieces > inputs.sum(input => @step_gives(share, input).pieces)
  })
}

pub fn Yield.portions_of(self, input: Amount) -> List<Portion> {
  @shares
    .map(share => Portion { cut: share.cut, amount: @amount_of(share, input) })
    .filter(portion => not portion.amount.is_empty())
}

// Returns the meat that's expected of cutting `sources`, and the grams that are lost.
pub fn Yield.forecast(self, sources: [Meat], cut_on: Date) -> (List<Meat>, Grams) {
  claim result.0.sum(made => made.amount.grams) + result.1 == sources.sum(each => each.amount.grams)
  claim every made in result.0 {
    every source in sources { made.use_by <= source.use_by }
  }

  input = Amount {
    grams: sources.sum(each => each.amount.grams),
    pieces: sources.sum(each => each.amount.pieces),
  }

  portions = @portions_of(input)
  loss_grams = Grams.of(input.grams - portions.sum(portion => portion.amount.grams))
    else panic("no sample gave more than went in")
  made = cutting.divide(sources, cut_on, portions, loss_grams) catch _ {
    panic("the loss is whatever the portions leave")
  }

  (made, loss_grams)
}
