// What a cutting pattern can be expected to give, going by what it has given before.
import time { Date }
import ./cutting { Meat, Portion }
import ./meat { Amount, Cut, Grams, no_meat }
import ./rounding { Rounding }

// Only this many of the latest samples count, so that a new supplier or cutter soon shows.
pub const max_samples = 20

// One job's weights, or the owner's estimate of one. What the portions don't account for was lost.
pub data Sample { input: Amount, portions: List<Portion> }

fn Sample.pieces_of(self, cut_id: Int) -> Size {
  @portions.sum(portion => if portion.cut.id == cut_id { portion.amount.pieces } else { 0 })
}

// So many pieces `made` from so many that were `used`, or from so many grams of loose meat.
pub data Rate { made: Size, used: Int where it > 0 }

fn Rate.beats(self, other: Rate) -> Bool { @made * other.used > other.made * @used }

// Whether it uses more for each piece than `other`, but by no more than a fiftieth.
fn Rate.is_just_under(self, other: Rate) -> Bool {
  other.beats(self) and 50 * @used * other.made <= 51 * other.used * @made
}

// The total of one cut, over all of the samples, and the `best` that any one of them did. It has
// the owner's `estimate` while pieces of loose meat go by that.
pub data Share {
  cut: Cut,
  place: Size,  // among the yield's shares
  grams: Size = 0,
  pieces: Size = 0,
  best: Rate = Rate { made: 0, used: 1 },
  estimate: Rate? = none,
}

// The samples are pooled, so a heavy job counts for more than a light one.
pub type Yield {
  pub readonly in_grams: Int where it > 0,
  pub readonly in_pieces: Size,
  pub readonly shares: List<Share>,

  // The heaviest share, or each that ties for that, if it's counted. A step has to make a piece.
  pub readonly required: List<Share>,

  // Whether any cut's pieces can round up, and whether any averages under one for each that's cut.
  pub readonly can_round_up: Bool,
  pub readonly may_need_several: Bool,
}

pub data Pattern { id: Int, cut_id: Int, yield: Yield }

// Steps may share a batch if they have one day and pattern, and would give each of its cuts the
// same date. They do just when they agree on the latest of those dates, which is `use_by`.
pub data Likeness { cut_on: Date, pattern_id: Int, use_by: Date }

// `earliest` is the date of a step's earliest input.
pub fn Pattern.likeness(self, earliest: Date, cut_on: Date) -> Likeness {
  var use_by = cut_on
  for share in @yield.shares {
    use_by = max(use_by, cutting.use_by(earliest, cut_on, share.cut.keeps_days))
  }

  Likeness { cut_on, pattern_id: @id, use_by }
}

// Whether one step may take all of `inputs`, which are from different lots. They have to make a
// piece that they wouldn't make apart, or be such that they'd share a batch anyway.
pub fn Pattern.may_take(self, inputs: [Meat], cut_on: Date, before: Rounding) -> Bool {
  inputs.all(each => @likeness(each.use_by, cut_on) == @likeness(inputs[0].use_by, cut_on))
    or @yield.gains_by_pooling(inputs.map(input => input.amount), before)
}

// `samples` are the owner's estimate, and then jobs from oldest to newest.
pub fn learn(samples: [Sample]) -> Yield {
  require not samples.is_empty()

  latest = samples.last_items(max_samples)
  var shares = Map<Int, Share>()
  for sample in latest {
    var made = Map<Int, Size>()  // A job may weigh out one cut on several trays.
    for portion in sample.portions {
      place = shares.size
      edit share = shares.get_or_insert(portion.cut.id, Share { cut: portion.cut, place })
      share.grams += portion.amount.grams
      share.pieces += portion.amount.pieces
      if not sample.input.is_counted() { continue }

      made.get_or_insert(portion.cut.id, 0) += portion.amount.pieces
      rate = Rate { made: made[portion.cut.id], used: sample.input.pieces }
      if rate.beats(share.best) { share.best = rate }
    }
  }

  in_grams = latest.sum(sample => sample.input.grams)
  in_pieces = latest.sum(sample => sample.input.pieces)
  if in_pieces == 0 {
    // Pieces of loose meat round down, so one gram too many in a job would lose a whole piece.
    for cut_id, edit share in shares {
      estimate = Rate { made: samples[0].pieces_of(cut_id), used: samples[0].input.grams }
      average = Rate { made: share.pieces, used: in_grams }
      if average.is_just_under(estimate) { share.estimate = estimate }
    }
  }

  all = shares.values()
  heaviest = all.map(share => share.grams).max()
  required = all.filter(share => share.grams == heaviest and share.cut.kind.is_counted)

  // Pieces only round up as far as some job has gone.
  can_round_up = all.any(share => {
    in_pieces > 0 and share.best.beats(Rate { made: share.pieces, used: in_pieces })
  })

  Yield {
    in_grams,
    in_pieces,
    shares: all,
    required,
    can_round_up,
    may_need_several: all.any(share => 0 < share.pieces < in_pieces),
  }
}

pub fn Yield.share_of(self, cut_id: Int) -> Share {
  @shares.first_where(share => share.cut.id == cut_id)
    else panic("a pattern only makes its own outputs")
}

pub fn Yield.is_of_loose_meat(self) -> Bool { @in_pieces == 0 }

// The part of the input's weight that has gone to one share's cut.
pub fn Yield.fraction(self, share: Share) -> F64 { F64(share.grams) / F64(@in_grams) }

// Whether a piece of the input can add nothing to the number of a share's pieces, as a third rack
// doesn't where two make a crown.
pub fn Yield.takes_several_for(self, share: Share) -> Bool {
  share.cut.kind.is_counted and share.pieces < @in_pieces
}

// Whether meat can give more of a share's pieces together than apart. It can't if each piece of it
// gives a whole number of them.
pub fn Yield.can_gain_pieces_of(self, share: Share) -> Bool {
  share.cut.kind.is_counted and (@in_pieces == 0 or share.pieces % @in_pieces != 0)
}

// ## What meat should give
// Where a function takes the rounding `before`, it's for one step of a batch, and rounding.stet
// says how that's rounded. If it's left out, the step is the batch's first.

// Weights round down.
fn Yield.grams_of(self, share: Share, input: Amount) -> Int {
  input.grams * share.grams / @in_grams
}

// A counted input gives its usual number of pieces whatever it weighs, since a heavy lamb still has
// two loins. Loose meat gives whole pieces, rounded down.
fn Yield.pieces_of(self, share: Share, input: Amount, before: Rounding) -> Int {
  if not @is_of_loose_meat() { return rounding.pieces_of(self, share, input.pieces, before) }

  rate = share.estimate else Rate { made: share.pieces, used: @in_grams }
  input.grams * rate.made / rate.used
}

// How much of one share's cut a step should give. It gives no pieces of under a gram.
pub fn Yield.amount_of(
  self,
  share: Share,
  input: Amount,
  before: Rounding = Rounding {},
) -> Amount {
  grams = @grams_of(share, input)
  if not share.cut.kind.is_counted { return Amount { grams } }

  pieces = @pieces_of(share, input, before)
  if 0 < pieces <= grams { Amount { grams, pieces } } else { no_meat }
}

// A job gives as many pieces as weigh a gram, or one step of crumbs could leave it with none of
// what the batch's other steps were promised.
pub fn Yield.job_gives(self, share: Share, input: Amount) -> Amount {
  grams = @grams_of(share, input)
  if not share.cut.kind.is_counted { return Amount { grams } }

  pieces = min(@pieces_of(share, input, Rounding {}), grams)
  if pieces > 0 { Amount { grams, pieces } } else { no_meat }
}

// Whether a step would throw most of `input` away, as one rack would where two make a crown.
pub fn Yield.is_too_little(self, input: Amount, before: Rounding) -> Bool {
  @required.any(share => @amount_of(share, input, before).is_empty())
}

// What a step of a plan can get of one share's cut. It's nothing if there can be no such step.
pub fn Yield.step_gives(
  self,
  share: Share,
  input: Amount,
  before: Rounding = Rounding {},
) -> Amount {
  is_too_little = @required.any(each => {
    each.cut.id != share.cut.id and @amount_of(each, input, before).is_empty()
  })

  if is_too_little { no_meat } else { @amount_of(share, input, before) }
}

// Whether `inputs` make a counted piece together that they wouldn't make apart.
pub fn Yield.gains_by_pooling(self, inputs: [Amount], before: Rounding = Rounding {}) -> Bool {
  pooled = meat.total(inputs)
  @shares.any(share => {
    @step_gives(share, pooled, before).pieces
      > inputs.sum(input => @step_gives(share, input, before).pieces)
  })
}

pub fn Yield.portions_of(self, input: Amount, before: Rounding = Rounding {}) -> List<Portion> {
  @portions_by(share => @amount_of(share, input, before))
}

fn Yield.portions_by(self, gives: fn(Share) -> Amount) -> List<Portion> {
  @shares
    .map(share => Portion { cut: share.cut, amount: gives(share) })
    .filter(portion => not portion.amount.is_empty())
}

// Returns the meat that's expected of a step that cuts `sources`, and the grams that are lost.
pub fn Yield.forecast(
  self,
  sources: [Meat],
  cut_on: Date,
  before: Rounding = Rounding {},
) -> (List<Meat>, Grams) {
  claim result.0.sum(made => made.amount.grams) + result.1 == sources.sum(each => each.amount.grams)
  claim every made in result.0 {
    every source in sources { made.use_by <= source.use_by }
  }

  divide_with_loss(sources, cut_on, @portions_of(total_of(sources), before))
}

// The same, for a job that's under way.
pub fn Yield.forecast_job(self, sources: [Meat], cut_on: Date) -> (List<Meat>, Grams) {
  claim result.0.sum(made => made.amount.grams) + result.1 == sources.sum(each => each.amount.grams)
  claim every made in result.0 {
    every source in sources { made.use_by <= source.use_by }
  }

  input = total_of(sources)
  divide_with_loss(sources, cut_on, @portions_by(share => @job_gives(share, input)))
}

fn total_of(sources: [Meat]) -> Amount {
  Amount {
    grams: sources.sum(each => each.amount.grams),
    pieces: sources.sum(each => each.amount.pieces),
  }
}

fn divide_with_loss(sources: [Meat], cut_on: Date, portions: [Portion]) -> (List<Meat>, Grams) {
  claim result.0.sum(made => made.amount.grams) + result.1 == sources.sum(each => each.amount.grams)
  claim every made in result.0 {
    every source in sources { made.use_by <= source.use_by }
  }

  in_grams = sources.sum(each => each.amount.grams)
  loss_grams = Grams.of(in_grams - portions.sum(portion => portion.amount.grams))
    else panic("no sample gave more than went in")
  made = cutting.divide(sources, cut_on, portions, loss_grams) catch _ {
    panic("the loss is whatever the portions leave")
  }

  (made, loss_grams)
}
