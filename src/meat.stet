// The words that the rest of the program uses for meat.
import json { Json }
import sql { Row }

// Meat that isn't counted in pieces is loose, and only has a weight.
pub table Kind | is_counted: Bool {
  carcass      | true
  cut          | true
  trim         | false
  bone         | false
  ground       | false
}

pub Kind is Json
pub Kind is Row

pub type Days = Int where 0 <= it <= 3650

// `keeps_days` is how long it lasts once it's been cut, if that can be less than its source does.
pub data Cut { id: Int, kind: Kind, keeps_days: Days? = none }
pub Cut is Row

// The most that a job can take, and so a step of a plan or a batch too.
pub const max_grams = 10_000_000  // ten tonnes
pub const max_lots = 200

pub type Grams = Int where 0 <= it <= max_grams
pub type Pieces = Int where 0 <= it <= max_grams

// Loose meat has no pieces.
pub data Amount { grams: Grams, pieces: Pieces = 0 } where pieces <= grams
pub Amount is Json
pub Amount is Row

pub const no_meat = Amount { grams: 0 }

pub fn Amount.is_empty(self) -> Bool { @grams == 0 }
pub fn Amount.is_counted(self) -> Bool { @pieces > 0 }

// Whether this is some meat of that kind.
pub fn Amount.suits(self, kind: Kind) -> Bool {
  not @is_empty() and @is_counted() == kind.is_counted
}

// An order is for a quantity in either unit.
pub type Quantity = Int where 1 <= it <= max_grams
pub type Unit = grams | pieces
pub Unit is Json
pub Unit is Row

pub fn Amount.measured_in(self, unit: Unit) -> Int {
  match unit {
    :grams => @grams
    :pieces => @pieces
  }
}

// How many parts it can be split into: its pieces, or its grams if it's loose.
pub fn Amount.count(self) -> Int {
  if @is_counted() { @pieces } else { @grams }
}

// Returns `count` of those parts, and the rest. A lot's pieces are taken to weigh the same.
pub fn Amount.split(self, count: Quantity) -> (Amount, Amount) {
  require count <= @count()
  claim result.0.grams + result.1.grams == @grams and result.0.pieces + result.1.pieces == @pieces
  claim result.0.count() == count and result.0.is_counted() == @is_counted()
  claim result.1.is_empty() or result.1.is_counted() == @is_counted()

  if not @is_counted() {
    return (Amount { grams: count }, Amount { grams: @grams - count })
  }

  grams = @grams * count / @pieces
  (Amount { grams, pieces: count }, Amount { grams: @grams - grams, pieces: @pieces - count })
}

// Its lightest piece, since they can differ by the odd gram, or one gram if it's loose.
pub fn Amount.one_part(self) -> Amount { @split(1).0 }

// As many of its pieces as come to no more than `limit` grams, lightest first.
pub fn Amount.pieces_within(self, limit: Grams) -> Amount {
  require @is_counted()

  light = @grams / @pieces
  light_count = min(@pieces - @grams % @pieces, limit / light)
  heavy_count = min(@grams % @pieces, (limit - light * light_count) / (light + 1))
  Amount {
    grams: light * (light_count + heavy_count) + heavy_count,
    pieces: light_count + heavy_count,
  }
}

// As much of it as `split` can give within `limit` grams.
pub fn Amount.part_within(self, limit: Grams) -> Amount {
  if @grams <= limit { return self }
  count = Quantity.of(limit * @count() / @grams) else return no_meat
  @split(count).0
}

pub fn Amount.plus(self, more: Amount) -> Amount {
  Amount { grams: @grams + more.grams, pieces: @pieces + more.pieces }
}

pub fn Amount.minus(self, part: Amount) -> Amount {
  Amount { grams: @grams - part.grams, pieces: @pieces - part.pieces }
}

pub fn total(amounts: [Amount]) -> Amount {
  Amount { grams: amounts.sum(each => each.grams), pieces: amounts.sum(each => each.pieces) }
}

// Whether `part` is some of this, and leaves only whole pieces if this is counted.
pub fn Amount.has(self, part: Amount) -> Bool {
  (grams, pieces) = (@grams - part.grams, @pieces - part.pieces)
  not part.is_empty()
    and part.is_counted() == @is_counted()
    and 0 <= pieces <= grams
    and (grams == 0 or (pieces > 0) == @is_counted())
}

// Whether these pieces weigh what so many of `lot`'s do. Its odd grams go one to a piece.
pub fn Amount.is_share_of(self, lot: Amount) -> Bool {
  if not lot.is_counted() { return true }
  odd_grams = @grams - @pieces * (lot.grams / lot.pieces)
  0 <= odd_grams <= min(@pieces, lot.grams % lot.pieces)
}

pub type Refusal = wrong_measure | not_enough | too_light

// Meat dries as it hangs, so a lot's last pieces may weigh less than the books say. The difference
// is `shrink_grams`.
pub data Withdrawal { left: Amount, shrink_grams: Grams }

// What a lot weighed at first, and how much of that is already put down to drying.
pub data History { first_grams: Grams, dried_grams: Grams = 0 }

// Whether `taken` is there to take. Each piece that stays has to weigh something.
pub spec fn can_give(stock: Amount, taken: Amount) -> Bool {
  0 < taken.grams <= stock.grams
    and (taken.pieces > 0) == (stock.pieces > 0)
    and 0 <= stock.pieces - taken.pieces <= stock.grams - taken.grams
}

// Whether it's the lot's last pieces, and what they lack would take its drying over a fifth.
spec fn is_too_light(stock: Amount, taken: Amount, history: History) -> Bool {
  0 < taken.pieces == stock.pieces
    and taken.grams < stock.grams
    and 5 * (history.dried_grams + stock.grams - taken.grams) > history.first_grams
}

pub fn withdraw(stock: Amount, taken: Amount, history: History) -> Withdrawal {
  claim succeeds == (can_give(stock, taken) and not is_too_light(stock, taken, history))

  // However little is taken, new drying leaves four fifths of the lot accounted for as meat.
  claim if succeeds and result.shrink_grams > 0 {
    5 * (history.first_grams - history.dried_grams - result.shrink_grams) >= 4 * history.first_grams
  }

  // Nothing appears or goes missing.
  claim if succeeds {
    result.left.grams + taken.grams + result.shrink_grams == stock.grams
      and result.left.pieces + taken.pieces == stock.pieces
  }

  // Weight is only put down to drying when the last piece goes, and no weight outlasts that piece.
  claim if succeeds {
    if stock.pieces > 0 and taken.pieces == stock.pieces {
      result.left.grams == 0
    } else {
      result.shrink_grams == 0
    }
  }

  if stock.is_empty() { fail Refusal.not_enough }
  if taken.is_empty() or taken.is_counted() != stock.is_counted() { fail Refusal.wrong_measure }

  grams = stock.grams - taken.grams
  pieces = stock.pieces - taken.pieces
  if not 0 <= pieces <= grams { fail Refusal.not_enough }

  if pieces > 0 or not stock.is_counted() {
    return Withdrawal { left: Amount { grams, pieces }, shrink_grams: 0 }
  }

  if grams > 0 and history.dried_grams + grams > history.first_grams / 5 { fail Refusal.too_light }
  Withdrawal { left: no_meat, shrink_grams: grams }
}
