// What cutting or grinding does to meat. Real jobs and planned ones both go through `divide`.
import sql { Row }
import time { Date }
import ./meat { Amount, Cut, Days, Grams }

pub data Meat { cut_id: Int, amount: Amount, use_by: Date }
pub Meat is Row

pub data Portion { cut: Cut, amount: Amount }

pub data Unbalanced { in_grams: Int, out_grams: Int }

// Returns the meat that comes of cutting `sources` into `portions`.
pub fn divide(sources: [Meat], cut_on: Date, portions: [Portion], loss_grams: Grams) -> List<Meat> {
  require not sources.is_empty()

  // It's refused just when the weights don't add up.
  claim succeeds
    == (portions.sum(each => each.amount.grams) + loss_grams
      == sources.sum(each => each.amount.grams))
  claim if succeeds {
    result.sum(each => each.amount.grams) + loss_grams == sources.sum(each => each.amount.grams)
  }

  claim if succeeds {
    result.size == portions.size and every i in 0..result.size {
      result[i].cut_id == portions[i].cut.id and result[i].amount == portions[i].amount
    }
  }

  // Nothing outlasts any of its sources.
  claim if succeeds {
    every made in result {
      every source in sources { made.use_by <= source.use_by }
    }
  }

  in_grams = sources.sum(each => each.amount.grams)
  out_grams = portions.sum(each => each.amount.grams) + loss_grams
  if in_grams != out_grams { fail Unbalanced { in_grams, out_grams } }

  earliest = sources.min_by(each => each.use_by) else panic("there's a source")
  portions.map(portion => Meat {
    cut_id: portion.cut.id,
    amount: portion.amount,
    use_by: use_by(earliest.use_by, cut_on, portion.cut.keeps_days),
  })
}

// A cut's own shelf life can bring its source's date forward, and never put it back.
pub fn use_by(source: Date, cut_on: Date, keeps_days: Days?) -> Date {
  claim result <= source
  claim if keeps_days is some(days) and cut_on.plus_days(days) is some(last_day) {
    result <= last_day and (result == last_day or result == source)
  } else {
    result == source
  }

  days = keeps_days else return source
  last_day = cut_on.plus_days(days) else return source  // That's past the end of the calendar.
  if last_day < source { last_day } else { source }
}
