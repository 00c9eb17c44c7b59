// Taking a worksheet's steps back. An entry that's struck out keeps its place, so that an attempt
// which fails can restore it.
part of worksheet

// Puts a step's meat back, and takes away what it made.
pub fn Worksheet.strike(edit self, at: Size) {
  require not @entries[at].is_struck and @entries[at].users.all(user => @entries[user].is_struck)

  @entries[at].is_struck = true
  @baskets[@entries[at].basket].given -= @entries[at].given()
  if @entries[at].cutting is some(cutting) { @batches.count(cutting, @entries[at].amount, -1) }
  for input in copy @entries[at].inputs {
    @set_left(input.lot, @left[input.lot].plus(input.amount))
  }

  for lot in copy @entries[at].made { @set_left(lot, no_meat) }
  @struck.push(at)
}

// It may have been struck out already, as a dependent of another.
pub fn Worksheet.strike_with_dependents(edit self, at: Size) {
  if @entries[at].is_struck { return }
  for each in reverse @with_dependents(at) { @strike(each) }
}

// An entry, and all that use what comes of it. Each comes after the one that makes its meat.
pub fn Worksheet.with_dependents(self, at: Size) -> List<Size> {
  var family: List<Size> = [at], of_several = Set<Size>(), done = 0
  while family.get(done) is some(maker) {
    for user in @standing_users(maker) {
      if not @entries[user].has_several_lots() or of_several.add(user) { family.push(user) }
    }

    done += 1
  }

  // A step of several lots may have been reached before another of its makers was.
  if not of_several.is_empty() { family.sort() }
  family
}

pub fn Worksheet.standing_users(self, at: Size) -> List<Size> {
  @entries[at].users.filter(user => not @entries[user].is_struck)
}

// Keeps the steps that `change` adds and strikes out only if it returns true, and promises no batch
// more pieces than it would give.
pub fn Worksheet.attempt(edit self, change: fn(edit Worksheet) -> Bool) -> Bool {
  (lot_count, entry_count, struck_count) = (@lots.size, @entries.size, @struck.size)
  before = @effort
  if @works(change) { return true }

  @effort.take_back(before)

  for at in reverse entry_count..@entries.size {
    if not @entries[at].is_struck { @strike(at) }
    entry = @entries.remove(at)
    _ = @baskets[entry.basket].entries.pop()
    if entry.cutting is some(cutting) { @batches.remove_last_entry(cutting.likeness) }
    for input in entry.inputs {
      if @lots[input.lot].origin is :step(maker) { _ = @entries[maker].users.pop() }
    }
  }

  @lots.truncate(lot_count)
  for at in reverse @struck.split_off(struck_count) {
    if at < entry_count { @apply(at) }
  }

  false
}

fn Worksheet.works(edit self, change: fn(edit Worksheet) -> Bool) -> Bool {
  pieces_over = @batches.pieces_over
  change(edit self) and @batches.pieces_over <= pieces_over
}

// Returns what `attempt` would, and keeps none of the steps.
pub fn Worksheet.would_work(edit self, change: fn(edit Worksheet) -> Bool) -> Bool {
  var has_worked = false
  _ = @attempt(trial => {
    has_worked = trial.works(change)
    false
  })

  has_worked
}
