// Which of a plan's steps are done together as one job, and in what order.
import ./meat
import ./plan { Origin }
import ./report { PlannedStep }
import ./yields { Likeness, Pattern }

// What batching goes by, for one step. A source that's a step has its number, counted from 1.
pub data Work { likeness: Likeness, grams: Int, sources: List<Origin> }

// Returns the index of each step's batch.
pub fn assign(steps: [PlannedStep], patterns: [Pattern]) -> List<Size> {
  pattern_by_id = Map.of(patterns, pattern => (pattern.id, pattern))
  assign_work(steps.map(step => Work {
    likeness: pattern_by_id[step.pattern_id].likeness(step.inputs[0].use_by, step.cut_on),
    grams: step.inputs.sum(input => input.grams),
    sources: step.inputs.map(input => input.from),
  }))
}

pub fn assign_work(steps: [Work]) -> List<Size> {
  var groups = Groups {}
  for step in steps { groups.add(step) }

  places = groups.places()
  groups.of_step.map(group => places[group])
}

// A batch that doesn't have its place yet. What it takes from another will be one lot, so that's
// one of its `sources`, as a `step` with that group's index. Those groups are also its `makers`.
data Group { grams: Int = 0, sources: Set<Origin> = Set(), makers: Set<Size> = Set() }

fn Group.has_room(self, more: Group) -> Bool {
  @grams + more.grams <= meat.max_grams
    and @sources.size + more.sources.count(source => not @sources.has(source)) <= meat.max_lots
}

data Groups {
  // In the order of their first steps.
  all: List<Group> = [],
  of_step: List<Size> = [],

  // Those that aren't full. There's only more than one where patterns go round in a circle.
  open: Map<Likeness, List<Size>> = Map(),
}

fn Groups.add(edit self, step: Work) {
  var alone = Group { grams: step.grams }
  for source in step.sources {
    if source is :step(number) {
      alone.sources.add(:step(@of_step[number - 1]))
      alone.makers.add(@of_step[number - 1])
    } else {
      alone.sources.add(source)
    }
  }

  at = @group_for(alone, step.likeness)
  @of_step.push(at)
  edit group = @all[at]
  group.grams += alone.grams
  group.sources.add_all(alone.sources)
  group.makers.add_all(alone.makers)
}

// The first open group that a step can join, or else a new one. One that it doesn't fit is full.
fn Groups.group_for(edit self, step: Group, alike: Likeness) -> Size {
  for at in copy @open.get_or_insert(alike, []) {
    if @would_wait_for_itself(at, step) { continue }
    if @all[at].has_room(step) { return at }
    @open[alike].retain(other => other != at)
  }

  new = @all.size
  @all.push(Group {})
  @open[alike].push(new)
  new
}

// Whether a step needs meat that comes of the group at this index, however many groups lie between.
fn Groups.would_wait_for_itself(self, at: Size, step: Group) -> Bool {
  var seen = Set<Size>(), waiting = step.makers.difference(@all[at].makers).keys()
  while waiting.pop() is some(maker) {
    if maker == at { return true }
    if seen.add(maker) { waiting += @all[maker].makers.keys() }
  }

  false
}

// Each group's place on the sheet. Next is always the first of those whose inputs are made. That
// also goes by day, since the steps do.
fn Groups.places(self) -> List<Size> {
  var users = List.filled(@all.size, List<Size>()), ready = Heap<Size>()
  for at, group in @all {
    for maker in group.makers { users[maker].push(at) }
    if group.makers.is_empty() { ready.push(at, (a, b) => a < b) }
  }

  var unmade = @all.map(group => Int(group.makers.size)), places = List.filled(@all.size, Size(0))
  for place in 0..@all.size {
    next = ready.pop((a, b) => a < b) else panic("no group waits for itself")
    places[next] = place
    for user in users[next] {
      unmade[user] -= 1
      if unmade[user] == 0 { ready.push(user, (a, b) => a < b) }
    }
  }

  places
}
