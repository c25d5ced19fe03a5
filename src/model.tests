// A slow, plain model of a small agency, written from SPEC.md and NOTES.md. It calls none of the
// server's code. Its weeks count from the scene's first, and a deal is known by its position.
import ./links { LinkKind }
import ./pipeline { Standing }
import ./proposal { Status }

// Two directors, two leads and a team member.
pub type Actor = admin | dee | ann | bo | mia
pub type Worker = mia | raj

// So many hours of each of some weeks: reserved for a deal, or else all that's left by time off.
pub data Block { who: Worker, first: Int, weeks: Int, hours: Int }

// Someone takes so many hours of `was`, in the weeks that it shares with time off.
pub data Relief { deal: Int, was: Block, who: Worker, hours: Int }

// What an edit changes. It adds a "!" to the end.
pub type Part = title | client | notes

pub type Change =
  | pitch(kind: LinkKind, other: Int, copies: Int?)
  | relink(deal: Int, kind: LinkKind, other: Int)
  | describe(deal: Int, part: Part)
  | delete(deal: Int)
  | hand_over(deal: Int, to: Actor)
  | reserve(deal: Int, wanted: Block)
  | revise(deal: Int, was: Block, wanted: Block)
  | release(deal: Int, was: Block)
  | move(deal: Int, start: Int, moves_past: Bool)
  | move_with_phases(deal: Int, start: Int, moves_past: Bool)
  | pass(deal: Int, was: Block, passed: Block)
  | decide(deal: Int, status: Status)
  | set_hours(who: Worker, from: Int, hours: Int)
  | add_time_off(Block)
  | cover_time_off(Block, List<Relief>)
  | cancel_time_off(Block)
  | set_is_lead(who: Actor, is_lead: Bool)
  | set_raj_disabled(Bool)

pub data Deal {
  lead: Actor,
  choice: Int,
  title: Text = "Deal",
  client: Text = "Acme",
  follows: Int? = none,
  status: Status = :open,
  times_decided: Int = 0,
  blocks: List<Block> = [],
  is_deleted: Bool = false,
}

pub data Model {
  this_week: Int = 0,
  leads: List<Actor> = [:ann, :bo],
  deals: List<Deal> = [],
  choices_made: Int = 0,
  hours_set: List<(Worker, Int, Int)> = [],  // who, from which week and how many, as entered
  time_off: List<Block> = [],
  is_raj_disabled: Bool = false,  // Mia never is, since she also makes calls.
}

// The model once the change is made, or none if it has to be refused.
pub fn Model.after(self, actor: Actor, change: Change) -> Model? {
  var next = copy self
  if not @may(actor, change) or not next.make(actor, change) { return none }
  is_unticked =
    change is :move(_, _, moves_past: false) | :move_with_phases(_, _, moves_past: false)
  if is_unticked and @ids().any(deal => next.past_hours(deal) != @past_hours(deal)) { return none }
  if next.is_allowed(next.signed()) and next.fits() { next } else { none }
}

// ## Who may do what

fn Actor.is_director(self) -> Bool { self is :admin | :dee }

pub fn Model.is_planner(self, actor: Actor) -> Bool { actor.is_director() or @leads.has(actor) }

fn Model.may(self, actor: Actor, change: Change) -> Bool {
  match change {
    :pitch(_, _, _) => @is_planner(actor)
    :describe(deal, :notes) => @may_edit(actor, deal)
    :describe(deal, _) =>
      @may_edit(actor, deal) and (actor.is_director() or @standing(deal) is some(:open | :dropped))
    :delete(deal) => @may_edit(actor, deal) and @deals[deal].status is :open
    :relink(deal, _, _) => @may_edit(actor, deal) and @standing(deal) == :open
    :reserve(deal, _) | :revise(deal, _, _) | :release(deal, _) | :move(deal, _, _) =>
      @may_staff(actor, deal)
    :move_with_phases(deal, _, _) | :pass(deal, _, _) => @may_staff(actor, deal)
    :hand_over(deal, _) | :decide(deal, _) => actor.is_director() and not @deals[deal].is_deleted
    else => actor.is_director()
  }
}

fn Model.may_edit(self, actor: Actor, deal: Int) -> Bool {
  is_own = @is_planner(actor) and @deals[deal].lead == actor
  not @deals[deal].is_deleted and (is_own or actor.is_director())
}

pub fn Model.may_staff(self, actor: Actor, deal: Int) -> Bool {
  @may_edit(actor, deal)
    and (@standing(deal) == :open or (@standing(deal) == :signed and actor.is_director()))
}

// ## What a change does

// Returns false if the change makes no sense.
fn Model.make(edit self, actor: Actor, change: Change) -> Bool {
  match change {
    :pitch(kind, other, copies) => {
      @deals.push(Deal { lead: actor, choice: -1 })
      deal = @deals.size - 1
      return @link(deal, kind, other) and @copy_hours(deal, copies else return true)
    }
    :relink(deal, kind, other) => {
      // The form names a deal's oldest alternative, even a lost one, and may be saved as it is.
      is_as_shown = kind is :alternative and @alternatives(deal).first() == other
      return is_as_shown or @link(deal, kind, other)
    }
    :describe(deal, :title) => @deals[deal].title += "!"
    :describe(deal, :client) => @deals[deal].client += "!"
    :describe(_, :notes) => {}
    :delete(deal) => {
      if @ids().any(other => @deals[other].follows == deal) { return false }
      @deals[deal].is_deleted = true
    }
    :hand_over(deal, to) => {
      @deals[deal].lead = to
      return @is_planner(to)
    }
    :reserve(deal, wanted) => {
      @deals[deal].blocks.push(wanted)
      return @can_start(wanted.first) and @can_choose(wanted.who)
    }
    :revise(deal, was, wanted) => {
      at = @deals[deal].blocks.find(was) else return false
      @deals[deal].blocks[at] = wanted
      return (wanted.first == was.first or @can_start(wanted.first))
        and (wanted.who == was.who or @can_choose(wanted.who))
    }
    :release(deal, was) => {
      at = @deals[deal].blocks.find(was) else return false
      _ = @deals[deal].blocks.remove(at)
    }
    :move(deal, start, _) => return @move(deal, start)
    :move_with_phases(deal, start, _) => return @move_with_phases(actor, deal, start)
    :pass(deal, was, passed) => return @pass(deal, was, passed)
    :decide(deal, status) => {
      // An open deal is signed or lost, and one that's either is reopened.
      if (@deals[deal].status is :open) == (status is :open) { return false }
      @deals[deal].status = status
      @deals[deal].times_decided += 1
    }
    :set_hours(who, from, hours) => {
      @hours_set.push((who, from, hours))
      return @can_start(from)
    }
    :add_time_off(off) => {
      @time_off.push(off)
      return @can_start(off.first)
    }
    :cover_time_off(off, reliefs) => {
      for relief in reliefs {
        if not @relieve(off, relief) { return false }
      }

      return @make(actor, :add_time_off(off))
    }
    :cancel_time_off(off) => @time_off.retain(other => other != off)
    :set_is_lead(who, is_lead) => {
      @leads.retain(other => other != who)
      if is_lead { @leads.push(who) }
    }
    :set_raj_disabled(is_disabled) => @is_raj_disabled = is_disabled
  }

  true
}

fn Model.link(edit self, deal: Int, kind: LinkKind, other: Int) -> Bool {
  @choices_made += 1
  (choice, follows): (Int, Int?) = match kind {
    :alone => (@choices_made, none)
    :alternative if @standing(other) == :open => (@deals[other].choice, @deals[other].follows)
    :later_phase if @standing(other) is some(:open | :signed) => (@choices_made, some(other))
    else => return false
  }

  var earlier = follows
  while earlier is some(phase) {
    if phase == deal { return false }
    earlier = @deals[phase].follows
  }

  @deals[deal].choice = choice
  @deals[deal].follows = follows
  true
}

// A later phase's copy begins once the nearest earlier phase that has hours ends, unless it's a
// copy of one of its alternatives. Any other begins with its source. No copy begins in the past.
fn Model.copy_hours(edit self, deal: Int, source: Int) -> Bool {
  blocks = copy @deals[source].blocks
  var start = blocks.map(it => it.first).min()
  if not @alternatives(deal).has(source) and @week_after_earlier_phase(deal) is some(week) {
    start = week
  }

  @deals[deal].blocks = blocks
  not @deals[source].is_deleted and @move(deal, max(start else 0, @this_week))
}

fn Model.week_after_earlier_phase(self, deal: Int) -> Int? {
  earlier = try @deals[deal].follows
  ends = @deals[earlier].blocks.map(it => it.first + it.weeks)
  if ends.is_empty() { @week_after_earlier_phase(earlier) } else { ends.max() }
}

fn Model.move(edit self, deal: Int, start: Int) -> Bool {
  was = @deals[deal].blocks.map(it => it.first).min() else return true
  for edit block in @deals[deal].blocks { block.first += start - was }
  @deals[deal].blocks.all(it => @can_start(it.first))
}

// Each later phase that the actor could have moved by hand goes as far as the deal does.
fn Model.move_with_phases(edit self, actor: Actor, deal: Int, start: Int) -> Bool {
  was = @deals[deal].blocks.map(it => it.first).min() else return true
  for phase in @phases_to_move(actor, deal) {
    for edit block in @deals[phase].blocks { block.first += start - was }
    if not @deals[phase].blocks.all(it => @can_start(it.first)) { return false }
  }

  @move(deal, start)
}

pub fn Model.phases_to_move(self, actor: Actor, deal: Int) -> List<Int> {
  if @deals[deal].blocks.is_empty() { return [] }
  @ids().filter(other => @comes_after(other, deal) and @may_staff(actor, other))
}

fn Model.comes_after(self, phase: Int, deal: Int) -> Bool {
  @deals[phase].follows is some(earlier) and (earlier == deal or @comes_after(earlier, deal))
}

// Week by week, the hours come out of `was`. What's left is one block for each run of equal hours.
fn Model.pass(edit self, deal: Int, was: Block, passed: Block) -> Bool {
  at = @deals[deal].blocks.find(was) else return false
  if not @is_part(was, passed) or not @could_cover(was, passed) { return false }

  var pieces = List<Block>()
  for week in was.weeks_taken() {
    hours = was.hours - (if passed.takes(passed.who, week) { passed.hours } else { 0 })
    if pieces.last()?.hours == hours {
      pieces[pieces.size - 1].weeks += 1
    } else {
      pieces.push(Block { who: was.who, first: week, weeks: 1, hours })
    }
  }

  _ = @deals[deal].blocks.remove(at)
  @deals[deal].blocks += pieces.filter(it => it.hours > 0) + [passed]
  @deals[deal].blocks.all(it => it.first <= @this_week + 104)
}

fn Model.relieve(edit self, off: Block, relief: Relief) -> Bool {
  Relief { deal, was, who, hours } = relief
  shared = off.weeks_taken().filter(week => was.takes(off.who, week))
  first = shared.first() else return false
  @standing(deal) == :signed and @pass(deal, was, Block { who, first, weeks: shared.size, hours })
}

pub fn Model.is_part(self, was: Block, passed: Block) -> Bool {
  passed.hours <= was.hours
    and passed.weeks_taken().all(week => week >= @this_week and was.takes(was.who, week))
}

fn Model.could_cover(self, was: Block, passed: Block) -> Bool {
  passed.who != was.who
    and @can_choose(passed.who)
    and passed.weeks_taken().any(week => @available(passed.who, week) > 0)
}

pub fn Model.can_choose(self, who: Worker) -> Bool { who is :mia or not @is_raj_disabled }

fn Model.can_start(self, week: Int) -> Bool { @this_week <= week <= @this_week + 104 }

// ## What could happen

pub fn Model.ids(self) -> List<Int> {
  List.filled_by(@deals.size, deal => Int(deal)).filter(deal => not @deals[deal].is_deleted)
}

fn Model.alternatives(self, deal: Int) -> List<Int> {
  @ids().filter(other => other != deal and @deals[other].choice == @deals[deal].choice)
}

fn Model.signed(self) -> List<Int> { @ids().filter(deal => @deals[deal].status is :signed) }

// Whether just these could be signed.
fn Model.is_allowed(self, signed: [Int]) -> Bool {
  signed.all(deal => {
    signed.count(other => @deals[other].choice == @deals[deal].choice) == 1
      and (if @deals[deal].follows is some(earlier) { signed.has(earlier) } else { true })
  })
}

// Each way that the open deals could turn out, as all the deals that are then signed.
pub fn Model.outcomes(self) -> List<List<Int>> {
  var all: List<List<Int>> = [@signed()]
  for deal in @ids() {
    if @deals[deal].status is :open { all += all.map(signed => signed + [deal]) }
  }

  all.filter(signed => @is_allowed(signed))
}

// The outcomes in which the open deals in `lost` are lost, and those in `signed` are signed. One
// that no longer could be by its turn is passed over.
pub fn Model.outcomes_if(self, signed: [Int], lost: [Int]) -> List<List<Int>> {
  given_up = lost.filter(deal => @standing(deal) == :open)
  var left = @outcomes().filter(outcome => not given_up.any(deal => outcome.has(deal)))
  for deal in signed {
    if left.any(outcome => outcome.has(deal)) { left.retain(outcome => outcome.has(deal)) }
  }

  left
}

// A deal is dropped if it could no longer be signed.
pub fn Model.standing(self, deal: Int) -> Standing? {
  if @deals[deal].is_deleted { return none }
  match @deals[deal].status {
    :signed => :signed
    :lost => :lost
    :open => if @outcomes().any(signed => signed.has(deal)) { :open } else { :dropped }
  }
}

// ## Hours

fn Block.takes(self, who: Worker, week: Int) -> Bool {
  @who == who and @first <= week < @first + @weeks
}

fn Block.weeks_taken(self) -> List<Int> { List.filled_by(@weeks, offset => @first + offset) }

fn Model.hours(self, signed: [Int], who: Worker, week: Int) -> Int {
  signed.sum(deal => @deals[deal].blocks.sum(it => if it.takes(who, week) { it.hours } else { 0 }))
}

// A signed deal's hours before this week.
pub fn Model.past_hours(self, deal: Int) -> Int {
  if @deals[deal].status is not :signed { return 0 }
  @deals[deal].blocks.sum(it => it.hours * it.weeks_taken().count(week => week < @this_week))
}

fn Model.available(self, who: Worker, week: Int) -> Int {
  var hours = 40
  for (whose, from, amount) in @hours_set {
    if whose == who and from <= week { hours = amount }
  }

  for off in @time_off {
    if off.takes(who, week) { hours = min(hours, off.hours) }
  }

  hours
}

fn Model.fits(self) -> Bool {
  signed = @signed()
  for block in signed.flat_map(deal => @deals[deal].blocks) {
    for week in block.first..block.first + block.weeks {
      if @hours(signed, block.who, week) > @available(block.who, week) { return false }
    }
  }

  true
}

pub data Bar { week: Int, available: Int, certain: Int, worst: Int }

// Someone's chart, if one of these outcomes is sure to come about.
pub fn Model.bars(self, outcomes: [List<Int>], who: Worker, first: Int, weeks: Int) -> List<Bar> {
  List.filled_by(weeks, offset => {
    week = first + offset
    loads = outcomes.map(signed => @hours(signed, who, week))
    (least, most) = (loads.min() else never, loads.max() else never)
    Bar { week, available: @available(who, week), certain: least, worst: most }
  })
}
