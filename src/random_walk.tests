// Five people make generated changes to a small agency, in which they often collide. The server has
// to accept just those that the model does, and then show what the model does.
import server/scenarios
import ./links { LinkKind }
import ./main { play }
import ./model { Actor, Block, Change, Model, Part, Relief, Worker }
import ./twin { Twin, picture_of }
import ./decisions

pub type Few = Int where 0 <= it <= 3

// It starts between last week and two weeks ahead, and its hours are in tens.
pub data Sketch { who: Worker, start: Few, is_long: Bool, tens: Few }

// Some of a reservation's weeks and hours, counted round so that it always has them.
pub data Portion { skips: Few, weeks: Few, fives_kept: Few }

// A deal's number stands for one of the four newest, which may have been deleted.
pub type Step =
  | pitch(LinkKind, Few, copies: Few?)
  | relink(Few, LinkKind, Few)
  | describe(Few, Part)
  | delete(Few)
  | hand_over(Few, Actor)
  | reserve(Few, Sketch)
  | revise(Few, Few, Sketch)
  | extend(Few, Few)
  | release(Few, Few)
  | move(Few, Few, moves_past: Bool)
  | move_with_phases(Few, Few, moves_past: Bool)
  | pass(Few, Few, Sketch)
  | pass_part(Few, Few, Portion)
  | sign(Few)
  | sign_any(Few)
  | lose(Few)
  | reopen(Few)
  | set_hours(Sketch)
  | add_time_off(Sketch)
  | cover_time_off(Sketch, fives_kept: Few)
  | cancel_time_off(Few)
  | change_role(is_ann: Bool)
  | disable_or_enable
  | pass_a_week

// The model lists every outcome, so each deal may double its work.
const max_deals = 8

// Returns none if the step isn't a change, or there's nothing for it to change.
pub fn Step.as_change(self, model: Model) -> Change? {
  newest = model.deals.size - 4
  match self {
    :pitch(_, _, _) if model.ids().size >= max_deals => none
    :pitch(kind, other, copies) => :pitch(kind, newest + other, copies.map(n => newest + n))
    :relink(n, kind, other) => :relink(newest + n, kind, newest + other)
    :describe(n, part) => :describe(newest + n, part)
    :delete(n) => :delete(newest + n)
    :hand_over(n, to) => :hand_over(newest + n, to)
    :reserve(n, sketch) => :reserve(newest + n, sketch.as_work(model))
    :revise(n, line, sketch) =>
      :revise(newest + n, try one_of(model.deals[newest + n].blocks, line), sketch.as_work(model))
    :extend(n, line) => {
      was = try one_of(model.deals[newest + n].blocks, line)
      :revise(newest + n, was, Block { ..was, weeks: was.weeks + 2 })
    }
    :release(n, line) => :release(newest + n, try one_of(model.deals[newest + n].blocks, line))
    :move(n, start, moves_past) => :move(newest + n, model.this_week + start - 1, moves_past)
    :move_with_phases(n, start, moves_past) =>
      :move_with_phases(newest + n, model.this_week + start - 1, moves_past)
    :pass(n, line, sketch) =>
      :pass(newest + n, try one_of(model.deals[newest + n].blocks, line), sketch.as_work(model))
    :pass_part(n, line, portion) => {
      was = try one_of(model.deals[newest + n].blocks, line)
      :pass(newest + n, was, portion.of(was))
    }
    :sign(n) => :decide(newest + n, :signed)
    :sign_any(n) =>
      :decide(try one_of(model.ids().filter(deal => model.standing(deal) == :open), n), :signed)
    :lose(n) => :decide(newest + n, :lost)
    :reopen(n) => :decide(newest + n, :open)
    :set_hours(sketch) => :set_hours(sketch.who, sketch.as_block(model).first, sketch.tens * 20)
    :add_time_off(sketch) => :add_time_off(sketch.as_block(model))
    :cover_time_off(sketch, fives_kept) => {
      off = sketch.as_block(model)
      :cover_time_off(off, reliefs_for(model, off, Portion { skips: 0, weeks: 0, fives_kept }))
    }
    :cancel_time_off(n) => :cancel_time_off(try one_of(model.time_off, n))
    :change_role(is_ann) => {
      who: Actor = if is_ann { :ann } else { :bo }
      :set_is_lead(who, not model.is_planner(who))
    }
    :disable_or_enable => :set_raj_disabled(not model.is_raj_disabled)
    :pass_a_week => none
  }
}

pub fn one_of<T: Copy>(items: [T], n: Int) -> T? {
  if items.is_empty() { none } else { items[n % items.size] }
}

fn Sketch.as_block(self, model: Model) -> Block {
  Block {
    who: @who,
    first: model.this_week + @start - 1,
    weeks: if @is_long { 3 } else { 1 },
    hours: @tens * 10,
  }
}

// Time off may leave no hours, but a reservation takes some.
pub fn Sketch.as_work(self, model: Model) -> Block {
  Block { ..@as_block(model), hours: @tens * 10 + 10 }
}

// That much of `was`, for the other worker.
pub fn Portion.of(self, was: Block) -> Block {
  skipped = @skips % was.weeks
  Block {
    who: if was.who is :mia { :raj } else { :mia },
    first: was.first + skipped,
    weeks: 1 + @weeks % (was.weeks - skipped),
    hours: was.hours - @fives_kept * 5 % was.hours,
  }
}

// The other worker takes that share of the hours of each signed block that meets the time off.
fn reliefs_for(model: Model, off: Block, portion: Portion) -> List<Relief> {
  model.ids().filter(deal => model.standing(deal) == :signed).flat_map(deal => {
    meeting = model.deals[deal].blocks.filter(it => {
      it.who == off.who and it.first < off.first + off.weeks and off.first < it.first + it.weeks
    })

    meeting.map(was => Relief { deal, was, who: portion.of(was).who, hours: portion.of(was).hours })
  })
}

// Most people may not make most changes, so a director tries any that's refused.
pub fn take_step(edit twin: Twin, actor: Actor, step: Step) {
  if step is :pass_a_week { twin.pass_a_week() }
  change = step.as_change(twin.model) else return
  if change is :decide(deal, :signed) { check_offer(twin, deal) }
  _ = twin.attempt(actor, change) or twin.attempt(:dee, change)
}

// The page offers the button just when a signature would be taken.
fn check_offer(twin: Twin, deal: Int) {
  if twin.model.deals[deal].is_deleted { return }
  outlook = twin.client(:admin).send(Server.decisions.outlook(twin.deal_ids[deal]))
  is_offered =
    outlook.deal.standing is :open and outlook.waits_for is none and outlook.obstacles.is_empty()
  expect is_offered == (twin.model.after(:admin, :decide(deal, :signed)) is not none)
}

test "the server makes and refuses the same changes as a plain model" (steps: [(Actor, Step); 32])
    with scenarios {
  set_time_limit(5m)
  play(() => {
    var twin = Twin()
    for (actor, step) in steps {
      take_step(edit twin, actor, step)
      picture = twin.picture()
      expect picture == picture_of(twin.model)
      expect picture.charts.all(bars => bars.all(it => it.certain <= min(it.available, it.worst)))
    }
  })
}
