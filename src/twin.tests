// The real server's side of model.tests: it makes a model's changes, and compares what each shows.
import calls { Edit, Seen }
import server/scenarios { Call, Reply, TestClient }
import ./account { signed_in }
import ./cover { Cover }
import ./decisions { deal_of }
import ./hours
import ./links { Link, LinkKind, relinking }
import ./main { pass_weeks, span, week }
import ./model { Actor, Bar, Block, Change, Deal, Model, Relief, Worker }
import ./moves { Stamp }
import ./people { invited }
import ./person { TimeOff }
import ./proposal { Reservation }
import ./proposals { Description, NewProposal, details }
import ./reservations { Line, lines }
import ./workload { PersonLoad }

// `clients` and `user_ids` are by Actor, `worker_ids` by Worker and `deal_ids` by position.
pub data Twin {
  model: Model = Model {},
  clients: List<TestClient>,
  user_ids: List<Text>,
  worker_ids: List<Text>,
  deal_ids: List<Text> = [],
}

// Mia and Raj have 40 hours a week. Each deal starts in the second week, and lasts for two:
//
//                                  Lead   Mia  Raj
//     0, signed                    Ann     20    .
//     1                            Ann     20   10
//     2, instead of 1              Bo      10   30
//     3, after 2                   Bo      20    .
pub fn Twin.new() -> Twin {
  admin = signed_in("admin")
  people = [
    (copy admin, admin.send(Server.account.me()).id),
    invited("dee", :director),
    invited("ann", :lead),
    invited("bo", :lead),
    invited("mia"),
  ]

  var twin = Twin {
    clients: people.map(it => it.0),
    user_ids: people.map(it => it.1),
    worker_ids: [people[4].1, invited("raj").1],
  }

  opening: List<(Actor, Change)> = [
    (:ann, :pitch(:alone, 0, none)),
    (:ann, :reserve(0, two_weeks(:mia, 20))),
    (:admin, :decide(0, :signed)),
    (:ann, :pitch(:alone, 0, 0)),
    (:ann, :reserve(1, two_weeks(:raj, 10))),
    (:bo, :pitch(:alternative, 1, none)),
    (:bo, :reserve(2, two_weeks(:mia, 10))),
    (:bo, :reserve(2, two_weeks(:raj, 30))),
    (:bo, :pitch(:later_phase, 2, none)),
    (:bo, :reserve(3, two_weeks(:mia, 20))),
  ]

  for (actor, change) in opening { expect twin.attempt(actor, change) }
  twin
}

// Generated steps seldom make three open phases in a row, so this adds them:
//
//     4, after 3                   Bo      30    .
//     5, instead of 4              Bo       .   20
pub fn Twin.with_third_phases() -> Twin {
  var twin = Twin()
  more: List<Change> = [
    :pitch(:later_phase, 3, none),
    :reserve(4, two_weeks(:mia, 30)),
    :pitch(:alternative, 4, none),
    :reserve(5, two_weeks(:raj, 20)),
  ]

  for change in more { expect twin.attempt(:bo, change) }
  twin
}

fn two_weeks(who: Worker, hours: Int) -> Block { Block { who, first: 1, weeks: 2, hours } }

pub fn Twin.client(self, actor: Actor) -> TestClient { @clients[Int(actor)] }

// Expects the server to make the change just if the model does, and returns whether they did.
pub fn Twin.attempt(edit self, actor: Actor, change: Change) -> Bool {
  next = @model.after(actor, change)
  request = @request(actor, change) catch error {
    // The screen that it would be made from is gone.
    expect error.kind is :not_found and next is none
    return false
  }

  reply = request.send()
  expect is_accepted(reply) == (next is not none)
  @model = next else return false
  if change is :pitch(_, _, _) { @deal_ids.push(reply.body.replace("\"", "")) }
  true
}

// A change that isn't accepted has to be refused with a reason, and not by a broken rule.
pub fn is_accepted(reply: Reply) -> Bool {
  expect reply.status() is 200 | 204 | 400 | 403 | 404 | 409
  reply.status() < 300
}

pub fn Twin.pass_a_week(edit self) {
  pass_weeks(1)
  @model.this_week += 1

  // A session lasts for 30 days.
  if @model.this_week % 4 == 0 { @clients = Actor.all.map(actor => signed_in(actor.name)) }
}

// The call that makes a change. A director reads what it rests on, so that even someone who may
// not make it sends one that's otherwise right.
pub fn Twin.request(self, actor: Actor, change: Change) -> Call {
  (client, reader, ids) = (@client(actor), @client(:admin), @deal_ids)
  match change {
    :pitch(kind, other, copies) => client.new_call(Server.proposals.add(NewProposal {
      brief: Description { title: "Deal", client: "Acme" },
      link: @link(kind, other),
      copies: copies.map(source => ids[source]),
    }))
    :relink(deal, kind, other) => client.new_call(relinking(reader, ids[deal], @link(kind, other)))
    :describe(deal, part) => {
      shown = details(reader, ids[deal]).brief
      typed = match part {
        :title => Description { ..shown, title: "{shown.title}!" }
        :client => Description { ..shown, client: "{shown.client}!" }
        :notes => Description { ..shown, notes: "{shown.notes}!" }
      }

      client.new_call(Server.proposals.describe(ids[deal], Edit.of(shown, typed)))
    }
    :delete(deal) => {
      shown = details(if @model.is_planner(actor) { client } else { reader }, ids[deal])
      client.new_call(Server.proposals.delete(Seen.of(shown)))
    }
    :hand_over(deal, to) => {
      typed = Edit.of(details(reader, ids[deal]).lead_id, @user_ids[Int(to)])
      client.new_call(Server.proposals.hand_over(ids[deal], typed))
    }
    :reserve(deal, wanted) =>
      client.new_call(Server.reservations.add(ids[deal], @reservation(wanted)))
    :revise(deal, was, wanted) => {
      typed = Edit.of(@reservation(was), @reservation(wanted))
      client.new_call(Server.reservations.change(ids[deal], @line(deal, was).id, typed))
    }
    :release(deal, was) =>
      client.new_call(Server.reservations.release(ids[deal], Seen.of(@line(deal, was))))
    :move(deal, start, moves_past) => client.new_call(@moving(deal, start, none, [], moves_past))
    :move_with_phases(deal, start, moves_past) => {
      // Which phases are named depends on who is asking.
      asker = if @model.is_planner(actor) { client } else { reader }
      stamps = asker.send(Server.moves.later_phases(ids[deal])).stamps
      client.new_call(@moving(deal, start, stamps, @model.phases_to_move(actor, deal), moves_past))
    }
    :pass(deal, was, passed) => {
      shown = Seen.of(@line(deal, was))
      client.new_call(Server.cover.pass(ids[deal], shown, @reservation(passed)))
    }
    :decide(deal, status) => {
      shown = Seen.of(deal_of(reader, ids[deal]))
      client.new_call(match status {
        :signed => Server.decisions.sign(shown)
        :lost => Server.decisions.lose(shown)
        :open => Server.decisions.reopen(shown)
      })
    }
    :set_hours(who, from, amount) => {
      id = @worker_ids[Int(who)]
      shown = Seen.of(reader.send(Server.hours.of(id)).contract)
      client.new_call(Server.hours.set_weekly(id, shown, week(from), amount))
    }
    :add_time_off(off) =>
      client.new_call(Server.hours.add_time_off(@worker_ids[Int(off.who)], time_off(off)))
    :cover_time_off(off, reliefs) => {
      covers = List.filled_by(reliefs.size, at => {
        Relief { deal, was, who, hours: amount } = reliefs[at]
        alike = reliefs[..at].count(it => it.deal == deal and it.was == was)
        Cover {
          proposal_id: ids[deal],
          seen: @line(deal, was, skipping: alike),
          person_id: @worker_ids[Int(who)],
          hours: amount,
        }
      })

      client.new_call(Server.hours.add_time_off(@worker_ids[Int(off.who)], time_off(off), covers))
    }
    :cancel_time_off(off) =>
      client.new_call(Server.hours.cancel_time_off(@worker_ids[Int(off.who)], time_off(off)))
    :set_is_lead(who, is_lead) => client.new_call(
      Server.people.set_role(@user_ids[Int(who)], if is_lead { :lead } else { :member })
    )
    :set_raj_disabled(is_disabled) =>
      client.new_call(Server.people.set_disabled(@worker_ids[Int(Worker.raj)], is_disabled))
  }
}

// `stamps` are the server's for the later phases that move too, and `phases` are the model's.
fn Twin.moving(
  self,
  deal: Int,
  start: Int,
  stamps: List<Stamp>?,
  phases: [Int],
  moves_past: Bool,
) -> calls.ExportCall<()> {
  id = @deal_ids[deal]
  (shown, past) = (lines(@client(:admin), id), @past_hours([deal] + phases))
  Server.moves.move_dates(
    id,
    week(start),
    Seen.of(shown),
    Seen.of(stamps),
    Seen.of(past),
    moves_past,
  )
}

// What a form has to show of these deals' signed hours in past weeks.
pub fn Twin.past_hours(self, deals: [Int]) -> Map<Text, Int> {
  begun = deals.filter(deal => @model.past_hours(deal) > 0)
  Map.of(begun, deal => (@deal_ids[deal], @model.past_hours(deal)))
}

fn Twin.link(self, kind: LinkKind, other: Int) -> Link {
  if kind is :alone { Link {} } else { Link { kind, other_id: @deal_ids[other] } }
}

pub fn Twin.reservation(self, block: Block) -> Reservation {
  person_id = @worker_ids[Int(block.who)]
  Reservation { person_id, span: span(block.first, block.weeks), hours: block.hours }
}

// A deal may have several lines that are just alike.
pub fn Twin.line(self, deal: Int, block: Block, skipping: Int = 0) -> Line {
  found = lines(@client(:admin), @deal_ids[deal])
  found.filter(it => it.reservation == @reservation(block)).get(skipping)
    else panic("the model has a line that the server hasn't")
}

fn time_off(off: Block) -> TimeOff {
  TimeOff { span: span(off.first, off.weeks), hours: off.hours }
}

// Each deal's title, client, lead, standing and hours, and each worker's chart from last week on.
pub data Picture { deals: List<Text>, charts: List<List<Bar>> }

pub fn picture_of(model: Model) -> Picture {
  outcomes = model.outcomes()
  Picture {
    deals: model.ids().map(deal => {
      Deal { title, client, lead, blocks, .. } = model.deals[deal]
      name = if lead is :admin { "Director" } else { lead.name }
      "{title} {client} {name} {model.standing(deal)?.name else ""} {blocks.sum(it => it.weeks * it.hours)}"
    }),
    charts: Worker.all.map(who => model.bars(outcomes, who, model.this_week - 1, 13)),
  }
}

pub fn Twin.picture(self) -> Picture {
  (reader, from) = (@client(:admin), week(@model.this_week - 1))
  listed = reader.send(Server.proposals.list()).sorted_by(it => it.id)
  Picture {
    deals: listed.map(it => "{it.title} {it.client} {it.lead} {it.standing.name} {it.total_hours}"),
    charts: @worker_ids.map(id => bars_of(reader.send(Server.workload.of(id, from)).load)),
  }
}

pub fn bars_of(load: PersonLoad) -> List<Bar> {
  load.weeks.map(it => Bar {
    week: it.week - week(0),
    available: it.available,
    certain: it.certain,
    worst: it.worst,
  })
}
