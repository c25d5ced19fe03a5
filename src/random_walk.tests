// Makes generated changes to a small agency, in which they often collide.
import calls { Seen }
import server/scenarios { TestClient }
import ./account { signed_in }
import ./decisions { lose_deal, reopen_deal, sign_deal }
import ./hours { set_hours }
import ./links { LinkKind, pitch_linked, relink }
import ./main { play, span, week }
import ./proposals { details }
import ./reservations { hire, lines, reserve, revise }
import ./workload

type Few = Int where 0 <= it <= 3

type Step =
  | pitch(LinkKind, Few)
  | relink(Few, LinkKind, Few)
  | reserve(Few, Few)
  | extend(Few)
  | move(Few, Few)
  | sign(Few)
  | lose(Few)
  | reopen(Few)
  | delete(Few)
  | set_hours(Few, Few)

// A step's number stands for one of the four newest proposals, which may have been deleted.
fn take_step(director: TestClient, mia: Str, edit ids: List<Text>, step: Step) {
  recent = ids[ids.size - 4..].list()
  match step {
    :pitch(kind, other) => ids.push(pitch_linked(director, "More", kind, recent[other]))
    :relink(n, kind, other) => relink(director, recent[n], kind, recent[other])
    :reserve(n, first) => reserve(director, recent[n], mia, span(first, 2), 15)
    :extend(n) => if not lines(director, recent[n]).is_empty() {
      revise(director, recent[n], it => { it.span.weeks = 4 })
    }
    :move(n, first) => director.send(
      Server.reservations.move_start(recent[n], Seen.of(lines(director, recent[n])), week(first))
    )
    :sign(n) => sign_as_offered(director, recent[n])
    :lose(n) => lose_deal(director, recent[n])
    :reopen(n) => reopen_deal(director, recent[n])
    :delete(n) => director.send(Server.proposals.delete(Seen.of(details(director, recent[n]))))
    :set_hours(first, amount) => set_hours(director, mia, week(first), amount * 15)
  }
}

// The server takes a signature just when the page would offer the button.
fn sign_as_offered(director: TestClient, id: Str) {
  outlook = director.send(Server.decisions.outlook(id))
  is_offered =
    outlook.deal.standing is :open and outlook.waits_for is none and outlook.obstacles.is_empty()
  expect is_offered != (sign_deal(director, id) fails _)
}

test "every change is made or refused in words, and signed work always fits" (steps: [Step; 24])
    with scenarios {
  set_time_limit(5m)
  play(() => {
    director = signed_in("admin")
    mia = hire(director, "Mia")
    var ids = List<Text>()
    for kind in [LinkKind.alone, LinkKind.alone, LinkKind.alternative, LinkKind.later_phase] {
      id = pitch_linked(director, "First", kind, ids.last() else "")
      reserve(director, id, mia, span(0, 2), 15)
      ids.push(id)
    }

    for step in steps {
      take_step(director, mia, edit ids, step) catch refusal {
        expect refusal.kind is :invalid | :forbidden | :not_found
      }

      weeks = director.send(Server.workload.of(mia, none)).load.weeks
      expect weeks.all(it => it.certain <= min(it.available, it.worst))
    }
  })
}
