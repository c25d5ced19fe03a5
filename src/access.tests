import calls { Edit, Seen }
import server/access_test { Customer }
import server/scenarios { anonymous }
import server/two_worlds
import ./account { signed_in }
import ./cover
import ./decisions { lose_deal }
import ./links { pitch_linked, relink }
import ./main { play, span }
import ./moves { moving }
import ./people { full_timer, invited }
import ./proposal { Reservation }
import ./proposals { Description, NewProposal, pitch }
import ./reservations { lines, reserve, revise }
import ./substitutes { Need }
import ./what_if { WhatIf }
import ./workload

// This fails if a team member can see or change what's another's, or if anyone can use what's above
// their role. It finds each export by itself.
test "each route keeps users apart" with scenarios {
  set_time_limit(5m)
  access_test.run(play, set_up_users, [:shared("/_calls/reset/*")])
}

// This plays a scene twice, changing only a secret, and fails if any route then sends an outsider
// something different.
test "only a director can tell what someone's email address is" with scenarios {
  set_time_limit(5m)
  two_worlds.run(play, worlds => {
    (director, (bo, _)) = (signed_in("admin"), invited("bo", :lead))
    _ = worlds.secretly_either(
      owner: director,
      outsiders: [bo, anonymous()],
      () => director.post_call(Server.people.invite(full_timer("Ann"), "ann@example.com", :member)),
      () => director.post_call(Server.people.invite(full_timer("Ann"), "amy@example.com", :member)),
    )
  })
}

test "a team member can't tell what a colleague is reserved for" with scenarios {
  set_time_limit(5m)
  two_worlds.run(play, worlds => {
    ((ann, ann_id), (mia, mia_id)) = (invited("ann", :lead), invited("mia"))
    site = pitch(ann, "Site")
    reserve(ann, site, mia_id, span(1, 2), 8)
    _ = worlds.secretly_either(
      owner: ann,
      outsiders: [mia, anonymous()],
      () => ann.post_call(Server.reservations.add(site, Reservation {
        person_id: ann_id,
        span: span(1, 2),
        hours: 8,
      })),
      () => ann.post_call(Server.reservations.add(site, Reservation {
        person_id: ann_id,
        span: span(2, 3),
        hours: 50,
      })),
    )
  })
}

test "a team member can't read a proposal's notes, or the title of one that they're not on"
    with scenarios {
  set_time_limit(5m)
  is_reserved = each(true, false)
  two_worlds.run(play, worlds => {
    ((ann, _), (mia, mia_id)) = (invited("ann", :lead), invited("mia"))
    site = pitch(ann, "Site")
    reserve(
      ann,
      if is_reserved { site } else { pitch_linked(ann, "App", :later_phase, site) },
      mia_id,
      span(1, 2),
      8,
    )
    plain = Description { title: "Site", client: "Acme" }
    secret = Description {
      ..plain,
      title: if is_reserved { "Site" } else { "Merger" },
      notes: "Bid high.",
    }

    _ = worlds.secretly(
      owner: ann,
      outsiders: [mia],
      () => ann.post_call(Server.proposals.describe(site, Edit.of(plain, secret))),
    )
  })
}

// What a lead may use comes after `except`, so that a route that's added later is refused too.
const only_for_directors = """
  /_calls/people/* /_calls/hours/* /_calls/proposals/leads /_calls/proposals/hand_over
  /_calls/decisions/* except /_calls/hours/of /_calls/decisions/outlook
  """

// This is called for each of two team members, on one server.
fn set_up_users(name: Str) -> Customer {
  (member, signed_out, director) = (invited(name).0, invited("old-{name}").0, signed_in("admin"))
  expect signed_out.post("/_calls/sign_out", "").status() == 204
  ((lead, _), (leaver, leaver_id)) = (invited("lead-{name}", :lead), invited("left-{name}", :lead))
  reserve(lead, pitch(lead, "{name} site"), member.send(Server.account.me()).id, span(1, 2), 30)
  source = pitch(lead, "{name} source")
  brief = Description { title: "{name} again", client: "Acme" }
  _ = lead.send(Server.proposals.add(NewProposal { brief, copies: source }))
  relink(lead, source, :alone, "")  // Unlike those below, this can be sent again.
  lose_deal(director, pitch(lead, "{name} logo"))
  app = pitch(leaver, "{name} app")
  lite = pitch_linked(lead, "{name} lite", :later_phase, app)
  care = pitch_linked(lead, "{name} care", :alternative, app)
  supposed = WhatIf { signed: [copy app], lost: [copy app] }
  _ = lead.send(Server.workload.team(none, supposed))
  _ = lead.send(Server.workload.of(leaver_id, none, supposed))
  pilot = pitch(lead, "{name} pilot")
  reserve(lead, pilot, leaver_id, span(1, 2), 30)
  reserve(lead, pitch_linked(lead, "{name} series", :later_phase, pilot), leaver_id, span(3, 2), 30)

  // These two leave it as it is, so they can be sent again.
  revise(lead, pilot, it => { it.hours = 30 })
  lead.send(moving(lead, pilot, 1))
  film = pitch(lead, "{name} film")
  reserve(lead, film, leaver_id, span(1, 2), 30)
  need = Need { proposal_id: film, line_id: lines(lead, film)[0].id, span: span(2, 1), hours: 5 }
  _ = lead.send(Server.substitutes.list(need))
  passed = Reservation {
    person_id: member.send(Server.account.me()).id,
    span: span(2, 1),
    hours: 5,
  }

  lead.send(Server.cover.pass(film, Seen.of(lines(lead, film)[0]), passed))
  relink(lead, lite, :alternative, app)
  relink(lead, care, :later_phase, app)
  Customer {
    people: [member],
    staff: [copy director, copy lead],  // They may see everyone's workload.
    staff_only: [
      "/_calls/people/*", "/_calls/decisions/*", "/_calls/links/*", "/_calls/what_if/*",
      "/_calls/impact/*", "/_calls/proposals/*", "/_calls/reservations/*", "/_calls/hours/rename",
      "/_calls/hours/set_weekly", "/_calls/hours/add_time_off", "/_calls/hours/cancel_time_off",
      "/_calls/hours/commitments", "/_calls/cover/*", "/_calls/substitutes/*",
      "/_calls/moves/*",
    ],
    refused: [(signed_out, "/_calls/account/me"), (lead, only_for_directors)],
    leavers: [(leaver, director.new_call(Server.people.set_disabled(leaver_id, true)))],
  }
}
