import server/scenarios
import ./main { play }
import ./model { Actor, Change }
import ./twin { Twin, picture_of }

// A walk seldom moves signed work that has begun. So this has three phases, in weeks 1-2, 3-4 and
// 5-6, and tries each kind of move with more of them signed and more of them over.
test "signed hours leave past weeks just when the model's do" with scenarios {
  set_time_limit(5m)
  play(() => {
    var twin = Twin.with_third_phases()
    expect twin.attempt(:admin, :move(3, start: 3, moves_past: false))
      and twin.attempt(:admin, :move(4, start: 5, moves_past: false))
    for deal in 2..each(3, 5) { expect twin.attempt(:admin, :decide(deal, :signed)) }
    for _ in 0..each(1, 2, 4, 6) { twin.pass_a_week() }

    (deal, has_phases) = (each(2, 3), each(true, false))
    listed = twin.client(:dee).send(Server.past_hours.of(twin.deal_ids[deal]))
    expect Map.of(listed, it => (it.id, it.hours))
      == twin.past_hours([deal] + twin.model.phases_to_move(:dee, deal))

    for actor in [Actor.bo, Actor.dee] {
      for moves_past in [false, true] {
        change: Change = if has_phases {
          :move_with_phases(deal, 8, moves_past)
        } else {
          :move(deal, 8, moves_past)
        }

        _ = twin.attempt(actor, change)
        expect twin.picture() == picture_of(twin.model)
      }
    }
  })
}
