// Supposing that some open deals were decided, to see the workload without recording anything.
import server/backend { User }
import ./access
import ./pipeline { Pipeline, Standing }
import ./proposal { Brief }
import ./state { State }

pub data WhatIf { signed: List<Text> = [], lost: List<Text> = [] }

// Signing a phase takes signing those before it. An id is passed over if that proposal isn't open
// by its turn, so no supposition has two alternatives signed.
pub fn WhatIf.applied_to(self, real: Pipeline) -> Pipeline {
  var supposed = real.supposing(@lost.filter(id => real.standing(id) == :open), :lost)
  for id in @signed {
    if supposed.standing(id) == :open { supposed = supposed.supposing(supposed.chain(id), :signed) }
  }

  supposed
}

pub data Pick { id: Text, label: Text }

// What has been supposed and still applies, and what's left to suppose.
pub data Picks { signed: List<Pick>, lost: List<Pick>, open: List<Pick> }

export query picks(user: User, db: State, what_if: WhatIf) -> Picks {
  real = access.pipeline(db, user)
  supposed = what_if.applied_to(real)
  open_ids = real.entries.keys().filter(id => real.standing(id) == :open)
  Picks {
    signed: picks_with(db, user, supposed, open_ids.filter(id => what_if.signed.has(id)), :signed),
    lost: picks_with(db, user, supposed, open_ids, :lost),
    open: picks_with(db, user, supposed, open_ids, :open).sorted_by(pick => pick.label),
  }
}

fn picks_with(
  db: State,
  user: User,
  supposed: Pipeline,
  ids: [Text],
  standing: Standing,
) -> List<Pick> {
  ids.filter(id => supposed.standing(id) == standing).map(id => {
    Brief { title, client, .. } = access.brief(db, user, id)
    Pick { id, label: "{client}: {title}" }
  })
}
