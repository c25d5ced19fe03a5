// What it means for the saved rows to be sound, which state.stet proves that they always are.
part of state

spec fn State.is_staffed_soundly(self) -> Bool {
  capacity.overbooks_nobody(self) and @reserves_only_the_team()
}

pub spec fn State.reserves_only_the_team(self) -> Bool {
  every id: Text {
    if @proposals.row(id) is some(proposal) {
      every _, it in proposal.reservations { @people.row(it.person_id) is not none }
    }
  }
}

pub spec fn State.has_sound_deals(self) -> Bool {
  @is_linked_soundly() and @signs_no_two_alternatives() and @signs_phases_in_order()
}

pub spec fn State.is_linked_soundly(self) -> Bool {
  @follows_real_phases() and @has_no_circle() and @alternatives_follow_the_same()
}

spec fn State.follows_real_phases(self) -> Bool {
  every id: Text {
    if @proposals.row(id) is some(later) and later.follows is some(earlier_id) {
      @proposals.row(earlier_id) is not none
    }
  }
}

pub spec fn State.has_no_circle(self) -> Bool {
  every ids: List<Text> {
    if @follow_each_other(ids) {
      every id in ids { @proposals.row(id) is none }
    }
  }
}

// Each of these follows another of them.
pub spec fn State.follow_each_other(self, ids: [Text]) -> Bool {
  every id in ids {
    if @proposals.row(id) is some(later) {
      later.follows is some(earlier_id) and ids.has(earlier_id)
    }
  }
}

spec fn State.alternatives_follow_the_same(self) -> Bool {
  every id: Text {
    every other_id: Text {
      if @proposals.row(id) is some(one)
          and @proposals.row(other_id) is some(other)
          and one.choice == other.choice {
        one.follows == other.follows
      }
    }
  }
}

spec fn State.signs_no_two_alternatives(self) -> Bool {
  every id: Text {
    every other_id: Text {
      if @proposals.row(id) is some(one)
          and @proposals.row(other_id) is some(other)
          and one.status is :signed
          and other.status is :signed
          and one.choice == other.choice {
        id == other_id
      }
    }
  }
}

spec fn State.signs_phases_in_order(self) -> Bool {
  every id: Text {
    if @proposals.row(id) is some(later)
        and later.status is :signed
        and later.follows is some(earlier_id) {
      @proposals.row(earlier_id)?.status == :signed
    }
  }
}

// ## The proof

pub proof fn a_new_agency_is_sound() {
  claim State {}.is_staffed_soundly() and State {}.has_sound_deals()
}

// outcomes.stet says the same of a list of rows, which is what the charts are made from.
proof fn links_read_the_same(db: State) {
  claim outcomes.has_distinct_ids(db.proposals.entries())
  claim db.is_linked_soundly() == outcomes.are_linked_soundly(db.proposals.entries())

  prove every ids: List<Text> {
    db.follow_each_other(ids) == outcomes.follow_each_other(db.proposals.entries(), ids)
  }
}

// Adding or deleting a proposal that nothing follows makes no circle.
pub proof fn last_phase_makes_no_circle(before: State, after: State, id: Text) {
  require before.has_no_circle() and after.proposals.differs_only_at(before.proposals, id)
  require after.follows_real_phases()
  require every other: Text { after.proposals.row(other)?.follows != id }
  claim after.has_no_circle()

  prove every ids: List<Text> {
    if after.follow_each_other(ids) {
      every one in ids { after.proposals.row(one) is none }
    }
  } by {
    prove before.follow_each_other(ids.filter(other => other != id))
  }
}

// Nor does a new link, if the proposal isn't `above`, which has its new earlier phase and all
// before it.
pub proof fn new_link_makes_no_circle(before: State, after: State, id: Text, above: [Text]) {
  require before.has_no_circle() and after.proposals.differs_only_at(before.proposals, id)
  require after.proposals.row(id) is some(changed)
    and (if changed.follows is some(earlier_id) { above.has(earlier_id) })
  require not above.has(id) and every phase in above {
    before.proposals.row(phase) is some(found)
      and (if found.follows is some(earlier_id) { above.has(earlier_id) })
  }

  claim after.has_no_circle()

  prove every ids: List<Text> {
    if after.follow_each_other(ids) {
      every one in ids { after.proposals.row(one) is none }
    }
  } by {
    prove before.follow_each_other(ids.filter(other => above.has(other)))
    prove not ids.has(id)
    prove before.follow_each_other(ids)
  }
}
