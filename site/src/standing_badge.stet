// The badge that says where a proposal stands.
import ../../src/pipeline { Standing }

pub view StandingBadge(standing: Standing) {
  match standing {
    :open => <span class="badge open">"Open"</span>
    :signed => <span class="badge success">"Signed"</span>
    :lost => <span class="badge">"Lost"</span>
    :dropped => <span class="badge">"Dropped"</span>
  }
}
