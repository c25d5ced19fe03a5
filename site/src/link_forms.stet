// Choosing what a proposal is an alternative to, or a later phase of.
import calls
import editing { Draft }
import widgets/dialog
import ../../src/links { Following, Link, LinkKind, Links, Relative }
import ./layout { FormButtons }

table kind_title(kind: LinkKind) -> Str {
  :alone       => "Stands alone"
  :alternative => "Is an alternative to"
  :later_phase => "Is a later phase of"
}

// `linkable` is none until it has loaded. `own_id` is the proposal that's being linked, and `saved`
// is the one that it's linked to now.
pub view LinkFields(
  edit link: Draft<Link>,
  linkable: List<Relative>?,
  own_id: Text = "",
  saved: Relative? = none,
) {
  live kind = @link.kind.value() else :alone
  live offered = (linkable else []).filter(it => {
    it.id != own_id and it.id != saved?.id and (it.standing is :open or @kind is :later_phase)
  })

  <div class="pair">
    <label>
      "This proposal"
      <select value={edit @link.kind}>
        for choice in LinkKind.all { <option value={choice}>{kind_title(choice)}</option> }
      </select>
    </label>
    if @kind is not :alone and linkable is not none {
      <div>
        <label>
          "Which one"
          <select value={edit @link.other_id} required>
            <option value="">"Choose a proposal"</option>
            if saved is some(other) { <ProposalOption other={other}/> }
            for other in @offered { <ProposalOption other={other}/> }
          </select>
        </label>
      </div>
    }
  </div>
}

view ProposalOption(other: Relative) {
  <option value={other.id}>"{other.client}: {other.title}"</option>
}

pub view LinkDialog(links: Links, on.close) {
  var draft = Draft.of(links.link)
  live linkable = Server.links.linkable()
  live known = links.family + (@linkable else [])
  live following = following_of(links.id, @draft.value() else links.link, @known)
  live decision = calls.deciding_on(@following)

  <dialog.Dialog aria-label="Link" class="roomy" on.close={on.close()}>
    <h2>"Change link"</h2>
    <form
      edits={edit @draft}
      key={links.id}
      on.submit={
        await Server.links.change(links.id, @decision.seen, form)
        on.close()
      }
    >
      <LinkFields
        link={edit @draft}
        linkable={@linkable}
        own_id={links.id}
        saved={links.family.first_where(it => it.id == links.link.other_id)}
      />
      if @following.before != @following.after {
        <div class="alert warning following" role="status">
          <div>
            if title_of(@following.before, @known) is some(title) {
              <p>"It will no longer follow {title}."</p>
            }
            if title_of(@following.after, @known) is some(title) {
              <p>"It will follow {title}."</p>
            }
          </div>
        </div>
      }
      <p class="muted">
        "Its later phases go with it. If it has alternatives now, it leaves them."
      </p>
      <FormButtons label="Save" on.close={on.close()}/>
    </form>
  </dialog.Dialog>
}

// An alternative follows the same phase as the proposal that's chosen. Until one is, nothing
// changes.
fn following_of(id: Str, link: Link, known: [Relative]) -> Following {
  before = known.first_where(it => it.id == id)?.follows
  after: Text? = match (link.kind, known.first_where(it => it.id == link.other_id)) {
    (:alone, _) => none
    (:alternative, some(other)) => other.follows
    (:later_phase, some(other)) => other.id
    (_, none) => before
  }

  Following { before, after }
}

fn title_of(id: Text?, known: [Relative]) -> Text? { known.first_where(it => it.id == id)?.title }
