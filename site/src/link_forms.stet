// Choosing what a proposal is an alternative to, or a later phase of.
import calls { Seen }
import editing { Draft }
import widgets/dialog
import ../../src/links { Following, Link, LinkKind, Links, Relative }
import ./layout { FormButtons }

table kind_title(kind: LinkKind) -> Str {
  :alone       => "Stands alone"
  :alternative => "Is an alternative to"
  :later_phase => "Is a later phase of"
}

// `own_id` is the proposal that's being linked, and `saved` is the one that it's linked to now.
pub view LinkFields(edit link: Draft<Link>, own_id: Text = "", saved: Relative? = none) {
  live candidates = Server.links.candidates()
  live kind = @link.kind.value() else :alone
  live offered = (@candidates else []).filter(it => {
    it.id != own_id and it.id != saved?.id and (it.standing is :open or @kind is :later_phase)
  })

  <div class="pair">
    <label>
      "This proposal"
      <select value={edit @link.kind}>
        for choice in LinkKind.all { <option value={choice}>{kind_title(choice)}</option> }
      </select>
    </label>
    if @kind is not :alone and @candidates is not none {
      <div>
        <label>
          "Which one"
          <select value={edit @link.other_id} required>
            <option value="">"Choose a proposal"</option>
            if saved is some(other) { <ProposalOption other={other}/> }
            for other in @offered { <ProposalOption other={other}/> }
          </select>
        </label>
      </div>
    }
  </div>
}

view ProposalOption(other: Relative) {
  <option value={other.id}>"{other.client}: {other.title}"</option>
}

pub view LinkDialog(links: Links, on.close) {
  var draft = Draft.of(links.link)

  <dialog.Dialog aria-label="Link" class="roomy" on.close={on.close()}>
    <h2>"Change link"</h2>
    <form
      edits={edit @draft}
      key={links.id}
      on.submit={
        await Server.links.change(links.id, Seen.of(Following { before: none, after: none }), form)
        on.close()
      }
    >
      <LinkFields
        link={edit @draft}
        own_id={links.id}
        saved={links.family.first_where(it => it.id == links.link.other_id)}
      />
      <p class="muted">
        "Its later phases go with it. If it has alternatives now, it leaves them."
      </p>
      <FormButtons label="Save" on.close={on.close()}/>
    </form>
  </dialog.Dialog>
}
