// The dialogs that enter a proposal, edit it and hand it over.
import editing { Draft }
import router
import widgets/dialog
import ../../src/links { Link, LinkKind }
import ../../src/proposals { Description, Details, NewProposal }
import ./layout { Field, FormButtons }
import ./link_forms { LinkFields }

// A new proposal can begin from `source`, to which it's then linked by `kind`.
pub view NewProposalDialog(source: Details? = none, kind: LinkKind = :alone, on.close) {
  live linkable = Server.links.linkable()
  var draft = Draft<NewProposal>.blank().preset((edit new) => if source is some(it) {
    if kind is :alone { new.brief.set(it.brief) } else { new.brief.client.set(it.brief.client) }
    new.link.set(Link { kind, other_id: it.id })
    new.copies.set(it.id)
  })

  <dialog.Dialog aria-label="New proposal" class="roomy" on.close={on.close()}>
    <h2>"New proposal"</h2>
    <form
      edits={edit @draft}
      key={(source?.id, kind)}
      on.submit={
        id = await Server.proposals.add(form)
        router.push("/proposals/{id}")
      }
    >
      <BriefFields brief={edit @draft.brief}/>
      <LinkFields link={edit @draft.link} linkable={@linkable}/>
      if source is some(it) and not it.lines.is_empty() {
        <label>
          <input type="checkbox" checked={edit @draft.copies}/>
          "Start with a copy of the hours of {it.brief.title}"
        </label>
      }
      <FormButtons label="Create" on.close={on.close()}/>
    </form>
  </dialog.Dialog>
}

pub view BriefDialog(proposal: Details, on.close) {
  var draft = Draft.of(proposal.brief)
  live is_renamed =
    @draft.title.text() != proposal.brief.title or @draft.client.text() != proposal.brief.client

  // A deal may be decided while its lead is typing. That typing stays until they take it back.
  fn undo_renaming() {
    @draft.title.set(proposal.brief.title)
    @draft.client.set(proposal.brief.client)
  }

  <dialog.Dialog aria-label="Edit proposal" on.close={on.close()}>
    <h2>"Edit proposal"</h2>
    <form
      edits={edit @draft}
      key={proposal.id}
      on.submit={
        await Server.proposals.describe(proposal.id, form)
        on.close()
      }
    >
      if proposal.naming_refusal is some(reason) {
        <p class="muted" role="status">{reason}</p>
        if @is_renamed {
          <div>
            <button type="button" on.click={undo_renaming()}>
              "Put the title and client back"
            </button>
          </div>
        }
      }
      <BriefFields brief={edit @draft} is_name_fixed={proposal.naming_refusal is not none}/>
      <FormButtons label="Save" on.close={on.close()}/>
    </form>
  </dialog.Dialog>
}

view BriefFields(edit brief: Draft<Description>, is_name_fixed: Bool = false) {
  <Field
    label="Title"
    value={edit @brief.title}
    readonly={is_name_fixed}
    required
    autocomplete="off"
  />
  <Field
    label="Client"
    value={edit @brief.client}
    readonly={is_name_fixed}
    required
    autocomplete="off"
  />
  <div>
    <label>
      "Notes"
      <textarea
        value={edit @brief.notes}
        placeholder="Only leads and directors see these."
      ></textarea>
    </label>
  </div>
}

pub view HandOverDialog(proposal: Details, on.close) {
  live leads = Server.proposals.leads()
  var draft = Draft.of(proposal.lead_id)

  <dialog.Dialog aria-label="Hand over" on.close={on.close()}>
    <h2>"Hand over {proposal.brief.title}"</h2>
    <form
      edits={edit @draft}
      key={proposal.id}
      on.submit={
        await Server.proposals.hand_over(proposal.id, form)
        on.close()
      }
    >
      <label>
        "New lead"
        <select value={edit @draft}>
          <option value={proposal.lead_id}>{proposal.lead}</option>
          for lead in @leads else [] if lead.id != proposal.lead_id {
            <option value={lead.id}>{lead.name}</option>
          }
        </select>
      </label>
      <FormButtons label="Hand over" on.close={on.close()}/>
    </form>
  </dialog.Dialog>
}
