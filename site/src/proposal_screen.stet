// One proposal's screen.
import calls
import icons { Icon }
import router
import widgets/dialog
import widgets/menus
import ../../src/decisions
import ../../src/impact
import ../../src/links { LinkKind }
import ../../src/pipeline { Standing }
import ../../src/proposals { Details }
import ./cover_dialog { CoverDialog, CoverStart }
import ./decision_panel { DecisionPanel }
import ./impact_views { ImpactSection }
import ./layout { Shell }
import ./links_section { LinksSection }
import ./proposal_forms { BriefDialog, HandOverDialog, NewProposalDialog }
import ./staffing_section { StaffingSection }
import ../../src/reservations

view ProposalScreen(id: Text) at "/proposals/{id}" in Shell {
  live proposal = await Server.proposals.one(id)
  live effect = await Server.impact.of(id)
  live family = await Server.links.of(id)
  live outlook = await Server.decisions.outlook(id)
  live staffing = await Server.reservations.of(id)
  var covering: CoverStart? = none

  <title>{@proposal.brief.title}</title>
  <header>
    <hgroup>
      <h1>{@proposal.brief.title}</h1>
      <p>"For {@proposal.brief.client} · Led by {@proposal.lead}"</p>
    </hgroup>
    if @proposal.may_edit { <ProposalMenu proposal={@proposal}/> }
  </header>
  if not @proposal.brief.notes.is_blank() { <p class="notes">{@proposal.brief.notes}</p> }
  <DecisionPanel outlook={@outlook} staffing={@staffing} on.cover={@covering = value}/>
  <StaffingSection staffing={@staffing} on.cover={@covering = value}/>
  if @effect is some(shown) {
    <ImpactSection id={id} impact={shown} is_signed={@outlook.deal.standing is :signed}/>
  }
  <LinksSection links={@family}>
    <FollowUpButtons proposal={@proposal} standing={@outlook.deal.standing}/>
  </LinksSection>
  if @covering is some(start) {
    <CoverDialog staffing={@staffing} start={start} on.close={@covering = none}/>
  }
}

// Any lead may start a proposal of their own from this one.
view FollowUpButtons(proposal: Details, standing: Standing) {
  var adding: LinkKind? = none

  if standing is :open {
    <button on.click={@adding = :alternative}>"Add an alternative"</button>
  }
  if standing is :open | :signed {
    <button on.click={@adding = :later_phase}>"Add a later phase"</button>
  } else {
    <button on.click={@adding = :alone}>"Pitch it again"</button>
  }
  if @adding is some(kind) {
    <NewProposalDialog source={copy proposal} kind={kind} on.close={@adding = none}/>
  }
}

type OpenDialog = brief | hand_over

view ProposalMenu(proposal: Details) {
  live decision = calls.deciding_on(proposal)
  var open: OpenDialog? = none

  fn delete() {
    if await dialog.confirm(
      "Delete {proposal.brief.title}?",
      accept: "Delete",
      is_destructive: true,
    ) {
      await Server.proposals.delete(@decision.seen)
      router.replace("/proposals")
    }
  }

  <menus.Menu class="icon" aria-label="More">
    view label() { <Icon name={icons.ellipsis}/> }
    <menus.MenuItem on.click={@open = :brief}>"Edit title and notes"</menus.MenuItem>
    if proposal.may_hand_over {
      <menus.MenuItem on.click={@open = :hand_over}>"Hand over to another lead"</menus.MenuItem>
    }
    if proposal.may_delete {
      <menus.MenuItem on.click={await delete()}>"Delete proposal"</menus.MenuItem>
    }
  </menus.Menu>
  match @open {
    some(:brief) => <BriefDialog proposal={proposal} on.close={@open = none}/>
    some(:hand_over) => <HandOverDialog proposal={proposal} on.close={@open = none}/>
    none => {}
  }
}
