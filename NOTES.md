# Notes

## Open questions about the spec
Each has the answer that the app follows today.

- **Is an alternative's alternative an alternative too?** Yes. If B and C are each marked as an alternative to A, the three are one set, and at most one of them is signed. So if a client could really take both B and C, the worst case is too low. Links between pairs would allow that.
- **Can a proposal be both an alternative and a later phase?** Yes: an alternative to a later phase follows the same earlier phase. A phase follows just one proposal, so "after either A or B" is entered once for each.
- **May a lead link their proposal to another lead's?** Yes, since two leads may pitch to rival clients. The director sees what a signature will drop. But neither lead is asked or told. Bo's later phase keeps Ann from deleting her proposal. And if Ann leaves Bo's alternative, his link is gone too, and both can be signed. A director could be made to approve such links.
- **Who restaffs a signed project?** Only a director, or a lead could make hours certain that nobody had agreed to.
- **May a lead change a signed deal's client?** Yes, along with its title and notes, and nothing records it. Those could be left to a director instead.
- **May past weeks change?** Yes. Editing, moving or releasing a reservation that has begun changes its past weeks too, so the charts aren't a record of what was worked. Signed work has to fit in those weeks as well, so last week's time off can stop more hours from now on, or a late signature. Past weeks could be frozen instead.
- **Should a second invitation replace the first one's details?** It only sets the role, which the form starts at team member. The name, job and hours that were typed are ignored. A button that just sends it again would avoid both.
- **Is 200 open proposals enough for one lead?** That's the limit, so that one account can't fill the server. Decided and dropped ones don't count, directors have no limit, and a handover or a reopening may go past it.
- **What do people who are neither leads nor directors see?** Only their own workload.

## Rules that must always hold
1. Signed work never exceeds a person's weekly hours in any week, even when changes arrive together.
2. Alternatives are never added together in anyone's worst case, and nor are their later phases.
3. No way that the open proposals could turn out gives someone more hours than their worst case shows.
4. Signing a proposal drops its alternatives, so two alternatives are never both signed.
5. A later phase is never signed unless the one that it follows is.
6. Leads edit only their own proposals.
7. Only a director sets weekly hours, or records a deal as signed or lost.
8. Each kind of person sees and does only this:

| | Sees | Does |
|-|-|-|
| A visitor | The sign-in form | Nothing |
| A team member | Their own hours and workload, with the title and client of what they're reserved for | Changes their password |
| An account lead | Everyone's hours and workload, and every proposal | Also enters proposals, and edits, links, staffs and deletes their own |
| A director | Also email addresses | Also edits any proposal, records deals, sets weekly hours, invites people and gives roles |

## Other rules
- A week runs from Monday, and turns at midnight UTC. Hours are whole numbers.
- Each person's week has its own worst case, so two bars may assume different alternatives.
- Supposing that a phase is signed supposes the phases before it too. Supposed losses come first, and a supposed signature that's no longer possible is passed over.
- An open proposal may ask for more hours than anyone has. It just can't be signed.
- Losing or dropping a proposal drops its later phases. Losing one leaves its alternatives open.
- A director can reopen a signed or lost deal, which brings back what it dropped. Signed later phases are reopened first. A lost deal that can no longer be signed is dropped once it's reopened.
- The hours and links of a lost or dropped proposal are fixed, but any lead can pitch a copy of it. Its lead can still edit its title, client and notes.
- A proposal can be an alternative to an open one, or a later phase of an open or signed one. A new link replaces the old, and its later phases go with it.
- A proposal's screen draws up to 16 phases in a line, starting at most 7 before its own.
- A later phase has to be signed later, but its weeks may overlap the phase before it, or come first.
- A proposal can be deleted unless it's signed or lost, or has a later phase.
- A reservation, time off or a change of weekly hours starts this week or in the next 104. A reservation or time off lasts up to 104 weeks, and a proposal has up to 200 reservations.
- A copy of a proposal's hours starts when its source does, or for a later phase when its source ends, but never before this week.
- A decision is refused if the deal's hours, or what it would drop, have changed since it was shown, or if it has been decided or reopened meanwhile.
- A change of weekly hours replaces any later one. Time off caps the hours of its weeks. Neither is accepted if signed work would no longer fit.
- The first director starts with 0 weekly hours. The team's chart leaves out anyone who has neither hours nor work in its weeks, so when someone leaves, disable their account and set their hours to 0.
- Only a freelancer or someone who hasn't accepted their invitation can be removed, and only if no proposal names them.
- A director can hand a proposal over to another lead.
