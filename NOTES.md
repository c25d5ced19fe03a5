# Notes

## Rules that must always hold
1. Signed work never exceeds a person's weekly hours in any week, even when changes arrive together.
2. Alternatives are never added together in anyone's worst case, and nor are their later phases.
3. No way that the open proposals could turn out gives someone more hours than their worst case shows.
4. Signing a proposal drops its alternatives, so two alternatives are never both signed.
5. A later phase is never signed unless the one that it follows is.
6. Leads edit only their own proposals.
7. Only a director sets weekly hours, or records a deal as signed or lost.
8. Nobody but a director changes the title or client of a deal that's signed or lost, even when the decision and the edit arrive together.
9. Sending an invitation never changes the role, hours or details of anyone already on the team.
10. Passing hours on never changes a proposal's total hours in any week, or anyone's load outside the chosen weeks.
11. Someone shown as "Free" can take those hours and stay within their own in those weeks, however the other proposals turn out once this one is signed.
12. Time off and its cover are saved together or not at all.
13. A move shifts the proposal and just the phases that the form named, all by the same number of weeks, or else nothing. Each reservation keeps its person, length and hours.
14. "Move dates" never moves signed hours out of past weeks unless the director agreed to just those hours.
15. Nobody who is disabled can be chosen for a reservation, even when the two changes arrive together.
16. "Change link" never changes which phase a proposal follows unless the form said so.
17. Each kind of person sees and does only this:

| | Sees | Does |
|-|-|-|
| A visitor | The sign-in form | Nothing |
| A team member | Their own hours and workload, with the title and client of what they're reserved for | Changes their password |
| An account lead | Everyone's hours and workload, and every proposal | Also enters proposals, and edits, links, staffs and deletes their own |
| A director | Also email addresses | Also edits or hands over any proposal, restaffs signed ones, records deals, sets weekly hours, invites people and gives roles |

## Other rules

### Forms
- A change is judged by how things stand when it arrives. A refusal saves none of it, and the form keeps what was typed, chosen and ticked.
- A change is refused if what it rests on has changed since it was shown. The next press stands for what's now shown.

  | Change | What it rests on |
  |-|-|
  | A decision | The deal's hours, what it would drop, and any decision or reopening of it |
  | A new link | The phase that the proposal follows, and the one that it would follow |
  | A move | The proposal's reservations, and the signed hours in past weeks that would move. Unless "Move its later phases too" is unticked, also which phases would move and their reservations, though not their titles. That holds even while the form has no such box |
  | A pass, or cover for time off | The reservation, and for time off that its deal is still signed |
- Until the verdict for what's now typed in a reservation's form arrives, the form says in its place that it's checking, or that it couldn't check, and dims any earlier bars. The verdict appears by itself once the network is back. An earlier list of cover is dimmed too, and says "Checking…" in place of its marks.

### Weeks and hours
- A week runs from Monday, and turns at midnight UTC. Hours are whole numbers.
- A reservation, time off or a change of weekly hours starts this week or in the next 104. A reservation or time off lasts up to 104 weeks, and a proposal has up to 200 reservations.
- Past weeks aren't frozen, since the charts are a plan and not a timesheet. Editing, moving or releasing a reservation that has begun changes its past weeks too, and signed work has to fit in those as well. Changing or releasing one signed reservation needs no tick.
- An open proposal may ask for more hours than anyone has. It just can't be signed.
- A change of weekly hours replaces any later one. Time off caps the hours of its weeks.

### Charts
- Each person's week has its own worst case, so two bars may assume different alternatives.
- Supposing that a phase is signed supposes the phases before it too. Supposed losses come first, and a supposed signature that's no longer possible is passed over.
- The team's chart leaves out anyone who has neither hours nor work in its weeks. The first director starts with 0 weekly hours.

### Proposals and their links
- A lead has up to 200 open proposals. Decided and dropped ones don't count, directors have no limit, and a handover or a reopening may go past it.
- A proposal can be handed over to any lead or director who isn't disabled, even one who hasn't yet accepted their invitation.
- Alternatives form one set, of which at most one is signed. If a client could take two together, that pair is entered as a proposal of its own.
- A proposal can be an alternative to an open one, a later phase of an open or signed one, or both, since alternatives follow the same phase. A phase follows just one proposal, so "after either A or B" is entered once for each.
- A later phase's weeks may overlap the phase before it, or come first.
- A new link replaces the old, and the proposal's later phases go with it. Either lead may take their own proposal out of a set. If the phase that it follows would change, the form says "It will no longer follow Study.", "It will follow Rollout.", or both.
- A proposal's screen draws up to 16 phases in a line, starting at most 7 before its own.
- For a new proposal that follows a phase, a copy of another's hours starts the week after the last reserved week of the nearest earlier phase that has reservations. It starts when its source does if there's no such phase, or if the source is one of its alternatives. It never starts before this week, and is refused if any of it would start more than 104 weeks ahead.
- A proposal can be deleted unless it's signed or lost, or has a later phase. That refusal names one such phase and its lead. If the phase isn't the user's to change, it says to ask that lead or a director, or only a director if the phase is lost. It doesn't suggest unlinking a phase that follows a dropped proposal, since that can only be deleted.

### Decisions
- Losing or dropping a proposal drops its later phases. Losing one leaves its alternatives open.
- A director can reopen a signed or lost deal, which brings back what it dropped. Signed later phases are reopened first. A lost deal that can no longer be signed is dropped once it's reopened.
- The hours and links of a lost or dropped proposal are fixed, but any lead can pitch a copy of it.
- A lead edits their proposal's title and client while it's open or dropped, and its notes at any time. If it's decided while they're renaming it, the form offers to put the title and client back, so that the notes can be saved.

### Moving dates
- "Move dates" has a box, "Move its later phases too", if there's a later phase that the user could move. It starts ticked.
- That includes phases of phases, and phases that are alternatives to each other. Lost and dropped ones stay. So do those with no reservations and, for a lead, those of another lead, but the phases after either still move. The form says that another lead's phase stays, and names its lead.
- The form names each phase that will move, with the week that it starts now and the week that it would. They go by start and then by title, without letter case.
- If a phase's reservation would start before this week or more than 104 weeks ahead, the refusal names one such phase. Signed work has to fit once everything has moved.
- The form names each signed proposal that would move with hours before this week, with its total of those hours, and says that they can't be moved back. Only then does it have a box, "Move those hours too", which starts unticked and has to be ticked. Ticking "Move its later phases too" clears it, if that adds to the hours named.

### Cover
- Whoever may change a reservation can find cover for a run of its weeks, none past, and some or all of its weekly hours. The form starts with all of those.
- The warning that someone doesn't fit, on an open proposal, offers that too. It's for their reservation that clashes soonest, this week or later, and starts with the weeks from its first such clash to its last.
- The list has everyone else, except those who are disabled or, after time off, have 0 hours throughout those weeks. Hours can only be passed to someone who would be listed.
- "Spare for certain" is their hours less their certain load in the tightest of those weeks, and "Spare at worst" is the same with their worst case. Both suppose that the proposal is signed, are from before they take the hours, and may be negative.
- Someone is "Free" if their spare at worst covers the hours, else "At risk" if their spare for certain does, else "No room".
- Those with the same job come first, and a blank job matches nobody. Then it goes by mark, by most spare at worst and by name. Jobs and names are compared without letter case or the spaces around them.
- A pass gives the person chosen a new reservation. The first person keeps the rest as up to three: before, during and after. Empty ones aren't kept, and nothing is joined to another reservation. Each piece counts toward the 200, and has to start within 104 weeks.
- The form for time off lists the person's signed reservations that share weeks with it. Each may be given cover for the shared weeks, at first for all of its hours, and each list counts the other cover in the form. Cancelling time off leaves its cover in place.

### People
- Someone who is disabled isn't offered for a reservation, and choosing them is refused in words that name them. They keep the reservations that they have, which can be changed, moved, copied, passed on or released. The form for one says that they're disabled, in place of its verdict.
- An open or signed proposal that reserves someone who is disabled, this week or later, names them in a warning on its screen. It can be signed all the same.
- "Add someone" refuses an address that's already invited, in any letter case. It names the person, and says how to send their invitation again.
- A director can send an invitation again to someone who's invited and not disabled. That mails a new link, and ends the earlier one.
- Only a freelancer or someone who hasn't accepted their invitation can be removed, and only if they neither lead a proposal nor are reserved for one. When anyone else leaves, a director disables their account and sets their hours to 0.
