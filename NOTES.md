# Notes

## Open questions about the spec
Each has the answer that the app follows today.

- **Is an alternative's alternative an alternative too?** Yes. If B and C are each marked as an alternative to A, the three are one set, and at most one of them is signed.
- **Can a proposal be both an alternative and a later phase?** Yes: an alternative to a later phase follows the same earlier phase. A phase follows just one proposal, so "after either A or B" is entered once for each.
- **May a lead link their proposal to another lead's?** Yes, since two leads may pitch to rival clients. That doesn't edit the other proposal, and the director sees what a signature will drop.
- **Who restaffs a signed project?** Only a director, or a lead could make hours certain that nobody had agreed to.
- **What do people who are neither leads nor directors see?** Only their own workload.

## Rules that must always hold
1. Signed work never exceeds a person's weekly hours in any week, even when changes arrive together.
2. Alternatives are never added together in anyone's worst case, and nor are their later phases.
3. No way that the open proposals could turn out gives someone more hours than their worst case shows.
4. Signing a proposal drops its alternatives, so two alternatives are never both signed.
5. A later phase is never signed unless the one that it follows is.
6. Leads edit only their own proposals.
7. Only a director sets weekly hours, or records a deal as signed or lost.
8. Each kind of person sees and does only this:

| | Sees | Does |
|-|-|-|
| A visitor | The sign-in form | Nothing |
| A team member | Their own hours and workload, with the title and client of what they're reserved for | Changes their password |
| An account lead | Everyone's hours and workload, and every proposal | Also enters proposals, and edits, links, staffs and deletes their own |
| A director | Also email addresses | Also edits any proposal, records deals, sets weekly hours, invites people and gives roles |
