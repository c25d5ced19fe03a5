# Reviews

## 2027-01-09, of 3f54c14
**No bug found.**

### What was tried
- **The built server:** a visitor and a team member calling planners' queries, odd addresses and titles, one address invited twice, and restarts with other values of ADMIN_EMAIL.
- **Changes that arrive together:** 3,200 random attempts, eight at a time, with a kill halfway. They included moves, links, passes and decisions, and about a third were accepted. After each eight, the chart matched a count of every outcome, and signed work fitted.
- **The page in Chromium:** moves on a slow network and after a reload, cover twice over, time off with cover, a double click on cancelling time off, odd addresses, a phone's width, and someone else's change while a confirmation is open.
- **Scenes:** the week turning under an open form, a handover or a pass while someone types, and projects that have already begun.
- **The largest input:** with 80 people and a lead's 198 proposals of the largest size, no query took over 0.7 s.

### For the owner to decide
NOTES.md or README.md allows each of these, but they could hurt a user. The worst is first. The proposals are those of the ticket "Move later phases along with their proposal", whose Study has Mia for 30 h in weeks 1–2, and Big in weeks 3–6.

1. **Moving work that has begun also moves what's been done, and can't be undone.** Study and Big are signed, and it's week 4, so Study is over and Big is under way. The director presses "Move dates" on Study, and then "Move". Study goes to weeks 4–5 and Big to weeks 6–9, so Mia's 90 hours of weeks 1–3 are gone from the chart and booked again. The form lists the dates but gives no warning, and a past week can't be chosen to put them back. Should it warn, or refuse?
2. **"Change link" can end a later phase's wait without saying so.** Small follows Study, but its form shows only "Is an alternative to: Big". Choose a proposal that stands alone in place of Big, and save. Small no longer follows Study, and the director can sign it while Study is open. The form only warns that it leaves its alternatives. Should it name the phase that it will stop following?
3. **One lead's link can hide an overload on another's proposal.** Bo's unrelated "Logo" also has Mia for 30 h in weeks 1–2, so her worst case is 60 h. He marks it as an alternative to Ann's Study, and that falls to 30 h. Ann isn't asked or told, and a mistaken pick is enough.
4. **Another lead's phase can be left out of order,** which is the open question in NOTES.md. Bo's "Care" (week 10) follows Rollout (week 8), and Ann's "Wrap" (week 11) follows Care. Ann moves Study by four weeks, so Rollout starts in week 12 and Wrap in 15, while Care stays in 10. The form tells Ann, but nothing tells Bo. It also says that Bo can move it when he's been made a team member, and no longer can.
5. **Time off that's over can block a late signature, and isn't listed.** Mia was away in week 1, and Study is still open in week 2. It can't be signed, since she has "0 h available" in week 1, while her time off says "None is planned." Moving or shortening the reservation is the only way past.
6. **The largest proposal's screen is slow.** With 80 people over 208 weeks, it took 8 to 9 s to draw in Chromium, and "Move dates" took 3 s to open. With 20 people over 104 weeks, it drew in 1 s. README.md gives only the server's times.

### What's called proved
These five slips were made together in a scratch copy, and `stet prove` still passed. Tests weren't run on it. README.md is corrected in the next commit.
- Everyone who is invited gets 0 weekly hours. README.md called a newcomer's hours proved.
- New weekly hours start this week, whichever week was chosen. README.md called the week proved.
- "This week" is a week behind, which lets a pass or a move start in the past.
- Giving anyone a role makes them a director.
- A proposal that's marked as an alternative isn't saved as one.
