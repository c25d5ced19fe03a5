# Reviews

## 2027-01-09, of 3f54c14
**No bug found.**

### What was tried
- **The built server:** a visitor and a team member calling planners' queries, odd addresses and titles, one address invited twice, and restarts with other values of ADMIN_EMAIL.
- **Changes that arrive together:** 3,200 random attempts, eight at a time, with a kill halfway. They included moves, links, passes and decisions, and about a third were accepted. After each eight, the chart matched a count of every outcome, and signed work fitted.
- **The page in Chromium:** moves on a slow network and after a reload, cover twice over, time off with cover, a double click on cancelling time off, odd addresses, a phone's width, and someone else's change while a confirmation is open.
- **Scenes:** the week turning under an open form, a handover or a pass while someone types, and projects that have already begun.
- **The largest input:** with 80 people and a lead's 198 proposals of the largest size, no query took over 0.7 s.

### For the owner to decide
NOTES.md or README.md allows each of these, but they could hurt a user. The worst is first. The proposals are those of the ticket "Move later phases along with their proposal", whose Study has Mia for 30 h in weeks 1–2, and Big in weeks 3–6.

1. **Moving work that has begun also moves what's been done, and can't be undone.** Study and Big are signed, and it's week 4, so Study is over and Big is under way. The director presses "Move dates" on Study, and then "Move". Study goes to weeks 4–5 and Big to weeks 6–9, so Mia's 90 hours of weeks 1–3 are gone from the chart and booked again. The form lists the dates but gives no warning, and a past week can't be chosen to put them back. Should it warn, or refuse?
2. **"Change link" can end a later phase's wait without saying so.** Small follows Study, but its form shows only "Is an alternative to: Big". Choose a proposal that stands alone in place of Big, and save. Small no longer follows Study, and the director can sign it while Study is open. The form only warns that it leaves its alternatives. Should it name the phase that it will stop following?
3. **One lead's link can hide an overload on another's proposal.** Bo's unrelated "Logo" also has Mia for 30 h in weeks 1–2, so her worst case is 60 h. He marks it as an alternative to Ann's Study, and that falls to 30 h. Ann isn't asked or told, and a mistaken pick is enough.
4. **Another lead's phase can be left out of order,** which is the open question in NOTES.md. Bo's "Care" (week 10) follows Rollout (week 8), and Ann's "Wrap" (week 11) follows Care. Ann moves Study by four weeks, so Rollout starts in week 12 and Wrap in 15, while Care stays in 10. The form tells Ann, but nothing tells Bo. It also says that Bo can move it when he's been made a team member, and no longer can.
5. **Time off that's over can block a late signature, and isn't listed.** Mia was away in week 1, and Study is still open in week 2. It can't be signed, since she has "0 h available" in week 1, while her time off says "None is planned." Moving or shortening the reservation is the only way past.
6. **The largest proposal's screen is slow.** With 80 people over 208 weeks, it took 8 to 9 s to draw in Chromium, and "Move dates" took 3 s to open. With 20 people over 104 weeks, it drew in 1 s. README.md gives only the server's times.

### What's called proved
These five slips were made together in a scratch copy, and `stet prove` still passed. Tests weren't run on it. README.md is corrected in the next commit.
- Everyone who is invited gets 0 weekly hours. README.md called a newcomer's hours proved.
- New weekly hours start this week, whichever week was chosen. README.md called the week proved.
- "This week" is a week behind, which lets a pass or a move start in the past.
- Giving anyone a role makes them a director.
- A proposal that's marked as an alternative isn't saved as one.

## 2027-01-09, of d0ae9ce
**One small bug found,** in where a copy of a proposal's hours starts. This review looked where the one above didn't, and didn't check what's called proved. The proposals are again those of the ticket "Move later phases along with their proposal".

### The bug
**A later phase's copied hours start on top of their source, if it follows some other proposal.**
- **Input:** Study has Mia for 30 h in weeks 1–2, and Rollout, two phases later, is in weeks 8–9. On Study's screen, Ann presses "Add a later phase", types the title "Review", and changes "Which one" to Rollout. She leaves "Start with a copy of the hours of Study" ticked, and presses "Create".
- **The right answer:** Review doesn't start before week 3. NOTES.md says that a copy starts "for a later phase when its source ends", and Review is a later phase. If the owner would prefer week 10, after Rollout, that line has to change too.
- **What it did:** Review has Mia in weeks 1–2, at the same time as Study and before Big and Rollout. Her worst case in those weeks goes from 30 h to 60 h. The new dates are shown, and "Move dates" can correct them. With "Which one" left as Study, it starts in week 3.

### What was tried
- **Saved data:** a journal that's cut short, has a bit flipped or is missing, a second server on the same folder, a folder reached through a link, and a full or failing disk during a signature. Each worked, or was refused in words.
- **Accounts:** an invitation's link after the person is disabled, enabled, removed or invited afresh, ADMIN_EMAIL set to someone who's invited, and README.md's start command with its printed link. Also a session that ends under an open form, a demotion with a screen open, and Back after signing out.
- **Forms:** two people editing one reservation or link, a source that's decided while a proposal is being entered from it, a reload or a lost reply while entering one, odd numbers and names, and time zones at both ends of the day. 32 runs of random presses, of up to 400 steps each, gave no error.
- **Lists in Chromium:** filtering by 14 odd client names, "What if" by keyboard, and two lists of cover in one form. Sorting, searching and odd page numbers were tried in scenes.
- **Many deals:** with 150 people and 4,100 proposals, of which 1,600 were signed, the workload drew in 0.8 s. A signature took 0.05 s, and supposing 200 signatures took under 0.5 s.

A release, the Dockerfile, out/backup and a real mail relay weren't tried.

### For the owner to decide
Nothing rules these out, but they could hurt a user. The worst is first.

1. **Someone who is disabled can be given new signed work, with no warning.** The director disables Bo, and doesn't also set his hours to 0, as NOTES.md says to. "Reserve hours" still offers him, unmarked, and says "Bo has room for this, whatever else is signed." The deal can then be signed. "Find cover" does leave him out. Should "Reserve hours" mark him, or disabling offer to end his hours?
2. **A mistyped address can't be corrected, and blocks removal once hours are reserved.** Cy is invited at cy@exmaple.com, and Ann reserves him for Audit, which is then lost. No screen changes an address, and "Remove from team" is refused. The director has to invite a second Cy and restaff each reservation by hand, reopening Audit if the first Cy is ever to go.
3. **Time off is cancelled by one press, past weeks included.** Raj is away in weeks 0–3, and comes back in week 2. "Cancel" asks nothing, and the chart then gives him 40 h in weeks 0–1 too. Those can't be entered again, and there's no way to shorten time off.
4. **A phase that clashes with the one before it gets no warning until that one is signed.** Big's 30 h of Mia are moved to weeks 1–4, over Study's 30 h, so the two can never both be signed. Big's decision panel says only that it waits for Study. Its chart counts both, but the warning and its "Find cover" come once Study is signed.
5. **Offline, a reservation keeps its last verdict.** Choose Raj at 16 h, lose the network, and type 160. The form still says in green that "Raj has room for this", undimmed. A minute later the only sign of trouble is the page's general notice that it couldn't be brought up to date.
6. **"Add a later phase" on a two-year project is refused without saying why.** With a reservation in weeks 1–104, the form says "Everything has to start in the next two years.", though it has no date. Unticking the copy of the hours gets past it.
