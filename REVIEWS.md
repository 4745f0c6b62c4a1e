# Reviews

## 2027-01-09, at b0b3426

**No bug found.** All of this was tried on the built page, in Chromium.

- The ticket's six cases, mostly under From its first day.
- 3,000 generated designs, against a separate model written for this review, from README.md's rules.
  They had touching and overlapping leaves, events on the same day, short months, every term for
  leaving, and 1 to a billion shares. Each vesting date, its totals and the shares listed for each
  reason agreed. The cards' sentences were read, and not compared with the model.
- The largest design, which takes some 20 ms a change. A schedule of over 100 rows prints and copies
  in full.
- Double clicks, a number left half entered before another control is used, impossible dates, Escape
  in a drag, undo, reload, two tabs, and simulated touches at a phone's size.
- Replacing a saved design from a link and getting it back, an old link, links cut short, and saved
  text that can't be read.

### For the owner to decide

README.md names each of these, so they aren't counted as bugs. Unless it says otherwise, each has 4,800
shares from Jan 1, 2027, over four even years, monthly, with a one-year wait. Leave pauses the clock,
with 30 days allowed and From its first day.

1. **The same days away can give different shares, if they're entered as two leaves.** The employee
   resigns on Feb 5, 2028. With 40 days of leave from Dec 20, 2027, they keep **0**. With 20 days from
   Dec 20 and 20 from Jan 9, they keep **1,200**, since the waiting period ends before the second leave
   begins. The ticket says that the whole absence is measured, and the brief that a later event takes
   nothing back. This is README.md's open question, and the cards explain it.
2. **Pro rata can then pay for paused days.** With 20 days from Mar 20, 2028 and 20 from Apr 9, retiring
   on Apr 15 keeps **1,523**, and with one leave of 40 days, **1,458**. Taking nothing back needs only
   the 1,500 that had vested. The other 23 are for paused days, which the ticket says aren't served.
   They're paid so that leaving later never gives fewer shares.
3. **Under Catches up later and Forfeit, dying on leave loses every held share.** With 400 days of leave
   from Dec 1, 2027, and Death or disability on Dec 15, 2028, the employee keeps **0**, though 2,300 had
   fallen due. Forfeit is the default for that reason.
4. **Leave can earn more than work.** Under Catches up later, a sale on Jun 5, 2028 releases 50%, and
   the employee resigns on Jun 9. They keep 3,250 with no leave, and **3,400** with 90 days from Mar 10.
5. **A link with one wrong character can open as another grant, with no warning.** In the first
   screen's link, changing the 28th character after `design=` from `y` to `z` opens 13,000 shares in
   place of 12,000.
6. **Spare shares can outweigh the weights.** 100 shares under More late, with the spare ones first,
   earn 28, 12, 24 and 36. The summary says so.
