# Reviews

## 2027-01-09, at b0b3426

**No bug found.** All of this was tried on the built page, in Chromium.

- The ticket's six cases, mostly under From its first day.
- 3,000 generated designs, against a separate model written for this review, from README.md's rules.
  They had touching and overlapping leaves, events on the same day, short months, every term for
  leaving, and 1 to a billion shares. Each vesting date, its totals and the shares listed for each
  reason agreed. The cards' sentences were read, and not compared with the model.
- The largest design, which takes some 20 ms a change. A schedule of over 100 rows prints and copies
  in full.
- Double clicks, a number left half entered before another control is used, impossible dates, Escape
  in a drag, undo, reload, two tabs, and simulated touches at a phone's size.
- Replacing a saved design from a link and getting it back, an old link, links cut short, and saved
  text that can't be read.

### For the owner to decide

README.md names each of these, so they aren't counted as bugs. Unless it says otherwise, each has 4,800
shares from Jan 1, 2027, over four even years, monthly, with a one-year wait. Leave pauses the clock,
with 30 days allowed and From its first day.

1. **The same days away can give different shares, if they're entered as two leaves.** The employee
   resigns on Feb 5, 2028. With 40 days of leave from Dec 20, 2027, they keep **0**. With 20 days from
   Dec 20 and 20 from Jan 9, they keep **1,200**, since the waiting period ends before the second leave
   begins. The ticket says that the whole absence is measured, and the brief that a later event takes
   nothing back. This is README.md's open question, and the cards explain it.
2. **Pro rata can then pay for paused days.** With 20 days from Mar 20, 2028 and 20 from Apr 9, retiring
   on Apr 15 keeps **1,523**, and with one leave of 40 days, **1,458**. Taking nothing back needs only
   the 1,500 that had vested. The other 23 are for paused days, which the ticket says aren't served.
   They're paid so that leaving later never gives fewer shares.
3. **Under Catches up later and Forfeit, dying on leave loses every held share.** With 400 days of leave
   from Dec 1, 2027, and Death or disability on Dec 15, 2028, the employee keeps **0**, though 2,300 had
   fallen due. Forfeit is the default for that reason.
4. **Leave can earn more than work.** Under Catches up later, a sale on Jun 5, 2028 releases 50%, and
   the employee resigns on Jun 9. They keep 3,250 with no leave, and **3,400** with 90 days from Mar 10.
5. **A link with one wrong character can open as another grant, with no warning.** In the first
   screen's link, changing the 28th character after `design=` from `y` to `z` opens 13,000 shares in
   place of 12,000.
6. **Spare shares can outweigh the weights.** 100 shares under More late, with the spare ones first,
   earn 28, 12, 24 and 36. The summary says so.

## 2027-01-09, at a58c30e

A second review, of what the first didn't try. **One bug, which is in publishing the page.** No wrong
count or lost design was found.

### Bug: `stet release` fails, so there's no site to publish

- **Input.** Run `stet release` in a clean clone.
- **Right answer.** README.md says that it "writes the site to site/dist".
- **What it did.** It exited with 1, and made no site/dist:

      site/src/rules/plan.stet:43:92: error: unproved: Can't prove that `shares` satisfies the
      `where` clause of `ShareCount`. …
      not releasable: A release rejects 1 unproved guard (Where 1), in plan.Plan.new (1).
      release: FAILED at site/src/rules/plan.stet:43:92 (unproved).

  `stet release --fresh --no-tests`, which uses no cache, fails in the same way. `stet prove --thorough`
  and `stet build` both pass, so the gate doesn't show it. It also fails at 1f5b778, before the present
  ticket. That guard never failed on the page.

### Tried

All of this was on the page from `stet build`, in Chromium.

- The cards' sentences, on 12,657 generated designs. Their figures and dates were compared with the
  schedule, and sentences such as "changes nothing" with the same design without that event. The
  periods and months said to be served weren't compared. Points 1 and 2 below are all that differed.
- 76 random sessions of 40 clicks, keys and drags. After each, the page was compared with a fresh load
  of what it had saved, and every step was undone and redone. In three, the schedule drew its rows only
  as they were scrolled to. None was missing, on the screen or when printing.
- Storage that's full or blocked, five time zones and locales, odd ways of writing a number, and the
  downloaded CSV against the table.
- 19 malformed or out-of-range links, which were all refused. A second link while the first one's
  question is open, Back after a link, and a link opened in a second tab.
- Widths from 320 to 1,920 pixels, and an A4 printout of a billion shares from dark mode.

### For the owner to decide

None of these is counted as a bug. Each starts from the first screen, as it opens in 2027.

1. **The sale's card can say "Nothing is released on the day" when shares are.** Move Let go to the
   sale's day, Jun 29, 2029. Protection releases 2,875 that day, as the next card says. The sentence is
   true only of the sale itself.
2. **Keep vesting's card doesn't mention a later sale.** Give Let go that term, move it to Jan 1, 2028,
   and have the sale release 100%. The card says "The last 12,000 go on vesting until Jun 29, 2029",
   though 5,000 of them come from the sale on that day.
3. **Correcting the start date moves every event, even one whose date was typed.** Starting on Feb 28
   moves the sale from Jun 29 to Jul 27, 2029. README.md names this rule, and the page doesn't.
4. **On an upright tablet, Forfeited is out of sight.** From 769 to about 860 pixels wide, the schedule
   has to be scrolled sideways to read it. At 810, the last row shows 10,000 and 0, and not the 2,000
   forfeited. From 640 to 768, each row takes five lines.
