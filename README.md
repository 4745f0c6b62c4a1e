# Share Grant Designer

Employees usually earn a grant of shares in installments, which is called vesting. This web page is
for the plan administrator who chooses a grant's terms. It draws the vested shares as a staircase, and
shows what leave, a sale of the company or a departure would do to them. You take away a dated
schedule and a plain summary. It gives no tax or legal advice.

## Run it

You need Stet, and Node 22.15 or later. Run this command, and open http://127.0.0.1:8080.

    stet run --watch

The page has no server, and saves your design in your browser. Stet's pages are experimental, and this
one has only been tried in Chromium.

## Design a grant

The first screen has a sample that starts in the current year. This example sets its own dates, so it
gives the same figures in any year. It finds out what someone keeps if they retire partway through.

1. **Choose the terms.** Under *Common terms*, choose *Classic*, which vests monthly for four years
   after a one-year wait. Set *Shares* to 4,800, and *Start date* to January 1, 2027.
2. **Clear the sample's events.** Under *Sample stories*, choose *Stays to the end*. The staircase
   climbs to 1,200 shares on January 1, 2028, and then by 100 a month. Point at it to read any day's
   totals.
3. **Try an event.** Click *Add departure*. On its card, set *Why* to *Retires*, and *Last day of work*
   to July 16, 2028. You can also drag its flag. The card says "The employee keeps 1,800 shares and
   forfeits 3,000."
4. **Change a term.** On the *Leaving* tab, give *Retires* the term *Pro rata*. The employee now keeps
   1,848 shares, because they served 15 of July's 31 days.
5. **Take away the schedule.** Click *Download CSV*. The file ends with these rows, which give the
   date, what happens, the shares that vest that day, and the vested, unvested and forfeited totals.

       2028-07-01,Installment,100,1800,3000,0
       2028-07-16,"Retires, releasing 48",48,1848,0,2952

You can also print the page, copy the summary, or copy a link that opens the same design.

## How shares are counted

Real plans differ on these points, and this page makes one choice for each.

### Installments

- Installments follow the chosen frequency and yearly weights, and a year with no weight earns nothing.
- Those that fall in the waiting period vest together on its last day.
- The running total is rounded down, to the nearest share or up, as you choose. Or each installment is
  rounded down, and the spare shares all go in the first or the last that has any weight.
- Spare shares can outweigh the weights. 100 shares weighted 10%, 20%, 30% and 40%, monthly and with
  the spare ones first, come to 28, 12, 24 and 36.
- On a single day, an installment comes first, then a sale, and then a departure.

### Leave

Leaves that overlap or touch are one absence. During an absence, vesting does one of three things.

- Under *Carries on*, installments vest as usual.
- Under *Catches up later*, they're held until the first day back, and count as unvested meanwhile.
- Under *Pauses*, each paused day moves each later installment by a day from its own date, so those
  dates may no longer share a day of the month.

Only an absence that's longer than the days allowed is paused. *After those days* pauses the days
beyond them. *From its first day* pauses all of it, up to the last day of work. It measures each leave
at its full length, even if the employee departs during it, but ignores one that starts after they left.

Under *From its first day*, it can take a later leave to make an absence too long. Installments that
vested before that leave keep their dates, and the rest move by the whole absence. The time served
stays where it had got to until it has been served again. With 30 days allowed, and 20 days of leave
from March 20 and 20 more from April 9, the April 1 installment stays, and May 1's moves to June 10.

### A sale

- A sale releases its percentage of what's unvested that day, rounded down.
- Protection, or the double trigger, does the same for someone who is let go, and for nobody else. It
  runs from the day of the sale through the last day of its months, even during leave.
- Both releases come off the end of the schedule, so the next installments keep their size.
- Shares that leave has put off are unvested too. So leave can swell a sale's release, and someone who
  leaves soon afterward can keep more than if they'd taken none.

### Leaving

Resigns and Dismissed for cause always have the term Forfeit. Let go, Retires, and Death or disability
can each have any of these.

- **Forfeit** releases nothing, not even installments that are being held.
- **Pro rata** waives the waiting period. It owes each completed period's installment, and a part of
  the next in proportion to the days served, rounded down. Periods follow the frequency from the start,
  even those that earn nothing.
- **Extra months** adds 1 to 24 to the whole months served, and owes what the plan vests in that many,
  so the waiting period still applies. A month is served on the start's day of the month, or on a
  shorter month's last day.
- **Everything** owes the whole grant.
- **Keep vesting** lets the installments go on. Any absence ends with the last day of work, held shares
  vest the next day, and later leave does nothing. A later sale releases its percentage, and protects
  nobody.

Paused days aren't served, but other days of leave are. On the last day of work, the term releases what
it owes less the installments that have vested, up to what's unvested. A sale's release isn't deducted.
Someone who is let go while protected gets the larger of the two releases, and a tie is put down to
protection. Except under Keep vesting, the rest is forfeited that day, and nothing changes after it.

## Rules that must always hold

1. On every day, the vested, unvested and forfeited shares are whole numbers that add up to the grant,
   and none is negative.
2. Vested shares are never taken back, and the time served never falls. Adding, moving or removing
   events that begin after a day doesn't change that day's totals. Making a leave longer isn't a later
   event, so under *From its first day* it can put off installments that fall earlier in that leave.
3. A short month shifts nothing. Each installment is planned for the start's day of the month, or for
   the last day of a shorter month, so a grant from January 31 vests on February 28 and then March 31.
   Shares vest only on such dates, put off by the days paused, apart from an early release and the day
   after a hold ends.
4. Someone who stays, or keeps vesting, ends with the whole grant, whatever leave or sale there is.
5. Nothing vests ahead of the plan, or before the waiting period ends, until there's a sale or a
   departure under Pro rata, Extra months or Everything.
6. For someone still employed, leave never makes an installment later by more than the days taken off.
7. When leave pauses the clock, an absence that's no longer than the days allowed changes no total on
   any day, whatever other leave there is.
8. The choice of where a pause starts changes no total when no days are allowed, or when leave doesn't
   pause the clock.
9. A sale never leaves the employee with fewer vested shares, on any day, than no sale would.
10. Leaving never loses a share that staying would have vested by the last day of work.
11. Leaving later for the same reason never ends with fewer shares, unless protection runs out between
    the two days.
12. No term gives fewer vested shares than Forfeit on any day, or changes a total before the departure.
13. Under any term but Forfeit, a leaver never loses an installment that was being held during leave.
14. What a card says was released agrees with the schedule, even when events share a day.
15. An old link or saved design keeps its schedule. If it was made before these choices existed, it
    opens with Forfeit for every reason, and with *After those days*.

## What's proved

These hold for all terms and all stories. Most of the claims are in
[promises.stet](site/src/rules/promises.stet).

- Rules 1 to 13 are proved. Rules 8 and 12 compare different terms, and assume that the installments
  planned before any event are the same under both, which is only tested.
- Each day's totals, the days paused, and what a sale, protection or a term releases all follow
  [How shares are counted](#how-shares-are-counted), as [rulebook.stet](site/src/rules/rulebook.stet)
  restates it. The installments follow the chosen weights and rounding. A proof can't tell whether those
  are the rules that a real plan has.
- The schedule has just the rows that [The fine points](#the-fine-points) lists, in order. Each has its
  own date's totals and the shares that vested that day.
- The counts of spare shares, and of shares that leave had put off at a sale, are exact. What the
  departure's card lists for each reason is what the whole story would end with for that reason.
- Working out the history, the rows, the CSV, the summary, the cards, and the staircase's extent and
  path always ends, without a panic. Nothing in rules/ or words/ can panic, even on a damaged link, so
  long as the page passes each function the values that it requires. That is only checked as it runs.

The proofs take Stet's libraries, such as its calendar, as given, and assume that there's enough memory.

## What's only tested

- Rules 14 and 15 are only tested, and so is the table of the months in each frequency.
- The words are tested on examples. On generated designs, most with events that meet, the figures on the
  cards and in the summary are compared with the downloaded schedule or the terms. Each row's words are
  compared with the story, and the CSV and the staircase's steps with the rows.
- Tests cover all that the page shows and does, including editing, undo, saving, links and layout, and
  that no view or handler panics. Their touches are Chromium's simulated ones, and not a real phone's.

The totals are also checked against answers worked out by hand, and day by day against a separate plain
model, in case the code and the rulebook share a mistake.

## Limits

A grant has up to a billion shares, lasts 1 to 10 whole years, and starts between 1970 and 2199. A story
has up to four leaves of up to 730 days, one sale and one departure, all starting within 20 years. A link
carries the design after its `#`, and has no checksum. One that's cut short is refused, but one with a
changed character can open as another design.

## The fine points

### What the page says

- The schedule has a row for the start, each day on which a total changes, the sale, the departure, and
  each absence's first day and first day back, until nothing is left unvested. Someone who has left has
  no rows for leave, though it's still drawn. A moved installment says where it moved from.
- An installment that comes to no shares isn't listed or counted, and the summary then says how far
  apart the others are.
- When there are spare shares, the summary says how many, lists what each year of a longer grant earns,
  and calls the percentages weights. Under *Catches up later*, it says who would forfeit held shares.
- Each leave's card describes the whole absence, and says when a later leave made it too long after
  shares had vested. The departure's card says when it counts paused days that had already been served.
- When a sale releases shares, its card and the summary say how many of the unvested ones leave had put
  off, if any. Those are the installments planned by the end of that day, less those that had vested.
- Under Keep vesting, the departure's card and the summary say how many shares a later sale releases,
  if any, and when.
- The staircase's axis gives percentages and shares, with a ≈ where a line falls between whole shares.

### Editing

- The arrow keys move a flag by a day, or by a month with Shift. Escape cancels a drag.
- Events are kept as days since the start, so they move with the start date, as the page says.
- *Add leave* puts the new leave after the others, without touching them. If they run to the end of the
  20 years, it takes the latest gap that it fits in.
- The first screen and all six common terms pause *After those days*. That choice is only offered while
  some days are allowed, and is remembered meanwhile.
- *Executive* gives Let go 12 extra months, Retires Pro rata, and Death or disability Everything. The
  first screen and the other common terms have Forfeit throughout. Extra months starts at 12 each time
  that it's chosen.
- Each change is saved as it's shown. A whole drag, slide or typed date is one step to undo. While a
  date's field is blank or out of range, the design keeps the date that it had.
- A shorter length can cut the waiting period, and any other length spreads custom weights. While only
  *Length* is changed, going back restores them. Any other change, even to an event or in another tab,
  starts afresh from what's shown, and so do Undo, Redo and a reload. A gesture that's put back, or
  changes nothing, doesn't.
- A touch on a slider that turns into a scroll, or is interrupted, is put back and leaves no step to
  undo, unless another change was finished or typed while that finger was down.
- If the saved design can't be read, each visit shows the sample and says so, until the design is
  changed. The message can be dismissed. After a change, the old text stays in the browser's storage,
  under `design.unread`.

### Layout

On a phone or an upright tablet, a row of the schedule takes two or three lines. Long words are set
smaller to fit, as far as they can still be read, so a day with three or more things on it can take
another line. The schedule becomes a table from about 860 pixels. From 640 up, it never scrolls sideways
or cuts a number short, and an installment takes three lines at most, unless it shares its day with an
event.

## Working on the code

    stet test --scripts   # runs the tests, and then tries a release
    stet prove            # proves the claims
    stet release          # tests and proves, and writes the site to site/dist

The tests need Chromium, and take some minutes. Only a release holds the code to its `must not panic`
lines, which is why the tests try one. Serve site/dist at the top of its site, and not in a folder.

| In site/src | What it has |
|-|-|
| rules/ | The terms, the plan and the day-by-day history, with their claims and proofs. |
| words/ | The summary, each event's card and the schedule's rows, as plain functions. |
| editing/ | Every change to the design, with its gestures, undo and saving. |
| designer.stet | The design on the page, and what follows from it. |
| chart/, panel/ and the rest | The views. |

The rulebook, the spec functions, the model in promises.tests and the tests that read the schedule back
repeat the code on purpose, so never merge them with it. The release needs app.stet's import of the
promises.

The page uses Stet's look, data table, undo, tabs, menus, dialog, toasts, tooltips, shortcuts and icons.
It leaves out widgets/range_slider, which might have set a leave's dates, because a leave has to move as
a whole and ride on the staircase.
