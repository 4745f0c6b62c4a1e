# Share Grant Designer

A web page for designing how an employee's share grant vests. Choose the terms, and the staircase of
earned shares redraws. Drag leave, a company sale or a departure along it to see how the terms
interact. The page writes a plain summary and a dated schedule, and gives no tax or legal advice.

It's written in Stet, whose pages are experimental, and it has only been tried in Chromium.

    stet run --watch    # serves it at http://127.0.0.1:8080, and needs Node 22.15 or later
    stet test           # runs the tests
    stet prove          # proves the claims
    stet release        # writes the site to site/dist

A release also runs the proofs and the tests, so it needs Chromium, and the first takes some minutes.
Serve site/dist at the top of its site, and not in a folder.

## Using it

- **Terms** are on three tabs. *Common terms* has six sets to start from.
- **Events** are the flags. Drag one, type its date on its card, or move it with the arrow keys: a
  day at a time, or a month with Shift. Escape cancels a drag. *Sample stories* tries the edge cases.
- **Add leave** puts the new leave after the others, without touching them. If they run to the end
  of the 20 years, it takes the latest gap that it fits in.
- **Point at the staircase** to read the totals on any day. Its axis gives percentages and shares,
  with a ≈ where a line falls between two whole shares.
- **Take it away** as a copied summary, a CSV file, a printout or a link.

On a phone, a row of the schedule takes two or three lines. Long words are set smaller to fit, down to
a size that can still be read, so a day with three or more things on it can run to another line. An
upright tablet has the same rows, and the schedule becomes a table from about 860 pixels. From 640 up,
it never scrolls sideways or cuts a number short, and an installment takes three lines at most, unless
it shares its day with an event.

There's no server. Each change is saved in the browser as it's shown, and a link carries the design
after the `#`. A whole drag, slide or typed date is one step to undo. While a date's field is blank or
out of range, the design keeps the date that it had.

If the saved design can't be read, the page shows the sample and says so, until the message is
dismissed or the design is changed. Each visit says so again until there's been a change. The old text
then stays in the browser's storage, under `design.unread`.

A touch on a slider that turns into a scroll, or is interrupted, is put back and leaves no step to
undo. The exception is when another change has been finished, or typed, while that finger was down.

A shorter length can cut the waiting period, and any other length spreads custom weights. While only
*Length* is changed, each length is worked out from the terms before its first move, so going back
restores them. Any other change, even to an event or in another tab, starts afresh from what's shown,
and so do Undo, Redo and a reload. A gesture that's put back, or changes nothing, doesn't.

## How shares are counted

Real plans differ on these points, and this page makes one choice for each.

- Each installment is dated from the start of the grant. A grant from January 31 vests on
  February 28, and then on March 31.
- Installments that fall in the waiting period vest together on its last day.
- An installment that comes to no shares isn't listed or counted, so a small grant's may be further
  apart than the chosen frequency. The summary then says how far.
- Spare shares all go in one installment, so they can outweigh the yearly weights. 100 shares
  weighted 10%, 20%, 30% and 40%, monthly and with the spare ones first, come to 28, 12, 24 and 36.
  When any are left over, the summary says how many, lists what each year of a longer grant earns,
  and calls the percentages weights.
- A pause moves each later installment day for day from its own date, so those dates may no longer
  share a day of the month. The schedule says where each one moved from.
- Leaves that overlap or touch are one absence, with one allowance of days. Each of their cards
  describes the whole absence.
- Installments that are held during leave count as unvested, so leaving before the return forfeits
  them under Forfeit, apart from any early release. The summary says so under *During leave*.
- A sale or protection releases a percentage of what's unvested that day, rounded down. It comes
  off the end of the schedule, so the next installments keep their size.
- Shares that leave has put off are unvested too, so leave can swell a sale's release, and someone
  who leaves soon afterward can keep more than if they'd taken none. When a sale releases shares, its
  card and the summary say how many of the unvested ones leave had put off, if any.
- Protection after a sale includes its last day, runs on through leave, and covers only Let go.
- On a single day, an installment comes first, then a sale, and then a departure.
- Events are kept as days since the start, so they move with the start date. A sentence under
  *Start date* says so.

### Days allowed

When leave pauses the clock, an absence that's no longer than the days allowed pauses nothing. If any
days are allowed, there's a choice of how a longer one pauses.

- **After those days** pauses only the days beyond them. The common terms, the first screen, and links
  and saved designs from before there was a choice have this.
- **From its first day** pauses every day of it, up to the last day of work. Each leave is measured at
  its full length, even if the employee departs during it. One that starts after the last day of work
  isn't counted. The choice is remembered while it isn't offered.

It can take a later leave to make an absence too long. All its days are still paused, but that leave
takes nothing back. Installments that vested before it began keep their dates, and the time served
stays where it had got to until it has been served again. The remaining installments move by the
whole absence. With 30 days allowed, and 20 days of leave from March 20 and 20 more from April 9, the
April 1 installment stays, and May 1's moves to June 10. The cards say when this has happened.

These must always hold:

- An absence that's no longer than the days allowed never moves a date.
- A later leave never undoes what was earned before it began, whether vested shares or time served.
- The choice changes no count when no days are allowed, or when leave doesn't pause the clock.

### Leaving

Resigns and Dismissed for cause always forfeit what's unvested. Let go, Retires, and Death or
disability each have one of these terms.

- **Forfeit** releases nothing.
- **Pro rata** waives the waiting period. It owes each completed period's installment, and the next
  one's times the days served in that period over all its days, rounded down. Periods follow the
  frequency from the start, even those that earn nothing.
- **Extra months** adds 1 to 24 to the whole months served, and owes what the plan vests in that many,
  so the waiting period still applies. A month is served on the start's day of the month, or a shorter
  month's last day. Each time this term is chosen, it starts at 12.
- **Everything** owes the whole grant.
- **Keep vesting** forfeits nothing, and installments go on. Any absence ends with the last day of
  work, without a row, and held shares vest the next day. Later leave does nothing and has no rows,
  though it's still drawn. A later sale releases its percentage, and protects nobody. If it releases
  any shares, the departure's card and the summary say how many, and when.

Paused days aren't served, but other days of leave are, and the time served never falls. On the last
day of work, after any installment and sale, the term releases what's owed less the installments that
have vested, up to what's unvested. A sale's release isn't deducted. Except under Keep vesting, the
rest is then forfeited.

Someone who is let go while protected gets the larger of the two releases, and a tie is put down to
protection. Under Keep vesting, protection's release comes off the end, and the rest goes on vesting.

*Executive* gives Let go 12 extra months, Retires Pro rata, and Death or disability Everything. The
other common terms, the first screen, and links and saved designs from before there were such terms
have Forfeit throughout.

These must always hold:

- Leaving later for the same reason never ends with fewer shares, unless protection has run out.
- No term gives fewer vested shares than Forfeit on any day, or changes any day before the departure.
- What a card says was released agrees with the schedule, also when events share a day.
- Old links and saved designs have the same schedule as before.

### Limits

A grant has up to a billion shares, lasts 1 to 10 whole years, and starts between 1970 and 2199. A
story has up to four leaves of up to 730 days, one sale and one departure, all starting within 20
years. A link has no checksum: one that's cut short is refused, but one with a changed character can
open as another design.

## What's proved

These hold for all terms and all stories. Most are in
[promises.stet](site/src/rules/promises.stet). Those about amounts hold the code to
[rulebook.stet](site/src/rules/rulebook.stet), which restates
[How shares are counted](#how-shares-are-counted) as definitions. A proof can't tell whether those are
the rules that a real plan has.

**The brief's three promises**

- **The shares add up.** On every day, the vested, unvested and forfeited shares are whole numbers,
  none is negative, and they total the grant.
- **Vested shares are never taken back.** Their number never falls from one day to a later one.
  Adding, moving or removing events that begin after a day doesn't change that day's totals. Making a
  leave longer isn't a later event: under From its first day, it can put off installments that fall
  earlier in that leave.
- **A short month shifts nothing.** Each installment is planned for the start's day of the month, or
  for the last day of a month that's too short to have it. Shares really vest only on such dates,
  put off by the days paused, apart from an early release and the day after a hold ends.

**What the employee gets, and when**

- **Installments follow the chosen weights and rounding.** The running total is rounded down, to the
  nearest share or up, as chosen. Or each installment is rounded down, and the spare shares go in
  the first or the last that has any weight. A year with no weight earns nothing.
- **The count of spare shares** is exactly the extra that this first or last installment gets.
- **Days are paused** only when leave pauses the clock, and only in an absence that's longer than the
  days allowed. After those days pauses the days beyond them, and From its first day pauses them all.
- **Each paused day puts off later installments by a day.** Under From its first day, an absence is only
  too long once the leave that makes it so has begun. Until then, installments still vest and time is
  still served, and neither is taken back. Installments after the absence move by all of it.
- **Installments vest when they're due.** On every day before a departure, what has vested is exactly
  the installments so far, put off by any pause or hold, and what a sale released, up to the whole
  grant. Nothing is forfeited.
- **A sale releases** its percentage of the shares that are unvested that day, rounded down.
- **The count of shares that leave had put off** at a sale is the installments planned by the end of
  that day, less those that had vested. It's never more than was unvested, and is zero with no leave.
- **Protection offers** its percentage of the unvested shares, rounded down, to someone who is let go
  from the day of a sale through the last day of protection, and to nobody else.
- **Each reason's term offers** [what it owes](#leaving) less the installments that have vested, up to
  what's unvested. The leaver gets this or protection's offer, whichever is larger, and a tie is put
  down to protection.
- **A departure forfeits all the rest** on its own day, and no total changes after it. Under Keep
  vesting it forfeits nothing, and installments and a later sale go on, with no more leave.
- **The shares that the departure's card lists for each reason** are what the whole story would end
  with for that reason.

**What can't happen**

- Someone who stays, or keeps vesting, never ends with less than the whole grant, whatever leave or
  sale there is.
- Nothing vests ahead of the plan, or before the waiting period ends, until there's a sale or a
  departure under Pro rata, Extra months or Everything.
- Leave never makes an installment later by more than the days taken off, for someone still employed.
- When leave pauses the clock, an absence that's no longer than the days allowed never changes a total
  on any day, whatever other leave there is.
- The choice of where a pause starts never changes a total when no days are allowed, or when leave
  doesn't pause the clock.
- A sale never leaves the employee with fewer vested shares, on any day, than no sale would.
- Leaving never loses a share that staying would have vested by the last day of work.
- Leaving later for the same reason never ends with fewer shares, unless protection runs out between
  the two days.
- No term gives fewer vested shares than Forfeit on any day, or changes a total before the departure.
- Under any term but Forfeit, a leaver never loses an installment that was being held during leave.
  Under Forfeit they can, since it hasn't vested.

Two of these compare different terms: the choice of where a pause starts, and a term against Forfeit.
Both assume that the installments planned before any event are the same either way, which is only
tested.

**The schedule and the calculations**

- **The schedule has a row** for the start, each day on which a total changes, the sale, the departure,
  and each absence's first day and first day back, up to the day when nothing is left unvested. Leave
  after the last day of work has none. The rows are in order, and each has its own date's totals and
  the shares that vested that day. Their words, such as "moved from", are only tested.
- **The calculations finish.** Working out the history, the rows, the CSV, the summary with each
  event's card, and the staircase's extent and path always ends, without a panic.
- **Nothing in rules/ or words/ can panic,** even on a damaged link, so long as the page passes each
  function the values that it requires. That the page does is only checked as it runs.

The proofs take Stet's libraries, such as its calendar, as given, and assume that there's enough
memory. They take the months in each frequency from the code's own table, which is only tested. They
don't cover how the page shows any of this.

## What's only tested

- **The words.** On generated designs, the figures on the cards and in the summary are compared with
  the downloaded schedule or with the terms, and each row's description with the story. Most of
  those designs have events that fall on the same days, or short leaves that run into each other. That
  includes when spare shares, and shares that leave put off, are mentioned, the days that a leave is
  said to pause, the periods, days and months that a leaver is said to have served, when a sale is said
  to release nothing, and what a later one releases under Keep vesting. The wording is checked on
  examples.
- **The CSV and the staircase's steps** are compared with the rows, on generated designs too.
- **Old links and saved designs.** One from before the terms for leaving opens with Forfeit throughout,
  and one from before the choice of pause with After those days. Each has the schedule that it had.
- **Editing a design:** moving, adding and removing events, the common terms and sample stories, and
  that custom weights keep their shape when the length changes. So is that a link reads back the same.
- **All that the page shows and does:** the drawing and its shaded periods, the table, dragging, undo,
  saving and links, and that no view or handler panics. Page tests read these back. They also leave
  each kind of gesture unfinished, to see that it's saved and that the next one doesn't disturb it.
  They scroll from every slider and interrupt it, move *Length* after each kind of other change, and
  open saved text that can't be read. Touches are Chromium's simulated ones, and not a real phone's.
  The schedule's fit is measured at 50 widths from 640 pixels up, with up to a billion shares.

Only a release holds the code to its `must not panic` lines, so `stet test --scripts` releases a
fresh copy of the project, and opens that site in Chromium.

The totals are also checked against answers worked out by hand, and day by day against a separate
plain model. That guards against a mistake that the code and the rulebook share.

## The code

| In site/src | What it has |
|-|-|
| rules/ | The terms, the plan and the day-by-day history, with their claims and proofs. It has no vars or views. |
| words/ | The summary, each event's effect and the schedule's rows, as plain functions. |
| designer.stet | The design on the page, with its gestures, saving and undo. |
| chart/, panel/ and the rest | The views. |

The page uses Stet's look, data table, undo, tabs, menus, dialog, toasts, tooltips, shortcuts and
icons. It leaves out widgets/range_slider, which might have set a leave's dates, because a leave has
to move as a whole and ride on the staircase.
