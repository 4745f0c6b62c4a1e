# Share Grant Designer

A web page for designing how an employee's share grant vests. Choose the terms, and the staircase of
earned shares redraws. Drag leave, a company sale or a departure along it to see how the terms
interact. The page writes a plain summary and a dated schedule, and gives no tax or legal advice.

It's written in Stet, whose pages are experimental, and it has only been tried in Chromium.

    stet run --watch    # serves it at http://127.0.0.1:8080, and needs Node 22.15 or later
    stet test           # runs the tests
    stet prove          # proves the claims
    stet release        # writes the site to site/dist

## Using it

- **Terms** are on two tabs. *Common terms* has six sets to start from.
- **Events** are the flags. Drag one, type its date on its card, or move it with the arrow keys: a
  day at a time, or a month with Shift. Escape cancels a drag. *Sample stories* tries the edge cases.
- **Point at the staircase** to read the totals on any day.
- **Take it away** as a copied summary, a CSV file, a printout or a link.

There's no server. The design is saved in the browser, with undo, and a link carries it after the `#`.

## How shares are counted

Real plans differ on these points, and this page makes one choice for each.

- Each installment is dated from the start of the grant. A grant from January 31 vests on
  February 28, and then on March 31.
- Installments that fall in the waiting period vest together on its last day.
- A pause adds the days paused to each later installment's own date, so those dates may no longer
  share a day of the month. The schedule says where each one moved from.
- Leaves that overlap or touch are one absence, with one allowance of days before the pause.
- Installments that are held during leave count as unvested, so leaving before the return forfeits
  them, apart from any early release.
- An early release is a percentage of the shares that are unvested that day, rounded down. It comes
  off the end of the schedule, so the next installments keep their size.
- Protection after a sale includes its last day, runs on through leave, and doesn't cover resigning.
- On a single day, an installment comes first, then a sale, and then a departure.
- Events are kept as days since the start, so they move with the start date.

A grant has up to a billion shares, lasts 1 to 10 whole years, and starts between 1970 and 2199. A
story has up to four leaves of up to 730 days, one sale and one departure, all starting within 20
years.

## What's proved

These hold for all terms and all stories. Most are in
[promises.stet](site/src/rules/promises.stet).

- **The shares add up.** On every day, the vested, unvested and forfeited shares are whole numbers,
  none is negative, and they total the grant.
- **Vested shares are never taken back.** Their number never falls from one day to a later one.
  Adding, moving or removing events that begin after a day doesn't change that day's totals.
- **A short month shifts nothing.** Each installment is planned for the start's day of the month, or
  for the last day of a month that's too short to have it.
- **Installments vest when they're due.** Until there's a sale, a departure or a held leave, what has
  vested is exactly the planned installments so far, put off by the days that the clock was paused.
- **Someone who stays gets the whole grant,** whatever leave or sale there is.
- **Nothing vests before the waiting period ends,** unless there's a sale.
- **Rounding loses no share.** The three ways of rounding the running total keep it less than one
  share from the exact figure.
- **The schedule's entries** are in order, have each day's own totals, and account for every share
  that vests.

The proofs are about calculations that finish. That they always do, without a panic, is only tested.

## What's only tested

- Which days a leave pauses, what it holds, how much a sale or a dismissal releases, when the rest
  is forfeited, the yearly weights, and which way each rounding goes. These are checked against
  answers worked out by hand, and day by day against a separate plain model on generated designs.
- All that the page shows and does: the drawing, the summary, the schedule's rows and CSV, dragging,
  undo, saving and links. Page tests read these back.

Picking a date from the browser's own calendar has no test, since the test browser can only type one.

## The code

| In site/src | What it has |
|-|-|
| rules/ | The terms, the plan and the day-by-day history, with their claims. It has no vars or views. |
| words/ | The summary, each event's effect and the schedule's rows, as plain functions. |
| designer.stet | The design on the page, with its gestures, saving and undo. |
| chart/, panel/ and the rest | The views. |

The page uses Stet's look, data table, undo, tabs, menus, dialog, toasts, tooltips, shortcuts and
icons. It leaves out widgets/range_slider, which might have set a leave's dates, because a leave has
to move as a whole and ride on the staircase.
