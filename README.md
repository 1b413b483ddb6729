# Bus Counts That Don't Balance

Surveyors count riders on and off a bus, and their totals rarely match. This page queues the trips
that don't balance, charts the passengers aboard each one, and proposes a small repair at its least
certain stops. It has no server, and keeps your work in the browser. It's written in Stet, whose
pages are experimental.

    stet run --watch    # serves the page, and needs Node 22.15 or later
    stet prove          # proves the claims
    stet test           # runs the tests, and needs Chromium
    stet release        # writes the site to site/dist

## Using it

The page opens on a made-up sample, which your first paste replaces.

1. **Paste counts** from a spreadsheet, or open a CSV file. Trips that balance are accepted at once.
2. In the **Queue**, accept each repair or order a recount. To redirect a repair, click a count to pin
   it, change a stop's certainty, or mark riders as staying on for the next trip.
3. **Routes** shows which routes need more surveying.
4. **Export** has the balanced trips, and a blank sheet for the recounts.

Undo takes back the last 50 steps, and `?` lists the keys. The counts have a row for each stop:

    route,departs,bus,stop,on,off,certainty
    5,07:30,B9,Depot,14,0,sure
    5,07:30,B9,Park Gate,9,4,guess
    5,07:30,B9,Terminus,0,17,fair

`route`, `departs`, `stop`, `on` and `off` are required. `certainty`, `bus`, `date`, `direction` and
`starting` (on a trip's first row) are optional, and other columns are ignored. A count is from 0 to
999, and a blank one is 0. A row with no route and no time continues the trip above, and a stop named
"Total" is skipped. A paste with a mistake in it adds nothing.

## The rules

These are proved, for every call that returns. The claims are in site/src/rules.

- In an accepted trip, the counts are whole numbers, none is negative, and the load never falls below
  zero, even between a stop's exits and its boardings.
- Its starting riders plus its boardings equal its exits plus the riders carried over.
- Its pinned counts are as they were counted. No decision overwrites what the surveyor wrote down, and
  only unpinning a count lifts its pin.
- A repair is found whenever one exists. So a trip in the queue is refused only if no counts at all
  could keep its pins and balance.
- Where two neighboring trips in the survey are linked, the riders carried over from the first are
  the starting riders of the second. Putting the trips in order and linking them is only tested.

These are only tested.

- The repair is the cheapest one. A change costs its square, and 5 times less at a fair stop than at
  a sure one, 30 times less at a guess, and less for a large count. The search is compared with a
  slow model on small trips. Its answer is checked on every call, and a proved but cruder repair
  stands in if the check fails.
- The page says when pins make a repair impossible, and marks pins that are enough to cause that.
- A paste doesn't overwrite an accepted trip's counts, or those of a trip in the queue that has pins.
  That's proved only of the step that replaces one trip.
- Reading a paste, writing the files, the routes' figures, saving, Undo, and all that's drawn.

## What the brief left open

- **Which is the next trip?** It's the next one surveyed with the same bus and date, if that leaves
  within two hours. Dates, buses and routes are compared as they're spelled. Changing how many stay
  on sends an accepted neighbor back to the queue, and a repair never changes that number.
- **When is a route surveyed enough?** When it has four good trips, which you can change, and no
  recount is owed. A good trip is accepted, with a repair of at most 10% of its boardings and exits.
  The page knows only the routes that have been pasted.
- **What does a recount do?** The trip isn't exported. New counts for it replace the old ones, pins
  and all. A new trip with the same route, direction and time also answers the order. If a recount
  confirms every number, reopen the trip, since pasting the same counts again changes nothing.

The page has been tried with 300 trips of 40 stops. A browser's storage holds about 5 MB, and the
page says so if it can't save.

## The code

site/src/rules has the rules, with no vars or views. Start at sheet.stet, and go on to reach.stet,
repair.stet, trip.stet and survey.stet. site/src/desk.stet has the state, and site/src/views draws it.

The page uses Stet's look, data table, code field, uploads, icons, dialogs, toasts, tabs, tooltips,
shortcuts and undo. It leaves these parts:

- **data_table, for the counts under the chart.** They're the chart's axis, with a column for each
  stop that has to line up with the drawing, where a table has a row for each.
- **zoomable.** It would shrink the counts with the picture. A long trip scrolls, under an overview.
- **panes.** The queue's rows are short, so there's nothing to gain by resizing it.
- **menus and combobox.** The only choice is among three certainties, which a plain select does.
- **tabs, for the queue's three lists.** They filter one list, inside a screen that's already a tab.
