# Bus Counts That Don't Balance

Surveyors count riders on and off a bus, and their totals rarely match. This page is for the
supervisor who has to settle them. It queues the trips that don't balance, charts the passengers
aboard each one, and proposes a small repair at its least certain stops. It then exports the balanced
trips, and shows which routes need more surveying. It has no server, and keeps your work in the browser.

## Running it

It's written in Stet, whose pages are experimental. The first command serves it at the address that
it prints.

    stet run --watch    # serves the page, and needs Node 22.15 or later
    stet prove          # proves the claims
    stet test           # runs the tests, and needs Chromium
    stet release        # writes the site to site/dist

## Repairing a trip

The page opens on a made-up sample, which your first paste removes unless you keep it.

1. Press **Paste counts**, and paste these rows. You could also copy cells from a spreadsheet, or open
   a CSV file.

       route,departs,bus,stop,on,off,certainty
       5,07:30,B9,Depot,14,0,sure
       5,07:30,B9,Park Gate,9,4,guess
       5,07:30,B9,Terminus,0,17,fair

   They have 23 riders getting on and only 21 getting off, so the preview says "1 trip will join the
   queue." A trip that balanced would be accepted at once.
2. Press **Add to the survey**. The page says "2 riders never got off." It proposes that 8 got on and
   5 got off at Park Gate, where the counts were a guess, and says "The repair changes the counts by 2
   in all, which is 5% of the 44 boardings and exits counted."
3. Press **Accept**. If you doubted the repair, you could first click a count to pin it, change a stop's
   certainty, or mark riders as staying on for the next trip. You could also order a recount.
4. Open **Export**. It says "1 balanced trip", with 22 boardings and 22 exits, and offers it as a file.
   It also has a blank sheet for any recounts, and the progress of any plan.
5. Open **Routes**. It says that route 5 needs "3 more trips". If you add a plan there, it says where
   and when to survey.

Undo takes back the last 50 steps, and `?` lists the keys.

## What's proved, and what's only tested

It's proved that an accepted trip balances, never has fewer than zero aboard, and keeps its pinned
counts, and that a repair is found whenever one exists. It's also proved that adding counts drops no
trip and overwrites no accepted one, that removing a trip takes no other, and that the numbers of trips
on each route and in each quota are the survey's. The rules below have lists of just what's proved.

Whatever isn't in those lists is at most tested. That includes reading a paste, the words of each
preview and question, that a repair is the cheapest one, saving, Undo, writing the files, and all
that's drawn. It's only tested, too, that each control calls its rule on the trip that's open.

The proofs are of claims on the functions that the page calls, nearly all in site/src/rules. They
cover every call that returns, and don't say that a call will.

## The rules

### Reading a paste

Counts have a row for each stop. `route`, `departs`, `stop`, `on` and `off` are required. `certainty`,
`bus`, `date`, `direction` and `starting` are optional, and other columns are ignored. A count is from
0 to 999, and a blank one is 0. A paste with a mistake in it adds nothing.

- A row with no route and no time continues the trip above, so it can't have another date, bus or
  direction.
- `starting` goes on a trip's first row. Below that, it has to be blank, 0 or the first row's number.
- A trip with no counts at all is skipped, and its stops aren't read.
- A trip may call at a stop twice, for the sake of loops, but can't be just the same stops two or more
  times over. So a second listing of a trip, just below the first and with a stop left out, is read as
  more of the same trip.
- A row whose stop is Total, Subtotal or Grand Total is skipped, whether it's singular or plural, in
  any letter case, and with or without a final colon. Several may follow a trip, but none can be in the
  middle of one. Any other name is a stop.
- A cell in quotes may run over several lines, as a note may. So two ditto marks (`"`) in a column are
  read as one cell, and **any rows inside it aren't read.** The preview of counts or of a plan warns of
  every such cell, with its first and last line, and you can still add it. Every other line is read as
  a row.
- Cancel leaves the dialog's text, and the next paste into the field is added to that. If several files
  are dropped on it, only the first is read, and it doesn't say so.

### Adding counts

A trip is known by its date, bus, time, route and direction. Those are compared as they're spelled,
here and in every other rule, so a trip can be there twice under two spellings. The order of a paste's
trips makes no difference.

These are proved, in intake.stet and survey.stet:

- The survey is in order, and has no trip twice. No paste, decision or change to who stays on drops a
  trip.
- A paste adds each trip that's new, and no other.
- A trip that you already have is skipped if its stops and counts are the same, even if its `starting`
  or `certainty` differs, so that an old sheet can't undo your work. It's also skipped if it's
  accepted, or if it's in the queue with a pin.
- Otherwise the pasted counts replace its own, pins and all, unless the numbers are the same, stop for
  stop. Then it takes just the stops' new names, and keeps its pins, its certainties and any order for
  its recount.
- A trip that's added or replaced has the pasted counts, and the pasted starting riders if there are
  any. It's accepted as counted if it balances, and joins the queue if not.
- A trip that's skipped, or isn't in the paste, keeps its counts and pins. Its riders can change, and
  so reopen it, only if the paste has a `starting` for a trip after it, or adds a trip beside an end that
  shows another trip's number. Nothing else about it changes, unless its order gains an answer.

The preview's warnings stand out from its other sentences. It warns of these:

- It will change a trip that you have: its counts, its stops' names, its pins, the riders at its ends
  or the order for its recount.
- It will skip new counts.
- It will skip the `starting` of a repeated or renamed trip, and that isn't what the trip will start
  with once the paste is in. It gives both numbers, and you can change it on the trip.
- A new trip may be there twice, as when a spreadsheet turns 2027-01-05 into 1/5/2027. That's one with
  the same route, direction, time, stops and counts as another, in the survey or in the paste, under a
  different date or bus. It compares the counts as they were counted, and not as repaired. It names
  the trip, with each date and bus, and you can still add it.
- A new trip leaves at the same time as another on its bus, or falls outside the plan.

### Repairs and decisions

The page proposes the cheapest repair. A change costs its square, and 5 times less at a fair stop than
at a sure one, 30 times less at a guess, and less for a large count. So a large sure count may be
repaired before a small fair one: with 30 on (sure), then 2 off (fair) and 27 off (sure), the 30
becomes 29. A repair never changes the riders at a trip's ends.

The search for that repair isn't proved. It's compared with a slow model on small counts, and with the
nearest other repairs on large ones. Its answer is checked on every call, and a proved but cruder
repair stands in if that doesn't balance.

These are proved, in sheet.stet, trip.stet, repair.stet, conflict.stet, queue.stet and survey.stet:

- An accepted trip's counts are whole numbers, none is negative, and the load never falls below zero,
  even between a stop's exits and its boardings. Its starting riders plus its boardings equal its exits
  plus the riders carried over. Its pinned counts are as they were counted.
- A trip has a fault just when its counts don't balance, and its loads are their running totals.
- A repair is found whenever one exists, and it leaves counts that already balance alone.
- A conflict is found just when there's no repair. The counts that it marks are pinned, and there's
  no repair until one of those is unpinned or the riders at the trip's ends change. It may mark more
  pins than it needs to.
- A trip in the queue can always have a count pinned or unpinned, a certainty set, or a recount ordered.
- Accepting takes the repair that's proposed, and is refused only if no counts could keep the pins and
  balance.
- A trip that has left the queue can be reopened, and takes none of those decisions until it is.
- None of them overwrites what the surveyor wrote down or touches another trip, and only unpinning a
  count lifts its pin.

The stops and numbers that explain a conflict or a fault are only tested, and so is which list each
status goes in.

### Riders who stay on

Two trips are *linked* if one is the next that was surveyed on the other's bus and date, and leaves
within two hours. So a 23:40 is linked to a 24:10, but not to the next day's 00:10. If a bus has two
trips at one time, they go in the order of their routes, and aren't linked to each other. Both may then
have the same riders at an end. **Rules marked † leave out such trips, and the ends that meet them.**

A number is *given* for a trip if you pasted or typed it there, even as 0. The page remembers it while
the trip shows a linked one's number in its place. An end's *own* number is the one that was last given
for it, or 0 if none was. That a starting 0 is remembered as given, unlike a blank, is only tested.

These are proved, in survey.stet and intake.stet:

- The riders carried over from a trip start the one that it's linked to.† Nobody is handed to another
  bus or day.
- Riders are aboard at a trip's end only if that number was given for that end, or for the end that
  it's linked to.†
- Setting how many stay on changes just that number, on both trips, and reopens either if it was
  accepted with another number. It counts as given only for the trip that it was set on.
- A new trip carries the next one's own starting riders. Unless its `starting` is pasted, it starts with
  the previous one's own "Staying on". It has nobody else aboard at its ends.†
- After a paste, each given number is still remembered, unless a `starting` for that trip replaces it.

A paste changes the riders of a trip that you already have, even one that it replaces, in just two ways:

- A new or replaced trip starts with its `starting`, which overrides the "Staying on" of the one before.
- If new trips depart between two linked ones, the two ends that had met go back to their own numbers.
  The new trips take their ends from those, and hand nobody to each other, unless one has a `starting`.

An accepted trip is reopened only if its riders end up different, and a queued one stays queued. A
reopened trip is like any other in the queue, so a later paste can replace its counts.

### Recounts

A trip that's sent for a recount isn't exported. The order ends if new numbers replace the trip's own.
It's *answered* by a trip that's added after it with the same route, direction and time, unless that
trip's date is earlier. The page can tell that only if both are real dates written as YYYY-MM-DD. With
any other spelling, or no date, even an old trip answers it.

These are proved, in intake.stet, orders.stet and removal.stet, except where "Older saves" differs:

- A recount stays owed through a paste, unless that has other numbers for the trip, or answers the order.
- An order's answers are just those trips. So one new trip answers every order that it may, and a trip
  that was already here answers none, even if its counts are replaced.
- No paste puts a trip that was sent for a recount back in the queue, or accepts it, with the numbers
  that it had, whatever its stops are called. So if a recount confirms every number, reopen the trip.
- A recount is owed again just when the last of its answers is removed. An answer counts even if it has
  since been recounted itself, and nothing leaves an order with an answer that has gone.

Orders are also compared with a plain model, through drawn histories with reloads. They have these limits:

- An old sheet can overwrite a recount while that's in the queue with no pin. The preview warns that a
  trip will replace earlier counts, without naming it, and no order comes back.
- A recount that replaces a trip's counts keeps its old "Staying on". The recount sheet has no place for
  those riders, so change the number on the trip if it's no longer right.
- On a recount sheet that's barely begun, one count, even a 0, makes the trip's other blanks 0. That
  replaces the old counts, and an empty trip balances, so it's accepted and is good.
- A recount that comes back dated 1/5/2027 answers its order, but fits no quota that has `days`.

### Removing a trip

"Remove this trip" is on the open trip, in each of the three lists. It asks first, gives the trip's
route, direction, time, date and bus, and names each other trip that will change. The trip goes with
its pins, its decisions and any order for its recount, and if you paste it again it's a new one. The
list then opens the trip that it would after Accept. A removal is one step for Undo, which brings back
the very same survey.

An end that met the removed trip goes back to its own number, unless it's now linked to another.
Removing one of a bus's two trips at one time leaves the numbers around the other as they are, if they
agree and were given for those trips. While a bus still has two trips at one time, they may keep a
number that came from the removed one.

These are proved, in removal.stet, desk.stet and app.stet:

- It's done only after a yes, takes out just one trip, and leaves the plan. That this is the trip that
  the question named is only tested.
- Every other trip keeps its counts, pins and certainties, and the numbers that were given for it are
  still remembered. One that showed the starting riders that were given for it still does.
- Riders change only on the removed trip's bus: at an end that faces it within two hours, or on a trip
  that left at the same time. The rules for riders who stay on still hold.
- If it departed between two trips that are now linked, they take the starting riders that were given
  for the later one, even as 0, or else the earlier one's own "Staying on".
- An accepted trip is reopened just when its riders change. Apart from a recount that's owed again, no
  other trip is reopened, accepted or ordered for a recount.

### The sample

While any sample trip is left, the queue, Routes and Export say so. Those trips count toward routes and
the plan, and they're exported. Each paste of counts or of a plan removes them unless you keep them, even
one that has nothing new.

They're removed in the order of their dates, buses and times, and before the paste goes in. That does
to your own trips what removing them one by one would, and the preview warns of each that changes. So
if it reopens a trip, the same paste can replace its counts.

These are proved, in intake.stet, removal.stet and desk.stet:

- A trip that a paste adds or replaces isn't the sample's. Every other stays whose it was, even if a
  paste skips it or renames its stops, or another trip is removed.
- Removing the sample takes all of its trips and none of yours, which keep their counts and pins.

That the page marks just the sample's trips as that is only tested.

### Routes

A *good* trip is accepted, with a repair of at most 10% of its boardings and exits. Without a plan, a
route's target is four good trips, which you can change, and the page knows only the routes that have
been pasted. The routes that need most come first.

With or without a plan, the heading says so if the rest depends on the queue. Only a trip that a route
or a quota is relying on holds it up. So surveying can be done while spare trips, or those outside the
plan, are still to review.

These are proved, in coverage.stet:

- A route's numbers of good, heavily repaired, waiting and recount trips are those in the survey, and
  no route that has one is left out.
- A route needs no more trips just when it owes no recount, and its good and waiting trips reach the
  target. If its good ones alone don't, it depends on the queue.

### The plan

Paste a plan anywhere in Routes, or open its file there. It has a row for each quota:

    route,direction,days,from,to,trips
    5,Out,Weekday,06:00,09:00,2
    5,In,,,,1
    9,,Saturday,,,3

- `route` and `trips` are required, and `trips` is how many good trips are wanted, from 1 to 99. The
  rest are optional, and a blank one fits every trip. `dir` and `day` are read as `direction` and
  `days`. Any other column is ignored, with a warning that names it, unless it's the progress file's own.
- A row whose route is a word for a total, as in counts, is skipped wherever it is.
- `days` is Weekday, Saturday or Sunday, in any letter case. A trip's day is that of its date, even at
  24:10. **A trip without a real YYYY-MM-DD date fits only a quota whose `days` is blank.**
- `from` and `to` are written like `departs`. A trip fits if it departs at or after `from`, and before
  `to`, which has to be later than `from`, or than 00:00 if that's blank.
- A plan with no quotas, with a mistake, or with two quotas that one trip could fit is refused, and the
  preview names the lines.

A new plan replaces the old one whole. Its preview warns of that, and of how many of your trips would
fall outside it. The preview of counts gives the route and direction of new trips that fall outside,
but doesn't say why they do.

These are proved, in plan.stet, progress.stet and desk.stet:

- A trip is placed in a quota just when it fits that one, and no trip fits two. Quotas that have been
  read make a plan unless there are none, or one trip could fit two of them.
- Each quota's four figures are those of the trips that fit it, and every other trip is under its route
  and direction, in "Outside the plan". Together they count each trip once, and a recounted one not
  at all.
- A quota needs its target less its good and waiting trips, or its recounts if those are more, so its
  spare trips help no other. The total is what the quotas need, plus the recounts outside the plan.
- Surveying is done just when every quota has its good trips and no recount is owed.
- Each route has just its own quotas, in the plan's order, and the routes that need most come first.
- Setting or removing a plan changes no trip, unless it removes sample trips, and it never takes one
  of yours.
- Replacing all the trips, as a paste, "Remove all trips" or loading the sample does, keeps the plan.

The heading shows that total. A route's own total has just its quotas, and not its recounts outside the
plan. Routes that tie keep the plan's order. Those two rules are only tested, against a plain model that
also checks the quotas' figures.

### Saving and Undo

The survey and its plan are saved, shared between tabs and undone together. Undo, Redo, "Remove all
trips" and loading the sample swap the whole survey for another, so they can take away trips and pins.

- If a tab has missed another's save, its next change is refused, and it shows the newer survey.
- If another tab changes the survey while a removal's question is open, a yes still means the trip that
  was named. You're asked again if it would now do more to other trips.
- A saved survey is checked as it's read. It's refused if an accepted trip doesn't balance, if its trips
  are out of order or repeated, if linked trips disagree, or if an end has riders that weren't given. So
  is one whose plan is empty or has quotas that overlap. The page says so, and shows the sample.
- The page has been tried with 600 quotas and 900 trips of 40 stops. A browser's storage holds about
  5 MB, and the page says so if it can't save, and asks before it's closed.
- The export is a backup of the plan alone, whose progress can be pasted back as the same plan. The
  trips' file has only accepted ones. Pasted back, it loses pins and the `carried` column, and its
  repairs pass as counted. Nothing else copies the survey out of the browser, and a browser that's
  killed can lose the last minute of it.

### Older saves

A survey that an earlier version saved still opens, but it may lack what the page now keeps track of.

- If it doesn't say which trip a number was given for, the number counts as given for both linked trips.
- A starting 0 that was saved before trips could be removed counts as a blank.
- If it doesn't mark each sample trip, its trips are all the sample's or all yours, as it was saved. One
  that had both kinds counts them all as yours.
- If it doesn't say which trips answered an order, that order gains no answers. It's owed again when a
  trip that could have been its recount is removed, and no other that's left could be, apart from
  recounted ones. This one is proved, in older_orders.stet, intake.stet and removal.stet.

## The code

site/src/rules has the rules, with no vars or views. Start at sheet.stet, and go on to reach.stet,
repair.stet, trip.stet and survey.stet. A survey's other parts are intake.stet for a paste, orders.stet
for recounts, and removal.stet. A paste's claims use the words in intake_terms.stet, and
intake_proof.stet only carries their proof. The plan is in plan.stet and progress.stet.

site/src/desk.stet has the state, and site/src/views draws it. The page's tests are in site/src, with a
file for each subject, and share steps.tests. The rules' tests are beside the rules, and share
examples.tests.

The page uses Stet's look, data table, code field, uploads, icons, dialogs, toasts, tabs, tooltips,
shortcuts and undo. It leaves these parts:

- **data_table, for the counts under the chart.** They're the chart's axis, with a column for each
  stop that has to line up with the drawing, where a table has a row for each.
- **data_table's groups, for a plan's routes.** Their heading is plain text and a count of rows, so
  route 5 with three quotas read as "5 3". A route's total is an ordinary row of the table instead.
- **zoomable.** It would shrink the counts with the picture. A long trip scrolls, under an overview.
- **panes.** The queue's rows are short, so there's nothing to gain by resizing it.
- **menus and combobox.** The only choice is among three certainties, which a plain select does.
- **tabs, for the queue's three lists.** They filter one list, inside a screen that's already a tab.
