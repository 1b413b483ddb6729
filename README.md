# Bus Counts That Don't Balance

Surveyors count riders on and off a bus, and their totals rarely match. This page queues the trips
that don't balance, charts the passengers aboard each one, and proposes a small repair at its least
certain stops. It has no server, and keeps your work in the browser. It's written in Stet, whose
pages are experimental.

    stet run --watch    # serves the page, and needs Node 22.15 or later
    stet prove          # proves the claims
    stet test           # runs the tests, and needs Chromium
    stet release        # writes the site to site/dist

## Using it

The page opens on a made-up sample, which your first paste removes unless you keep it.

1. **Paste counts** from a spreadsheet, or open a CSV file. Trips that balance are accepted at once.
2. In the **Queue**, accept each repair or order a recount. To redirect a repair, click a count to pin
   it, change a stop's certainty, or mark riders as staying on for the next trip.
3. **Routes** shows which routes need more surveying. Add a plan there, and it says where and when.
4. **Export** has the balanced trips, a blank sheet for the recounts, and the plan's progress.

Undo takes back the last 50 steps, and `?` lists the keys. The counts have a row for each stop:

    route,departs,bus,stop,on,off,certainty
    5,07:30,B9,Depot,14,0,sure
    5,07:30,B9,Park Gate,9,4,guess
    5,07:30,B9,Terminus,0,17,fair

`route`, `departs`, `stop`, `on` and `off` are required. `certainty`, `bus`, `date`, `direction` and
`starting` (on a trip's first row) are optional, and other columns are ignored. A count is from 0 to
999, and a blank one is 0. A row with no route and no time continues the trip above, so it can't have
another date, bus or direction. Below a trip's first row, a `starting` has to be blank, 0 or the first
row's number. A paste with a mistake in it adds nothing. A trip with no counts at all is skipped, and
its stops aren't read.

A trip may call at a stop twice, for the sake of loops, but can't be just the same stops two or more
times over. So a second listing of a trip, just below the first and with a stop left out, is read as
more of the same trip.

A row whose stop is Total, Subtotal or Grand Total is skipped, whether it's singular or plural, in any
letter case, and with or without a final colon. Several may follow a trip, but none can be in the
middle of one. Any other name is a stop.

A cell in quotes may run over several lines, as a note may. So two ditto marks (`"`) in a column are
read as one cell, and **any rows inside it aren't read.** The preview of counts or of a plan warns of
every such cell, with its first and last line, and you can still add it.

### Removing a trip

"Remove this trip" is on the open trip, in each of the three lists. It asks first, and gives the trip's
route, direction, time, date and bus. The trip goes with its pins, its decisions and any order for its
recount, and if you paste it again it's a new one. The list opens the trip that it would after Accept.
A removal is saved, shared between tabs, and one step for Undo. The plan stays, and what's left of the
sample is still the sample.

Every other trip keeps its counts and its pins. Two things about it can change, and the question names
each trip that's affected:

- **The riders at its ends.** An end that met the removed trip goes back to the number last given for
  that end itself, or to 0. If the trips on either side are now linked, they take the later one's
  starting riders if you pasted or typed those, even as 0, and otherwise the earlier one's "Staying
  on". An accepted trip that changes goes back to the queue. Removing one of a bus's two trips at one
  time leaves the numbers around the other as they are, if they agree and were given for those trips.
  While a bus still has two trips at one time, they may keep a number that came from the removed one.
- **Its recount.** An order stays answered just when a trip that's left was added after the order and
  could answer it, even one that has since been recounted itself. Otherwise it's owed again.

### The sample

A sample trip stays one until it's removed, or a paste replaces its counts. A paste that skips it or
renames its stops leaves it the sample's. While any is left, the queue, Routes and Export say so, and
each paste of counts or of a plan offers to remove them, even one that has nothing new.

That removes only them, in the order of their dates, buses and times, and before the paste goes in. It
does to your own trips what removing them one by one would, and the preview names each that changes.
So if that reopens a trip, the same paste can replace its counts. A survey that was saved with both
kinds before the page kept track of this counts them all as yours.

### The plan

Paste a plan anywhere in Routes, or open its file there. It has a row for each quota:

    route,direction,days,from,to,trips
    5,Out,Weekday,06:00,09:00,2
    5,In,,,,1
    9,,Saturday,,,3

- `route` and `trips` are required, and `trips` is how many good trips are wanted, from 1 to 99. The
  rest are optional, and a blank one fits every trip. `dir` and `day` are read as `direction` and
  `days`. Any other column is ignored, and the preview names it, unless it's the progress file's own.
- A row whose route is a word for a total, as above, is skipped wherever it is.
- Routes and directions are compared as they're spelled.
- `days` is Weekday, Saturday or Sunday, in any letter case. A trip's day is that of its date, even at
  24:10. **A trip without a real YYYY-MM-DD date fits only a quota whose `days` is blank.**
- `from` and `to` are written like `departs`. A trip fits if it departs at or after `from`, and before
  `to`, which has to be later than `from`, or than 00:00 if that's blank.
- A plan with no quotas, with a mistake, or with two quotas that one trip could fit is refused, and the
  preview names the lines.

A new plan replaces the old one whole, and removes the sample trips unless you keep them. Nothing
else about it changes a trip. It's saved, shared between tabs and undone with the survey. Pasting counts, removing
all trips and loading the sample leave it in place.

Each trip counts once, in the quota that it fits or under "Outside the plan", and a recounted one
counts nowhere. A quota needs what a route would, with `trips` as its target, so its spare trips help
no other. The routes whose quotas need most come first, and ties keep the plan's order. The heading
adds up all that the quotas need and the recounts that are owed outside the plan. It says that
surveying is done only when every quota has its good trips and no recount is owed. With or without a
plan, it says so if the rest depends on the queue.

The preview of counts warns of new trips that fall outside the plan, and the preview of a plan says how
many of your trips would. The plan's progress, from Export, can be pasted back as the same plan.

## The rules

### Proved

The claims are in site/src/rules, on the functions that the page calls. They cover every call that
returns, and don't say that a call will. Reading a paste, saving, drawing the page and writing the
files are only tested.

Two trips are *linked* if one is the next on the other's bus that day, and leaves within two hours. A
number is *given* for a trip if you pasted or typed it there. The page remembers it, even while the
trip shows a linked one's number in its place. **Rules marked † leave out a bus's two trips at one
time, and the ends that meet those.**

**An accepted trip** (sheet.stet, trip.stet)

- Its counts are whole numbers, none is negative, and the load never falls below zero, even between a
  stop's exits and its boardings.
- Its starting riders plus its boardings equal its exits plus the riders carried over.
- Its pinned counts are as they were counted.

**Repairs** (repair.stet, conflict.stet)

- A repair is found whenever one exists, and it leaves counts that already balance alone.
- A conflict is found just when there's no repair. The counts that it marks are pinned, and there's
  no repair until one of those is unpinned or the riders at the trip's ends change. It may mark more
  pins than it needs to.

**Decisions** (survey.stet, trip.stet)

- A trip in the queue can always have a count pinned or unpinned, a certainty set, or a recount ordered.
- Accepting takes the repair that's proposed, and is refused only if no counts could keep the pins and
  balance.
- A trip that has left the queue can be reopened, and takes none of those decisions until it is.
- None of them overwrites what the surveyor wrote down or touches another trip, and only unpinning a
  count lifts its pin.

**Riders who stay on** (survey.stet)

- The survey is in order, and no two trips have the same date, bus, time, route and direction. Those
  are compared as they're spelled, so a trip can still be there twice under two spellings.
- No decision, paste or change to who stays on drops a trip.
- The riders carried over from a trip start the one that it's linked to.† Nobody is handed to another
  bus or day.
- Riders are aboard at a trip's end only if that number was given for that end, or for the end that
  it's linked to.†
- Setting how many stay on changes just that number, on both trips, and reopens either if it was
  accepted with another number. It counts as given only for the trip that it was set on.

**Adding a paste** (intake.stet)

- It adds each trip that's new, and no other.
- A trip that you already have is skipped if its stops and counts are the same, if it's accepted, or
  if it's in the queue with a pin. Otherwise the pasted counts replace its own, pins and all, unless
  the numbers are the same, stop for stop. Then it takes the stops' new names, and keeps its pins, its
  certainties and any order for its recount.
- No paste puts a trip that was sent for a recount back in the queue, or accepts it, with the numbers
  that it had.
- A trip that's added or replaced has the pasted counts, and the pasted starting riders if there are
  any. It's accepted as counted if it balances, and joins the queue if not.
- A new trip carries the number that was given for the start of the next one. Unless its own is
  pasted, it starts with the number that was given for the end of the one before. It has nobody else
  aboard at its ends.†
- A trip that's skipped, or isn't in the paste, keeps its counts and pins. Its riders can change, and
  so reopen it, only if the paste has a `starting` for a trip after it, or adds a trip beside an end that
  shows another trip's number. Nothing else about it changes, unless its order gains an answer.
- A recount stays owed, unless the paste has other numbers for that trip, or answers the order. Its
  *answers* are just the trips that are added after it, with the same route, direction and time, that
  aren't known to be from an earlier day. Nothing leaves an order with an answer that has gone.
- A trip that's added or replaced isn't the sample's. Every other stays whose it was.
- Each number that was given for a trip is still remembered, unless that trip's own `starting` replaces
  it. It may no longer be shown, since the next trip's `starting` overrides "Staying on".

**Removing a trip** (removal.stet, `Work` in desk.stet, and app.stet)

- It's done only after a yes, and takes out just one trip. That this is the one that the question
  named is only tested.
- The plan stays, and every other trip stays yours or the sample's, as it was.
- Every other trip keeps its counts, pins and certainties, and the numbers that were given for it are
  still remembered. One that showed its own starting riders still does.
- Riders change only on the removed trip's bus: at an end that faces it within two hours, or on a trip
  that left at the same time. The rules for riders who stay on still hold.
- If it departed between two trips that are now linked, they take the starting riders that were given
  for the later one, or else the "Staying on" that was given for the earlier.
- An accepted trip is reopened just when its riders change.
- A recount is owed again just when the removed trip was the last of its answers. An order that was
  saved without those goes by the dates, as below.
- No other trip is reopened, accepted or ordered for a recount.
- Removing the sample takes all of its trips and none of yours, which keep their counts and pins. That
  it does to them what removing those one by one would is only tested.

**The figures** (queue.stet, coverage.stet)

- A trip has a fault just when its counts don't balance, and its loads are their running totals.
- A route's numbers of good, heavily repaired, waiting and recount trips are those in the survey, and
  no route that has one is left out.
- A route needs no more trips just when it owes no recount, and its good and waiting trips reach the
  target. If its good ones alone don't, it depends on the queue.

**The plan** (plan.stet, progress.stet, and `Work` in desk.stet)

- A trip is placed in a quota just when it fits that one, and no trip fits two. Quotas that have been
  read make a plan unless there are none, or one trip could fit two of them.
- Each quota's four figures are those of the trips that fit it, and every other trip is under its route
  and direction, outside the plan. Together they count each trip once, and a recounted one not at all.
- A quota needs its target less its good and waiting trips, or its recounts if those are more. The
  total is what the quotas need, plus the recounts outside the plan.
- Surveying is done just when every quota has its good trips and no recount is owed.
- Each route has just its own quotas, in the plan's order, and the routes that need most come first.
  Adding up what a route needs is only tested.
- Setting or removing a plan changes no trip, unless it removes sample trips, and it never takes one
  of yours.
- Replacing all the trips, as a paste or "Remove all trips" does, keeps the plan.

### Checked as the page runs

- The search for the cheapest repair isn't proved. Its answer is checked on every call, and a proved
  but cruder repair stands in if that doesn't balance.
- A saved survey is refused as it's read if an accepted trip doesn't balance, if its trips are out of
  order or repeated, if linked trips disagree, or if an end has riders that weren't given. So is one
  whose plan is empty or has quotas that overlap. The page says so, and shows the sample.

### Only tested

- The repair is the cheapest one. A change costs its square, and 5 times less at a fair stop than at
  a sure one, 30 times less at a guess, and less for a large count. So a large sure count may be
  repaired before a small fair one: with 30 on (sure), then 2 off (fair) and 27 off (sure), the 30
  becomes 29. The search is compared with a slow model on small counts, and with the nearest other
  repairs on large ones.
- The order of a paste's trips makes no difference. A trip that you already have, even one that's
  replaced, keeps the riders at an end unless the paste gives that number or parts it from the trip
  that it was linked to. An accepted one is reopened only if its riders end up different.
- Orders and their answers are also compared with a plain model, through drawn histories with reloads.
- A paste's preview says when it will change a trip that you already have: its counts, its stops'
  names, its pins, the riders at its ends or the order for its recount. It names a new trip that may be
  there twice, a repeated one whose `starting` is skipped, and each that removing the sample changes.
- Each line of a paste is read as a row, or is inside a cell that the preview warns of.
- The page marks just the sample's trips as that, including those of an older saved survey.
- A removal's question names the trip that goes and each one that it changes, and the right trip opens
  next. Undo brings back the very same survey.
- A start that's pasted or typed as 0 is remembered as the trip's own. Removing a second listing at one
  time leaves the first and its neighbors as they were.
- The stops and numbers that explain a conflict or a fault, which list each status goes in, and the
  order of the routes without a plan.
- With a plan, each route's totals, and that routes which tie keep the plan's order. These and the
  quotas' figures are compared with a plain model.
- What a preview says of trips outside the plan and of ignored columns, the lines that a refused plan
  names, and that the plan's progress reads back as the same plan.
- Reading a paste's cells, writing the files, saving, and all that's drawn, such as Routes' heading.
- Each control calls its rule on the trip that's open. Undo, Redo, Remove all trips, and loading the
  sample swap the whole survey for another, so they can take away trips and pins.

## What the brief left open

- **Which is the next trip?** It's the next one surveyed with the same bus and date, if that leaves
  within two hours. Dates, buses and routes are compared as they're spelled. Trips aren't linked
  across dates, so a 23:40 is linked to a 24:10, but not to the next day's 00:10. Changing how many
  stay on sends an accepted neighbor back to the queue, and a repair never changes that number. If a
  bus has two trips at one time, they go in the order of their routes, and aren't linked to each
  other. Both may then have the same riders at an end, so the preview warns of such a trip.
- **Whose starting riders win?** A new or replaced trip's pasted `starting` overrides your mark, with a
  warning. A trip that this reopens is like any other in the queue, so a later paste can replace its
  counts.
- **What if new trips depart between two linked ones?** The earlier one's "Staying on" and the later
  one's starting riders each go back to the number last given for that trip itself, pasted or typed,
  or to 0 if none was. The new trips take their ends from those, and hand nobody to each other, but
  a new trip's pasted `starting` wins. The preview warns of a change to a known trip. An accepted one
  that changes is reopened, and a queued one stays queued. In a survey that was saved before the page
  kept track of this, each number counts as given for both trips.
- **What if a trip is pasted again with the same counts?** It's skipped, so that an old sheet can't
  undo your work, even if its `starting` or `certainty` differs. If its `starting` isn't what the trip
  will start with once the paste is in, the preview gives both numbers, and you can change it on the
  trip. The same goes if only its stops' names differ, except that it takes those, with a warning.
- **What if a trip is pasted under two dates?** A spreadsheet may turn 2027-01-05 into 1/5/2027. The
  preview warns of a new trip that has the same route, direction, time, stops and counts as another,
  in the survey or in the paste, under a different date or bus. It names the trip, with each date and
  bus, and you can still add it. It compares the counts as they were counted, and not as repaired.
- **When is a route surveyed enough?** Without a plan, when it has four good trips, which you can
  change, and no recount is owed. The page then knows only the routes that have been pasted. A good
  trip is accepted, with a repair of at most 10% of its boardings and exits.
- **Does every trip in the queue hold up the heading?** No, only one that a route or a quota is
  relying on. Surveying can be done while spare trips, or those outside the plan, are still to review.
- **What's in a route's total?** Just its quotas. A recount outside the plan is in the heading, and
  not in its route's total.
- **Do sample trips count toward a plan?** Yes, if you keep or load them, and Routes says so. They're
  exported too.
- **Which sentences of a preview are warnings?** Those that say it will change a trip or a plan that
  you have, that new counts or a `starting` will be skipped, that a trip may be there twice, that
  trips fall outside the plan, that a plan's column is ignored, or that a cell runs over several lines.
- **What does a recount do?** The trip isn't exported. New counts for it replace the old ones, pins
  and all, with a warning. A new trip with the same route, direction and time also answers the order,
  unless its date is earlier. The page can tell that only if both are real dates written as
  YYYY-MM-DD. With any other spelling, or no date, even an old trip answers it. One new trip answers
  every order that it may. Pasting a trip's very same numbers again answers none, whatever its stops
  are called, so if a recount confirms every number, reopen the trip.
- **Which trip was a recount?** Each one that was added after the order, and could answer it. A trip
  that was already here never is, even if its counts are replaced. An order that was answered before
  the page kept track of this is owed again when a trip that could have been its recount is removed,
  and no other that's left could be, apart from recounted ones.
- **Can an old sheet overwrite a recount?** Yes, while the recount is in the queue with no pin. The
  preview warns that a trip will replace earlier counts, without naming it, and no order comes back.
- **Does a recount keep the old "Staying on"?** Yes, if it replaces the trip's counts. The recount sheet
  has no place for those riders, so change the number on the trip if it's no longer right.
- **What if a recount sheet is barely begun?** One count, even a 0, makes the trip's other blanks 0. It
  replaces the old counts, and an empty trip balances, so it's accepted and is good.
- **Does the preview say why a trip is outside the plan?** No, only its route and direction. A recount
  that comes back dated 1/5/2027 answers its order, but fits no quota that has `days`.
- **What does the paste dialog keep?** Cancel leaves its text, and the next paste into the field is added
  to that. If several files are dropped on it, only the first is read, and it doesn't say so.
- **Is a starting 0 the same as a blank?** Not when a removal links two trips. The 0 stays, and a blank
  takes the earlier trip's mark. A 0 that was saved before trips could be removed counts as a blank.
- **Is the export a backup?** Of the plan, yes. The trips' file has only accepted ones. Pasted back, it
  loses pins and the `carried` column, and its repairs pass as counted. Nothing else copies the survey
  out of the browser, and a browser that's killed can lose the last minute of it.

Tabs share one survey. If a tab has missed another's save, its next change is refused, and it shows
the newer survey. If another tab changes the survey while a removal's question is open, a yes still
means the trip that was named. You're asked again if it would now do more to other trips.

The page has been tried with 600 quotas and 900 trips of 40 stops. A browser's storage holds about
5 MB, and the page says so if it can't save, and asks before it's closed.

## The code

site/src/rules has the rules, with no vars or views. Start at sheet.stet, and go on to reach.stet,
repair.stet, trip.stet, survey.stet, intake.stet and removal.stet. The plan is in plan.stet and
progress.stet. site/src/desk.stet has the state, and site/src/views draws it.

The page uses Stet's look, data table, code field, uploads, icons, dialogs, toasts, tabs, tooltips,
shortcuts and undo. It leaves these parts:

- **data_table, for the counts under the chart.** They're the chart's axis, with a column for each
  stop that has to line up with the drawing, where a table has a row for each.
- **data_table's groups, for a plan's routes.** Their heading is plain text and a count of rows, so
  route 5 with three quotas read as "5 3". A route's total is an ordinary row of the table instead.
- **zoomable.** It would shrink the counts with the picture. A long trip scrolls, under an overview.
- **panes.** The queue's rows are short, so there's nothing to gain by resizing it.
- **menus and combobox.** The only choice is among three certainties, which a plain select does.
- **tabs, for the queue's three lists.** They filter one list, inside a screen that's already a tab.
