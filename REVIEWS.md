# Reviews

## 2027-01-08, at a59b52f

I found one small bug. No accepted trip failed to balance, and no removal took the wrong trip.

### What I tried

All of it was on the built page, in Chromium.

- 1,320 random steps of pasting, pinning, handing over, deciding, reloading and removing, on a bus that
  often had two trips at once. Each of the 127 removals took just the trip that it named, warned of as
  many others as it changed, and was undone and redone exactly.
- Removing from two tabs, on a phone's screen, with a double click, with a number half typed, and with
  shortcuts pressed behind the question.
- Pastes with tabs, semicolons, byte-order marks, old Mac line endings, stray quotes, totals, a row cut
  short, and times from 12:00 AM to 47:59. Names such as `=1+1`, `007` and `é😀` came back from the
  export as they went in.
- 900 trips of 40 stops, 3,000 of 10, and one of 300. No step took much over 3 seconds.

### Bug: sample trips that are kept beside pasted counts pass as real ones

On a first visit:

1. In Routes, paste this plan, untick "Remove the sample trips", and use it.

       route,trips
       7,4

   Routes says "Surveying is done", and "These figures count the sample trips."
2. Paste these counts, untick "Remove the sample trips" again, and add them.

       route,departs,stop,on,off
       5,07:00,A,10,0
       5,07:00,B,0,10

**The right answer:** Routes still says that it counts the sample trips, and the next paste offers to
remove them. README.md says that if you keep them, "Routes says so. They're still the sample, which the
next paste of counts or of a plan offers to remove."

**What it did:** Routes says "Surveying is done" with no word of the sample, though all four of route
7's good trips are made up. The queue's note on the sample has gone too, and neither dialog offers to
remove it. Export has 8 balanced trips, of which 7 are made up. Once Undo is out of reach, she has to
pick out the 15 and remove them one at a time.

### For the owner to decide

I saw each of these, and the worst is first. README.md names all but the second. "07:00 (10, 3)" is a
trip on route 5, Out, where 10 board at stop A and 3 exit at stop B.

1. **Should removing a mistaken trip bring back the recount that it canceled?** With a plan of one trip
   on route 5, paste 07:00 (10, 3) for 2027-01-05 and 07:00 (12, 12) for 2027-01-06, and order a recount
   of the first. Paste the first again as 1/5/2027, which cancels the order with a warning, and remove
   that copy. The question doesn't mention the recount, and the order stays canceled. Routes had said
   "1 trip still to survey", and now says "Surveying is done", though nobody recounted anything. This is
   the very mistake that "Remove this trip" is for.
2. **Should a paste warn of a cell that runs over several lines?** Paste tab-separated stops A (10 on),
   B (3 on, 2 off), C (4 on, 4 off) and D (11 off), with a `notes` column that has a lone ditto mark,
   `"`, at B and at C. The marks are read as quotes around one cell, as CSV's rules say. So stop C is
   lost with no warning, and the trip is accepted as counted with 13 boardings, not 17.
3. **Should a second listing with a stop left out be refused?** A (10 on), B (2 on, 2 off) and C (10
   off), followed by the same A and C, is accepted as counted. It has 22 boardings, not 12, and no warning.
4. **Should an old trip with another spelling of its date cancel a recount?** One dated 12/1/2026
   canceled the order for 2027-01-05. The preview did warn.
5. **Should a removed trip's riders stay on a bus that has two trips at one time?** On one bus, paste
   07:00 (10, 7) and an 08:00 on route 6, and mark 3 as staying on. Paste an 08:00 on route 5, and
   remove the 07:00. Route 6's trip still starts with those 3.
6. **Should a removal ever owe more recounts than it answered?** Order a recount of the 07:00 of
   2027-01-05, answer it on the 6th, and order a recount of that too. One is owed. Paste a 07:00 for
   the 7th and remove it, and two are owed. The question does name both.
7. **Is the export enough to keep?** Pasted back, a repaired trip is accepted as counted, so a heavy
   repair would pass as good. Nothing else copies the survey out of the browser.

## 2027-01-08, a second review, at 57ef131

I found one more small bug. The code hasn't changed since the review above, so its bug and its
questions are still open.

### What I tried

All of it was on the built page, in Chromium.

- 600 random trips with pins, certainties and riders at their ends, against an exhaustive search. The
  288 that the page called impossible were, and the pins in red were enough to make them so. The other
  312 got a cheapest repair, and the export had the numbers that the page had shown.
- 420 random steps under a plan, with 164 pastes. No known trip's counts or riders changed without a
  warning. At 38 reloads, Routes' heading and the progress file agreed with a model.
- The recount sheet, filled in and pasted back, with 39 odd names. The plan's progress with the same
  names. Weekends, leap days and other spellings of a date.
- Really filling the browser's storage, with 1,200 trips of 40 stops and a second tab. The page warned,
  and neither tab erased the other's work.
- The real clipboard, and dropped files that were empty, cut short or not UTF-8. Double clicks on Accept,
  Reopen and Add, bad targets, the tables' search and pages, and a conflict on a dark phone.
- 3,000 trips pasted again under another date, and a 400-stop trip that needed a 100% repair. Neither
  took much over 4 seconds.

### Bug: correcting a stop's spelling cancels a recount, and the preview doesn't say so

On a first visit:

1. In Routes, paste this plan and use it.

       route,trips
       5,1

2. Add these counts, and order a recount of the 07:00. Routes says "1 trip still to survey".

       route,departs,stop,on,off
       5,07:00,Mian St,10,0
       5,07:00,Quay,0,3
       5,08:00,Depot,10,0
       5,08:00,Quay,0,10

3. Correct `Mian St` to `Main St`, change no number, and add the sheet again.

**The right answer:** the recount is still owed, since nobody has counted again. README.md says that
"Pasting a trip's very same counts again answers none". At the least, the preview says that the order
will go, since it "says when it will change a trip that you already have: its counts, its pins, the
riders at its ends or the order for its recount".

**What it did:** the preview says "1 trip will join the queue. 1 trip will replace earlier counts. 1 trip
that you already have will be skipped." It has no word of a recount. The 07:00 is then back in the queue
with the very numbers that she rejected, Export has "0 trips to recount", and Routes says "Surveying is
done". Undo brings the order back, if she notices.

A change of letter case is enough. If the trip balances as counted, and she had reopened it to order the
recount, it's accepted at once. A trip that was already recounted on a later day goes back to the queue
too, beside its recount.

### For the owner to decide

I saw each of these, and the worst is first. "07:00 (10, 3)" is as above.

1. **Should an old sheet overwrite a recount that's still in the queue?** Order a recount of 07:00
   (20, 3), and paste the recount, (20, 19). Paste the first sheet again, and the trip is (20, 3) once
   more, with no recount owed. The preview says "1 trip will replace earlier counts", as it did for the
   recount itself, and doesn't say which trip. README.md's rules allow this.
2. **Should a plan take the headings `dir` and `day`, as counts do?** Under `route,dir,day,trips`, the
   quota `5,In,Saturday,1` is read as any direction on any day, with no warning in the preview. One
   Tuesday trip Out then gives "Surveying is done". Only the quota's row in Routes shows why.
3. **Should one recount answer two orders?** With a plan of one trip, order recounts of the 07:00 on
   2027-01-05 and on 2027-01-06, and paste a good one for the 7th. Both orders go, with a warning, and
   surveying is done. README.md names this.
4. **Should a recount keep the old "Staying on"?** Mark 3 as staying on after 07:00 (10, 7), order a
   recount, and paste (12, 12) under the sheet's own date. The recount balances, but is queued as "3
   riders got off who never got on", with a heavy repair. The sheet has no place for those riders.
5. **Should a recount sheet that's barely begun be accepted?** With a 0 at the first stop and every other
   cell blank, it replaces the old counts, and the empty trip is accepted and counts as good.
6. **Should the preview say when a date is why a trip is outside the plan?** If the recount sheet comes
   back dated 1/5/2027, it answers the order but fits no Weekday quota. The warning says only "on route 5
   Out", and Routes still asks for the trip.
7. **Should Cancel empty the paste dialog?** Cancel one sheet, press "Paste counts" again and paste
   another. It goes in below the first, and both would be added.
8. **Should dropping two files say that only one is read?** The second is ignored without a word.
