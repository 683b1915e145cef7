# Reviews

## January 9, 2027, at ee5a302

I found three small bugs. None gives anyone wrong progress, and none is in postponing.

I drove the released site in Chromium. On 425 random books, in three time zones, its gaps,
finishers, best trip, forecasts, fills, copied dates, postponements and Undo all agreed with a model
that I wrote separately. I also tried odd numbers, dates, names and pasted lists, double presses, a
slow network, two tabs, a frozen tab, a killed browser, full or damaged storage, damaged backups,
and a phone's width. With 700 km, 60 members and 351 trails, a fill of 24 dates took up to 9
seconds, and every other step under 2.

The cases below use the postponing ticket's book, which is `club_with_programme` in the tests.

### Bugs, worst first

1. **A restore says that it worked, and stores nothing.**
   - Input: add a member Di, and leave the tab open. From outside that tab, damage the stored book
     by changing "Di" to "Ann". Press "Save a copy", change the name back in the file, and restore
     it. Cutting the stored text short, and restoring a backup made just before, does the same.
   - Right answer: the book is stored and the red notice goes. The notice and README.md both say
     that the copy can be mended and restored, and README.md that the page says if it can't save.
   - Seen: "Restored the backup." But the damaged text is still stored, the notice stays, and a
     reload shows the sample club. Restoring the same file after that reload works.
2. **On a slow connection, an outing can be saved twice.**
   - Input: with an empty cache, 2 seconds of latency and 50 KB/s, open Club and press "Record an
     outing". Choose Gate to Pine, tick Cy, and 5 seconds later press "Save the outing". Press it
     again a second after that.
   - Right answer: one outing, since the form was filled in once.
   - Seen: the filled form stays up after "Saved the outing", and the second press adds a second
     outing to the log. With 150 ms and 200 KB/s, a double click just after the form opened did the
     same. Once the whole site had loaded, a double click saved just one. The copy adds no progress,
     but correcting one of the two would leave the other's credit.
3. **"Rename the club" saves over another tab's change.**
   - Input: open "Rename the club". In a second tab, rename the club to "Other". Press Save in the
     first.
   - Right answer: a refusal, by rule 7, as the other forms give. This takes the club's name to be
     an entry.
   - Seen: no warning, and the name is "Hill Club" again in both tabs.

### For the owner to decide

I tried each of these. README.md allows them, or doesn't say.

- **A shut trail can be announced.** Give Temple steps a season from November 1 to May 15. In
  January, Club and Ann's page advise Saddle → Temple with no word of it. The card on Trips shows
  the season, but "Copy a notice" leaves it out.
- **Climb can be far too low.** Removing Summit, which asks nothing, takes Pine → Saddle from 600 m
  to 100 m. Club and the members' pages give climbs without the caveat that Trips has.
- **Someone who was away is easily credited.** A planned day's "We walked this" form doesn't show
  who was marked away, and "Tick everyone" ticks them. That made Ann a finisher.
- **One distant day can block a postponement.** With Gate road marked Closed, March 13 can't be
  postponed, because of May 8, which is "Shut" already and would be no worse off.
- **Names that look alike get through.** 김영수 and 김 영수 can both be members, and so can "Ann" with
  and without a zero-width space. A name that's just an invisible character isn't taken as blank.
  A backup with "Ann Lee" and "Ann  Lee" is restored, and then Ann Lee can't be marked as resting
  until one of them is renamed.
- **A pasted line that lacks its km can be misread.** "Peak 2, 1,400" is added at km 1, 400 m high.
- **Wrong years count.** The form takes an outing in 1027, and a restored one in 2096 dates a
  certificate.
- **A gap past the last trail gets no trip,** as Ann's 3 km doesn't without Temple steps.
- **Work can be lost between tabs.** Two saves in the same millisecond lost one, 10 times out of 10.
  A tab that was running the release before the programme erased all days and seasons by adding a
  member. Neither tab warned in either case.
- **With full storage,** the notice warns, but a reload doesn't ask before dropping what's unstored.
  Once another tab has saved, this one can't, even when there's room again.
- **While the stored book is unreadable,** "Download a backup" in a fresh tab gives the sample club,
  under a real backup's file name. A second unreadable book is never offered again after the next
  change, even once the first is discarded.

## January 9, 2027, a second look, at 3242bc0

I found three more small bugs. One drops an entry without a word, and two are in how the page looks.
None gives anyone wrong progress. The code hasn't changed since the review above, so I didn't try
its bugs again.

I drove the released site in Chromium, where that review didn't go, and these all held:

- Typing by key, touch and Korean input, in dates, numbers, searches and the member picker, and
  pressing twice where a list or a question opens over a button.
- Jumps through the browser's history, Back during a question, odd addresses, going offline, blocked
  storage, Korean and German browsers, and backups that were saved again in other encodings.
- After each of 270 random changes from another tab, an open screen matched a freshly loaded one.
  On 60 randomly edited outing forms, the 36 that saved stored just the choices that they showed.
- 3,000 pasted waypoints took under a second. With 700 km, 351 trails and a member whose limit is
  1,000 km, Club and Trips took 3 seconds, and a fill of 6 dates took 11.

I also tried printing, high contrast and very small windows. The cases below use the same book as
above.

### Bugs, worst first

1. **A name that's typed under "Who'll be away" is dropped without warning.**
   - Input: edit April 10, and type Bo under "Who'll be away". Don't pick him from the list. Press
     Save, at once or after Tab, when the field still reads "Bo".
   - Right answer: Bo is away, or the form says that he hasn't been picked, since it shows him there
     as it's saved. And by rule 10, Escape asks before closing a form with something typed in it.
   - Seen: "Saved the day of April 10, 2027." Nobody is away, and Programme still says that Bo would
     finish on April 10. In place of Save, Escape shuts the list, and a second Escape closes the
     form without asking.
2. **In high contrast, the best trip on Club can't be read.**
   - Input: open Club with forced colors on, as Windows' contrast themes set them. I used Chromium's
     emulation of `forced-colors: active`, both light and dark.
   - Right answer: the chosen trip is as legible as the other two. It's the page's main answer, and
     the club's members are retirees.
   - Seen: its heading and route are white on cream, or black on dark brown. The walked part of
     each bar is blank too, and "Still to walk" looks just like "Gained on the trip".
3. **A long gap is printed with its advice on top of its last stretches.**
   - Input: paste 50 waypoints, from "P16, 16, 500" to "P65, 65, 500". Print Cy's page on A4. I
     printed to PDF.
   - Right answer: the advice comes under the list, as it does on screen.
   - Seen: "One day splits it: …" is printed across "P64 – P65". It happened with each gap that ran
     over a sheet, of 54, 77 and 315 stretches, and not with one of 39. A newcomer to a long ridge
     has such a gap.

### For the owner to decide

I tried each of these. README.md allows them, or doesn't say.

- **Undo on the outing form can cost the outing before.** Save one outing, start the next, tick Bo
  by mistake, and press Undo. The tick stays, and the first outing goes, with only a toast to say
  so. Once the second is saved, neither Undo nor Redo brings the first back.
- **A slip in mending a backup can change progress.** With `left_at` mistyped as `left at`, the file
  is restored with no warning, and Bo goes from 26% to 80%. With `days` mistyped, the programme is
  gone. README.md invites mending a damaged book by hand.
- **The question before a restore doesn't mention the programme.** A backup with no days and a book
  with three are both described as "with 3 members and 1 outing", and the days then go.
- **A tick can pass to someone else.** Tick Ann on a new outing from Saddle to Temple. In another
  tab, restore a book where Zed has her id. The form now has Zed ticked, with no warning, and saving
  makes him a finisher. Rule 7 covers only an entry that's being corrected.
- **A correction vanishes with its outing.** If another tab removes the outing, the form and all
  that was typed in it give way to "That page isn't in the book".
- **Two peaks with one name can't be told apart** under where a member joined or went down. Rename
  Summit to Pine, and the list has "Went down at Pine" twice. The route's own lists give the km.
- **A pasted list doesn't say that it lengthens the ridge,** as "Add a waypoint" does. "Spring, 900,
  5" as spreadsheet columns, with height and km swapped, took Ann from 80% to 1%. Heights with
  decimals, such as 900.4, are refused, and a quoted name keeps its quotes.
- **A fill doesn't say when seasons are the reason.** With every trail shut in March and April, it
  leaves March 13 free "as no trip would help anyone", though everyone has a gap.
- **A member's printout has only the 25 outings on screen,** with the pager under them. The most
  that one printout can have is 100.
