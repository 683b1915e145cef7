# Reviews

## January 9, 2027, at ee5a302

I found three small bugs. None gives anyone wrong progress, and none is in postponing.

I drove the released site in Chromium. On 425 random books, in three time zones, its gaps,
finishers, best trip, forecasts, fills, copied dates, postponements and Undo all agreed with a model
that I wrote separately. I also tried odd numbers, dates, names and pasted lists, double presses, a
slow network, two tabs, a frozen tab, a killed browser, full or damaged storage, damaged backups,
and a phone's width. With 700 km, 60 members and 351 trails, a fill of 24 dates took up to 9
seconds, and every other step under 2.

The cases below use the postponing ticket's book, which is `club_with_programme` in the tests.

### Bugs, worst first

1. **A restore says that it worked, and stores nothing.**
   - Input: add a member Di, and leave the tab open. From outside that tab, damage the stored book
     by changing "Di" to "Ann". Press "Save a copy", change the name back in the file, and restore
     it. Cutting the stored text short, and restoring a backup made just before, does the same.
   - Right answer: the book is stored and the red notice goes. The notice and README.md both say
     that the copy can be mended and restored, and README.md that the page says if it can't save.
   - Seen: "Restored the backup." But the damaged text is still stored, the notice stays, and a
     reload shows the sample club. Restoring the same file after that reload works.
2. **On a slow connection, an outing can be saved twice.**
   - Input: with an empty cache, 2 seconds of latency and 50 KB/s, open Club and press "Record an
     outing". Choose Gate to Pine, tick Cy, and 5 seconds later press "Save the outing". Press it
     again a second after that.
   - Right answer: one outing, since the form was filled in once.
   - Seen: the filled form stays up after "Saved the outing", and the second press adds a second
     outing to the log. With 150 ms and 200 KB/s, a double click just after the form opened did the
     same. Once the whole site had loaded, a double click saved just one. The copy adds no progress,
     but correcting one of the two would leave the other's credit.
3. **"Rename the club" saves over another tab's change.**
   - Input: open "Rename the club". In a second tab, rename the club to "Other". Press Save in the
     first.
   - Right answer: a refusal, by rule 7, as the other forms give. This takes the club's name to be
     an entry.
   - Seen: no warning, and the name is "Hill Club" again in both tabs.

### For the owner to decide

I tried each of these. README.md allows them, or doesn't say.

- **A shut trail can be announced.** Give Temple steps a season from November 1 to May 15. In
  January, Club and Ann's page advise Saddle → Temple with no word of it. The card on Trips shows
  the season, but "Copy a notice" leaves it out.
- **Climb can be far too low.** Removing Summit, which asks nothing, takes Pine → Saddle from 600 m
  to 100 m. Club and the members' pages give climbs without the caveat that Trips has.
- **Someone who was away is easily credited.** A planned day's "We walked this" form doesn't show
  who was marked away, and "Tick everyone" ticks them. That made Ann a finisher.
- **One distant day can block a postponement.** With Gate road marked Closed, March 13 can't be
  postponed, because of May 8, which is "Shut" already and would be no worse off.
- **Names that look alike get through.** 김영수 and 김 영수 can both be members, and so can "Ann" with
  and without a zero-width space. A name that's just an invisible character isn't taken as blank.
  A backup with "Ann Lee" and "Ann  Lee" is restored, and then Ann Lee can't be marked as resting
  until one of them is renamed.
- **A pasted line that lacks its km can be misread.** "Peak 2, 1,400" is added at km 1, 400 m high.
- **Wrong years count.** The form takes an outing in 1027, and a restored one in 2096 dates a
  certificate.
- **A gap past the last trail gets no trip,** as Ann's 3 km doesn't without Temple steps.
- **Work can be lost between tabs.** Two saves in the same millisecond lost one, 10 times out of 10.
  A tab that was running the release before the programme erased all days and seasons by adding a
  member. Neither tab warned in either case.
- **With full storage,** the notice warns, but a reload doesn't ask before dropping what's unstored.
  Once another tab has saved, this one can't, even when there's room again.
- **While the stored book is unreadable,** "Download a backup" in a fresh tab gives the sample club,
  under a real backup's file name. A second unreadable book is never offered again after the next
  change, even once the first is discarded.
