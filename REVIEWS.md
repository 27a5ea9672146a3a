# Reviews

## 2027-01-09, at 9ea4d59

**No bug found.** There are six things below for the owner to decide.

### What was tried

All of it was on the released page, in Chromium.

- 331 random plans of up to 6 routers and 9 links, with ties, shared masts, upgrades and growth, were compared with a separate model in exact arithmetic. Both files, every suggestion in a random year, and what Book all saved agreed in every one.
- Ties of 11 and 13 hops that meet again on a link that's exactly full. It isn't called overloaded.
- The largest plan, with 870 rows of traffic, 10 years and costs up to 1,000. The forecast took 0.7 seconds, Book all 0.3, and the search 5 minutes, which is within what rule 13 says.
- Numbers that are out of range or half typed, typing during the tour, editing sorted tables, and Delete after Book or Remove.
- Files that are empty, cut short, deeply nested or marked with a BOM, and names with formulas, quotes, markup and line breaks.
- Undo, bringing back a replaced plan after a reload, full storage, and two tabs. Two edits at the same instant lose one with no notice, as README.md says. At 50 ms apart both are kept.
- To buy at widths from 320 to 1,400 px. The example's Book buttons are always in sight. With a name such as TONGATAPU_CORE_01 they're in sight at 360 px, but mostly need a sideways scroll at 1,024. Twenty W's push them off a phone too.

Other browsers, a real phone and a killed browser weren't tried.

### For the owner to decide

Links are given as (capacity, cost). The first three matter most.

1. **Book all can leave today's worst overload alone, because of a need that's years away.** In the example, set Years ahead to 10 and press Book all. The Fiji–Tongatapu satellite needs 6,965 by Year 10, so it has no Book, and stays at 400 Mb/s and 225% today. Its row says to order 4,000, which would keep it within the limit through Year 6. The ticket says that Book gives the size to order, and an earlier one that booking takes a row off the list. README.md already asks which should give way.
2. **Book can put in far more than the row says to order.** A–B cable (100, 1) with an upgrade to 40,000 in Year 10, traffic A → B 64, growth 25%, 3 years. The row says to order 1,000 in Year 2, and Book makes it 40,000 in Year 2, with no remark. Likewise a microwave's upgrade to 717 in Year 3 becomes 717 in Year 2, where the row says 200. This follows from "an upgrade never becomes later or smaller". Should the row say what will be booked?
3. **Backspace after editing a cost can remove a router.** In a plan with 29 links, select a router, go to Links and sort by Cost. Type 500 as the first row's cost and press Enter, and then Backspace to correct it. The row has gone to page 2 and taken its field with it, so the router is removed, with its links and traffic. The page says so, and it can be undone. Rule 14 allows this, but on a single page the same keys only edit the number.
4. **A row that no size meets can give advice that doesn't help.** A–B microwave (3,000, 1) with traffic A → B 2,800 says to order 2,000, which is less than it has. Two A–B microwaves (2,000, 1) with traffic 2,000 both say "Add another link", since each carries it all when the other fails. So one more link doesn't clear such a row, and the row doesn't mention that a cable would.
5. **With two cores, the forecast waits for the search.** On the largest plan, while the search runs, change the growth or the years. The years' labels and To buy then took 11 to 16 seconds, against under one with four cores. This was with Chromium told to report two cores.
6. **If the browser's storage is full, a replaced plan is lost at the next reload.** "Start with an empty sea" saves the empty plan though the old one couldn't be kept. The page says "Your changes couldn't be saved on this device", but the menu still offers the old plan until the reload. The page's own saves are too small to fill the storage, so this needs something else on the same site.

### What's called proved

In a scratch copy, three slips were planted together. All 286 claims were still proved, and the tests caught each slip. README.md now says that these parts are only tested.

- Rule 17: the check on an earlier year passed every cost, in any plan of more than five links.
- Rule 18: a row's worst load, which also orders the rows, went by today's capacity and ignored an upgrade.
- Rule 9: the check for blank names skipped the masts.

## 2027-01-09, at b119c1b

This review looked where the one above didn't. **It found one bug,** which needs names in a right-to-left script. There are also six more things for the owner to decide.

### What was tried

All of it was on the released page, in Chromium.

- About 4,700 random clicks, drags, keys and typed numbers, with a mouse and with an emulated touch screen. After each, the page was compared with a separate exact model of the saved plan: the chart's tags and notes, the totals, the bars, the Links and Traffic tables and each card's count of overloads, and at times the years' labels. That took in later years, previews, followed traffic, and Undo or Delete during a drag. They always agreed, and nothing panicked.
- Killing the browser 0.3 seconds after an edit. The edit and the replaced plan were both there afterwards. A click at the very moment of the kill was lost.
- Storage that's blocked, coming Back to the page after another tab's edit, and losing the server during a search, with and without the browser's cache.
- Leaving a half-typed field by clicking the sea, dragging or changing tabs, and typing across fields faster than the largest plan redraws. Each figure or name went where it was typed.
- A mast's list of links, booking the last page of To buy until it was empty, and double clicks on the sea and on Apply.
- The search on 15 routers, in Year 10 and with costs up to 65,535. It took under 5 seconds.
- Files written by hand, with repeated traffic, fractions, other encodings and two routers on one spot.

Other browsers, a real phone and a screen reader weren't tried, and README.md's account of the proofs wasn't checked again.

### The bug

**Between two names in Arabic or Hebrew, the arrow points the wrong way.**

- **Input.** In the example, rename Fiji to `فيجي` and Tongatapu to `تونغا`, and read the first overload in Findings.
- **Right answer.** The arrow points at Tongatapu's name, since the 900 Mb/s on the satellite goes from Fiji to Tongatapu. Traffic and overloads each have one direction, and in these lists only the arrow gives it.
- **What it did.** It drew Tongatapu's name on the left, then →, then Fiji's, so the row says that the other direction is at 225%. The Traffic table, a link's two loads and the line about followed traffic are backwards too. So the row that reads as Tongatapu to Fiji edits the traffic from Fiji to Tongatapu. The routing is right, and so is the order of the text in the findings file.

### For the owner to decide

Links are given as (capacity, cost), and the growth is 0%. The first two matter most.

1. **A later year's suggestion can make today's worst failure far worse, with no warning.** A–B cable (1,000, 1), A–B microwave (100, 2), and A–B satellite (10, 3) with an upgrade to 200 in Year 1. Traffic A → B 150. In Year 1 the best card raises the microwave to 3, and says "Worst: 150% → none". Apply it, and today's worst goes from 150% to 750%, because the upgrade hasn't come yet. Rule 17 guards only the earlier years' ordinary days, though its heading says that it "spares every earlier one". The years' labels show the harm only after Apply. Should such a cost be barred, or warned of?
2. **It can also congest an idle link every day until that year, with no "Every day" warning.** A–B microwave (50, 1), and A–B satellite (100, 2) with an upgrade to 200 in Year 1. Traffic A → B 120. Year 1's best card raises the microwave to 3, and has no warning. Apply it, and the satellite goes from 0% to 120% on today's ordinary day. That's milder than the microwave's 240%, so it's allowed, but rule 12 warns only of the year that's shown.
3. **A misspelled field in a file is dropped without a word.** Two A–B microwaves (100, 1) hang from one mast, with traffic A → B 50, so the page says that traffic gets cut off. Write `"mast"` for each link's `"masts"` in the file. It opens as usual, and says "Every failure is covered". This needs a file that was edited by hand or made by a script.
4. **The To buy file doesn't say that the forecast ended early.** A–B cable (100,000, 1), traffic A → B 30,000, but with growth 100% for 5 years. The page says that the forecast ends at Year 1. The file has only its headings, as if nothing were needed in five years.
5. **An invisible character gets a name past the checks.** Paste a zero-width space (U+200B) as a router's name, and it's accepted, though it looks blank. B with one after it is accepted beside another router called B.
6. **On a touch screen, a pinch that begins on a router moves it.** The chart doesn't zoom, and the move is saved. No load changes.
