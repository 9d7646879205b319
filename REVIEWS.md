# Reviews

## 2027-01-09, at 4766803
I typed into the built program on a terminal, and compared it with a separate model on 300 random plans. The peaks, bad weeks and calendars of both years all agreed, and so did 124 suggestions with random ticks: their figures, their shortage warnings and what was saved. I also tried spoiled, cut and linked files, odd names, the largest numbers, the mouse, pasting, two planners saving one file, and Ctrl-C, SIGTERM and a closed terminal. I didn't check ages against the model.

Below, a box holds 100 doses, stores have no demand, and no file has `in_force`. A site is written as (demand, interval, first week, reserve, space).

### Bugs, worst first
1. **Closing the terminal during a slow search loses unsaved changes.**
   - Input: Central (0, 52, 2, 300000, 9000) supplies 100 districts (0, 52, 1, 0, 99999). Each supplies 40 clinics, c = 0 to 39, with (50 + 5c, 4, c mod 4 + 1, 200, 999). Press Down, Down, `+`, Home and `s`. Half a second later, close the terminal or send SIGTERM.
   - Right: the change is in unsaved-plan.json, as README.md promises for a closed terminal.
   - Seen: the program ends after 5 s and writes no file, 4 times in 4. SIGTERM prints "the grace period after a signal ran out". With 45 districts, which is README.md's 1,846 sites, the change was kept on an idle machine, but lost 3 times in 3 when one busy process shared the core. Ctrl-C kept it, after up to 12 s.
2. **`n` says "No site is ever short or overfull." of a plan that turns patients away.**
   - Input: Store (0, 4, 2, 2000, 37) supplies A (100, 12, 4, 200, 99) and B (200, 13, 7, 400, 99). Press `n`.
   - Right: an answer that speaks only of the years shown. By the rules in NOTES.md, Store can't send 6 boxes in week 100, and A has nothing for its patients in weeks 108 to 111. To see the first of those in the program, set A's first week to 12, which is the same rhythm a year on. Store is then short in week 48.
   - Seen: that message. Nothing on the screen limits it to 52 weeks.
3. **An edit that also renames a site hides what it did to that site's peak.**
   - Input: Store (0, 4, 1, 1200, 13) supplies Gahini (300, 4, 3, 300, 20), Kabare (200, 4, 2, 200, 20) and Rukara (100, 4, 2, 100, 20). Press `e`, change the name to StoreX and the reserve to 2400, and press Enter.
   - Right: +12 in the +/- column and "Peaks: StoreX 36→48", as without the rename. NOTES.md says that +/- compares the year before and after the last change.
   - Seen: the peak is 48, +/- is blank, and the message is just "Changed." After `u`, the -12 is missing too.

### For the owner to decide
- **Should trouble after week 52 be shown?** A suggestion can just push the peak past the year's end. Store (0, 12, 4, 1600, 39) supplies District (0, 4, 1, 200, 12), which supplies A (100, 13, 1, 100, 99) and B (200, 12, 11, 200, 99). `s` shifts Store to week 5, and its peak goes from 52 to 39, with no overfull week. By my model it holds 52 boxes again in weeks 53 to 56, so a planner could buy too small a refrigerator. README.md warns of this, and the screen doesn't. Bug 2 has a later shortage.
- **Should a suggestion warn of crowding in the first year?** Store (0, 8, 4, 600, 6) supplies B (100, 6, 3, 200, 99) and District (0, 4, 2, 500, 5), which supplies A (300, 4, 2, 300, 99). District fits today. With all of the suggestion ticked, it needs 8 boxes and is overfull for 4 weeks of the first year. The heading counts it only after Enter.
- **Should `p` warn that it hides the first year's trouble?** Move Muhoza as in README.md, and the first year has 2 short sites. After `p` and Enter it has 1, though the other shortage is still to come.
- **Should Enter refuse ticks that cause a shortage?** This is the open question in NOTES.md. Store (0, 12, 11, 0, 7) supplies A (200, 4, 3, 400, 99) and B (100, 6, 6, 400, 99). Unticking Store brings the warning, which doesn't say who would be short, or when.
- **Should the list of shifts show long names whole?** "Centre de Santé de Nyarugenge Secteur 1" and "… Secteur 2" give two identical rows, even at 160 columns, so the wrong clinic could be unticked.
- **Should a stopped search say that it was stopped?** With bug 3's plan, `s` and at once Space says "No shift was found…" and advises a smaller reserve, though the full search takes the peak from 36 to 12.

## 2027-01-09, second review, at 57e096c
I looked where the review above didn't, and didn't try its bugs again. In the built program I made 120 random runs of about 22 moves, edits, renames, additions, removals, box sizes, undos, `f`, `p`, saves and reopenings. After each step the ages, peaks, bad weeks, +/- and levels agreed with a separate model of NOTES.md's rules, and so did each saved file, and the first page of one ledger in each run. I then compared the settled year with the years after it, and tried suggestions before and after `p` on 450 plans.

I also tried Ctrl-Z followed by `fg`, `bg`, `kill` or a closed terminal, which all kept my changes. Nothing went wrong with keys typed ahead, windows down to 3 by 2, a byte-order mark, names that look like formulas, or 15,201 sites, which open or change in under a second. I didn't look for shortages after ten years.

Sites are written as above.

### Bug
1. **With quarterly or slower deliveries, a dose's time on the way can be far too long.**
   - Input: Central (0, 13, 1, 400, 99) supplies District (0, 13, 2, 1300, 99), which supplies Clinic (100, 13, 5, 100, 99). Choose Clinic, and press ← three times.
   - Right: 34 weeks, and then 33, 32 and 31. My model gives those in each of the next nine years. Started from empty refrigerators, the first plan never passes 34 in ten years. SPEC.md asks for the longest time that a dose might spend, and a `+` tells the planner that it's at least the figure shown.
   - Seen: "A dose is up to 57+ weeks on the way." all four times, so the plan seems to keep doses for over a year, and the shifts seem to gain nothing. Likewise Store (0, 26, 1, 0, 99) with Clinic (100, 26, 1, 100, 99) shows 53+ for 26. These figures do follow NOTES.md's rule for opening the settled year, so see the first question too.

### For the owner to decide
- **Is one year of running enough to call a year settled?** With yearly deliveries it also changes the calendar. Central (0, 52, 1, 400, 99) supplies District (0, 13, 1, 400, 99), which supplies Clinic (100, 4, 1, 400, 99). The settled calendar's only order from outside is 36 boxes, though patients use 52 a year, and my model orders 52 in later years. Store (0, 52, 1, 0, 60) with Clinic (100, 52, 1, 0, 60) has no order from outside at all. A planner who buys by that calendar buys too little.
- **Should `s` warn once a suggestion has been put in force?** README.md names this gap, and it turned patients away in 1 of the 450 plans. Central (0, 13, 11, 400, 45) supplies A (130, 2, 2, 260, 99), B (100, 2, 2, 200, 99) and District (0, 4, 3, 0, 0), which supplies C (130, 4, 2, 130, 99). Press `s`, Enter, `p` and Enter, and then `s` on District. The dialog promises no shortage, "changeover included". If both suggestions start in the same week 1, C is 50 doses short in week 3, as the program shows with the original sites as `in_force`. The original plan has no short week.
- **Should a name decide who goes without?** A short store serves its sites in the screen's order, which is by name, and the planner can't set another. Store (0, 4, 1, 0, 99) supplies Busogo (100, 12, 2, 0, 99) and Kinigi (100, 4, 2, 0, 99). Rename Busogo to "Poste Busogo", and its short weeks go from 17 to 33, and Kinigi's from 19 to none. The message is just "Changed.", and `p` says "This plan is already in force."
- **Should `-` say when it changes the first week?** A site with deliveries every 4 weeks from week 4 is from week 1 after `-`, and stays so after `+`. The messages name only the interval, and neither README.md nor NOTES.md gives this rule.
- **Should `c` replace a file that isn't a calendar?** With `--calendar other.json`, it replaces another plan without asking. I also tried README.md's link to a plan that has never been saved. The calendar is written under the plan's name, and `w` then asks before replacing it, so nothing is lost there.
- **Should a supplier in a file be matched as other names are?** A hand-written `"supplier":"store"` is refused when the site is "Store". If "Dépôt" has its accents encoded in two ways, the file is refused with "there is no supplier called Dépôt", though the two look the same.
