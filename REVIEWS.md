# Reviews

## 2027-01-09, at 4766803
I typed into the built program on a terminal, and compared it with a separate model on 300 random plans. The peaks, bad weeks and calendars of both years all agreed, and so did 124 suggestions with random ticks: their figures, their shortage warnings and what was saved. I also tried spoiled, cut and linked files, odd names, the largest numbers, the mouse, pasting, two planners saving one file, and Ctrl-C, SIGTERM and a closed terminal. I didn't check ages against the model.

Below, a box holds 100 doses, stores have no demand, and no file has `in_force`. A site is written as (demand, interval, first week, reserve, space).

### Bugs, worst first
1. **Closing the terminal during a slow search loses unsaved changes.**
   - Input: Central (0, 52, 2, 300000, 9000) supplies 100 districts (0, 52, 1, 0, 99999). Each supplies 40 clinics, c = 0 to 39, with (50 + 5c, 4, c mod 4 + 1, 200, 999). Press Down, Down, `+`, Home and `s`. Half a second later, close the terminal or send SIGTERM.
   - Right: the change is in unsaved-plan.json, as README.md promises for a closed terminal.
   - Seen: the program ends after 5 s and writes no file, 4 times in 4. SIGTERM prints "the grace period after a signal ran out". With 45 districts, which is README.md's 1,846 sites, the change was kept on an idle machine, but lost 3 times in 3 when one busy process shared the core. Ctrl-C kept it, after up to 12 s.
2. **`n` says "No site is ever short or overfull." of a plan that turns patients away.**
   - Input: Store (0, 4, 2, 2000, 37) supplies A (100, 12, 4, 200, 99) and B (200, 13, 7, 400, 99). Press `n`.
   - Right: an answer that speaks only of the years shown. By the rules in NOTES.md, Store can't send 6 boxes in week 100, and A has nothing for its patients in weeks 108 to 111. To see the first of those in the program, set A's first week to 12, which is the same rhythm a year on. Store is then short in week 48.
   - Seen: that message. Nothing on the screen limits it to 52 weeks.
3. **An edit that also renames a site hides what it did to that site's peak.**
   - Input: Store (0, 4, 1, 1200, 13) supplies Gahini (300, 4, 3, 300, 20), Kabare (200, 4, 2, 200, 20) and Rukara (100, 4, 2, 100, 20). Press `e`, change the name to StoreX and the reserve to 2400, and press Enter.
   - Right: +12 in the +/- column and "Peaks: StoreX 36→48", as without the rename. NOTES.md says that +/- compares the year before and after the last change.
   - Seen: the peak is 48, +/- is blank, and the message is just "Changed." After `u`, the -12 is missing too.

### For the owner to decide
- **Should trouble after week 52 be shown?** A suggestion can just push the peak past the year's end. Store (0, 12, 4, 1600, 39) supplies District (0, 4, 1, 200, 12), which supplies A (100, 13, 1, 100, 99) and B (200, 12, 11, 200, 99). `s` shifts Store to week 5, and its peak goes from 52 to 39, with no overfull week. By my model it holds 52 boxes again in weeks 53 to 56, so a planner could buy too small a refrigerator. README.md warns of this, and the screen doesn't. Bug 2 has a later shortage.
- **Should a suggestion warn of crowding in the first year?** Store (0, 8, 4, 600, 6) supplies B (100, 6, 3, 200, 99) and District (0, 4, 2, 500, 5), which supplies A (300, 4, 2, 300, 99). District fits today. With all of the suggestion ticked, it needs 8 boxes and is overfull for 4 weeks of the first year. The heading counts it only after Enter.
- **Should `p` warn that it hides the first year's trouble?** Move Muhoza as in README.md, and the first year has 2 short sites. After `p` and Enter it has 1, though the other shortage is still to come.
- **Should Enter refuse ticks that cause a shortage?** This is the open question in NOTES.md. Store (0, 12, 11, 0, 7) supplies A (200, 4, 3, 400, 99) and B (100, 6, 6, 400, 99). Unticking Store brings the warning, which doesn't say who would be short, or when.
- **Should the list of shifts show long names whole?** "Centre de Santé de Nyarugenge Secteur 1" and "… Secteur 2" give two identical rows, even at 160 columns, so the wrong clinic could be unticked.
- **Should a stopped search say that it was stopped?** With bug 3's plan, `s` and at once Space says "No shift was found…" and advises a smaller reserve, though the full search takes the peak from 36 to 12.
