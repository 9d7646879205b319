# Notes

## Open questions
There are none.

## Rules that must always hold
1. Shipments are whole boxes, and every box that leaves a store arrives at a site that it supplies.
2. Stock always equals what came in minus what went out, and is never below zero.
3. Any short or overfull week of either year is shown, and its site is counted whichever year is on screen.
4. Suggested shifts never make a site turn away more patients, or leave more boxes unsent, than the plan on screen would, in any week of the next ten years, whether in the changeover or once settled. That holds whichever shifts are ticked, and for several suggestions accepted one after another, even if the plan is saved and reopened between them.
5. Accepting a suggestion changes nothing but the delivery weeks of the ticked sites, and the table then shows the peak and overfull weeks that the dialog promised.
6. Every site is supplied by one store or from outside, and never by itself or a site below it.
7. The calendar that I save has exactly the deliveries of the plan and the year on my screen.
8. A save never leaves my plan half written, and a file that can't be read is left alone.
9. Every site opens the first year with exactly the doses with which the plan in force opens its own settled year.
10. Saving and reopening changes neither year.
11. An age has a `+` only if the site holds a dose of the first stock at some time in the year shown. Any other age is the real age of the oldest dose held there that year, in a plan that has run for three years.
12. A closed terminal, or a signal such as SIGTERM, keeps my unsaved changes. It drops a running search at once, and first finishes any other work that has begun, however long that takes.
13. The +/- column is each site's peak in the year shown, less its peak in that year before the last change or undo, whatever it was called then. It's blank for a site that the change added. The message of peaks lists the stores whose +/- isn't blank, under the names now on screen.

## Other rules
### Plans
- There is one vaccine and one size of box. Weeks are numbered 1 to 52, and have no dates.
- An interval is 1 to 52 weeks, and the first delivery falls within the first interval. Other numbers go up to 999,999,999.
- A site with no supplier is supplied from outside, and a plan may have several.
- A store can't be removed, or become a clinic, while it supplies a site.
- Names have to differ by more than case. A rename is refused if the plan in force has another site of that name. Adding a site of that name isn't refused, and makes it the same site.
- If an edit renames a site and changes other details, only the name reaches the plan in force.
- `p` lists each site added, each removed with the doses with which it would have opened week 1, and each changed detail with its old and new value, even a name that differs only in case. Putting the plan on screen in force is an unsaved change, which can be undone.

### Deliveries
- A shipment arrives in the week that it leaves, so a box can go down the whole tree in one week.
- An order is based on average demand. A store doesn't look at its clinics' calendar, so it can run short when their deliveries bunch up. No site looks at its refrigerator, so the peak is the space that it needs. An opened box counts toward a store's stock, though it can't be sent.
- What a short store doesn't deliver isn't owed later.
- Dipping into the reserve isn't a shortage.
- An opened box takes as much space as a full one. A refrigerator that is exactly full isn't overfull, and nothing is thrown away from one that is.
- A level's peak is the sum of its sites' peaks, even if those fall in different weeks.
- Time on the way runs from the week that a dose enters the tree, and includes its wait at the clinic. The oldest doses go first, even if they arrived last, and none expires. A dose of the first stock counts as having entered the week before the three years began.
- Doses keep their ages as the first year opens, and a removed site's doses leave with it.

### The screen
- The heading's counts, table, levels, chart, ledger, `n` and calendar are of the year shown, which is the settled year on opening. Switching isn't a change, and undo doesn't switch back.
- The screen always names the year shown, and so does the message for a saved calendar. While the plans differ, the heading also counts the other year's overfull and short sites.
- If neither year has a bad week, `n` says so of weeks 1 to 52 alone, and that later weeks aren't shown.
- `p` gives its warning whenever it lists changes, with the first year's counts, whichever year is on screen. The warning can be read whole at 80 by 24, however long the list.

### Suggestions
- `s` switches to the settled year. While no site is in force, it only says to press `p` first. It doesn't wait otherwise, even if every site on screen is new.
- A suggestion shifts an overfull store or the sites that it supplies, with or without their own branches. With all its shifts ticked, it has to lower the store's peak.
- Shifts that would cause a shortage are refused, and no bridging delivery is added. They can still be made by hand, and shifts that are made by hand aren't covered by rule 4.
- Enter's message counts the ticked shifts, or says "No shift is ticked."

### Files
- A file without `in_force` is in force as it stands. A bad `in_force`, even a null, is refused with a reason that names it. A file of unsaved changes is written just as the plan's is.
- Saving the plan asks first if something else has changed the file.
- The calendar has a row for every order, even one that can't be filled, and none for a delivery week in which nothing is needed.
- At 80 columns or more, a failed save shows its whole reason. If the line is too long, the start of the path gives way to "…".
