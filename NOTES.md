# Notes

## Open questions
- Should the calendar warn while the first stock still lasts? With four levels that all deliver yearly in week 1 and keep no reserve, the settled year orders nothing from outside, though patients use 52 boxes. For now the only signs are the `+` after each age, and README.md's warning.

## Rules that must always hold
1. Shipments are whole boxes, and every box that leaves a store arrives at a site that it supplies.
2. Stock always equals what came in minus what went out, and is never below zero.
3. Any short or overfull week of either year is shown, and its site is counted whichever year is on screen.
4. A suggested shift never causes or deepens a shortage at any site in any week of the next ten years, whether in the changeover or once settled, and whichever shifts are ticked.
5. That also holds for several suggestions accepted one after another, even if the plan is saved and reopened between them.
6. Every site is supplied by one store or from outside, and never by itself or a site below it.
7. The calendar that I save has exactly the deliveries of the plan and the year on my screen.
8. A save never leaves my plan half written, and a file that can't be read is left alone.
9. Every site opens the first year with exactly the doses that the plan in force leaves it.
10. Saving and reopening changes neither year.
11. Accepting a suggestion changes nothing but the delivery weeks of the ticked sites.
12. The peak and overfull weeks that a suggestion's dialog promises are those that the table then shows.
13. An age without a `+` is the real age of the oldest dose held there that year, in a plan that has run for three years.
14. Closing the terminal keeps my unsaved changes, even during a search.
15. The +/- column is each site's peak now, less its peak before the last change, whatever it was called then.

## Other rules
- There is one vaccine and one size of box. Weeks are numbered 1 to 52, and have no dates.
- The plan in force is what runs today, and the plan on screen takes over in week 1. Changes and accepted suggestions touch only the plan on screen, except that a new box size or a rename applies to both. If an edit renames a site and changes other details, only the name applies to both.
- Sites are matched between the plans by name, ignoring case. A rename is refused if the plan in force has another site of that name. Adding a site of that name isn't refused, and makes it the same site. If only the case differs, `p` lists the new spelling as a changed detail.
- `p` lists each site added, each removed with the doses with which it would have opened week 1, and each changed detail with its old and new value. Putting the plan on screen in force is an unsaved change, which can be undone.
- Whenever `p` lists changes, it warns that the first year will no longer be shown or checked, and counts that year's overfull and short sites, whichever year is on screen. The warning can be read whole at 80 by 24, however long the list.
- The plan's file, and a file of unsaved changes, has `in_force` only while the plans differ. A file without it is in force as it stands, and a new plan has no sites in force. A bad `in_force`, even a null, is refused with a reason that names it.
- The settled year opens with what the same plan leaves after running for three years, from a first stock of one full delivery of whole boxes at every site.
- The first year is the plan on screen, played from the stock with which the plan in force opens its own settled year. Doses keep their ages. A site that isn't in force opens with nothing, and a removed site's doses leave with it.
- The heading's counts, table, levels, chart, ledger, `n` and calendar are of the year shown, which is the settled year on opening. Switching isn't a change, and undo doesn't switch back. The +/- column compares the year shown, before and after the last change, and an undo counts as one. It's blank for a site that the change added. The message of peaks lists the stores whose +/- isn't blank, under the names now on screen.
- If neither year has a bad week, `n` says so of weeks 1 to 52 alone, and that later weeks aren't shown.
- The screen always names the year shown, and so does the message for a saved calendar. While the plans differ, the heading also counts the other year's overfull and short sites.
- A shipment arrives in the week that it leaves, so a box can go down the whole tree in one week.
- Boxes that a store passes on in the week that they arrive need no refrigerator space.
- A site orders enough whole boxes to top it up to its reserve plus one interval of average demand, its own and that of every site below it. It doesn't look at its clinics' calendar, so a store can run short when their deliveries bunch up. It doesn't look at its refrigerator either, so the peak is the space that it needs. An opened box counts toward a store's stock, though it can't be sent.
- A store that is short serves its own patients first, and then the sites that it supplies, in the order on the screen. What isn't delivered isn't owed later.
- A site with no supplier is supplied from outside, and always gets what it orders. A plan may have several.
- A site is short in a week if its patients lack a dose, or it can't send a box that was ordered. Dipping into the reserve isn't a shortage.
- An opened box takes as much space as a full one. A refrigerator that is exactly full isn't overfull, and nothing is thrown away from one that is.
- A level's peak is the sum of its sites' peaks, even if those fall in different weeks.
- Time on the way runs from the week that a dose enters the tree, and includes its wait at the clinic. The oldest doses go first, even if they arrived last, and none expires. An age has a `+` only if the site holds a dose of the first stock at some time in the year shown. Such a dose counts as having entered the week before the three years began.
- A store is crowded if it's overfull in some week. A suggestion shifts that store or the sites that it supplies, with or without their own branches. With all its shifts ticked, it has to lower the store's peak, and may not add to any site's excess boxes, in its worst week or over the year.
- `s` switches to the settled year, and crowding is judged only on its 52 weeks. Shortages are looked for over ten years from week 1, and no further. While no site is in force, `s` only says to press `p` first. It doesn't wait otherwise, even if every site on screen is new.
- Every shift of a suggestion starts ticked, and Space unticks or ticks the chosen one alone. While a search is running, Space only stops it. Ticks aren't remembered or saved, and don't affect the next search.
- Enter makes the ticked shifts as one change, and its message counts them. They needn't lower the peak, and may leave any refrigerator fuller. With nothing ticked, Enter closes the dialog and says "No shift is ticked."
- The ticked shifts are checked together for shortages, whenever a tick changes. If they would cause one, the dialog says so, and Enter does nothing until the ticks are changed. Such shifts can still be made by hand.
- Accepted shifts take effect together, in week 1. Shifts that are made by hand aren't covered.
- A plan's changeover is its first year and the nine after it. A change by hand doesn't count as running until it's put in force.
- Neither a suggestion nor its ticked part may turn away more patients, or leave more boxes unsent, than the plan on screen, at any site in any week. Their changeovers are compared, and so are their settled rhythms. A shift that fails is refused, and no bridging delivery is added.
- The calendar has a row for every order, even one that can't be filled, and none for a delivery week in which nothing is needed. It replaces an earlier calendar without asking, but never the plan.
- A closed terminal or a signal such as SIGTERM drops a running search at once. Any other work that has begun is finished first, however long that takes, and then the unsaved changes are kept. If the terminal has frozen, the program waits until it thaws or closes.
- Saving the plan asks first if something else has changed the file.
- At 80 columns or more, a failed save shows its whole reason. If the line is too long, the start of the path gives way to "…".
- An interval is 1 to 52 weeks, and the first delivery falls within the first interval. Other numbers go up to 999,999,999.
- Names have to differ by more than case. A store can't be removed, or become a clinic, while it supplies a site.
