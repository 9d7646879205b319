# Notes

## Open questions
There are none.

## Rules that must always hold
1. Shipments are whole boxes, and every box that leaves a store arrives at a site that it supplies.
2. Stock always equals what came in minus what went out, and is never below zero.
3. Any week with a shortage or an overfull refrigerator is shown.
4. A suggested shift never causes or deepens a shortage at any site in any week of the next ten years, whether in the changeover or once settled.
5. That also holds for several suggestions accepted one after another.
6. Every site is supplied by one store or from outside, and never by itself or a site below it.
7. The calendar that I save has exactly the deliveries of the plan on my screen.
8. A save never leaves my plan half written, and a file that can't be read is left alone.

## Other rules
- There is one vaccine and one size of box. Weeks are numbered 1 to 52, and have no dates.
- The table, chart, ledger and calendar show the settled year. Its week 1 opens with what the same plan leaves after running for a year, from one full delivery of whole boxes at every site.
- A shipment arrives in the week that it leaves, so a box can go down the whole tree in one week.
- Boxes that a store passes on in the week that they arrive need no refrigerator space.
- A site orders enough whole boxes to top it up to its reserve plus one interval of average demand, its own and that of every site below it. It doesn't look at its clinics' calendar, so a store can run short when their deliveries bunch up. It doesn't look at its refrigerator either, so the peak is the space that it needs. An opened box counts toward a store's stock, though it can't be sent.
- A store that is short serves its own patients first, and then the sites that it supplies, in the order on the screen. What isn't delivered isn't owed later.
- A site with no supplier is supplied from outside, and always gets what it orders. A plan may have several.
- A site is short in a week if its patients lack a dose, or it can't send a box that was ordered. Dipping into the reserve isn't a shortage.
- An opened box takes as much space as a full one. A refrigerator that is exactly full isn't overfull, and nothing is thrown away from one that is.
- A level's peak is the sum of its sites' peaks, even if those fall in different weeks.
- Time on the way runs from the week that a dose enters the tree, and includes its wait at the clinic. The oldest doses go first, and none expires. A `+` after an age means that the dose is older than the replay can tell.
- A store is crowded if it's overfull in some week. A suggestion shifts that store or the sites that it supplies, with or without their own branches. It has to lower the store's peak, and may not add to any site's excess boxes, in its worst week or over the year.
- Crowding is judged only on the 52 settled weeks shown. Shortages are looked for over ten years, and no further.
- A suggestion's shifts are checked together. Accepted shifts take effect together, in week 1. Making only some of them by hand isn't covered.
- A site's running week is the first delivery week that it had before any suggestion moved it. Opening a plan, adding a site, or changing a site's interval or first week by hand makes the week on screen its running week. Other changes, and saving, leave running weeks alone. Undo brings back the earlier ones.
- A plan's changeover is its replay with every site on its running week in the year before week 1, and on its planned week from week 1.
- A suggestion may not turn away more patients, or leave more boxes unsent, than the plan on screen, at any site in any week. Their changeovers are compared, and so are their settled rhythms. A shift that fails is refused, and no bridging delivery is added.
- The calendar has a row for every order, even one that can't be filled, and none for a delivery week in which nothing is needed. It replaces an earlier calendar without asking, but never the plan.
- Saving the plan asks first if something else has changed the file.
- At 80 columns or more, a failed save shows its whole reason. If the line is too long, the start of the path gives way to "…".
- An interval is 1 to 52 weeks, and the first delivery falls within the first interval. Other numbers go up to 999,999,999.
- Names have to differ by more than case. A store can't be removed, or become a clinic, while it supplies a site.
