# Notes

## Open questions
SPEC.md is a short brief. These are the choices that change the numbers most.

- **Do boxes that a store passes on in the week they arrive need refrigerator space?** Here they don't: they stay in their cold boxes. That is why shifting a delivery week can relieve a store.
- **How much does a site order?** Enough whole boxes to top it up to its reserve plus one interval of average demand, its own and that of every site below it. It doesn't look at its clinics' calendar, so a store can run short when their deliveries bunch up. It doesn't look at its refrigerator either, so the peak is the space that it needs.
- **What is in stock in week 1?** What the same plan leaves after running for a year, from full. So the year shows a rhythm that has settled, and not the changeover from the old rhythm to the new.
- **Who goes without when a store is short?** Its own patients come first, and then the sites that it supplies, in the order on the screen. What isn't delivered isn't owed later.

## Rules that must always hold
1. Shipments are whole boxes, and every box that leaves a store arrives at a site that it supplies.
2. Stock always equals what came in minus what went out, and is never below zero.
3. Any week with a shortage or an overfull refrigerator is shown.
4. A suggested shift never causes a shortage, or deepens one, at any site in any week.
5. Every site is supplied by one store or from outside, and never by itself or a site below it.
6. The calendar that I save has exactly the deliveries of the plan on my screen.
7. A save never leaves my plan half written, and a file that can't be read is left alone.
