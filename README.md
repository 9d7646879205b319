# Vaccine Supply Tree

A full-screen terminal program for a supply planner. It shows a tree of stores and clinics, and replays a year of deliveries whenever a site changes its supplier or its rhythm. For each site you see the refrigerator space that it needs, the weeks that are short or overfull, and the longest time that a dose spends on the way. It suggests shifts of delivery weeks that relieve an overfull store, and saves a delivery calendar.

    stet build -o tmp/vaccine-tree
    cp examples/rwanda.json tmp/plan.json
    tmp/vaccine-tree tmp/plan.json --calendar tmp/calendar.csv

The example's places are real and its numbers are made up. Press `s` and Enter to relieve Musanze's store. Then press Down, `m`, Down and Enter to move Busogo to Nyagatare, `c` to save the calendar, and `w` to save the plan. The screen is best at 80 by 24 or larger.

| Key | What it does |
|-|-|
| ↑ ↓, `n` | Choose a site, or the next one that is short or overfull |
| `m` | Move it to another supplier |
| `+` `-`, ← → | Lengthen or shorten its interval, or shift its delivery weeks |
| `e`, `a`, `x` | Edit it, add a site under or beside it, or remove it |
| Enter | See its stock week by week |
| `s` | Suggest shifts for this overfull store, or the next one |
| `b`, `u` | Set the size of a box, or undo |
| `w`, `c` | Save the plan, or the calendar (calendar.csv, unless you name another file) |
| `?`, `q` | Explain the keys and the columns, or quit |

A plan is JSON like [the example](examples/rwanda.json), and a file that doesn't exist yet starts an empty one. Demand is in doses a week, the reserve is in doses, and space is in boxes. Ctrl-C or a closed terminal leaves any unsaved changes in unsaved-plan.json, in the working folder, replacing an earlier one.

[NOTES.md](NOTES.md) says how deliveries are worked out. Read its open questions before you buy a refrigerator.

## What's proved
- In every week at every site, closing stock is opening stock plus what came in minus what went out. It's never negative, and it's the next week's opening stock.
- Shipments are whole boxes. A store sends exactly what its sites receive, and they receive only in their delivery weeks, and no more than they ordered.
- A site's lists of short and overfull weeks have every such week of the year, and its peak is the smallest refrigerator that would do.
- A site's supplier is the store that it names, and no site supplies itself, even through others.
- A search for shifts keeps nothing that turns away more patients or leaves more boxes unsent, at any site in any of the 52 weeks. That's because each candidate is replayed and checked as the program runs. The check is proved right, and so is that nothing skips it.

## What's only tested
- How much is ordered, who is served first, and a dose's time on the way are compared with a model that moves one dose at a time.
- That a suggestion lowers the peak, crowds no other site, and is listed and made as it was found. It needn't be the best one, and the search can miss one.
- That no site is lost when a plan is read or changed.
- The screen, the keys and the calendar, and saving, which is also tried with crashes, a failing disk and two planners at once.

With 1,846 sites in 45 districts, a change replays in under 0.1 s, and a search takes about a second for a district and several for the central store. With all those sites under one store it takes minutes, and Space stops it with what it has found.
