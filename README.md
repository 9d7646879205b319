# Vaccine Supply Tree

A full-screen terminal program for a supply planner. It shows a tree of stores and clinics, and replays a year of deliveries whenever a site changes its supplier or its rhythm. For each site you see the refrigerator space that it needs, the weeks that are short or overfull, and the longest time that a dose spends on the way. It suggests shifts of delivery weeks that relieve an overfull store, and saves a delivery calendar.

    stet build -o tmp/vaccine-tree
    cp examples/rwanda.json tmp/plan.json
    tmp/vaccine-tree tmp/plan.json --calendar tmp/calendar.csv

The example's places are real and its numbers are made up. Press `s` and Enter to relieve Musanze's store. Then press Down, `m`, Down and Enter to move Busogo to Nyagatare, `c` to save the calendar, and `w` to save the plan. The screen is best at 80 by 24 or larger.

| Key | What it does |
|-|-|
| ↑ ↓, `n` | Choose a site, or the next one that is short or overfull |
| `m` | Move it to another supplier |
| `+` `-`, ← → | Lengthen or shorten its interval, or shift its delivery weeks |
| `e`, `a`, `x` | Edit it, add a site under or beside it, or remove it |
| Enter | See its stock week by week |
| `s` | Suggest shifts for this overfull store, or the next one. Space unticks any that you can't make |
| `f` | Show the settled year, or the first year after your changes |
| `p` | List the changes from the plan in force, and with Enter put them in force |
| `b`, `u` | Set the size of a box, or undo |
| `w`, `c` | Save the plan, or the calendar of the year shown (calendar.csv, unless you name another file) |
| `?`, `q` | Explain the keys and the columns, or quit |

A plan is JSON like [the example](examples/rwanda.json), and a file that doesn't exist yet starts an empty one. Demand is in doses a week, the reserve is in doses, and space is in boxes. While the plan on screen isn't in force, the file also has `in_force`, a list like `sites`. Ctrl-C, SIGTERM or a closed terminal leaves any unsaved changes in unsaved-plan.json, in the working folder, even during a search. If that name is taken, they go in unsaved-plan-2.json, and so on.

## Checking a change in its first year
The *plan in force* is what runs today, and the plan on screen takes over in week 1. Your changes touch only the plan on screen, except that a new box size or a rename applies to both. The *settled year* shows the plan on screen once it has been running for three years. The *first year* shows it starting from the stock that the plan in force leaves.

In a fresh copy of the example, choose Karangazi, and press `m`, Down and Enter to move it to Rusizi District. The heading counts 1 short site in the settled year, and below that it says "First year: 1 overfull, 2 short". Press `f` to see that year, Up three times for Rusizi District, and Enter for its ledger. It opens with 1,000 doses and not the settled year's 1,900, so in week 2 it can send only 6 of the 9 boxes that Karangazi orders. Escape and `c` save the first year's calendar, which has `2,Rusizi District,Karangazi,6,600,3`.

Once the move has really been made, press `p` and Enter to put it in force. A new plan has no sites in force, so its sites open the first year with nothing, and `s` waits until you've pressed `p`. There are two limits:
- Stock is replayed and not counted. The first year opens with what the plan in force would leave, which may not be what is in your refrigerators.
- A plan that is put in force counts as settled at once, so its first year is no longer shown or checked. `p` warns of that, and counts that year's overfull and short sites. Save that year's calendar first, and ask for all the shifts that will start together before you put them in force.

## How settled the settled year is
The three years before it start from a made-up *first stock*, which is one full delivery at every site. With a very large reserve, or slow deliveries at many levels, that may not be long enough:
- An age has a `+` where a dose of the first stock is still there in the year shown. Such an age is unknown, and the real one could be shorter or longer. An age without a `+` is the real one, for a plan that has run for three years.
- While the first stock lasts, the calendar can order less than a later year will need.

## Before you buy a refrigerator
- Boxes that a store passes on in the week that they arrive need no refrigerator space, since they stay in their cold boxes. That is why shifting a delivery week can relieve a store.
- Suggestions judge crowding only on the settled year. A store that just fits in that can be overfull in the first year, which `f` shows, or in a later one, which isn't shown.

[NOTES.md](NOTES.md) says how deliveries are worked out.

## Making only some of a suggestion's shifts
Every shift in the list starts ticked, as `[x]`. If a site can't change its week, untick it, and the dialog's peak and overfull weeks follow. Ticks aren't remembered or saved, so the next `s` may offer that shift again.

| Key | What it does in the list |
|-|-|
| ↑ ↓ | Choose a row |
| Space | Untick that row alone, or tick it again. While the search is still running, it only stops the search |
| Enter | Make the ticked shifts as one change, which one `u` undoes. With nothing ticked, it only closes the list |
| Escape | Close the list, and change nothing |

How much relief is enough is your choice. The ticked shifts needn't lower the peak, and may leave a refrigerator fuller, even one that the dialog doesn't show.

They may not cause a shortage, though. A shift can be safe only along with another, as when a district and its clinic move together. If your ticks would cause or deepen a shortage, the dialog says so, and Enter does nothing until you change them.

## What a suggestion covers
Accepted shifts take effect together, in week 1. Their *changeover* is the first year and the nine after it. Whichever of them you ticked, they cause or deepen no shortage, either in that changeover or once it has settled, and nor do several suggestions accepted one after another, even if you save and reopen between them. There are limits:
- Shortages are looked for over ten years. The leftovers in opened boxes can take longer than that to repeat, so a later one is possible.
- A suggestion is compared with the plan on screen. So it can leave a shortage that a change by hand has caused.

## What's proved
The proofs cover how the figures are worked out. They don't cover what a key does, what the screen draws or the text in a file, and they don't say that the program always finishes.

**Stock**
- In every week at every site, closing stock is opening stock plus what came in minus what went out. It's never negative, and it's the next week's opening stock.
- Shipments are whole boxes. A store sends exactly what its sites receive, and they receive only in their delivery weeks, and no more than they ordered.
- In a delivery week, a site orders the fewest boxes that bring it up to its reserve plus one interval of demand, its own and that of every site below it.
- A store serves its own patients first, and refuses a box only if it has no whole one left. A supplier outside never refuses. Which of a store's sites goes without is only tested.
- Three years before the settled year, each site starts with the whole boxes that it would order if it were empty. From then to the end of the settled year, a site with no patients never holds an opened box.
- Every site opens the first year with the doses that it has at the start of the settled year of the plan in force. Sites are matched by name, ignoring case, and a new one opens with none. The doses' ages, in either year, are only tested.

**Bad weeks**

These cover the 52 weeks of each of the two years. A site with no bad week in either can still be short or overfull in a later year, which isn't shown.
- Every short or overfull week of a site is found, and counted once, and no other week is. One is enough for the site to count as short or overfull.
- A site's peak is the most boxes that it holds in any week, counted once that week's deliveries have come and gone, and before its patients are served. A level's peak and space are the sums of its sites'.
- Both years' peaks and bad weeks are those of the plan on screen. The +/- column isn't proved.

**Suggestions**

Here a *new shortage* is a week in which some site turns away more patients, or leaves more boxes unsent, than it would with the plan on screen. It's looked for over ten years, both in the changeover and once settled.
- A suggestion causes no new shortage. That's because each one is replayed and checked as the program runs. The check is proved right, and so is that no search skips it. That a search finds anything is only tested.
- The ticked shifts are checked in the same way at each change of a tick. They can't be accepted if they cause a new shortage, and the check never reports one that isn't there.
- Suggestions accepted one after another cause no new shortage together, if you change nothing else and don't put the plan in force between them. That this lasts through saving and reopening is only tested.
- With every shift ticked, no site has more boxes that don't fit, in its worst week or over the settled year. That doesn't hold for the first year or a later one, or once you untick a shift.
- A suggestion changes nothing but delivery weeks. Its list of shifts has every site that changes, with the right weeks.
- Every shift starts ticked, and changing one tick changes no other. Accepting gives the ticked sites their suggested weeks, and changes nothing else in either plan. The settled year is then the same one that the dialog's figures came from.

**Plans and files**
- A site's supplier is the store that it names, one level up, and no site supplies itself, even through others.
- Arranging sites as a tree loses, alters and makes up none. That each is there just once, and that the sites and the box size are the ones in your file or that you typed, is only tested.
- The calendar is written from a list that has each of a year's orders once, with the boxes sent and not sent, and nothing else. That it's the year on screen, and turning the list into CSV, are only tested.
- A file is written whole or not at all.
- Nothing is saved if opening the plan failed. That a spoiled file does fail to open is only tested.
- Unsaved changes that are kept at Ctrl-C or a closed terminal never replace another file. That they're kept at all, even during a slow search, is only tested.
- The calendar is saved only after a check that it wouldn't replace the plan. That check misses a link to a plan that has never been saved.

## What's only tested
Most of these run on generated plans of up to eight sites, with any interval.
- Who is served first and a dose's time on the way are compared with a model that moves one dose at a time. That model also plays the first year from any plan in force, and the changeover of accepted suggestions.
- That the plan in force is the right one after opening, a change by hand, a rename, an undo or a save, that `p` lists just the differences, and that its warning has the first year's counts.
- That each bad week of either year reaches the heading, the table, `n`, the chart and the ledger, even a single week that is off by one dose or one box, and that its site is counted while the other year is shown. A window of under about 60 columns, or figures in the billions, can squeeze out the table's names and cut its figures short. The ledger then leaves out the doses, and still names each bad week.
- That Enter makes and counts just the shifts that the dialog shows ticked, with the peak and overfull weeks that it shows. That the shifts are in the store's branch, and that all together they lower its peak. A suggestion needn't be the best one, and the search can miss one.
- That each key changes only what it should, and can be undone. That +/- and the message of peaks follow each site through any change, even a rename or its undoing.
- Every cell of the calendar, and that both saved plans read back the same.
- Saving, which is also tried with crashes, a failing disk and two planners at once, and that a failed save shows its whole reason at 80 columns or more.

Of the colors, only the bars' are tested. That no number overflows is checked as the program runs.

With 1,846 sites in 45 districts, a change replays in under 0.1 s, a tick is checked in about as long, and a search takes about a second and 300 MB. With yearly intervals, or all those sites under one store, it can take minutes and keep a key waiting for seconds. Space stops it with what it has found, and SIGTERM or a closed terminal doesn't wait for it. With 15,211 sites, a change takes half a second and 900 MB.
