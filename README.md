# Vaccine Supply Tree

This is a full-screen terminal program for someone who plans vaccine deliveries. It shows a tree of stores and the clinics that they supply. When you move a clinic to another store, or change how often it gets a delivery, the program replays a year of deliveries and tells you how much refrigerator space every site would need.

It also shows the weeks in which a site is *overfull*, with more boxes than its refrigerator holds, or *short*, without a dose for a patient or a box that was ordered from it. It says how long a dose can spend on the way, suggests delivery weeks that relieve an overfull store, and saves a delivery calendar.

## Moving a clinic, or changing its rhythm
Run these commands from the project's top, in a terminal of 80 by 24 or larger. They build the program and open a copy of the example, whose places are real and whose numbers are made up.

    stet build -o tmp/vaccine-tree
    cp examples/rwanda.json tmp/plan.json
    tmp/vaccine-tree tmp/plan.json --calendar tmp/calendar.csv

The table has a row for each site. Its Peak is the most boxes that the site holds in any week, and so the space that it needs. Its Space is what it has. Musanze District needs room for 31 boxes and has 30, so the heading says "1 overfull". The "1 short" is Rusizi District.

1. Press Down seven times to choose Busogo, one of Musanze's clinics. Under the table, its chart says "Needs room for 10 boxes, has 14."
2. Press `m` to list the stores, and then Down and Enter to move Busogo to Nyagatare District. Musanze's peak falls to 23, with -8 in the +/- column. Nyagatare's rises by 8 to 28, which fits in its space of 45. The heading now says "0 overfull".
3. Press `+` to give Busogo a delivery every 5 weeks, and not every 4. Its chart now says "Needs room for 12 boxes, has 14."
4. Press `c` to save the calendar, which lists each delivery's week, supplier, site, boxes, doses and boxes short. Busogo's first row in tmp/calendar.csv is `3,Nyagatare District,Busogo,10,1000,0`.
5. Press `w` to save the plan, and `q` to quit.

## The two plans and the two years
The *plan in force* is the one that runs today. Your changes and the suggestions that you accept go into the *plan on screen*, which takes over from it in week 1. Only a new box size or a rename applies to both. A new plan has no sites in force until you press `p` and Enter.

The program opens on the *settled year*, which shows the plan on screen once it has been running for three years. Those years start from a made-up *first stock* of one full delivery at every site. Press `f` for the *first year*, which shows the same plan starting from the stock that the plan in force leaves. A change can be safe once it has settled, and still cause trouble in its first year.

To see that, open a fresh copy of the example:

1. Choose Karangazi, and press `m`, Down and Enter to move it to Rusizi District. The heading still counts 1 short site in the settled year, but below that it says "First year: 1 overfull, 2 short".
2. Press `f` to see that year, Up three times for Rusizi District, and Enter for its ledger. It opens with 1,000 doses and not the settled year's 1,900, so in week 2 it can send only 6 of the 9 boxes that Karangazi orders.
3. Press Escape and `c` to save the first year's calendar, which has `2,Rusizi District,Karangazi,6,600,3`.
4. Once the move has really been made, press `p` and Enter to put it in force.

## Relieving an overfull store
Boxes that a store passes on in the week that they arrive need no refrigerator space, since they stay in their cold boxes. So shifting a delivery to another week can relieve a store. In a fresh copy of the example, press `s`. The dialog offers to shift Busogo from week 3 to week 1, and says "Peak 31→23 boxes, with space for 30." Press Enter to accept that.

Accepted shifts take effect together, in week 1. Their *changeover* is the first year and the nine after it. Whichever of them you accept, they cause or deepen no shortage, either in that changeover or once it has settled. Nor do several suggestions accepted one after another, even if you save and reopen between them.

Every shift in the list starts ticked, as `[x]`. If a site can't change its week, untick it, and the dialog's peak and overfull weeks follow. A shift can be safe only along with another, as when a district and its clinic move together. If your ticks would cause or deepen a shortage, the dialog says so, and Enter does nothing until you change them.

| Key | What it does in the list |
|-|-|
| ↑ ↓ | Choose a row |
| Space | Untick that row alone, or tick it again. While the search is still running, it only stops the search |
| Enter | Make the ticked shifts as one change, which one `u` undoes. With nothing ticked, it only closes the list |
| Escape | Close the list, and change nothing |

## Keys
| Key | What it does |
|-|-|
| ↑ ↓, `n` | Choose a site, or the next one that is short or overfull |
| `m` | Move it to another supplier |
| `+` `-`, ← → | Lengthen or shorten its interval, or shift its delivery weeks |
| `e`, `a`, `x` | Edit it, add a site under or beside it, or remove it |
| Enter | See its stock week by week |
| `s` | Suggest shifts for this overfull store, or the next one. Space unticks any that you can't make |
| `f` | Show the settled year, or the first year after your changes |
| `p` | List the changes from the plan in force, and with Enter put them in force |
| `b`, `u` | Set the size of a box, or undo |
| `w`, `c` | Save the plan, or the calendar of the year shown (calendar.csv, unless you name another file) |
| `?`, `q` | Explain the keys and the columns, or quit |

## Files
A plan is JSON like [the example](examples/rwanda.json), and a file that doesn't exist yet starts an empty one. Demand is in doses a week, the reserve is in doses, and space is in boxes. While the plan on screen isn't in force, the file also has `in_force`, a list like `sites`.

Ctrl-C, SIGTERM or a closed terminal leaves any unsaved changes in unsaved-plan.json, in the working folder, even during a search. If that name is taken, they go in unsaved-plan-2.json, and so on.

[NOTES.md](NOTES.md) says how deliveries are worked out, and has the program's other rules.

## Limits
**The figures**
- Only the first year and the settled year are shown. A site that has no trouble in either can still be short or overfull in a later year.
- Stock is replayed and not counted. The first year opens with what the plan in force would leave, which may not be what is in your refrigerators.
- With a very large reserve, or slow deliveries at many levels, the first stock can outlast the three years. An age has a `+` where a dose of it is still there in the year shown. Such an age is unknown, and the real one could be shorter or longer.
- While the first stock lasts, the calendar can order less than a later year will need, or nothing at all from outside. The calendar has no warning of that.
- A short store serves its sites in order of name, so a rename can change who goes without.

**Changing a plan**
- `-` moves a site's first week to 1 if it no longer falls within the interval, and `+` doesn't move it back.
- A plan that is put in force counts as settled at once, so its first year is no longer shown or checked. `p` warns of that, and counts that year's overfull and short sites. Save that year's calendar first, and ask for all the shifts that will start together before you put them in force.

**Suggestions**
- A suggestion needn't be the best one, and the search can miss one.
- A stopped search that has found nothing gives the same message as a finished one.
- Crowding is judged only on the settled year. Before you buy a refrigerator, remember that a store which just fits in that year can be overfull in the first, or in a later one.
- Shortages are looked for over ten years. The leftovers in opened boxes can take longer than that to repeat, so a later one is possible.
- A suggestion is compared with the plan on screen, so it can leave a shortage that a change by hand has caused.
- Once you untick a shift, the others needn't lower the peak. They may leave a refrigerator fuller, even one that the dialog doesn't show.
- Ticks aren't remembered or saved, so the next `s` may offer the same shift again.

**The screen**
- The list of shifts cuts names at about 30 characters, however wide the window, so two long names can look the same.
- A window of under about 60 columns, or figures in the billions, can squeeze out the table's names and cut its figures short. The ledger then leaves out the doses, and still names each short or overfull week.

**Files and signals**
- `c` replaces any file that `--calendar` names, without asking, except the plan.
- A supplier in a file has to be spelled exactly as its store is, with the same capitals and accents.
- SIGTERM waits for a frozen terminal to thaw or close.

**Large plans**
- With 1,846 sites in 45 districts, a change replays in under 0.1 s, a tick is checked in about as long, and a search takes about a second and 300 MB. With 15,211 sites, a change takes half a second and 900 MB.
- With yearly intervals, or 1,846 sites under one store, a search can take minutes and keep a key waiting for seconds. Space stops it with what it has found, and SIGTERM or a closed terminal doesn't wait for it.

## What's proved
The compiler proves what follows for every plan, and not just for those that were tested. The proofs cover how the figures are worked out. They don't cover what a key does, what the screen draws or the text in a file, and they don't say that the program always finishes.

**Stock**
- In every week at every site, closing stock is opening stock plus what came in minus what went out. It's never negative, and it's the next week's opening stock.
- Shipments are whole boxes. A store sends exactly what its sites receive, and they receive only in their delivery weeks, and no more than they ordered.
- In a delivery week, a site orders the fewest boxes that bring it up to its reserve plus one interval of demand, its own and that of every site below it.
- A store serves its own patients first, and refuses a box only if it has no whole one left. A supplier outside never refuses. Which of a store's sites goes without is only tested.
- Three years before the settled year, each site starts with the whole boxes that it would order if it were empty. From then to the end of the settled year, a site with no patients never holds an opened box.
- Every site opens the first year with the doses that it has at the start of the settled year of the plan in force. Sites are matched by name, ignoring case, and a new one opens with none. The doses' ages, in either year, are only tested.

**Bad weeks**

A *bad week* is one in which a site is short or overfull. These cover the 52 weeks of each of the two years.
- Every short or overfull week of a site is found, and counted once, and no other week is. One is enough for the site to count as short or overfull.
- A site's peak is the most boxes that it holds in any week, counted once that week's deliveries have come and gone, and before its patients are served. A level's peak and space are the sums of its sites'.
- Both years' peaks and bad weeks are those of the plan on screen. The +/- column isn't proved.

**Suggestions**

Here a *new shortage* is a week in which some site turns away more patients, or leaves more boxes unsent, than it would with the plan on screen. It's looked for over ten years, both in the changeover and once settled.
- A suggestion causes no new shortage. That's because each one is replayed and checked as the program runs. The check is proved right, and so is that no search skips it. That a search finds anything is only tested.
- The ticked shifts are checked in the same way at each change of a tick. They can't be accepted if they cause a new shortage, and the check never reports one that isn't there.
- Suggestions accepted one after another cause no new shortage together, if you change nothing else and don't put the plan in force between them. That this lasts through saving and reopening is only tested.
- With every shift ticked, no site has more boxes that don't fit, in its worst week or over the settled year. That doesn't hold for the first year or a later one, or once you untick a shift.
- A suggestion changes nothing but delivery weeks. Its list of shifts has every site that changes, with the right weeks.
- Every shift starts ticked, and changing one tick changes no other. Accepting gives the ticked sites their suggested weeks, and changes nothing else in either plan. The settled year is then the same one that the dialog's figures came from.

**Plans and files**
- A site's supplier is the store that it names, one level up, and no site supplies itself, even through others.
- Arranging sites as a tree loses, alters and makes up none. That each is there just once, and that the sites and the box size are the ones in your file or that you typed, is only tested.
- The calendar is written from a list that has each of a year's orders once, with the boxes sent and not sent, and nothing else. That it's the year on screen, and turning the list into CSV, are only tested.
- A file is written whole or not at all.
- Nothing is saved if opening the plan failed. That a spoiled file does fail to open is only tested.
- Unsaved changes that are kept at Ctrl-C or a closed terminal never replace another file. That they're kept at all, even during a slow search, is only tested.
- The calendar is saved only after a check that it wouldn't replace the plan. That check misses a link to a plan that has never been saved.

## What's only tested
Most of these run on generated plans of up to eight sites, with any interval.
- Who is served first and a dose's time on the way are compared with a model that moves one dose at a time. That model also plays the first year from any plan in force, and the changeover of accepted suggestions.
- That the plan in force is the right one after opening, a change by hand, a rename, an undo or a save, that `p` lists just the differences, and that its warning has the first year's counts.
- That each bad week of either year reaches the heading, the table, `n`, the chart and the ledger, even a single week that is off by one dose or one box, and that its site is counted while the other year is shown.
- That Enter makes and counts just the shifts that the dialog shows ticked, with the peak and overfull weeks that it shows. That the shifts are in the store's branch, and that all together they lower its peak.
- That each key changes only what it should, and can be undone. That +/- and the message of peaks follow each site through any change, even a rename or its undoing.
- Every cell of the calendar, and that both saved plans read back the same.
- Saving, which is also tried with crashes, a failing disk and two planners at once, and that a failed save shows its whole reason at 80 columns or more.

Of the colors, only the bars' are tested. That no number overflows is checked as the program runs.
