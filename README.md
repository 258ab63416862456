# Shortest Smooth Move

A motion calculator for firmware engineers. It finds the quickest move from one stop to another within limits on speed, acceleration and jerk, and then checks whether the motor can repeat it without overheating.

Type in the distance, the limits, the load and the motor's ratings, or pick one of the examples. The page then gives:

- the move time, the rest needed between repeats, and separate verdicts on peak torque and heating, with a button that mends a failure where a lower acceleration or a longer rest can;
- the phases that the move has, a carriage that plays it, and plots of position, speed, acceleration, jerk and torque;
- the equations for that case, with your numbers put in, and the cubic that each phase follows;
- a plot of the motor warming up, and the move in which it would overheat;
- a table of positions in encoder counts, to read, or to download as CSV or a C header.

The numbers are kept in the address, so a reload keeps them and a link shares them. There is no server. The page is written in Stet, whose pages are experimental, and it has only been tried in Chromium.

    stet run --watch                 # serves it at http://127.0.0.1:8080
    stet prove --thorough            # proves the claims
    stet test --thorough --scripts   # runs the tests, some of them in Chromium
    stet release                     # writes the site to site/dist

## The rules that it keeps

**The position table ends exactly on the target, in whole counts, and never moves backward.** It's proved that every table starts at 0, ends on its target, never steps back and never overshoots, and that the rows handed to the page and the CSV are that table's. It's only tested that the target is the count nearest to the distance, that each row is the count nearest to the true curve, and that the page and the files print them correctly.

**Short moves drop the phases that they have no room for, without breaking any limit.** It's proved that the planned jerk is the limit, that the top speed and top acceleration of the planned phase times are within their limits to one part in 10¹², and that no phase has a negative length. That relies on a cube root not being absurdly small, which is checked on every call. It's only tested that the move covers the distance, that the right phases are dropped, that the curve between the phases' ends keeps to the limits, and that a search of other top speeds and accelerations finds nothing quicker.

**Peak torque and sustained heating get separate verdicts.** It's proved that heating passes just when a rest needed was found and the planned rest is at least that long. Finding that rest is only tested, against a motor that's simulated in small steps. The peak torque and its verdict are only tested too, as is each verdict failing while the other passes.

Nothing about the drawing is proved. Page tests read back the figures, curves, equations, rows and downloads, and compare them with answers that were worked out separately. Each equation is also evaluated on generated moves, to check that it gives the number beside it.

## What was decided where the brief is silent

- **The drive** is a rotary motor on a screw or a belt, with a level rail. So the form also asks for the travel and the counts in one turn, and for the rotor's inertia. Losses in the drive go in with the friction, and the peak rating is taken to hold at every speed.
- **Heating** treats the winding as one body with one time constant, warmed by the square of the torque. The rest needed keeps its hottest moment within the rating, however often the move repeats. That's never shorter than the usual RMS rule's rest, which is shown beside it. If one move overheats a cold motor, the page says that no rest helps.
- **The rest needed** is rounded up to a whole millisecond, and percentages are rounded up too.
- **A distance between two counts** goes to the nearest, and the move is planned for that. One under half a count is refused.
- **The table** has a row for each tick, up to the first at which the move is over. The limits hold for the exact curve, so a step between rounded rows can be a count more or less. It can have 50,000 ticks, and beyond that the page offers a longer tick.
- **While a field can't be used,** the last answers stay in place, grayed out, and can't be downloaded or shared. A comma is read as a decimal point, except in a number such as 1,500, which is refused.

## The code

It's all in site/src, with each file's tests and styles beside it.

| Files | What they do |
|-|-|
| profile, motion, positions | Plan the move, lay it out in time, and sample it into counts |
| torque, heating, advice, report | Work out what it asks of the motor, and the verdicts |
| form, link, examples, slider | Read and keep the inputs |
| formula, equations, cases, plot, warm_up, listing, figures | Turn answers into formulas, words, points and files |
| calculator, playhead | Hold the page's state |
| app, and the files that end in _view | Draw it |

The page uses Stet's look, data_table, code_view, tabs, menus, toasts, tooltips and icons. Stet has no part for charts or formulas, so those are drawn here. It leaves out extra/zoomable, which would magnify the plots' lines without rescaling their axes, extra/panes, since the form has one useful width, and extra/undo, since only an example replaces what was typed, and its toast has Undo.
