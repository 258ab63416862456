# Shortest Smooth Move

This page is a motion calculator for firmware engineers whose motor slides a carriage from one stop to another. It finds the quickest move within limits on speed, acceleration and jerk, which is how suddenly the acceleration changes. Then it checks whether the motor can repeat that move without overheating.

You type in the distance, the limits, the load and the motor's ratings, or pick an example. The page gives the move time, the rest needed between repeats, and separate verdicts on peak torque and heating. It plays and plots the move, plots the motor warming up, works through the equations, and gives a table of positions in encoder counts to download.

## Running it

The page is written in Stet and needs no server. Stet's pages are experimental, and this one has only been tried in Chromium.

    stet run --watch                 # serves it at http://127.0.0.1:8080
    stet prove --thorough            # proves the claims
    stet test --thorough --scripts   # runs the tests, which need Chromium and cc
    stet release                     # writes the site to site/dist

## An example

Say that a belt axis has to carry 12 kg over 300 mm, again and again.

1. Open the page. It starts on the belt example, whose motor is rated for 0.95 N·m at its peak and 0.32 N·m continuously, and rests for 400 ms between moves.
2. Type `300` in Distance and `12` in Moving mass. The move takes 420 ms. Peak torque is "Within rating", at 0.9177 N·m. But sustained heating says "Overheats", since the rest needed is 960 ms.
3. The best cycle, below the verdicts, offers gentler limits of 1030 mm/s and 6780 mm/s² with the same rest. Press "Use these settings". The move now takes 477.08 ms, and both verdicts are "Within rating".
4. The position table ends on exactly 30,000 counts, at tick 478. Press "Download CSV" to save `move.csv`, which has a row for each millisecond:

       tick,time_ms,position_counts,step_counts,speed_mm_s,acceleration_mm_s2
       0,0,0,0,0,0
       ...
       100,100,2371,56,563.079,6780
       ...
       478,478,30000,0,0,0

## What is proved and what is only tested

It's proved that the position table ends exactly on the target and never moves backward, and that even a short move keeps to all three limits. It's also proved that the two verdicts are separate, that a move which passes them has enough torque and at least the rest needed, and that the answers use what's typed unless they're grayed out.

That a best cycle passes both verdicts is checked on every call. It's only tested that the move is the quickest, that the best cycle is the shortest, that the model is true to physics, and that numbers and links are read rightly.

The proofs have three limits:

- **They cover the numbers that the page works out.** It's only tested that those are then shown, drawn, written to a file or put into a field correctly.
- **They allow a little for rounding,** since the page uses floating-point numbers. The sections below say how much.
- **They don't promise that there's always an answer.** The prover can't follow cube roots, exponentials or logarithms. So the cube root for a short move, the range of each step of heat and the logarithm for the rest are checked on every call, as are some other numbers' ranges. A check that failed would stop the page rather than show a wrong answer. It's only tested that no form fails one.

## The rules

Each section gives its rules, and then says how they're checked. "The curve" by itself means the exact move, before it's rounded to counts.

### Reading the form

- **A comma is read as a decimal point,** except in a number such as 1,500, which is refused.
- **A point is a decimal point too,** since 1.005 mm is an ordinary distance. So a jerk limit of 200.000 is taken as 200, with no warning. The exception is Counts per turn, which refuses one to three digits, a point and exactly three digits, such as 4.000. It says to leave out separators, whether the number was typed or came in a link.
- **A distance between two counts goes to the nearest,** and the move is planned for that. One that's exactly halfway goes to the higher, so half a count is a move of one count, and anything less is refused. That's by the numbers as typed, so long as the distance and the travel per turn each have no more than 15 significant digits. A longer number is first rounded to a float, so 1.00499999999999999 counts as 1.005.
- **While a field can't be used,** the page names it. The last answers stay in place, grayed out, and can't be downloaded or shared.

It's proved that setting a field changes no other, and that each number goes to its own place in the calculation. It's also proved that a form with no unusable field is never refused, that its answers use the numbers that are typed now, and that its target is within half a count of the typed distance, plus 1 part in 10¹⁵.

It's only tested that a number is read rightly from its text, that a distance on or just beside a half goes to the right count, that the right fields are called unusable, and that the page passes on what's typed and grays stale answers.

### The move

- **The drive is a rotary motor on a screw or a belt,** with a level rail. So the form asks for the travel and the counts in one turn, and for the rotor's inertia. Losses in the drive go in with the friction.
- **A short move drops the phases that it has no room for.** The distance at which a phase is dropped is given as the last whole count without that phase, and a speed is rounded down, so either can be typed in.

Given the check on the cube root, it's proved that:

- at no moment does the curve's speed, acceleration or jerk pass the limit that was typed, or its speed go below zero, by more than 3 parts in 10¹² of that limit;
- the curve starts from rest, has no jump in position, speed or acceleration, and comes to rest on the target, to 1 part in 10¹¹;
- a move only holds its acceleration if that's at the limit, only cruises if its speed is, and has just the phases whose time isn't zero, in order.

It's only tested that no other move is quicker, against the textbook's four cases and against a search. The same goes for the formulas that get the position, speed and acceleration from the jerk, for turning the target back into millimeters, and for naming the case and where it changes.

### Peak torque

- **Three fields give the motor's torque curve:** the speed that full torque lasts up to, the highest speed, and the torque there. The first has to be below the second, and the third no more than the peak rating. With all three blank there's no torque curve, the peak rating holds at any speed, and the page says to check that. Otherwise each one that's blank or out of range is unusable.
- **The motor has its peak rating up to the first speed,** and from there its torque falls in a straight line, for pushing and braking alike. Past its highest speed, it's drawn as having no torque. The continuous rating stays flat.
- **The verdict** is "Too fast" if the move goes past the highest speed, and exactly that speed is allowed. Otherwise it's "Over rating" if any moment needs more torque than the motor has then, and else "Within rating".
- **The tightest moment** is the one that needs the largest share of what the motor has. With a torque curve, the verdict, a plot of torque against rpm and the equations all give it. A move that's too fast has none, so they give its top speed. That plot and those equations are left out when there's no torque curve.
- **A failing verdict offers the highest speed limit and the highest acceleration limit that pass it,** with or without a torque curve. Each of these mends has three significant digits, changes only its own field, and is only offered if there is one. The heating verdict can still fail with it.

It's proved that:

- the peak verdict doesn't depend on the planned rest, the continuous rating or the time constant;
- the move, its table, the rest needed and the heating verdict don't depend on the peak rating or the torque curve;
- if the verdict passes, no moment needs more than the peak rating, pushing or braking, and none is past the highest speed or over the sloping line, to 1 part in 10¹⁰ in both torque and speed;
- "Over rating" only comes if some moment needs more than the peak rating, or is over the sloping line, to 1 part in 10¹⁴;
- "Too fast" comes just when the top speed is past the highest by more than 2 parts in 10¹², and never with a speed limit that's no more than the highest speed;
- a mend is lower than the typed limit, and passes.

The formulas for the torque and the rpm are only tested, against the same sums done at the shaft. So is the tightest moment, against thousands of samples of the move. It's also only tested that a mend is offered whenever one would pass, and is the highest that does.

### Heating

- **The winding is treated as one body with one time constant,** warmed by the square of the torque.
- **The rest needed** keeps its hottest moment within the rating, however often the move repeats. That's never shorter than the usual RMS rule's rest, which is shown beside it. It's rounded up to a whole millisecond, and a button fills it in if the planned rest is too short. Percentages are rounded up too.

It's proved that:

- heating passes just when the planned rest is at least the rest needed;
- "No rest helps" comes just when one move from cold takes the page's model of the winding to its rated heat, and then heating fails;
- with exactly the rest needed, that model settles within its rated heat, and has nothing to spare unless no rest is needed, to 1 part in 10⁹ and given the check on the logarithm;
- the rounded rest fits the planned rest's field and passes the heating verdict, and a millisecond less fails.

It's only tested that:

- the model, which follows 200 moments in each phase, is within 0.02% of a motor that's simulated in far smaller steps;
- the formula for the heat that endless repeats settle at is right, against a motor that's simulated move by move;
- a longer rest is never hotter, so that any rest which passes keeps the motor within its rated heat, and any which fails doesn't;
- the move in which the motor first overheats and the RMS figures are right.

### The best cycle

- **Whenever either verdict fails,** the page offers the speed limit, acceleration limit and planned rest that pass both with the shortest cycle, to within 1%. A cycle is the move time plus the rest. One button applies all three. If no settings pass, the page says so.
- **Each limit is as typed, or lower with three significant digits.** One that makes no difference to the move is left as typed. The rest is the planned one or the new move's rest needed in whole milliseconds, whichever is longer.
- **The search starts a quarter of a second after the last change,** on another thread. It takes at most 2 seconds and doesn't slow typing, and its offer goes as soon as any field changes.
- **When no rest helps, the advice waits for the search.** Until then, or while a field can't be used, it only says that one move overheats a cold motor. If a cycle is offered, it says that a gentler move will do. If no settings pass, it advises a gentler move or a larger motor where the lowest limits would be cool enough, and otherwise less friction or a larger motor.

It's checked on every call that an offer passes both verdicts, raises no limit and doesn't shorten the rest. That check is on the very form that the button loads, and a search that failed it would show an error and no offer. It's proved that no offer skips the check, and that an offer changes no field but those three.

The other rules here are only tested. "Within 1%" and "no settings pass" are tested against grids of the allowed limits, which are coarse over the whole range and take in every pair near the best. They include machines that are close to their ratings. Five more cycles are held to bounds that the owner worked out. A finer grid, run by hand on 25,000 forms, never beat the search by as much as 0.1%, or found settings where it found none. A grid can still miss a narrow patch of good settings, as the search can.

The time is only measured by hand, in Chromium on one machine. The slowest forms that were found had their answer 0.6 s after the last key, and a keystroke took 14 ms.

### The position table

- **Each tick has a row with the nearest count to the curve,** so a step between rows can be a count more or less. The limits only apply to the curve, and the rows' differences can be far over the acceleration and jerk limits.
- **The page shows the rows and the C array for up to 50,000 ticks.** For a longer table it gives the target and the last tick, says that the table is too long to show, and offers a longer tick that can be shown.
- **All three files can be downloaded for up to 1,000,000 ticks,** whatever the verdicts. Past that there are no downloads, and the page gives that limit and offers the longer tick.

It's proved that:

- every table that the page can make starts at 0, ends on its target, never steps back and never overshoots;
- every row, the last one too, is within half a count of the curve, plus 4 parts in 10¹¹ of the target;
- no step is longer than the typed speed limit allows in a tick, plus a count and 1 part in 10⁹ of the target;
- the table stops at the first tick at which the move is over, or is within 2 parts in 10¹² of being over, and is only refused if that's past tick 1,000,000;
- up to 50,000 ticks the table to show is the one to download, and a longer one is never made just to be shown, which would slow typing;
- the rows for the screen and the CSV are that table's, and their steps add up to their positions.

It's only tested that the rows' times are right, that the downloads are offered at the right sizes, and that the longer tick which is offered fits. The speed of typing is only measured by hand.

### The CSV

- **`move.csv` adds the curve's own speed and acceleration** to the table, in `speed_mm_s` and `acceleration_mm_s2`. Take feedforward from those, and not from the differences between positions.
- **Those two columns are written with a point,** and no commas or exponents. Braking is negative, and a speed or a zero never has a minus sign.
- **The longest CSV** holds the page for about 3 seconds, and can be over 60 MB.

Of the two numbers before they're written, it's proved that:

- both are exactly 0 in the first row and the last;
- in any other row they're the curve's at that row's time, except that a row within 2 parts in 10¹⁵ of a phase's start may get the figures for that start, and a speed that rounding took below zero is 0;
- neither passes the limit that was typed by more than 3 parts in 10¹² of it, and the speed is never negative.

It's only tested that the file writes each in its own row and column, to enough places and with the right sign. They're also tested to be the textbook's, to within 1 part in 10⁸ of the move's top speed and top acceleration.

They can be further off in one extreme case: a row that falls partway through a ramp, or through braking, that takes under a millionth of the move's time. A float can't place so brief a moment exactly. So in such a move, a row's figures are only tested to be the textbook's at some moment within 4 parts in 10¹⁵ of the row's time. A row just on the start of such a ramp is still tested to 1 part in 10⁸.

### The C headers

- **"Download C header" saves `move.h`,** which has the position at each tick.
- **"Download steps" saves `move_steps.h`,** which has each tick's step in `move_steps[MOVE_STEP_COUNT]`. Its type is the narrowest of `uint8_t`, `uint16_t`, `uint32_t` and `uint64_t` that holds the largest step, so that no step is cut short.
- **If a step is over 255 counts,** the file's comment says that the entries are wider than a byte, and so does the page as it saves the file. A shorter tick makes the steps smaller. The pick-and-place, gantry and ball screw examples all need two bytes.
- **The entries are the CSV's `step_counts`,** in order, from tick 1 to the last tick. Tick 0 has no entry, and steps of 0 are kept. The page doesn't show this array.
- **Each header opens with a comment** that gives the move, the counts per mm, the tick and the limits. `move_steps.h` compiles by itself, and in the same source as `move.h`.

It's proved that the steps are the table's and add up to the target, and that their type is the narrowest that holds them all. It's only tested that the type in `move.h` is wide enough for its positions, and that both headers compile as C99.

### Links and reloads

- **The address keeps what's typed,** so a reload keeps it and a link shares it. A reload keeps a mistake too, and then the grayed answers are the belt example's. A mistake of over 100 bytes comes back as a blank, or as `...` in a torque curve's field, where a blank could pass for no torque curve.
- **An address that names no field opens the belt example,** and parameters that aren't fields are ignored. A link that's cut before its first field's name ends can't be told from such an address.
- **A link that names some of the fields but not all** leaves the others blank, and so unusable. If it names none of the torque curve's fields, it simply has no torque curve.
- **A link gives its torque curve first,** so one that's cut short is grayed, and still has its torque curve if it has any other field.
- **A cut inside a number** can't be told from a shorter number, so it's taken as it stands. That goes unflagged if it's in the last field, the table tick.

It's proved that the fields which a link names get its text, that the others are left as described here, and that the torque curve comes first in the list that a link is written from. It's only tested that links are written and read correctly, and that the form outlasts a reload or a link.

### Undo, Back and the sliders

- **One Undo or Back takes back an example or a best cycle.** An example's Undo restores the whole form, and the best cycle's restores just its three settings.
- **An Undo never mixes two machines.** The best cycle's outlasts typing, but is withdrawn once an example, an example's Undo, Back or Forward replaces the form.
- **A finger sets a slider's number by dragging sideways,** or by a tap on its track as the finger lifts.
- **A swipe that scrolls the page changes no field,** wherever it begins, and nor does a touch that stops the page gliding. A swipe over the plots may move the playhead.

All of these are only tested. Swipes are tried with touch emulated in Chromium, and not on a real phone. A page test can't make a glide, so recognizing one is only tried by hand, in the same way.

### What's drawn

Nothing about the drawing is proved, and that includes which answer a view shows. Page tests read back the figures, curves, equations, rows and downloads, and compare them with answers that were worked out separately. Each equation is also evaluated on generated moves, to check that it gives the number beside it.

The cubics, as they're printed, are tested to be within half a count of the curve, plus 1 part in 10¹² of the distance. That leaves out a move whose ramps are under a trillionth of its time, which 15 digits can't place.

The curve, the table, the files, the torque, the rest, the search and the page itself are tested on forms from anywhere in the fields' ranges, with their ends drawn often.

## The code

The code is in site/src, with each view's styles beside it. The styles that views share are in site/style.css and site/plots.css.

| Files | What they do |
|-|-|
| field, reading, encoder, form, setup | List the fields, read their numbers, and turn those into what the calculation starts from |
| worksheet, link, examples | Keep a form, write it as a link, and give six to start from |
| profile, motion, positions | Plan the move, lay it out in time, and sample it into counts |
| torque, torque_curve, heating, report | Work out what it asks of the motor, and the verdicts |
| limit, advice, cycle_search, cycle | Find the mends and the best cycle, and check that cycle |
| formula, equations, cases, plot, torque_speed, warm_up, listing, figures | Turn answers into formulas, words, points and files |
| slider, gesture | Give a slider's stops, and tell a drag or a tap from a scroll |
| calculator, cycle_finder, playhead | Hold the page's state |
| app, and the files that end in _view | Draw it |
| proofs/ | Hold the lemmas that follow the rounding. None of them runs, and the claims are beside the code |

A rule's tests are beside the file that keeps it, even those that drive the page. So links and reloads are in link.tests, half counts in encoder.tests, the mends and the advice in advice.tests, and Undo and Back in calculator.tests. app.tests has the page as a whole, and the example above. The helpers and slow models that tests share are in helpers.tests and page_helpers.tests, and the script in test/ compiles the headers. Keep each spec function and slow model apart from the code that it checks, however alike they look.

The page uses Stet's look, data_table, code_view, tabs, menus, toasts, tooltips and icons. Stet has no part for charts or formulas, so those are drawn here. It leaves out extra/zoomable, which would magnify the plots' lines without rescaling their axes, and extra/panes, since the form has one useful width. It also leaves out extra/undo, since only an example or the best cycle replaces several fields at once, and its toast's Undo or the browser's Back brings that back.
