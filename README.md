# Shortest Smooth Move

A motion calculator for firmware engineers. It finds the quickest move from one stop to another within limits on speed, acceleration and jerk, and then checks whether the motor can repeat it without overheating.

Type in the distance, the limits, the load and the motor's ratings, or pick one of the examples. The page then gives:

- the move time, the rest needed between repeats, and separate verdicts on peak torque and heating, with a button that mends a failure where a lower speed, a lower acceleration or a longer rest can;
- if either verdict fails, the settings that pass both with the shortest cycle;
- the phases that the move has, a carriage that plays it, and plots of position, speed, acceleration, jerk and torque;
- for a motor with a torque curve, a plot of torque against rpm, with the move's tightest moment;
- the equations for that case, with your numbers put in, and the cubic that each phase follows;
- a plot of the motor warming up, and the move in which it would overheat;
- a table of positions in encoder counts, to read, or to download as a C header, as a small C header of each tick's step, or as CSV with the speed and acceleration too.

What's typed is kept in the address, so a reload keeps it and a link shares it. There is no server. The page is written in Stet, whose pages are experimental, and it has only been tried in Chromium.

    stet run --watch                 # serves it at http://127.0.0.1:8080
    stet prove --thorough            # proves the claims
    stet test --thorough --scripts   # runs the tests, which need Chromium and cc
    stet release                     # writes the site to site/dist

## Changing a field

- **A swipe that scrolls the page changes no field,** wherever it begins, and nor does a touch that stops the page gliding. A finger sets a slider's number by dragging sideways, or by a tap as it lifts.
- **An Undo never mixes two machines.** An example's Undo restores the whole form. The best cycle's restores just its three settings, so it outlasts typing, and is withdrawn once an example, an example's Undo, Back or Forward replaces the form.
- **Counts per turn refuses one to three digits, a point and exactly three digits,** such as 4.000, whether typed or in a link, and says to leave out separators. **In every other field a point is a decimal point,** since 1.005 mm is an ordinary distance. So a jerk limit of 200.000 is taken as 200, with no warning.

## The motor's torque curve

- **Three fields give the curve:** the speed that full torque lasts up to, the highest speed, and the torque there. With all three blank there's no curve, the peak rating holds at any speed, and the page says to check that. Otherwise each one that's blank or out of range is unusable. The first has to be below the second, and the third no more than the peak rating.
- **The motor has its peak rating up to the first speed,** and from there its torque falls in a straight line, for pushing and braking alike. The continuous rating stays flat. The curve never changes the move, its table, the rest needed or the heating verdict.
- **The peak verdict** is "Too fast" if the move goes past the highest speed, and exactly that speed is allowed. Otherwise it's "Over rating" if any moment needs more torque than the motor has then, and else "Within rating". Both give the tightest moment, which needs the largest share of what the motor has.
- **A failing peak verdict offers the highest speed limit and the highest acceleration limit that pass it,** with or without a curve. Each has three significant digits, changes only its own field, and is only offered if there is one.

## The best cycle

- **Whenever either verdict fails,** the page offers the speed limit, acceleration limit and planned rest that pass both with the shortest cycle, to within 1%. A cycle is the move time plus the rest. If no settings pass, it says so.
- **Each limit is as typed, or lower with three significant digits.** The rest is the planned one or the new move's rest needed in whole milliseconds, whichever is longer.
- **One button applies all three,** and one Undo or Back restores them. The search takes at most 2 seconds, doesn't slow typing, and its offer goes as soon as any field changes.
- **When no rest helps, the advice waits for the search.** Until then, or while a field can't be used, it only says that one move overheats a cold motor. If a cycle is offered, it says that a gentler move will do. If no settings pass, it advises a gentler move or a larger motor where the lowest limits would be cool enough, and otherwise less friction or a larger motor.

## Links and tables

- **A link that names some of the fields but not all** leaves the others blank. They're then like any field that can't be used: the page names them, the answers are grayed and can't be downloaded or shared, and a reload keeps the blanks. An address that names no field opens the first example, and parameters that aren't fields are ignored. A cut inside a number can't be told from a shorter number, so it's taken as it stands. That goes unflagged if it's in the last field, the table tick.
- **A link gives its curve first,** so one that's cut short is grayed, and still has its curve if it has any other field. A link that names none of the curve's fields has no curve, so those made before there were curves open as they did. A link that's cut before its first field's name ends names no field, and can't be told from the page's own address.
- **All three files can be downloaded for up to 1,000,000 ticks,** and the page shows the rows and the C array for up to 50,000. Between the two, it gives the target and the last tick, says that the table is too long to show, and offers the downloads and a longer tick that can be shown. Such a table is only made when it's downloaded, so it doesn't slow typing. The longest CSV holds the page for about 3 seconds, and can be over 60 MB. Past 1,000,000 ticks there are no downloads, and the page gives that limit and offers the longer tick.
- **The CSV gives the curve's own speed and acceleration,** in `speed_mm_s` and `acceleration_mm_s2`, to within 1 part in 10⁸ of the move's top speed and top acceleration, but for one extreme case that's given below. Take feedforward from those. The positions are the nearest counts, so their differences can break the acceleration and jerk limits, which only apply to the curve. The two columns are written with a point, and no commas or exponents. Braking is negative, a speed or a zero never has a minus sign, and both are exactly 0 in the first row and the last.

## The header of steps

- **"Download steps" saves `move_steps.h`,** a C header with one byte for each tick: `static const uint8_t move_steps[MOVE_STEP_COUNT]`. The entries are the CSV's `step_counts`, in order, from tick 1 to the last tick, so they add up to the target. Tick 0 has no entry, and steps of 0 are kept.
- **It opens with a comment** that gives the move, the counts per mm, the tick and the limits. It compiles by itself, and in the same source as `move.h`.
- **It's offered whenever the other two files are,** whatever the verdicts. The page doesn't show its array.
- **If a step is over 255 counts, the entries are wider than a byte,** since a step that was cut to fit would leave the carriage short of its target. They're then the narrowest of `uint16_t`, `uint32_t` and `uint64_t` that holds the largest step. The file's comment says so, and so does the page as it saves the file. A shorter tick makes the steps smaller. The pick-and-place, gantry and ball screw examples all need two bytes.

## The rules that it keeps

Three things apply to all of the proofs below:

- **They cover the numbers that the page works out.** It's only tested that those are then shown, written to a file or put into a field by a button correctly.
- **They allow a little for rounding,** since they're about the floating-point numbers that the page really uses. Each rule says how much.
- **They don't promise that there's always an answer.** The prover can't follow cube roots, exponentials or logarithms. So the cube root for a short move, the range of each step of heat and the logarithm for the rest are **checked on every call,** as are some other numbers' ranges. A check that failed would stop the page rather than show a wrong answer. It's only tested that no form fails one.

"The curve" by itself means the exact move, before it's rounded to counts.

### The position table ends exactly on the target, in whole counts, and never moves backward

Proved:

- Every table starts at 0, ends on its target, never steps back and never overshoots. The target is within half a count of the distance that was typed, plus 1 part in 10¹⁵.
- Every row, the last one too, is within half a count of the curve, plus 4 parts in 10¹¹ of the target.
- No step is longer than the typed speed limit allows in a tick, plus a count and 1 part in 10⁹ of the target.
- The table stops at the first tick at which the move is over, or is within 2 parts in 10¹² of being over. It's only refused if that's past tick 1,000,000.
- Up to 50,000 ticks, the table to show is the same as the one to download. A longer one is never made just to be shown.
- These rules cover every table that the page can make. The rows for the screen and the CSV are that table's, and their steps add up to their positions.
- The steps for `move_steps.h` are that table's, one for each tick from tick 1, and add up to the target. Every one fits the type that's chosen for them, and no narrower type would hold them all.

It's only tested that a distance on or just beside a half goes to the right count, that the rows' times are right, that the type in `move.h` is wide enough for its positions, that both headers compile as C99, that the downloads are offered at the right sizes, and that the longer tick which is offered fits. The speed of typing was only measured by hand.

### The CSV's speed and acceleration are the curve's, and keep to the limits

Proved, of the numbers before they're written:

- Both are 0 in the first row and the last.
- In any other row, they're the curve's at that row's time. A row that's within 2 parts in 10¹⁵ of a phase's start may get the figures for that start, and a speed that rounding took below zero is 0.
- Neither passes the limit that was typed by more than 3 parts in 10¹² of it, and the speed is never negative.

It's only tested that the file writes each in its own row and column, to enough places and with the right sign, and that they're within 1 part in 10⁸ of the textbook's curve.

They can be further off in one extreme case: a row that falls partway through a ramp, or through braking, that takes under a millionth of the move's time. A float can't place so brief a moment exactly. So in such a move, a row's figures are only tested to be the textbook's at some moment within 4 parts in 10¹⁵ of the row's time. A row just on the start of such a ramp is still tested to 1 part in 10⁸.

### Short moves drop the phases that they have no room for, without breaking any limit

Proved, given the check on the cube root:

- At no moment does the curve's speed, acceleration or jerk pass the limit that was typed, or its speed go below zero, by more than 3 parts in 10¹² of that limit. The table's rows are rounded, so their differences can be far over the acceleration and jerk limits.
- The curve starts from rest, has no jump in position, speed or acceleration, and comes to rest on the target, to 1 part in 10¹¹.
- A move only holds its acceleration if that's at the limit, and only cruises if its speed is. It has just the phases whose time isn't zero, in order.

It's only tested that:

- no other move is quicker, which is tried against the textbook's four cases and against a search;
- the formulas that get the position, speed and acceleration from the jerk are right, and so is turning the target's counts back into millimeters;
- the page names the case, and the distance or speed at which it changes, correctly.

### Peak torque and sustained heating get separate verdicts

Proved:

- The peak verdict doesn't depend on the planned rest, the continuous rating or the time constant. The move, its table, the rest needed and the heating verdict don't depend on the peak rating or the torque curve.
- If the peak verdict passes, no moment of the move needs more than the peak rating, pushing or braking. With a torque curve, no moment is past the highest speed or over the sloping line either. That's to 1 part in 10¹⁰, in both torque and speed.
- "Over rating" only comes if some moment needs more than the peak rating, or is over the sloping line, to 1 part in 10¹⁴.
- "Too fast" comes just when the top speed is past the highest by more than 2 parts in 10¹², and never with a speed limit that's no more than the highest speed.
- A speed or an acceleration that's offered as a mend is lower than the one typed, and passes the peak verdict. The heating verdict can still fail with it.
- Heating passes just when the planned rest is at least the rest needed. "No rest helps" comes just when one move from cold takes the page's model of the winding to its rated heat, and then heating fails.
- With exactly the rest needed, that model settles within its rated heat, and has nothing to spare unless no rest is needed. That's to 1 part in 10⁹, and rests on the check on the logarithm.
- The rest needed is rounded up to a whole millisecond, never down. That figure fits the planned rest's field and passes the heating verdict, and a millisecond less fails.

The proofs take the physics on trust, so it's only tested that:

- the formulas for the torque and the rpm are right, against the same sums done at the shaft;
- the moment that's shown as the tightest needs the largest share, and has the right figures, against thousands of samples of the move;
- the model of the winding, which follows 200 moments in each phase, is within 0.02% of a motor that's simulated in far smaller steps;
- the formula for the heat that endless repeats settle at is right, against a motor that's simulated move by move;
- a longer rest is never hotter, so that any rest which passes keeps the motor within its rated heat, and any which fails doesn't;
- the move in which the motor first overheats, the RMS figures, and the advice for when no rest helps are right;
- a speed or an acceleration is offered whenever one would pass, and is the highest that does.

### An offered cycle passes both verdicts, never raises a limit, and never shortens the rest

That's **checked on every call,** on the very form that the button loads, and a search that broke it would show an error and no offer. It's proved that no offer skips that check, and that an offer changes no field but those three.

It's only tested that the limits have three digits, that the rest is no longer than it has to be, that the offer goes when a field changes, and that the advice agrees with it. The search itself isn't proved either, so "within 1%" and "no settings pass" both depend on these:

- The tests compare the search with grids of the allowed limits, which are coarse over the whole range and take in every pair near the best. They use forms from anywhere in the fields' ranges, and machines that are close to their ratings. Five more cycles are held to bounds that the owner worked out.
- The same comparison was run by hand with a finer grid, of every 45th choice and then every pair within 30 choices of the best. That covered 20,000 close machines, 4,000 forms from anywhere, and 1,000 whose continuous rating was within 3% of the least for which anything is offered. No grid beat the search by as much as 0.1%, or found settings where it found none.

A grid can miss a narrow patch of good settings, as the search can. The time was only measured by hand, in Chromium on one machine: the slowest forms that were found had their answer 0.6 s after the last key, and a keystroke took 14 ms, as it did before there was a search.

### The answers are for what's been typed

Proved:

- Setting a field changes no other, and each field's number goes to its own place in the calculation.
- The answers use the numbers that are typed now, unless some field is named as unusable. A form with no unusable field is never refused.
- If a link names any field, each one that it names gets the link's text. Every other is blank and unusable, except that a torque curve may be wholly blank.
- A torque curve's three fields come first in the list that a link is written from.

It's only tested that a number is read rightly from its text, that the right fields are called unusable, that links are written and read correctly, that the page passes on what's typed and grays stale answers, and that the form outlasts a reload, a link, Back and Forward.

It's only tested that an Undo stays on its own machine, and that a swipe changes no field. Swipes are tried with touch emulated in Chromium, and not on a real phone. A touch that stops a glide was only tried by hand, in the same way.

### What's drawn

Nothing about the drawing is proved, and that includes which of these answers a view shows. Page tests read back the figures, curves, equations, rows and downloads, and compare them with answers that were worked out separately. Each equation is also evaluated on generated moves, to check that it gives the number beside it. The cubics, as they're printed, are tested to be within half a count of the curve, plus 1 part in 10¹² of the distance. That leaves out a move whose ramps are under a trillionth of its time, which 15 digits can't place. The curve, the table, the files, the torque, the rest and the page itself are tested on forms from anywhere in the fields' ranges, with their ends drawn often.

## What was decided where the brief is silent

- **The drive** is a rotary motor on a screw or a belt, with a level rail. So the form also asks for the travel and the counts in one turn, and for the rotor's inertia. Losses in the drive go in with the friction.
- **Heating** treats the winding as one body with one time constant, warmed by the square of the torque. The rest needed keeps its hottest moment within the rating, however often the move repeats. That's never shorter than the usual RMS rule's rest, which is shown beside it. If one move overheats a cold motor, the page says that no rest helps.
- **The rest needed** is rounded up to a whole millisecond, and percentages are rounded up too.
- **A distance between two counts** goes to the nearest, and the move is planned for that. One that's exactly halfway goes to the higher, so half a count is a move of one count, and anything less is refused. That's by the numbers as typed, so long as the distance and the travel per turn each have no more than 15 significant digits. A longer number is first rounded to a float, so 1.00499999999999999 counts as 1.005.
- **The distance at which a phase is dropped** is given as the last whole count without that phase, and a speed is rounded down, so either can be typed in.
- **Past its highest speed,** a motor is drawn as having no torque. A move that's too fast has no tightest moment, so the plot and the equations give its top speed. Both are left out when there's no curve.
- **The best cycle** is looked for a quarter of a second after the last change, on another thread. A limit that makes no difference to its move is left as typed.
- **The table** has a row for each tick, up to the first at which the move is over. The limits hold for the exact curve, so a step between rounded rows can be a count more or less.
- **While a field can't be used,** the last answers stay in place, grayed out, and can't be downloaded or shared. A reload keeps the mistake too, and the grayed answers are then the first example's. One that's over 100 bytes comes back as a blank, or as `...` in a curve's field, where a blank could pass for no curve. A comma is read as a decimal point, except in a number such as 1,500, which is refused.

## The code

It's all in site/src, with each file's tests and styles beside it. The script in test/ compiles the headers.

| Files | What they do |
|-|-|
| profile, motion, positions | Plan the move, lay it out in time, and sample it into counts |
| torque, torque_curve, heating, advice, report | Work out what it asks of the motor, and the verdicts |
| cycle_search, cycle | Find the best cycle, and check it |
| form, worksheet, link, examples, slider | Read and keep the inputs |
| formula, equations, cases, plot, torque_speed, warm_up, listing, figures | Turn answers into formulas, words, points and files |
| calculator, cycle_finder, playhead | Hold the page's state |
| app, and the files that end in _view | Draw it |
| proofs/ | Hold the lemmas that follow the rounding. None of them runs, and the claims are beside the code |

The page uses Stet's look, data_table, code_view, tabs, menus, toasts, tooltips and icons. Stet has no part for charts or formulas, so those are drawn here. It leaves out extra/zoomable, which would magnify the plots' lines without rescaling their axes, extra/panes, since the form has one useful width, and extra/undo, since only an example or the best cycle replaces several fields at once, and its toast's Undo or the browser's Back brings that back.
