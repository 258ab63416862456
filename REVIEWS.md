# Reviews

## 2027-01-09, at 3e9d000

**No bug was found.** Seven things that look deliberate could still hurt a user, and are listed for the owner below.

### What was tried

All of it was on the built site, in Chromium.

- **About 1,900 generated forms,** from realistic machines and from the fields' whole ranges, against a separate model in Python: the move time, both verdicts, the rest needed and the mends. For the 1,555 that failed a verdict, a separate search never beat the best cycle by 1%, or found settings where the page found none. The slowest answer took 0.6 s.
- **All three files for 435 of those forms,** row by row. Only two rows differed from the model, in moves of 19 hours and 3 years with ramps of microseconds. Both are in gaps that README.md gives, and neither would hurt anyone.
- **The steps:** the ticket's cases on the belt example, a largest step of 255 and of 256, 1,000,000 ticks and just past that, and a target of 10¹⁵ counts.
- **Edges:** each distance and speed at which a phase is dropped, the rest needed and a millisecond less, exactly the highest rpm, and half a count.
- **Odd text,** 28 kinds, each followed by a reload, and links that were cut short or badly encoded.
- **Doing things twice, and getting work back:** examples, the best cycle, Undo, Back and Forward, and typing during a search or while the carriage plays. Also paging and copying a table that then changes, and a 360 px screen.

### For the owner to decide

The likeliest to hurt comes first. Each is the belt example with only the changes given, unless it names another.

1. **`move_steps.h` isn't always a byte for each tick,** which is what the ticket asks for. The pick-and-place, gantry and ball screw examples get `uint16_t`, under the same file and array names. So does a speed limit of 1000 with a tick of 2.56, where 2.55 gets bytes. The file's comment and a toast say so, but firmware that copies each entry into a `uint8_t` would stop short of the target. Should such a move get no file instead?
2. **The table's rows can break the acceleration and jerk limits by a lot.** With no changes, the differences between rows reach 20,000 mm/s² and 30,000,000 mm/s³, against limits of 10,000 and 200,000. That comes from rounding to whole counts, and README.md says so. But both headers give the limits in their comment with no such warning, and feedforward that's taken from the steps would be wrong.
3. **A point between thousands is read as a decimal point.** Counts per turn of `4.000` is taken as 4, and the table ends on 40 counts and not 40,000, with no warning. `4,000` is refused as unclear. Someone who writes decimal commas, which the page accepts, may well write the first.
4. **A link that's cut at either end can open with no warning.** One with a tick of 0.25 that loses its last character gives a table of 2,517 ticks and not 2,014, which runs 20% slow in a 0.25 ms loop. One that's cut to `?dist` shows the belt example, with both verdicts passing.
5. **The advice can point away from a cure that the page has found.** With distance 200, mass 40, friction 55, peak rating 5 and time constant 5, it says "slower may be hotter. Try less friction or a larger motor." Just below, the best cycle passes both verdicts with the same motor and friction, by going slower: 283 mm/s and 935 mm/s².
6. **The best cycle's Undo can reach another machine.** With mass 60, use the best cycle, load "Microscope focus", and press the earlier toast's Undo. The microscope gets the belt's 1200 mm/s, 10,000 mm/s² and 400 ms, in place of its own 20, 800 and 50. Back restores them.
7. **A mend can't be undone.** With mass 30, "Use 4270 mm/s²" replaces the typed limit. There's no Undo, and Back leaves the page, though both work for the best cycle's button just below it.

## 2027-01-09, second review, at 8b9e76d

**One bug was found,** on touch screens. No calculation was found to be wrong. The seven points above still wait for the owner.

### Bug: scrolling on a phone changes the distance or a limit

- **Input.** Open the page on a touch screen of 390 by 800. Put a finger in the middle of the Distance slider, about 570 px down the first screen, and swipe straight up to scroll to the plots.
- **The right answer.** The page scrolls and the distance stays 400 mm, since the finger never moved along the slider. README.md says that the answers are for what's been typed.
- **What it did.** The page scrolled, and the distance became 31.5 mm. The table then ended on 3,150 counts and not 40,000, and `move.h` was saved for that move. Nothing says so, and the swipe itself carries the field away. What was typed is lost: there's no Undo, the address is overwritten, and Back leaves the page.
- **It can turn both verdicts.** With mass 30, the page says "Over rating" and "Overheats". One such swipe from the left part of the acceleration slider changed 10,000 mm/s² to 710, and both became "Within rating".
- **It's easy to hit.** The sliders span the screen, and lie between the verdicts and everything else. Of 29 swipes that began 10 px apart, from 500 to 780 px down the first screen, 14 changed a number.

This was seen in Chromium 156 with touch emulated, and not on a real phone. A bare slider on an empty page does the same there.

### What was tried

All of it was on the built site, in Chromium, and is what the first review left out.

- **What the panels say, for 1,200 generated machines,** against a separate model in Python: the five readings under the playhead, the first rows and their phases, the RMS torque, the tightest moment's share (514 forms), and the move that first overheats, simulated move by move (839 forms). All 13,405 equations were also worked out from their printed numbers, to 1%. Nothing differed.
- **The sliders:** typing over a slider's value, and then Back, Forward, a reload, or leaving and returning. After a long drag the address was up to about 0.3 s behind, so only a reload at that instant got an earlier value.
- **Other ways in:** double clicks and double taps on the mends and the best cycle, Enter, Ctrl+Z, links with a fragment, a repeated field or trailing punctuation, and the best cycle with the network off.
- **The C array, at up to 49,836 rows:** copying it by Ctrl+A and by Shift-click gave every entry, and a change to a field took under 50 ms.
- **The look:** the print layout, and the largest limits on a phone.
