# Reviews

## 2027-01-09, at 3e9d000

**No bug was found.** Seven things that look deliberate could still hurt a user, and are listed for the owner below.

### What was tried

All of it was on the built site, in Chromium.

- **About 1,900 generated forms,** from realistic machines and from the fields' whole ranges, against a separate model in Python: the move time, both verdicts, the rest needed and the mends. For the 1,555 that failed a verdict, a separate search never beat the best cycle by 1%, or found settings where the page found none. The slowest answer took 0.6 s.
- **All three files for 435 of those forms,** row by row. Only two rows differed from the model, in moves of 19 hours and 3 years with ramps of microseconds. Both are in gaps that README.md gives, and neither would hurt anyone.
- **The steps:** the ticket's cases on the belt example, a largest step of 255 and of 256, 1,000,000 ticks and just past that, and a target of 10¹⁵ counts.
- **Edges:** each distance and speed at which a phase is dropped, the rest needed and a millisecond less, exactly the highest rpm, and half a count.
- **Odd text,** 28 kinds, each followed by a reload, and links that were cut short or badly encoded.
- **Doing things twice, and getting work back:** examples, the best cycle, Undo, Back and Forward, and typing during a search or while the carriage plays. Also paging and copying a table that then changes, and a 360 px screen.

### For the owner to decide

The likeliest to hurt comes first. Each is the belt example with only the changes given, unless it names another.

1. **`move_steps.h` isn't always a byte for each tick,** which is what the ticket asks for. The pick-and-place, gantry and ball screw examples get `uint16_t`, under the same file and array names. So does a speed limit of 1000 with a tick of 2.56, where 2.55 gets bytes. The file's comment and a toast say so, but firmware that copies each entry into a `uint8_t` would stop short of the target. Should such a move get no file instead?
2. **The table's rows can break the acceleration and jerk limits by a lot.** With no changes, the differences between rows reach 20,000 mm/s² and 30,000,000 mm/s³, against limits of 10,000 and 200,000. That comes from rounding to whole counts, and README.md says so. But both headers give the limits in their comment with no such warning, and feedforward that's taken from the steps would be wrong.
3. **A point between thousands is read as a decimal point.** Counts per turn of `4.000` is taken as 4, and the table ends on 40 counts and not 40,000, with no warning. `4,000` is refused as unclear. Someone who writes decimal commas, which the page accepts, may well write the first.
4. **A link that's cut at either end can open with no warning.** One with a tick of 0.25 that loses its last character gives a table of 2,517 ticks and not 2,014, which runs 20% slow in a 0.25 ms loop. One that's cut to `?dist` shows the belt example, with both verdicts passing.
5. **The advice can point away from a cure that the page has found.** With distance 200, mass 40, friction 55, peak rating 5 and time constant 5, it says "slower may be hotter. Try less friction or a larger motor." Just below, the best cycle passes both verdicts with the same motor and friction, by going slower: 283 mm/s and 935 mm/s².
6. **The best cycle's Undo can reach another machine.** With mass 60, use the best cycle, load "Microscope focus", and press the earlier toast's Undo. The microscope gets the belt's 1200 mm/s, 10,000 mm/s² and 400 ms, in place of its own 20, 800 and 50. Back restores them.
7. **A mend can't be undone.** With mass 30, "Use 4270 mm/s²" replaces the typed limit. There's no Undo, and Back leaves the page, though both work for the best cycle's button just below it.
