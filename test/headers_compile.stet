// Gives the two headers to a C compiler, and has a C program play the steps back against the
// positions. The moves between them have steps of every width.
import exec
import io
import /site/src/examples { belt_with }
import /site/src/field { Field }
import /site/src/listing
import /site/src/report { Report }

// The header comes first, so it has to bring all that it needs.
const alone = """
  #include "move_steps.h"

  int main(void) \{ return sizeof move_steps / sizeof move_steps[0] != MOVE_STEP_COUNT; }

  """

const together = """
  #include <stdio.h>
  #include "move.h"
  #include "move_steps.h"

  int main(void) \{
    int64_t position = 0;
    if (MOVE_STEP_COUNT != MOVE_LENGTH - 1) return 1;
    for (int tick = 1; tick <= MOVE_STEP_COUNT; tick++) \{
      position += move_steps[tick - 1];
      if (position != move_counts[tick]) return 1;
    }

    printf("%zu bytes reach %lld", sizeof move_steps, (long long)position);
    return 0;
  }

  """

fn run_c(source: Str, folder: Path) -> Text {
  io.save("{folder}/main.c", source, durable: false)
  there = exec.Start { folder }
  _ = exec.output("cc -std=c99 -pedantic -Wall -Wextra -Werror main.c -o main", there, timeout: 1m)
  program: Path = "{folder}/main"
  exec.output("{program}", timeout: 1m)
}

// The changes are to the belt example.
fn play_back(changes: [(Field, Str)], expected: Str) {
  setup = belt_with(changes).setup() else panic("the form has a problem")
  table = Report(setup).positions() else panic("there's no table")
  found = io.with_temp_folder(folder => {
    io.save("{folder}/move.h", listing.c_header(table, setup), durable: false)
    io.save(
      "{folder}/move_steps.h",
      listing.steps_header(listing.Steps(table), setup),
      durable: false,
    )
    _ = run_c(alone, folder)
    run_c(together, folder)
  })

  Console.print(found)
  if found != expected { panic("the steps don't play back as expected") }
}

fn main() -> u8 {
  play_back([], "504 bytes reach 40000")
  play_back([(:period, "25")], "42 bytes reach 40000")
  play_back([(:period, "25"), (:counts_per_turn, "1e6")], "84 bytes reach 10000000")
  play_back(
    [(:period, "1000"), (:counts_per_turn, "1e8"), (:travel_per_turn, "1")],
    "8 bytes reach 40000000000",
  )
  play_back([(:distance, "4999.95"), (:speed, "5")], "1000000 bytes reach 499995")
  0
}
