import random
import test_tabs { BrowserTab, css, open_tab, wait }
import ./examples { belt_with }
import ./figures
import ./form { Form }
import ./helpers { AnyAxis, AnyCurve, AnyMove, any_form, any_setup, curve_of, spread }
import ./page_helpers { offer_in, open_belt, open_form }

test "the advice passes once it's typed in, and 1% more wouldn't" (move: AnyMove, load: AnyAxis) {
  usual = Setup { ..try belt_with([]).setup(), limits: move.limits(), axis: load.axis() }
  friction = usual.axis.friction * usual.axis.radius()
  setup = Setup { ..usual, peak_torque: (friction + Report(usual).peak.torque) / 2.0 }
  typed = try figures.plain(try gentler(setup, :acceleration)).to_float()
  for (acceleration, passes) in [(typed, true), (typed * 1.0101, false)] {
    tried = Setup { ..setup, limits: Limits { ..setup.limits, acceleration } }
    expect Report(tried).is_peak_within_rating() == passes
  }
}

test "in any form, advice is given unless the lowest acceleration limit fails too" (
  seed: u32,
  share: u8,
) {
  drawn = any_setup(seed)
  setup = Setup {
    ..drawn,
    torque_curve: none,
    peak_torque: Report(drawn).peak.torque * (F64(share) + 0.5) / 256.0,
  }

  lowest = Limits { ..setup.limits, acceleration: Field.acceleration.low }
  expect (gentler(setup, :acceleration) is not none)
    == Report(Setup { ..setup, limits: lowest }).is_peak_within_rating()
}

test "in any form, each limit that's offered passes, and no higher choice does" (
  seed: u32,
  motor: AnyCurve,
  has_curve: Bool,
  limit: Limit,
) {
  set_time_limit(120s)
  fitted = motor.fitted_to(any_setup(seed))
  setup = if has_curve { fitted } else { Setup { ..fitted, torque_curve: none } }
  if Report(setup).is_peak_within_rating() { return }
  offered = gentler(setup, limit)
  if offered is some(value) {
    expect Report(limit.changed(setup, value)).is_peak_within_rating()
  }

  // This tries the choices one by one, where the advice relies on their order.
  for index in 0..last_choice {
    value = limit.choice(index)
    if value <= (offered else 0.0) { continue }
    if value >= limit.value_in(setup.limits) { break }
    if index % 90 == 0 or value < (offered else 0.0) * 1.1 {
      tried = limit.changed(setup, value)
      move = tried.plan_move()
      expect report.judge_peak(tried, move) != :within_rating
    }
  }
}

test "one click lowers the acceleration to what the motor can manage" with test_tabs {
  tab = open_tab("/")
  tab.type("Peak rating", "0.7")
  tab.click("Use 9550 mm/s²")
  expect tab.value("Acceleration limit") == "9550" and tab.count(css(".fails")) == 0

  // Friction alone takes 0.076 N·m.
  tab.type("Peak rating", "0.07")
  expect tab.is_visible("No lower acceleration limit would be enough.")
  expect tab.is_visible("No lower speed limit would be enough.")
  expect tab.count(css("#peak-verdict button")) == 0
}

test "a failing peak offers the highest speed and acceleration, and each changes only its own field"
    with test_tabs {
  too_fast: List<(Field, Str)> = [(:travel_per_turn, "5"), (:acceleration, "5000")]
  (changes, speed, acceleration) = each(
    (too_fast + curve_of("3000", "5000", "0.5"), "416", "435"),
    (curve_of("1000", "1900", "0.1"), "1070", "3400"),
    (curve_of("1000", "1799", "0.95"), "1190", "3810"),
  )

  tab = open_belt(changes)
  expect tab.texts(css("#peak-verdict button")) == ["Use {speed} mm/s", "Use {acceleration} mm/s²"]
  (field, text) = each((Field.speed, speed), (Field.acceleration, acceleration))
  tab.click("Use {text} {field.unit}")
  var expected = belt_with(changes)
  expected.set(field, text)
  expect Field.all.all(shown => tab.value(shown.label) == expected.text(shown))
  expect tab.texts(css("#peak-verdict .verdict")) == ["Within rating"]
  expect tab.count(css("#peak-verdict button")) == 0
}

test "a lower speed is offered without a curve too" with test_tabs {
  // The peak is 0.6785 N·m at 460 mm/s, where the acceleration only reaches 9592 mm/s², and
  // 0.6789 N·m at 9210 mm/s². One step higher, they're 0.6791 and 0.6795.
  tab = open_belt([(:peak_torque, "0.679")])
  expect tab.texts(css("#peak-verdict button")) == ["Use 460 mm/s", "Use 9210 mm/s²"]
}

test "with no offer, a gentler move is advised just when the lowest limits leave a rest that helps" (
  seed: u32,
) {
  var typed = any_form(seed)
  answers = Report(try typed.setup())
  if answers.rest_needed is not none { return }
  for field in [Field.speed, Field.acceleration, Field.jerk] { typed.set(field, "{field.low}") }

  expect when_no_rest_helps(answers.setup, :no_settings).contains("gentler")
    == (Report(try typed.setup()).rest_needed is not none)
}

const crawl_advice =
  "A crawl would overheat it too, so slower may be hotter. Try less friction or a larger motor."

// A crawl overheats this one, and so does the move as it's typed, but there's a cool one between.
const sticky_belt: List<(Field, Str)> = [
  (:distance, "200"), (:mass, "40"), (:friction, "55"), (:peak_torque, "5"), (:time_constant, "5"),
]

fn advice_in(tab: BrowserTab) -> Text { tab.texts(css("#rest-needed .detail")).join("") }

// Each different advice that shows until the search is over.
fn advice_while_searching(tab: BrowserTab) -> List<Text> {
  var shown = List<Text>()
  while tab.has_text(css("#best-cycle"), "Looking for") {
    if not shown.has(advice_in(tab)) { shown.push(advice_in(tab)) }
    wait(50ms)
  }

  shown
}

test "a gentler move is only advised if one would help" with test_tabs {
  // Friction alone takes 0.382 N·m, of a continuous rating of 0.32 N·m.
  tab = open_belt([(:friction, "60"), (:speed, "2")])
  wait(2s)
  expect tab.texts(css("#rest-needed p")) == [
    "No rest helps",
    "A crawl would overheat it too, so slower may be hotter. Try less friction or a larger motor.",
  ]

  tab.type("Friction", "1")
  tab.type("Speed limit", "1200")
  tab.type("Continuous rating", "0.02")
  wait(2s)
  expect tab.texts(css("#rest-needed p"))
    == ["No rest helps", "A gentler move will do, such as the best cycle below."]

  // A crawl is cool enough, but no settings pass, since friction alone takes 0.0064 N·m.
  tab.type("Peak rating", "0.005")
  wait(2s)
  expect tab.texts(css("#rest-needed p"))
    == ["No rest helps", "It takes a gentler move or a larger motor."]
}

test "when no rest helps, the advice waits for the best cycle, and then agrees with it"
    with test_tabs {
  waiting: List<Text> = ["Even a cold motor overheats in one move."]
  tab = open_belt(sticky_belt)
  expect advice_while_searching(tab) == waiting
  expect tab.texts(css("#rest-needed p"))
    == ["No rest helps", "A gentler move will do, such as the best cycle below."]
  expect offer_in(tab)[4].starts_with("1.73")

  tab.type("Friction", "200")
  expect advice_while_searching(tab) == waiting
  expect advice_in(tab) == crawl_advice and offer_in(tab) == []

  tab.type("Friction", "55")
  expect advice_while_searching(tab) == waiting and advice_in(tab).contains("gentler move will do")
}

test "while a field can't be used, the advice and the best cycle both wait" with test_tabs {
  tab = open_belt(sticky_belt)
  offer = offer_in(tab)
  expect offer[..3] == ["283 mm/s", "935 mm/s²", "716 ms"]
  tab.type("Jerk limit", "")
  expect offer_in(tab) == []
  expect tab.texts(css("#best-cycle p")) == ["This waits until every field can be used."]
  expect advice_in(tab) == "Even a cold motor overheats in one move."
  tab.type("Jerk limit", "200000")
  expect offer_in(tab) == offer
}

// Friction takes from half of the continuous rating to twice it, so both outcomes are common.
fn belt_that_no_rest_helps(edit rng: random.Rng) -> Form {
  ranges = [
    (Field.distance, 50.0, 1000.0), (Field.mass, 10.0, 100.0), (Field.friction, 25.0, 100.0),
    (Field.peak_torque, 0.2, 10.0), (Field.time_constant, 0.2, 20.0),
  ]

  var typed = belt_with([])
  loop {
    for (field, low, high) in ranges {
      typed.set(field, figures.plain(spread(u8(rng.below(256)), low, high)))
    }

    if typed.setup() is some(setup) and Report(setup).rest_needed is none { return typed }
  }
}

test "at no moment does the page advise what the search's result contradicts" with test_tabs {
  set_time_limit(120s)
  var rng = random.new(each(0..24))
  typed = belt_that_no_rest_helps(edit rng)
  tab = open_form(typed)
  for early in advice_while_searching(tab) {
    expect ["gentler", "slower", "friction", "larger"].all(word => not early.contains(word))
  }

  if tab.count(css("#best-cycle button")) == 1 {
    expect advice_in(tab).contains("gentler move will do")
    expect ["hotter", "less friction", "larger motor"].all(
      words => not tab.has_text(css(".answers"), words)
    )
  } else {
    expect advice_in(tab) == crawl_advice
      or advice_in(tab) == "It takes a gentler move or a larger motor."
  }
}

test "nothing below the advice jumps as the search ends" with test_tabs {
  set_time_limit(120s)
  tab = open_belt(sticky_belt)
  for width in [360, 390, 600, 1024, 1440] {
    tab.resize(width, 800)
    for friction in ["200", "55"] {
      tab.type("Friction", friction)
      height = tab.bounding_box(css(".summary")).height
      expect advice_while_searching(tab) != [advice_in(tab)]
      expect tab.bounding_box(css(".summary")).height == height
    }
  }
}
