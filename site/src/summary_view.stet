// The four answers at the top of the page.
import icons { Icon }
import ./advice
import ./calculator
import ./cycle_finder
import ./figures
import ./limit { Limit }
import ./report { CurveFit, Report }

pub view Summary(answers: Report) {
  <section class="summary" aria-label="Answers">
    <MoveTime answers={answers}/>
    <RestNeeded answers={answers}/>
    <PeakVerdict answers={answers}/>
    <HeatVerdict answers={answers}/>
  </section>
}

view MoveTime(answers: Report) {
  live speed = answers.profile.top_speed()

  <article id="move-time">
    <h2>"Move time"</h2>
    <p class="figure">{figures.time(answers.motion.duration)}</p>
    <p class="detail">
      "Top speed {figures.plain(@speed)} mm/s, with the motor at {figures.plain(answers.setup.axis.rpm(@speed))} rpm."
      if answers.setup.is_rounded() {
        " It goes {figures.plain(answers.setup.travel(), 9)} mm, to end on a whole count."
      }
    </p>
  </article>
}

view RestNeeded(answers: Report) {
  <article id="rest-needed">
    <h2>"Rest needed"</h2>
    if answers.rest_needed is some(needed) {
      milliseconds = report.whole_milliseconds(needed)
      rest = F64(milliseconds) / 1000.0
      pace = figures.plain(60.0 / (answers.motion.duration + rest), 3)
      <p class="figure">
        if milliseconds == 0 { "None" } else { {figures.time(rest, 12)} }
      </p>
      <p class="detail">
        if milliseconds == 0 { "It stays cool back to back" } else { "Between repeats" }
        ", for about {pace} moves a minute."
      </p>
    } else {
      <p class="figure">"No rest helps"</p>
      <p class="detail advice">{advice.when_no_rest_helps(answers.setup, cycle_finder.outcome)}</p>
    }
  </article>
}

table wording(verdict: report.PeakVerdict) -> Str {
  :within_rating => "Within rating"
  :over_rating   => "Over rating"
  :too_fast      => "Too fast"
}

// The share of the motor that the move needs, and a sentence that gives it.
data PeakUse { share: F64, sentence: Text }

fn peak_use(answers: Report) -> PeakUse {
  match answers.curve_fit() {
    none => use_of_rating(answers.peak.torque, answers.setup.peak_torque)
    some(fit) => use_of_curve(fit)
  }
}

fn use_of_rating(torque: F64, rating: F64) -> PeakUse {
  share = torque / rating
  PeakUse {
    share,
    sentence: "{figures.plain(torque)} N·m is {figures.percent(share)} of the {figures.plain(rating)} N·m peak rating.",
  }
}

fn use_of_curve(fit: CurveFit) -> PeakUse {
  match fit.worst {
    :tightest(moment) => {
      needed = "{figures.plain(moment.torque)} N·m at {figures.plain(moment.rpm)} rpm"
      PeakUse {
        share: moment.share(),
        sentence: "{needed} is {figures.percent(moment.share())} of the {figures.plain(moment.available)} N·m available.",
      }
    }
    :too_fast(rpm, _) => {
      (top, highest) = figures.apart(rpm, fit.curve.highest_rpm)
      PeakUse {
        share: 1.0,
        sentence: "It reaches {top} rpm, and the motor's highest speed is {highest} rpm.",
      }
    }
  }
}

view PeakVerdict(answers: Report) {
  live used = peak_use(answers)
  live passes = answers.is_peak_within_rating()

  <article id="peak-verdict" class.fails={not @passes}>
    <h2>"Peak torque"</h2>
    <Verdict passes={@passes} text={wording(answers.peak_verdict())} share={@used.share}/>
    <p class="detail">{@used.sentence}</p>
    if not @passes {
      <div class="mends">
        for limit in Limit.all { <Mend answers={answers} limit={limit}/> }
      </div>
    }
  </article>
}

view Mend(answers: Report, limit: Limit) {
  if advice.gentler(answers.setup, limit) is some(gentler) {
    <button
      class="small"
      on.click={calculator.change_one_field(limit.field, figures.plain(gentler))}
    >
      "Use {figures.plain(gentler)} {limit.field.unit}"
    </button>
  } else {
    <p class="detail">"No lower {limit.name} limit would be enough."</p>
  }
}

view HeatVerdict(answers: Report) {
  live verdict = answers.heat_verdict()
  live passes = @verdict == :stays_cool
  live heat = answers.heating.hottest_ever(answers.setup.rest)

  <article id="heat-verdict" class.fails={not @passes}>
    <h2>"Sustained heating"</h2>
    <Verdict
      passes={@passes}
      text={if @passes { "Within rating" } else { "Overheats" }}
      share={@heat}
    />
    <p class="detail">
      rest = figures.time(answers.setup.rest, 12)
      match @verdict {
        :stays_cool => "With {rest} of rest, it settles at {figures.percent(@heat)} of its rated heat."
        :overheats_in_one_move => "One move from cold reaches {figures.percent(answers.heating.hottest_from(0.0))} of its rated heat."
        :needs_more_rest => "With {rest} of rest, it heads for {figures.percent(@heat)} of its rated heat."
      }
    </p>
    if @verdict == :needs_more_rest and answers.rest_needed is some(needed) {
      <button
        class="small"
        on.click={calculator.change_one_field(:rest, "{report.whole_milliseconds(needed)}")}
      >
        "Use the rest needed"
      </button>
    }
  </article>
}

view Verdict(passes: Bool, text: Str, share: F64) {
  <p class="figure verdict">
    <Icon name={if passes { icons.circle_check } else { icons.triangle_alert }}/>
    {text}
  </p>
  <div class="gauge" aria-hidden="true"><div style.width="{min(share, 1.0) * 100.0}%"></div></div>
}
