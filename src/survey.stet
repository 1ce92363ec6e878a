// The survey at one moment. Each reply is worked out from just one of these.
import ./adjustment
import ./correction { Correction, no_correction }
import ./field { Field }
import ./line { Line, Ratio, Walk, walk_of }
import ./loops { Leg }
import ./plan { Plan, has_no_bad_loop }
import ./reading { Ends, Reading }
import ./screening { Screening, Suspect }
import ./state { Measured, State }

// The lines are in the order of their ends, so none comes twice.
pub type Survey {
  pub readonly lines: List<Measured>,
  pub readonly corrections: Map<Text, Correction>,
  pub readonly ratio: Ratio,
} where every at in 1..lines.size { lines[at - 1].latest.ends() < lines[at].latest.ends() }

pub fn Survey.new(state: State, ratio: Ratio) -> Survey {
  // It has all of the saved lines, and no others.
  claim every ends: Ends {
    if state.line(ends) is some(measured) { result.lines.has(measured) }
  }

  claim every measured in result.lines {
    any ends: Ends { state.line(ends) == measured }
  }

  // Its corrections are those of the same moment.
  claim every instrument: Text {
    result.corrections.get(instrument) == state.correction(instrument)
  }

  claim result.ratio == ratio

  Survey { lines: state.all_lines(), corrections: state.all_corrections(), ratio }
}

pub fn Survey.correction_of(self, instrument: Str) -> Correction {
  @corrections.get(instrument) else no_correction
}

// The survey as it would be if the instrument had this correction in place of its own.
pub fn Survey.with_correction(self, instrument: Str, correction: Correction) -> Survey {
  claim result.lines == @lines and result.ratio == @ratio
  claim every name: Text {
    result.correction_of(name) == if name == instrument { correction } else { @correction_of(name) }
  }

  var trial = copy self
  trial.corrections[instrument] = correction
  trial
}

// The walk that a line's latest reading stands for.
spec fn Survey.corrected_walk(self, measured: Measured) -> Walk {
  walk_of(@correction_of(measured.instrument()).apply(measured.latest), @ratio)
}

// Each of a line's two readings takes its own instrument's correction.
fn Survey.line_of(self, measured: Measured) -> Line {
  claim result.ends == measured.latest.ends() and result.walk == @corrected_walk(measured)
  claim result.is_confirmed
    == (measured.previous is some(earlier)
      and line.agree(
        @correction_of(measured.instrument()).apply(measured.latest),
        @correction_of(measured.previous_instrument()).apply(earlier),
        @ratio,
      ))

  latest = @correction_of(measured.instrument()).apply(measured.latest)
  previous =
    measured.previous.map(earlier => @correction_of(measured.previous_instrument()).apply(earlier))
  line.of(latest, @ratio, previous)
}

// Whether the line has two readings, and they don't confirm each other.
pub fn Survey.differs(self, measured: Measured) -> Bool {
  measured.previous is not none and not @line_of(measured).is_confirmed
}

// How many of the lines that these readings are of now differ.
pub fn Survey.count_differing(self, sent: [Reading]) -> Size {
  claim result == @lines.count(measured => {
    sent.any(reading => reading.ends() == measured.latest.ends())
      and measured.previous is not none
      and not @line_of(measured).is_confirmed
  })

  wanted = Set.of(sent.map(reading => reading.ends()))
  @lines.count(measured => wanted.has(measured.latest.ends()) and @differs(measured))
}

pub fn Survey.screen(self) -> Screening {
  claim result.lines().size == @lines.size
  claim every at, measured in @lines { result.lines()[at] == @line_of(measured) }

  screening.screen(@lines.map(measured => @line_of(measured)))
}

// The list of lines to measure again.
pub fn Survey.suspects(self) -> List<Suspect> {
  // Only saved lines are listed.
  claim every suspect in result {
    any measured in @lines { suspect.line == @line_of(measured) }
  }

  // No crew is sent back to a line that isn't on a bad loop of saved lines.
  claim every suspect in result { suspect.is_on_bad_loop(@screen().lines()) }

  @screen().suspects()
}

spec fn is_listed(suspects: [Suspect], ends: Ends) -> Bool {
  any suspect in suspects { suspect.line.ends == ends }
}

pub fn Survey.plan(self) -> Plan {
  // Each line on the plan is the latest reading of a saved line, with its instrument's correction.
  claim every ends, walk in result.walks {
    any measured in @lines {
      measured.latest.ends() == ends and @corrected_walk(measured) == walk
    }
  }

  // Each saved line is either on the plan or on the list, and never on both.
  claim if @suspects() returns suspects {
    every measured in @lines {
      result.has_line(measured.latest.ends()) != is_listed(suspects, measured.latest.ends())
    }
  }

  // A stone whose lines are all on the list has no coordinates.
  claim every stone, _ in result.spots {
    any ends, _ in result.walks { stone == ends.0 or stone == ends.1 }
  }

  proof ends_differ(self)
  screened = @screen()
  plan = adjustment.adjust(screened.accepted())
  prove every at, measured in @lines { screened.lines()[at].ends == measured.latest.ends() }
  prove every at, measured in @lines {
    plan.has_line(measured.latest.ends()) != screened.is_suspect(at)
  }

  prove if @suspects() returns suspects {
    every at, measured in @lines {
      is_listed(suspects, measured.latest.ends()) == screened.is_suspect(at)
    }
  }

  plan
}

// Whether any line is waiting to be measured again. The survey's plan leaves out just those lines,
// so the list doesn't have to be made a second time.
pub fn Survey.is_provisional(self, plan: Plan) -> Bool {
  claim if @plan() returns own and identical(plan, own) and @suspects() returns suspects {
    result == (suspects.size > 0)
  }

  @lines.any(measured => not plan.has_line(measured.latest.ends()))
}

pub fn Survey.crew_of(self, ends: Ends) -> Str {
  @lines[@lines.partition_point(measured => measured.latest.ends() < ends)].crew
}

// ## What must never happen to the saved readings

spec fn Survey.has_leg(self, leg: Leg) -> Bool {
  any measured in @lines {
    measured.latest.ends() == leg.line.ends and @corrected_walk(measured) == leg.line.walk
  }
}

// No bad loop goes unnoticed: a crew is sent back to at least one of its lines.
pub proof fn bad_loops_are_listed(survey: Survey, legs: [Leg]) {
  require loops.is_bad_loop(legs) and every leg in legs { survey.has_leg(leg) }

  claim if survey.plan() returns _ and survey.suspects() returns suspects {
    any leg in legs { is_listed(suspects, leg.line.ends) }
  }

  ends_differ(survey)
  if survey.plan() returns plan and plan.has_legs(legs) { has_no_bad_loop(plan, legs) }
}

// A field is never held up for a reason that nobody is told, and never closes without a side.
pub proof fn open_fields_have_work_to_do(survey: Survey, field: Field) {
  claim if survey.plan() returns plan and survey.suspects() returns suspects {
    (field.status(plan) is :open) == any at in 0..field.stones.size {
      is_listed(suspects, field.side(at))
        or not survey.lines.any(measured => measured.latest.ends() == field.side(at))
    }
  }

  // The walk around a field follows its sides.
  prove if survey.plan() returns plan {
    (field.status(plan) is :open)
      == any at in 0..field.stones.size { not plan.has_line(field.side(at)) }
  }
}

// Whatever other instruments' corrections are, a line with none of its own is used as it was sent.
pub proof fn others_are_left_alone(survey: Survey, measured: Measured) {
  require not survey.corrections.has(measured.instrument())

  claim if survey.line_of(measured) returns used {
    used.walk == walk_of(no_correction.apply(measured.latest), survey.ratio)
  }
}

proof fn ends_differ(survey: Survey) {
  claim every at in 0..survey.lines.size {
    every later in at + 1..survey.lines.size {
      survey.lines[at].latest.ends() < survey.lines[later].latest.ends()
    }
  }
}
