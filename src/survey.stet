// The survey at one moment. Each reply is worked out from just one of these.
import ./adjustment
import ./line { Ratio }
import ./plan { Plan }
import ./reading { Ends }
import ./screening { Screening }
import ./state { Measured, State }

// The lines are in the order of their ends.
pub type Survey { pub readonly lines: List<Measured>, ratio: Ratio }

pub fn Survey.new(state: State, ratio: Ratio) -> Survey {
  Survey { lines: state.all_lines(), ratio }
}

pub fn Survey.screen(self) -> Screening {
  screening.screen(@lines.map(measured => line.of(measured.latest, @ratio, measured.previous)))
}

pub fn Survey.plan(self) -> Plan { adjustment.adjust(@screen().accepted()) }

pub fn Survey.crew_of(self, ends: Ends) -> Str {
  @lines[@lines.partition_point(measured => measured.latest.ends() < ends)].crew
}
