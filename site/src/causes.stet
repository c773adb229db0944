// The five ways in which a floor that's under way can spend a day, as the page names them.
import ./floors { Status }
import ./tallies { FloorTally }

pub table Cause | label: Str            | meaning: Str {
  working       | "Crew at work"        | "Somebody was on the floor."
  drying        | "Drying"              | "It had to dry, which is never waste."
  unfinished    | "Left unfinished"     | "The previous trade hadn't finished."
  ready         | "Next crew elsewhere" | "It was ready and dry, and nobody came."
  closed        | "Site closed"         | "Nobody could work, so no trade is blamed."
}

pub table cause_of(status: Status) -> Cause? {
  :working(_)       => :working
  :drying(_)        => :drying
  :unfinished(_)    => :unfinished
  :ready(_)         => :ready
  :closed           => :closed
  :unbuilt or :done => none
}

pub fn Cause.days_in(self, tally: FloorTally) -> Int {
  match self {
    :working => tally.working
    :drying => tally.drying
    :unfinished => tally.unfinished
    :ready => tally.ready
    :closed => tally.closed
  }
}
