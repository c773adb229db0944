// The trade that the plot picks out, if any.
import ./floors { Status }
import ./trades { Trade }

pub var trade: Trade? = none

pub fn toggle(chosen: Trade) {
  @trade = if @trade == chosen { none } else { chosen }
}

pub fn clear() { @trade = none }

pub fn dims_line(other: Trade) -> Bool { @trade is some(lit) and lit != other }

// What stays lit is the trade's work and the days that it answers for, which leaves out its drying.
pub fn dims(status: Status) -> Bool {
  @trade is some(lit) and status != :working(lit) and status.blamed() != lit
}
