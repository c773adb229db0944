// Lets a test draw records as text, with a character for each day. A trade is written as in
// `letters`, and a day with no record as a dot.
import ./floors { FloorLog, Visit }
import ./trades { Trade }

const letters = "CWPSTJ"

pub fn floor_log(sketch: Str) -> FloorLog {
  var log = FloorLog {}
  for day, letter in sketch.bytes {
    if letters.find(letter) is some(index) {
      log.visits.push(Visit { day, trade: Trade.all[index] })
    }
  }

  log
}
