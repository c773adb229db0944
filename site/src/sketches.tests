// Lets a test draw records as text, with a character for each day. A trade is written as in
// `letters`, and a day with no record as a dot. Its last record is marked done, unless that's in lower case.
import ./floors { FloorLog, Visit }
import ./trades { Trade }

const letters = "CWPSTJ"

pub fn floor_log(sketch: Str) -> FloorLog {
  var log = FloorLog {}
  for day, letter in sketch.bytes {
    if (letters + letters.lower_ascii()).find(letter) is some(index) {
      is_done = index < letters.size and sketch.find_last(letter) == day
      log.visits.push(Visit { day, trade: Trade.all[index % letters.size], is_done })
    }
  }

  log
}
