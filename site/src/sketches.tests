// Lets a test draw records as text, with a character for each day. A trade is written as in
// `letters`, and a day with no record as a dot. Its last record is marked done, unless that's in
// lower case. The sketches that several tests use are here too.
import ./floors { FloorLog, Visit }
import ./trades { Trade }

const letters = "CWPSTJ"

pub fn floor_log(sketch: Str) -> FloorLog {
  var visits = List<Visit>()
  for day, letter in sketch.bytes {
    if (letters + letters.lower_ascii()).find(letter) is some(index) {
      is_done = index < letters.size and sketch.find_last(letter) == day
      visits.push(Visit { day, trade: Trade.all[index % letters.size], is_done })
    }
  }

  FloorLog(visits)
}

// One floor that all six trades have finished, each as soon as it could.
pub const finished_floor = "C....WP...S.....T.J"

// The electricians leave the second floor for days 7 to 11, and the plasterers are stuck behind
// them from day 7 to day 12. That keeps the screeders off it on day 13, which is the last.
pub fn wiring_left_upstairs() -> List<FloorLog> {
  ["C....WP.....S", ".C....W.....WP"].map(floor_log)
}
