import ./sketches { floor_log }

const finished = "C....WP...S.....T.J"

test "a floor is done once all six trades have marked it so" {
  logs = [finished, "C....WP...S.....T.j", "C....wP...S.....T.J", ""].map(floor_log)
  expect floors_done(logs) == 1 and floors_done([]) == 0
}

test "the count ends with the latest record, on whichever floor" {
  expect survey_so_far([floor_log("C"), floor_log("..c")], 5).day_count == 3
  expect survey_so_far([floor_log(finished), floor_log("")], 20).day_count == 19
}

test "a finished tower stands to the end of the chart, unless there's drying left to count" {
  expect survey_so_far([floor_log(finished)], 20).rows[0][18..] == [:working(:joinery), :done]
  expect survey_so_far([floor_log("C....WP...S.....J.T")], 20).day_count == 19
}
