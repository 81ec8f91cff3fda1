import ./brief { Brief }
import ./samples { meeting }

test "an explanation keeps the groups apart" {
  conference = Conference.of(Brief.from_json(meeting))
  expect explanation(conference, :speakers_busy([[0, 1, 2], [4]]))
    == "hours, rest and other sessions leave no free slot for Ana, Ben and Greta together, or for Ravi"
}
