import ../rules/fixtures { ana, ben }

test "a shared viewing is striped, and a guess never has an answer's ink" {
  marks = List.filled_by(4, at => Mark { at, x: at, top: 10, bottom: 30 })
  verdicts: List<Verdict> = [:open, :answered(:people([ana, ben])), :guessed([ana]), :open]
  expect strokes(marks, verdicts, Set.of([0])).map(it => (it.ink, it.path)) == [
    (:open, "M3 10V30"), (:guessed(ana), "M2 10V30"), (:answered(ana), "M1 10V20"),
    (:answered(ben), "M1 20V30"), (:asked, "M0 10V30"),
  ]
}
