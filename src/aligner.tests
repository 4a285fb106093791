test "reports are grouped by frame, and a late one is refused" {
  var aligner = Aligner(2)
  expect aligner.add(0, 1, 11) and aligner.add(0, 0, 10) and aligner.add(1, 0, 20)
  expect aligner.close_frame() == [10, 20]
  expect not aligner.add(1, 0, 99)
  expect aligner.close_frame() == [11, none]
  expect aligner.waiting.is_empty()
}

type Few = Int where 0 <= it < 3
type Step = report(site: Few, frame: Few, quality: Quality) | close

test "in any order of arrival, a frame has each site's latest report for it" (steps: List<Step>) {
  var aligner = Aligner(3), sent = List<(Int, Int, Quality)>(), closed = 0
  for step in steps {
    match step {
      :report(site, frame, quality) => {
        expect aligner.add(site, frame, quality) == (frame >= closed)
        sent.push((site, frame, quality))
      }
      :close => {
        for site, reading in aligner.close_frame() {
          expect reading == sent.last_where(report => report.0 == site and report.1 == closed)?.2
        }

        closed += 1
      }
    }
  }
}
