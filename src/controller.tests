import ./fixtures { lake, ridge, sample_county }

fn Controller.run_for(edit self, frames: Size) {
  for _ in 0..frames { @tick() }
}

test "a frame takes reports until three more have ended, and is voted on then" {
  var controller = Controller(sample_county())
  expect controller.report(ridge, 0, [50]) == 0
  controller.run_for(3)
  expect controller.voter.selection is none
  expect controller.report(lake, 0, [51]) == 0

  controller.run_for(1)
  expect controller.voter.selection?.site == lake
  expect controller.report(ridge, 0, [99, 99]) == 1
  controller.run_for(1)
  expect controller.voter.selection?.site == ridge
}

test "a script can reach a minute ahead, and no further" {
  var controller = Controller(sample_county())
  controller.run_for(10)
  expect controller.report(ridge, 609, [50]) == 0
  expect controller.report(ridge, 609, [50, 50]) fails Rejection.early
}
