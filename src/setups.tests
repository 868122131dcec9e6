// How the scenes in several files begin.
import ./runs { tidy_up_allowing_warnings, tidy_up_quietly }
import ./studio { export, move, shown }

pub fn start_volcano() {
  export("volcano-final.png", "one")
  export("volcano-final-blue-copy.png", "blue")
  export("volcano-final2.png", "two")
  expect tidy_up_quietly() == "volcano: volcano-final2.png\n"
}

pub fn pin_blue() {
  move("tidy/volcano/blue.png", "tidy/volcano/pinned/blue.png")
  expect tidy_up_quietly() == "volcano: volcano-final-blue-copy.png (pinned)\n"
  expect shown("volcano/pinned/blue.png") == "blue"
}

pub fn leave_an_export_pending() {
  export("final.png", "one")
  export("final-blue.png", "blue")
  tidy_up_allowing_warnings()
  export("final.png", "two")
}
