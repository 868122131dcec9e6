// Tells the person who runs the program what has changed.
import io
import printf
import ./refresh { Report }

pub fn tell(earlier: Report, report: Report) {
  told = Set.of(earlier.problems)
  for problem in report.problems {
    if not told.has(problem) { warn(problem) }
  }

  for video, choice in report.choices {
    if earlier.choices.get(video) != choice { say("{video}: {choice}") }
  }

  for video, _ in earlier.choices {
    if not report.choices.has(video) { say("{video}: no exports left") }
  }
}

pub fn warn_of_lost_records() {
  warn("the records were missing, so the pins are taken from pinned/ and corrections are forgotten")
}

pub fn warn(message: Str) {
  io.print_error("realfinal: {printf.replace_control_chars(message)}")
}

fn say(line: Str) { Console.print(printf.replace_control_chars(line)) }
