// Moving links has to mean the same whether or not the program runs in between. So each pair of
// decisions is made in two tidy folders, and only "watched" is refreshed after the first.
import server/scenarios { run_command }
import ./runs { tidy_up_allowing_warnings, without_birth_times }
import ./studio { delete, export, links_in, move }

table Decision | from: Str                                      | to: Str? {
  release      | "volcano/pinned"                               | none
  pin_beside   | "volcano/revisions/main 1 - volcano1.png"      | "volcano/pinned/a.png"
  pin_over     | "volcano/revisions/main 1 - volcano1.png"      | "volcano/pinned/main.png"
  choose       | "volcano/blue.png"                             | "volcano/CURRENT.png"
  choose_old   | "volcano/revisions/blue 1 - volcano-blue1.png" | "volcano/CURRENT.png"
  rename       | "volcano/blue.png"                             | "volcano/icy.png"
  merge_over   | "volcano/blue.png"                             | "volcano/main.png"
  merge_into   | "volcano/blue.png"                             | "volcano/revisions/blue.png"
  merge_main   | "volcano/main.png"                             | "volcano/blue.png"
  give         | "volcano/blue.png"                             | "glacier/blue.png"
  split_main   | "volcano/revisions/main 2 - volcano2.png"      | "volcano/dark.png"
  split_blue   | "volcano/revisions/blue 2 - volcano-blue2.png" | "volcano/teal.png"
  give_main    | "volcano/main.png"                             | "glacier/main.png"
  pin_current  | "volcano/CURRENT.png"                          | "glacier/pinned/CURRENT.png"
  rename_video | "volcano"                                      | "etna"
}

// What's left then doesn't show which came first, or what the first one was.
fn covers_up(second: Decision, first: Decision) -> Bool {
  first.to == second.from
    or first.to == second.to
    or (first is :pin_beside | :pin_over and second is :choose | :choose_old)
    or (first is :choose | :choose_old and second == :release)
}

fn Decision.make(self, folder: Str) {
  match @to {
    some(to) => move("{folder}/{@from}", "{folder}/{to}")
    none => delete("{folder}/{@from}")
  }
}

// A link to the picture that CURRENT already shows pins nothing there.
fn Decision.repeats_current(self, folder: Str) -> Bool {
  (links, current) = (links_in(folder), "volcano/CURRENT.png")
  @to == current and links.get(@from) == links.get(current)
}

const folders = ["watched", "unwatched"]

fn expect_same_links() {
  for folder in folders { tidy_up_allowing_warnings(folder: folder) }
  expect links_in("unwatched") == links_in("watched")
}

test "two decisions mean the same with or without a run between them" with scenarios {
  set_time_limit(120s)
  (first, second, pinned) = (each(Decision.all), each(Decision.all), each("main", "blue"))
  if first.from == second.from or covers_up(second, first) { return }
  without_birth_times(() => {
    for name in ["volcano1", "volcano-blue1", "volcano2", "volcano-blue2", "glacier"] {
      export("{name}.png", name)
    }

    for folder in folders {
      tidy_up_allowing_warnings(folder: folder)
      move("{folder}/volcano/{pinned}.png", "{folder}/volcano/pinned/{pinned}.png")
      tidy_up_allowing_warnings(folder: folder)
      first.make(folder)
    }

    // The first decision may have given the second one's link another name or another picture.
    tidy_up_allowing_warnings(folder: "watched")
    links = links_in("watched")
    if not links.any((path, _) => path.starts_with(second.from)) { return }
    if links.get(second.from) != links_in("unwatched").get(second.from) { return }
    if second.repeats_current("watched") != second.repeats_current("unwatched") { return }
    for folder in folders { second.make(folder) }
    expect_same_links()
    for name in ["volcano3", "volcano-blue3", "volcano-red"] { export("{name}.png", name) }
    expect_same_links()
  })
}
