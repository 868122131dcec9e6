// Which revisions the tidy folder shows.
import ./catalog { Catalog, History }
import ./pictures { Id }

// How many revisions each alternative keeps.
pub type Keep = Int where it >= 1

// Returns the catalog as it would be if only the shown revisions had files. Those are the newest
// of each alternative that are `ready`.
pub fn trim(known: Catalog, histories: [History], keep: Keep?, ready: Set<Id>) -> Catalog {
  pictures = Set.of(histories.flat_map(history => last_few(history, keep, ready)))
  var shown = copy known
  shown.forget_files(Set.of(known.files.keys().filter(path => not pictures.has(known.files[path]))))
  shown
}

fn last_few(history: [Id], keep: Keep?, ready: Set<Id>) -> List<Id> {
  history.filter(picture => ready.has(picture)).last_items(keep else history.size)
}
