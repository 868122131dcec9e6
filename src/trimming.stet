// Which revisions the tidy folder shows.
import ./catalog { Catalog, History }
import ./pictures { Id }

// How many revisions each alternative keeps.
pub type Keep = Int where it >= 1

// Returns the catalog as it would be if only the shown revisions had files.
pub fn trim(known: Catalog, histories: [History], keep: Keep?) -> Catalog {
  pictures = Set.of(histories.flat_map(history => last_few(history, keep)))
  var shown = copy known
  shown.forget_files(Set.of(known.files.keys().filter(path => not pictures.has(known.files[path]))))
  shown
}

fn last_few(history: [Id], keep: Keep?) -> List<Id> { history.last_items(keep else history.size) }
