// Which revisions the tidy folder shows.
import ./catalog { Catalog, History }
import ./pictures { Id }

// How many revisions each alternative keeps.
pub type Keep = Int where it >= 1

// Returns the catalog as it would be if only the shown revisions had files. Those are the newest
// of each alternative that are `ready`.
pub fn trim(known: Catalog, histories: [History], keep: Keep?, ready: Set<Id>) -> Catalog {
  // Just the last few of each history are left.
  claim every path, picture in known.files {
    result.files.has(path)
      == any history in histories { last_few(history, keep, ready).has(picture) }
  }

  // Nothing is left that a link couldn't show.
  claim every path, picture in result.files {
    known.files.get(path) == picture and ready.has(picture)
  }

  // No pin is lost, and no picture gets another place or date.
  claim identical(result.pins, known.pins) and identical(result.revisions, known.revisions)

  pictures = Set.of(histories.flat_map(history => last_few(history, keep, ready)))
  var shown = copy known
  shown.forget_files(Set.of(known.files.keys().filter(path => not pictures.has(known.files[path]))))
  shown
}

fn last_few(history: [Id], keep: Keep?, ready: Set<Id>) -> List<Id> {
  // There are no more than `keep`, and no fewer if that many are ready.
  claim result.size == min(keep else history.size, history.count(picture => ready.has(picture)))
  claim every picture in result { history.has(picture) and ready.has(picture) }

  // A ready picture is only left out for `keep` newer ones, so the newest never is.
  claim every at, picture in history {
    if ready.has(picture) and not result.has(picture) {
      keep is some(limit) and history[at + 1..].count(newer => ready.has(newer)) >= limit
    }
  }

  candidates = history.filter(picture => ready.has(picture))
  prove every at, picture in history {
    if ready.has(picture) {
      candidates.get(candidates.size - 1 - history[at + 1..].count(newer => ready.has(newer)))
        == picture
    }
  } by {
    place_among_ready(history, ready, at)
  }

  candidates.last_items(keep else history.size)
}

proof fn place_among_ready(history: [Id], ready: Set<Id>, at: Int) {
  require 0 <= at < history.size
  claim if ready.has(history[at]) {
    spec candidates = history.filter(picture => ready.has(picture))
    candidates.get(candidates.size - 1 - history[at + 1..].count(newer => ready.has(newer)))
      == history[at]
  }

  if at < history.size - 1 { place_among_ready(history[..history.size - 1], ready, at) }
}
