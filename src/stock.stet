// Copies a picture from the exports when a link needs it, and there's no copy of it.
import ./catalog { Catalog, History }
import ./exports { Source, Stamp, Stamps, Survey }
import ./pictures { Id }
import ./tidy { Tidy }
import ./trimming { Keep }

pub type Stock {
  pub readonly ready: Set<Id>,  // the pictures that may have links
  pub readonly problems: Set<Text> = Set(),
  pub readonly spoiled: Stamps,    // the files that were found not to give their pictures
  holders: Map<Id, List<Holder>>,  // of the other pictures
}

data Holder { path: Text, stamp: Stamp }

// `spoiled` and `known` are from before the survey.
pub fn Stock.new(
  take ready: Set<Id>,
  take spoiled: Stamps,
  known: Catalog,
  survey: Survey,
) -> Stock {
  spoiled.retain((path, stamp) => survey.stamps.get(path) == stamp)
  found = Map.of(survey.found, export => (export.path, export.picture))
  var holders = Map<Id, List<Holder>>()
  for path, stamp in survey.stamps {
    picture = found.get(path) else known.files.get(path) else continue
    if ready.has(picture) or spoiled.has(path) { continue }
    holders.get_or_insert(picture, []).push(Holder { path, stamp })
  }

  Stock { ready, spoiled, holders }
}

// Supplies the last `keep` pictures that can be had.
pub fn Stock.supply_newest(edit self, history: History, keep: Keep?, source: Source, folder: Tidy) {
  var count = 0
  for _, picture in reverse history {
    if count == keep { return }
    @supply(picture, source, folder)
    if @ready.has(picture) { count += 1 }
  }
}

// Makes the picture ready, if some export still gives it.
pub fn Stock.supply(edit self, picture: Str, source: Source, folder: Tidy) {
  holders = @holders.swap_remove(picture) else return
  for holder in holders {
    held = source.read_again(holder.path, holder.stamp) catch e {
      // The next survey sees to a file that has just been deleted or changed.
      if e.reason is not :missing | :changed {
        @problems.add("can't copy a revision: {e.unquoted()}")
      }

      continue
    }

    if held is some(whole) and whole.id == picture {
      folder.save_copy(whole)
      @ready.add(picture)
      return
    }

    @spoiled[holder.path] = holder.stamp
  }
}
