// The loop that refreshes the tidy folder. Events only say when to look, so none has to be trusted,
// and lost ones do no harm.
import file_details
import file_watch { TreeWatch }
import io
import system
import tasks
import unix { Change }
import ./delivery { Folders }
import ./exports { Source }
import ./news
import ./refresh { Report }
import ./tidy { Tidy }
import ./trimming { Keep }

// Linux reports nothing that another machine does on a network disk.
const idle_interval = 30s
const retry_interval = 2s

// Lets a burst of changes end, such as the removal and the rename of one save.
const burst_time = 100ms

const lost_folder = "a watched folder was moved or removed"

pub data CannotWatch { reason: Text }

// Runs until the program is stopped. A refresh is safe to kill, so signals need no handler.
pub fn run(
  source: Source,
  folder: Tidy,
  exports_path: Path,
  tidy_path: Path,
  deliver: Folders?,
  keep: Keep?,
) {
  var export_watch = Lookout { tree: file_watch.watch_tree(exports_path, []) }
  var link_watch = Lookout { tree: file_watch.watch_tree(tidy_path, [tidy.private_folder]) }
  (exports_folder, tidy_folder) = (file_details.metadata_of(source.folder), folder.metadata())
  var told = Report {}, has_told_of_loss = false
  while tasks.sleep(burst_time) is :woke {
    var patience = idle_interval
    report = refresh_once(source, folder, deliver, keep, edit has_told_of_loss) catch io.Error(e) {
      patience = retry_interval
      Report { ..told, problems: ["{e.unquoted()}, so trying again"] }
    }

    news.tell(told, report)
    if report.has_delivery_failed { patience = retry_interval }
    if report.is_unsettled { patience = burst_time }
    told = report
    tasks.limit_waits(patience, () => {
      tasks.cancel_when_with(
        edit link_watch,
        () => export_watch.wait(change => concerns_exports(change)),
        (edit watch) => watch.wait(_ => true),
      )
    })

    if (export_watch.failure else link_watch.failure) is some(reason) {
      fail CannotWatch { reason }
    }

    if has_left(exports_folder, exports_path) or has_left(tidy_folder, tidy_path) {
      fail CannotWatch { reason: lost_folder }
    }
  }
}

// Lost records get one warning, however many tries it takes to save new ones.
fn refresh_once(
  source: Source,
  folder: Tidy,
  deliver: Folders?,
  keep: Keep?,
  edit has_told_of_loss: Bool,
) -> Report {
  report = refresh.run(source, folder, deliver, keep, () => {
    if not has_told_of_loss { news.warn_of_lost_records() }
    has_told_of_loss = true
  })

  has_told_of_loss = false
  report
}

// Linux has no event for the removal of a folder that's open, or for a change above it.
fn has_left(folder: unix.Metadata, path: Path) -> Bool {
  // The limits deny a link that leads somewhere new. Other failures are for a refresh to report.
  found = file_details.metadata(path, follow: true) catch e { return e.reason == :denied }
  not (found is some(there) and there.is_same_file(folder))
}

type Lookout { tree: TreeWatch, failure: Text? = none }

fn Lookout.wait(edit self, matters: fn(Change) -> Bool) {
  loop {
    next = @tree.next() catch e {
      @failure = e.unquoted()
      return
    }

    changes = next else return
    if changes.any(change => change.kind == :watch_ended) {
      @failure = lost_folder
      return
    }

    if changes.any(matters) { return }
  }
}

fn concerns_exports(change: Change) -> Bool {
  change.is_folder
    or change.kind == :events_lost
    or exports.is_export(system.decode_file_name(change.name))
}
