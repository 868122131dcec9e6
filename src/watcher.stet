// The loop that refreshes the tidy folder. Events only say when to look, so none has to be trusted,
// and lost ones do no harm.
import file_watch { TreeWatch }
import io
import system
import tasks
import unix { Change }
import ./exports { Source }
import ./news
import ./refresh { Report }
import ./tidy { Tidy }

// Linux reports nothing that another machine does on a network disk.
const idle_interval = 30s
const retry_interval = 2s

// Lets a burst of changes end, such as the removal and the rename of one save.
const burst_time = 100ms

pub data CannotWatch { reason: Text }

// Runs until the program is stopped. A refresh is safe to kill, so signals need no handler.
pub fn run(source: Source, folder: Tidy, exports_path: Path, tidy_path: Path) {
  var export_watch = Lookout { tree: file_watch.watch_tree(exports_path, []) }
  var link_watch = Lookout { tree: file_watch.watch_tree(tidy_path, [tidy.private_folder]) }
  var told = Report {}
  while tasks.sleep(burst_time) is :woke {
    var patience = idle_interval
    report = refresh.run(source, folder) catch io.Error(e) {
      patience = retry_interval
      Report { ..told, problems: ["{e.unquoted()}, so trying again"] }
    }

    news.tell(told, report)
    if report.is_unsettled { patience = burst_time }
    told = report
    tasks.limit_waits(patience, () => {
      tasks.cancel_when_with(
        edit link_watch,
        () => export_watch.wait(change => concerns_exports(change)),
        (edit watch) => watch.wait(_ => true),
      )
    })

    if (export_watch.failure else link_watch.failure) is some(reason) {
      fail CannotWatch { reason }
    }
  }
}

type Lookout { tree: TreeWatch, failure: Text? = none }

fn Lookout.wait(edit self, matters: fn(Change) -> Bool) {
  loop {
    next = @tree.next() catch e {
      @failure = e.unquoted()
      return
    }

    changes = next else return
    if changes.any(change => change.kind == :watch_ended) {
      @failure = "a watched folder was moved or removed"
      return
    }

    if changes.any(matters) { return }
  }
}

fn concerns_exports(change: Change) -> Bool {
  change.is_folder
    or change.kind == :events_lost
    or exports.is_export(system.decode_file_name(change.name))
}
