// realfinal EXPORTS TIDY [--once] [--settle DURATION] [--deliver FOLDER] [--keep N]
import cli
import file_details
import io
import ./delivery { Folders }
import ./exports { Source }
import ./news
import ./outbox { Outbox }
import ./paths { are_nested }
import ./records
import ./refresh { Report }
import ./tidy { Tidy }
import ./trimming { Keep }
import ./watcher

// Nothing is removed but an empty folder, what's among the copies, and a link that was just found
// to be this program's own. In a delivery's private folder, so are an unfinished save, and a file
// that was just found to be the program's own.
claim before io.Folder.remove(_, path, _) {
  path.starts_with(".realfinal/copies/")
    or last Tidy.picture_at(_, path) returned some(_)
    or (path.starts_with(".realfinal-delivery-")
      and (last Outbox.holds(_, path, _) returned true
        or last outbox.is_unfinished(path) returned true))
}

// No file is written outside the program's private folders.
claim before io.Folder.save(_, path, _, _, _) {
  path.starts_with(".realfinal/") or path.starts_with(".realfinal-delivery-")
}

claim before io.Folder.save_new(_, path, _, _, _) { path.starts_with(".realfinal-delivery-") }

// Nothing is renamed over something else, except on a disk that can't swap.
claim before io.Folder.rename(_, from, to, _, _) {
  last io.Folder.swap(_, from, to, _) returned false
}

// There's no other way to change a file. Those after the first line destroy nothing.
claim never uses files except [
  io.Folder.remove,
  io.Folder.save,
  io.Folder.rename,
  files.read,
  io.Folder.open_or_create,
  io.Folder.lock,
  io.Folder.make_folders,
  io.Folder.remove_folder_if_empty,
  io.Folder.rename_new,
  io.Folder.save_new,
  io.Folder.swap,
  io.Folder.sync,
  io.Folder.sync_all,
  file_details.make_symlink_below,
  FileControl.check_write_access_in,
]

// Keeps a link in TIDY to the current choice for each video that has pictures in EXPORTS.
data Options {
  exports: cli.File,
  tidy: cli.File,
  once: Bool,           // bring TIDY up to date and exit
  settle: Settle = 1s,  // how long an export has to stay unchanged
  deliver: cli.File?,   // also keep ordinary files in FOLDER, to share
  keep: Keep?,          // keep only the N newest revisions of each alternative
}

Options is cli.Cli {
  exports as "EXPORTS",
  tidy as "TIDY",
  settle as "--settle DURATION",
  deliver as "--deliver FOLDER",
  keep as "--keep N"
}

type Settle = Duration where it > 0s

fn stop(exit_code: u8, message: Str) -> u8 {
  news.warn(message)
  exit_code
}

fn run(options: Options) -> u8 {
  (exports_path, tidy_path) = (options.exports.path(), options.tidy.path())
  source = Source { folder: io.Folder.open_to_read(exports_path), settle: options.settle }
  if are_nested(tidy_path, exports_path) {
    return stop(2, "neither EXPORTS nor TIDY may be inside the other")
  }

  deliver = options.deliver.map(outbox => {
    Folders { exports: exports_path, tidy: tidy_path, outbox: outbox.path() }
  })

  // If that can't be told, the links are still made, and the delivery says what's wrong.
  if deliver is some(folders) and (folders.is_outbox_nested() catch _ { false }) {
    return stop(2, delivery.nesting_rule)
  }

  folder = Tidy.open(tidy_path) catch io.Error { reason: :busy, .. } {
    return stop(1, "another realfinal is using {options.tidy.text()}")
  }

  if options.once {
    report = refresh.run(source, folder, deliver, options.keep, () => news.warn_of_lost_records())
    news.tell(Report {}, report)
    if report.is_unsettled { news.warn("some exports were still changing") }
    if report.has_delivery_failed { return 1 }
  } else {
    watcher.run(source, folder, exports_path, tidy_path, deliver, options.keep)
  }

  0
}

pub fn main() -> u8 {
  options = cli.read<Options>("realfinal") catch e { return cli.report(e) }
  run(options) catch failure {
    match failure {
      io.Error(e) => stop(1, e.unquoted())
      watcher.CannotWatch(e) => stop(1, "can't go on watching: {e.reason}")
      records.DamagedState(e) => {
        advice = "deleting the file keeps the pins and forgets the corrections"
        stop(1, "can't use {options.tidy.text()}/{tidy.state_file}: {e.cause} ({advice})")
      }
    }
  }
}
