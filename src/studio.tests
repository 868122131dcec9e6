// What the artist does and the creator sees, on a simulated machine with the folders in and tidy.
import io
import system
import server/scenarios { main_host, wait }
import ./samples

pub fn on_disk(act: fn() fails io.Error) {
  wait(10ms)
  main_host().run_function(() => act() catch e { panic("{e}") })
}

pub fn write(path: Str, contents: [u8]) {
  on_disk(() => {
    here().make_folders(path.cut_last('/').0)
    file = here().open_to_write(path)
    file.resize(0)
    file.add(contents)
    file.sync()
  })
}

pub fn export(name: Str, label: Str) { write("in/{name}", samples.picture(label)) }

pub fn move(from: Str, to: Str) {
  on_disk(() => {
    here().make_folders(to.cut_last('/').0)
    here().rename(from, to)
  })
}

pub fn delete(path: Str) { on_disk(() => here().remove_tree(path)) }

// Returns the label of the picture that opening this link gives.
pub fn shown(link: Str) -> Text? {
  main_host().run_function(() => label_at(system.any_path("tidy/{link}")) catch e { panic("{e}") })
}

fn label_at(path: Path) -> Text? {
  contents = io.read(path) catch io.Error { reason: :missing, .. } { return none }
  samples.label_of(contents)
}

pub fn names_in(folder: Str) -> List<Text> {
  main_host().run_function(() => here().list_names(folder) catch e { panic("{e}") })
}

fn here() -> io.Folder { io.Folder.open_to_edit(".") }
