// Brings the tidy folder up to date, once. Each refresh starts from what's on disk, so one that
// fails or is killed only has to be run again.
import json { Json }
import ./catalog { Catalog }
import ./exports { Source, Stamps, Survey }
import ./grouping { Families }
import ./layout { Links }
import ./tidy { Contents, Tidy }

data State { families: Families = Families(), stamps: Stamps = Stamps() }

State is Json { is_saved = true }

pub data DamagedState { cause: json.Error }

pub data Report {
  choices: Map<Text, Text> = Map(),  // what each video's current link shows, in words
  problems: List<Text> = [],
  is_unsettled: Bool = false,
}

pub fn run(source: Source, folder: Tidy) -> Report {
  saved = load(folder)
  var state = copy saved

  // A file is read again if someone has removed its copy.
  kept = folder.kept()
  for path, picture in state.families.catalog.files {
    if not kept.has(picture) and edit state.stamps.get(path) is some(stamp) {
      stamp.is_provisional = true
    }
  }

  survey = source.survey(state.stamps, state.families.catalog, picture => folder.keep(picture))
  found = folder.contents()
  state.apply(survey, Clock.now())

  known = state.families.catalog
  var wanted = layout.links(known)
  blocked = wanted.keys().filter(path => found.blocks(path))
  wanted.retain((path, _) => not found.blocks(path))
  if state != saved { folder.save_state(json.encode(state)) }
  folder.arrange(found, wanted)
  for video in layout.videos(found.links).difference(layout.videos(wanted)) {
    folder.remove_video_if_empty(video)
  }

  folder.discard_copies_except(Set.of(known.files.values() + known.pins.values()))
  Report {
    choices: describe_choices(known),
    problems: survey.problems + blocked.map(path => "something is in the way of the link {path}"),
    is_unsettled: survey.is_unsettled,
  }
}

fn load(folder: Tidy) -> State {
  contents = folder.read_state() else return State {}
  json.decode_saved<State>(contents) catch cause { fail DamagedState { cause } }
}

fn State.apply(edit self, survey: Survey, now: Moment) {
  for export in survey.found {
    if export.renamed_from is some(from) {
      @families.note_rename(export.picture, from, export.path)
    }
  }

  // While the clock is set back to before the latest revision, new pictures rank as they arrive.
  latest = @families.catalog.revisions.map((_, revision) => revision.made).max()
  for export in survey.found {
    made = if latest is some(time) and now < time { max(time, export.made) } else { export.made }
    @families.add(export.path, export.picture, made)
  }

  @families.remove(survey.gone)
  @stamps = survey.stamps
}

fn describe_choices(known: Catalog) -> Map<Text, Text> {
  paths = known.export_paths()
  var described = Map<Text, Text>()
  for video, picture in known.choices() {
    export = paths.get(picture) else "a picture whose export is gone"
    described[video] = if known.pins.has(video) { "{export} (pinned)" } else { export }
  }

  described
}
