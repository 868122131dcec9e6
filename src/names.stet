// Reads what an export's path says about its video and its alternative.
import time
import ./paths { stem }
import ./words { is_number }

// The title of exports whose names don't give one, such as final2.png.
pub const untitled = "untitled"

pub data Name {
  title: List<Text>,
  // A last number that may count revisions or belong to the title, as in "iphone 15".
  doubtful_number: Text? = none,
  variant: List<Text> = [],
  is_from_folder: Bool = false,
}

// Two names have the same key if they differ only as revisions do.
pub fn Name.key(self) -> Text { words.key(@full_title() + @variant) }

pub fn Name.title_key(self) -> Text { words.key(@full_title()) }

pub fn Name.full_title(self) -> List<Text> {
  if @doubtful_number is some(number) { @title + [number] } else { @title }
}

pub fn Name.has_title(self) -> Bool { @title != [untitled] }

// A title's last words may turn out to name an alternative, as in "volcano face". Returns how many
// of its words can't, since they reach up to a marker or to what numbers a video.
pub fn shortest_title_size(title: [Text]) -> Int {
  last = title.find_last_where(word => words.kind(word) is :marker | :number | :series)
  (last else 0) + 1
}

// One way to read a path. Unless it can start a video, it only counts if its name is known.
pub data Reading { name: Name, can_start_video: Bool = true }

// Returns each way to read a path below the exports folder, likeliest first. At least one of them
// can start a video. `Routes.read_name` chooses among them.
//
// With `dates_in_titles`, a date before a word such as "final" is part of the title, as any other
// number there is.
pub fn readings(path: Str, dates_in_titles: Bool = false) -> List<Reading> {
  steps = path.split('/').list()
  folders = steps[..steps.size - 1].map(folder => split(folder, dates_in_titles))
  file = split(stem(path), dates_in_titles)
  likely_folders = without_sorting_titles(folders, file)
  var all = combine(likely_folders, file)
  if likely_folders == folders { return all }

  // Failing those, such a folder may be a known video, as a54 is. But "backup 2027" holds a year's
  // files of any video, even if a plain final.png there has made it a video too.
  for reading in combine(folders, file) {
    if reading.name.title.any(word => has_year(word)) { continue }
    all.push(Reading { ..reading, can_start_video: false })
  }

  all
}

// A folder such as "backup 2" most likely only sorts files, if a title follows it. Returns the
// folders with no way left to read those as titles.
fn without_sorting_titles(take folders: List<Splits>, file: Splits) -> List<Splits> {
  var is_titled_below = file.has_title()
  for at in reverse 0..folders.size {
    if folders[at].has_title() {
      is_titled_below = true
    } else if is_titled_below {
      folders[at].longer.clear()
    }
  }

  folders
}

// Pairs each way to read the folders with each way to read the file, longest title first.
fn combine(folders: [Splits], file: Splits) -> List<Reading> {
  file_choices = file.longer.filter(parts => parts.has_numbered_title()) + [file.shortest]
  var all = List<Reading>()
  for folder_parts in join_folders(folders) {
    for file_parts in file_choices {
      match title_giver(folder_parts.title, file_parts.title) {
        :folder => all.push(Reading { name: named_by_folder(folder_parts, file) })
        :file => all.push(Reading { name: named_by_file(folder_parts, file_parts) })
        :folder_if_known => {
          all.push(Reading { name: named_by_folder(folder_parts, file), can_start_video: false })
          all.push(Reading { name: named_by_file(folder_parts, file_parts) })
        }
      }
    }
  }

  all
}

// Returns each way to read these nested folders as one, longest title first.
fn join_folders(folders: [Splits]) -> List<Parts> {
  var joined: List<Parts> = [Parts {}]
  for folder in folders {
    joined = folder.longer.map(parts => joined[0].with_folder(parts))
      + joined.map(outer => outer.with_folder(folder.shortest))
  }

  joined
}

type TitleGiver = folder | file | folder_if_known

// A folder such as 2027-01 only names a video if the file doesn't. 01 may be a month or an episode.
fn title_giver(folder_title: [Text], file_title: [Text]) -> TitleGiver {
  if folder_title.is_empty() { return :file }
  if file_title.is_empty() or not folder_title.all(word => is_number(word)) { return :folder }
  if folder_title.any(word => has_year(word)) { return :file }
  if folder_title.any(word => is_month(word)) { :folder_if_known } else { :folder }
}

fn named_by_file(folder: Parts, file: Parts) -> Name {
  variant = folder.variant_with(file)
  if file.title.is_empty() { return Name { title: [untitled], variant } }
  Name { title: file.title, doubtful_number: doubtful_number(file.counter), variant }
}

// The file's words name an alternative, apart from markers and those that repeat the folder's.
fn named_by_folder(folder: Parts, file: Splits) -> Name {
  parts = file.longer.first_where(longer => longer.repeats(folder.title)) else file.shortest
  extra = parts.title.filter(word => not folder.title.has(word) and words.kind(word) != :marker)
  Name { title: folder.title, variant: extra + folder.variant_with(parts), is_from_folder: true }
}

// As 2027, 202701 and 20270107 do.
fn has_year(word: Str) -> Bool {
  word.size is 4 | 6 | 8 and word.first_bytes(4).to_u64() is some(1900..=2099)
}

fn is_month(word: Str) -> Bool { word.size <= 2 and word.to_u64() is some(1..=12) }

// One digit counts revisions, and so does a date, with or without its dashes.
fn doubtful_number(counter: [Text]) -> Text? {
  if counter is [number] and 2 <= number.size <= 4 { number } else { none }
}

// "volcano 2 blue copy" has the title volcano, the counter 2 and the variant blue.
data Parts { title: List<Text> = [], counter: List<Text> = [], variant: List<Text> = [] }

// A folder has no revisions, so its counter is part of the title.
fn Parts.with_folder(self, folder: Parts) -> Parts {
  Parts { title: @title + folder.title + folder.counter, variant: @variant + folder.variant }
}

fn Parts.variant_with(self, file: Parts) -> List<Text> {
  @variant + file.variant.filter(word => not @variant.has(word))
}

fn Parts.ends_in_number(self) -> Bool { @title.last() is some(word) and is_number(word) }

fn Parts.has_numbered_title(self) -> Bool {
  @ends_in_number() or doubtful_number(@counter) is not none
}

fn Parts.repeats(self, title: [Text]) -> Bool {
  numbered = if @ends_in_number() { copy @title } else { @title + @counter.first_items(1) }
  numbered.all(word => title.has(word))
}

// "dev update 12" may be a revision of dev, or have a longer title. The longest comes first.
data Splits { longer: List<Parts>, shortest: Parts }

fn Splits.has_title(self) -> Bool { not @shortest.title.is_empty() }

fn split(name: Str, dates_in_titles: Bool) -> Splits {
  all = words.split(name)
  rest = all[title_start(all)..]
  var end = title_limit(rest), longer = List<Parts>()
  while rest[..end].find_last_where(word => not is_number(word)) is some(last) {
    if words.kind(rest[last]) is not :filler | :look or follows(rest, last, :series) { break }
    if last + 1 < end { longer.push(split_at(end, rest, name, dates_in_titles)) }
    end = last
  }

  Splits { longer, shortest: split_at(end, rest, name, dates_in_titles) }
}

fn split_at(end: Int, rest: [Text], name: Str, dates_in_titles: Bool) -> Parts {
  tail = rest[end..]

  // In "rocky 2 final" another word marks the revision, so the number is part of the title.
  is_marked = tail.any(word => words.kind(word) == :marker and word != "copy")
  numbers_at = counter_start(rest[..end])
  var counter_at = if is_marked { end } else { numbers_at }
  while not dates_in_titles and date_start(rest[numbers_at..counter_at], name) is some(at) {
    counter_at = numbers_at + at
  }

  Parts { title: rest[..counter_at], counter: rest[counter_at..end], variant: variant_in(tail) }
}

// Skips an opening such as "copy of" or "real final 2", but not the "new" of "new york".
fn title_start(all: [Text]) -> Int {
  var start = 0
  for at, word in all {
    kind = words.kind(word)
    follows_marker = at > 0 and at == start
    if kind == :marker or (follows_marker and (kind == :number or word == "of")) {
      start = at + 1
    } else if kind != :filler {
      break
    }
  }

  start
}

// Returns where a word such as "final" or "alt" ends the title. The one exception is the opening
// of a title such as "the final boss".
fn title_limit(all: [Text]) -> Int {
  var end = if all is ["the", "final", ..] { 2 } else { 0 }
  while end < all.size and words.kind(all[end]) is not :marker | :option { end += 1 }
  end
}

fn counter_start(title: [Text]) -> Int {
  last = title.find_last_where(word => not is_number(word)) else return title.size
  if words.kind(title[last]) == :series { title.size } else { last + 1 }
}

// Returns where the date that ends these numbers starts. `name` has to have it as 20270107,
// 2027-01-07, 2027_01_07 or 2027.01.07.
fn date_start(numbers: [Text], name: Str) -> Int? {
  last = try numbers.last()
  if last.size == 8 {
    _ = try time.Date.parse("{last[..4]}-{last[4..6]}-{last[6..]}")
    return numbers.size - 1
  }

  parts = numbers.last_items(3)
  _ = try time.Date.parse(parts.join("-"))
  if ["-", "_", "."].any(gap => name.contains(parts.join(gap))) { numbers.size - 3 } else { none }
}

// However it's written, a date has eight digits.
pub fn may_have_date(path: Str) -> Bool { path.bytes.count(byte => byte.is_digit()) >= 8 }

fn variant_in(tail: [Text]) -> List<Text> {
  var variant = List<Text>()
  for at, word in tail {
    match words.kind(word) {
      :marker | :filler => {}
      :number => if follows(tail, at, :option) or follows(tail, at, :series) { variant.push(word) }
      :option | :look | :series | :plain => variant.push(word)
    }
  }

  variant
}

fn follows(all: [Text], at: Int, kind: words.Kind) -> Bool {
  at > 0 and words.kind(all[at - 1]) == kind
}
