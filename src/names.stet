// Reads what an export's path says about its video and its alternative.
import time
import ./words { is_number }

// The title of exports whose names don't give one, such as final2.png.
pub const untitled = "untitled"

pub data Name {
  title: List<Text>,
  // A last number that may count revisions or belong to the title, as in "iphone 15".
  doubtful_number: Text? = none,
  variant: List<Text> = [],
  is_from_folder: Bool = false,
}

// Two names have the same key if they differ only as revisions do.
pub fn Name.key(self) -> Text { words.key(@full_title() + @variant) }

pub fn Name.title_key(self) -> Text { words.key(@full_title()) }

pub fn Name.full_title(self) -> List<Text> {
  if @doubtful_number is some(number) { @title + [number] } else { @title }
}

pub fn Name.has_title(self) -> Bool { @title != [untitled] }

pub fn file_name(path: Str) -> Str { path.cut_last('/').1 else path }

pub fn is_hidden(path: Str) -> Bool { file_name(path).starts_with(".") }

// Returns the file's name without its extension.
pub fn stem(path: Str) -> Str { file_name(path).cut_last('.').0 }

// `path` is relative to the exports folder, and `is_known` tells whether a name leads to a video.
// With `keeps_dates`, a date before a word such as "final" is part of the title, as any other
// number there is.
pub fn parse(path: Str, is_known: fn(Name) -> Bool, keeps_dates: Bool = false) -> Name {
  steps = path.split('/').list()
  folders = steps[..steps.size - 1].map(folder => split(folder, keeps_dates))
  file = split(stem(path), keeps_dates)

  // A folder such as "backup 2" only sorts files if a title follows it, unless it's the only one of
  // the two that's known.
  var sorting = copy folders, is_titled_below = file.has_title()
  for at in reverse 0..folders.size {
    if folders[at].has_title() {
      is_titled_below = true
    } else if is_titled_below {
      sorting[at].longer.clear()
    }
  }

  var all = readings(sorting, file, is_known)
  if sorting != folders {
    all += readings(folders, file, is_known)
      .filter(name => not name.title.any(word => has_year(word)))
  }

  if all.size == 1 { all[0] } else { all.first_where(name => is_known(name)) else all[0] }
}

// Returns each way to read a path, longest title first.
fn readings(folders: [Splits], file: Splits, is_known: fn(Name) -> Bool) -> List<Name> {
  var aboves: List<Parts> = [Parts {}]
  for folder in folders {
    aboves = folder.longer.map(parts => aboves[0].with_folder(parts))
      + aboves.map(above => above.with_folder(folder.shortest))
  }

  owns = file.longer.filter(parts => parts.has_numbered_title()) + [file.shortest]
  aboves.flat_map(above => owns.map(own => {
    if not above.title.is_empty() {
      name = in_folder(above, file)
      if own.title.is_empty() or not is_date_folder(name, is_known) { return name }
    }

    variant = above.variant_with(own)
    if own.title.is_empty() { return Name { title: [untitled], variant } }
    Name { title: own.title, doubtful_number: doubtful_number(own.counter), variant }
  }))
}

// The file's words name an alternative, apart from those that repeat the folder's.
fn in_folder(above: Parts, file: Splits) -> Name {
  own = file.longer.first_where(parts => parts.repeats(above.title)) else file.shortest
  extra = own.title.filter(word => not above.title.has(word) and word != "final")
  Name { title: above.title, variant: extra + above.variant_with(own), is_from_folder: true }
}

// A folder such as 2027-01 only names a video if the file doesn't. 01 may be a month or an episode.
fn is_date_folder(name: Name, is_known: fn(Name) -> Bool) -> Bool {
  if not name.title.all(word => is_number(word)) { return false }
  name.title.any(word => has_year(word))
    or (name.title.any(word => is_month(word)) and not is_known(name))
}

// As 2027, 202701 and 20270107 do.
fn has_year(word: Str) -> Bool {
  word.size is 4 | 6 | 8 and word.first_bytes(4).to_u64() is some(1900..=2099)
}

fn is_month(word: Str) -> Bool { word.size <= 2 and word.to_u64() is some(1..=12) }

// One digit counts revisions, and so does a date, with or without its dashes.
fn doubtful_number(counter: [Text]) -> Text? {
  if counter is [number] and 2 <= number.size <= 4 { number } else { none }
}

// "volcano 2 blue copy" has the title volcano, the counter 2 and the variant blue.
data Parts { title: List<Text> = [], counter: List<Text> = [], variant: List<Text> = [] }

// A folder has no revisions, so its counter is part of the title.
fn Parts.with_folder(self, folder: Parts) -> Parts {
  Parts { title: @title + folder.title + folder.counter, variant: @variant + folder.variant }
}

fn Parts.variant_with(self, file: Parts) -> List<Text> {
  @variant + file.variant.filter(word => not @variant.has(word))
}

fn Parts.ends_in_number(self) -> Bool { @title.last() is some(word) and is_number(word) }

fn Parts.has_numbered_title(self) -> Bool {
  @ends_in_number() or doubtful_number(@counter) is not none
}

fn Parts.repeats(self, title: [Text]) -> Bool {
  numbered = if @ends_in_number() { copy @title } else { @title + @counter.first_items(1) }
  numbered.all(word => title.has(word))
}

// "dev update 12" may be a revision of dev, or have a longer title. The longest comes first.
data Splits { longer: List<Parts>, shortest: Parts }

fn Splits.has_title(self) -> Bool { not @shortest.title.is_empty() }

fn split(name: Str, keeps_dates: Bool) -> Splits {
  all = words.split(name)
  rest = all[title_start(all)..]
  var end = title_limit(rest), longer = List<Parts>()
  while rest[..end].find_last_where(word => not is_number(word)) is some(last) {
    if words.kind(rest[last]) is not :filler | :look or follows(rest, last, :series) { break }
    if last + 1 < end { longer.push(split_at(end, rest, name, keeps_dates)) }
    end = last
  }

  Splits { longer, shortest: split_at(end, rest, name, keeps_dates) }
}

fn split_at(end: Int, rest: [Text], name: Str, keeps_dates: Bool) -> Parts {
  tail = rest[end..]

  // In "rocky 2 final" another word marks the revision, so the number is part of the title.
  is_marked = tail.any(word => words.kind(word) == :marker and word != "copy")
  numbers_at = counter_start(rest[..end])
  var counter_at = if is_marked { end } else { numbers_at }
  while not keeps_dates and date_start(rest[numbers_at..counter_at], name) is some(at) {
    counter_at = numbers_at + at
  }

  Parts { title: rest[..counter_at], counter: rest[counter_at..end], variant: variant_in(tail) }
}

// Skips an opening such as "copy of" or "real final 2", but not the "new" of "new york".
fn title_start(all: [Text]) -> Int {
  var start = 0
  for at, word in all {
    kind = words.kind(word)
    follows_marker = at > 0 and at == start
    if kind == :marker or (follows_marker and (kind == :number or word == "of")) {
      start = at + 1
    } else if kind != :filler {
      break
    }
  }

  start
}

// Returns where a word such as "final" or "alt" ends the title.
fn title_limit(all: [Text]) -> Int {
  var end = if all is ["the", "final", ..] { 2 } else { 0 }
  while end < all.size and words.kind(all[end]) is not :marker | :option { end += 1 }
  end
}

fn counter_start(title: [Text]) -> Int {
  last = title.find_last_where(word => not is_number(word)) else return title.size
  if words.kind(title[last]) == :series { title.size } else { last + 1 }
}

// Returns where the date that ends these numbers starts. `name` has to have it as 20270107,
// 2027-01-07, 2027_01_07 or 2027.01.07.
fn date_start(numbers: [Text], name: Str) -> Int? {
  last = try numbers.last()
  if last.size == 8 {
    _ = try time.Date.parse("{last[..4]}-{last[4..6]}-{last[6..]}")
    return numbers.size - 1
  }

  parts = numbers.last_items(3)
  _ = try time.Date.parse(parts.join("-"))
  if ["-", "_", "."].any(gap => name.contains(parts.join(gap))) { numbers.size - 3 } else { none }
}

// However it's written, a date has eight digits.
pub fn may_have_date(path: Str) -> Bool { path.bytes.count(byte => byte.is_digit()) >= 8 }

fn variant_in(tail: [Text]) -> List<Text> {
  var variant = List<Text>()
  for at, word in tail {
    match words.kind(word) {
      :marker | :filler => {}
      :number => if follows(tail, at, :option) or follows(tail, at, :series) { variant.push(word) }
      :option | :look | :series | :plain => variant.push(word)
    }
  }

  variant
}

fn follows(all: [Text], at: Int, kind: words.Kind) -> Bool {
  at > 0 and words.kind(all[at - 1]) == kind
}
