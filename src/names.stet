// Reads what an export's path says about its video and its alternative.
import time
import ./words { is_number }

// The title of exports whose names don't give one, such as final2.png.
pub const untitled = "untitled"

pub data Name {
  title: List<Text>,
  // A last number that may count revisions or belong to the title, as in "iphone 15".
  doubtful_number: Text? = none,
  variant: List<Text> = [],
  is_from_folder: Bool = false,
}

// Two names have the same key if they differ only as revisions do.
pub fn Name.key(self) -> Text { words.key(@full_title() + @variant) }

pub fn Name.title_key(self) -> Text { words.key(@full_title()) }

pub fn Name.full_title(self) -> List<Text> {
  if @doubtful_number is some(number) { @title + [number] } else { @title }
}

pub fn Name.has_title(self) -> Bool { @title != [untitled] }

pub fn file_name(path: Str) -> Str { path.cut_last('/').1 else path }

pub fn is_hidden(path: Str) -> Bool { file_name(path).starts_with(".") }

// Returns the file's name without its extension.
pub fn stem(path: Str) -> Str { file_name(path).cut_last('.').0 }

// `path` is relative to the exports folder, and `is_known` tells whether a name leads to a video.
// With `keeps_dates`, a date before a word such as "final" is part of the title, as any other
// number there is.
pub fn parse(path: Str, is_known: fn(Name) -> Bool, keeps_dates: Bool = false) -> Name {
  var title = List<Text>(), variant = List<Text>()
  steps = path.split('/').list()
  for folder in steps[..steps.size - 1] {
    parts = split(folder, keeps_dates)
    title += parts.title + parts.counter
    variant += parts.variant
  }

  file = split(stem(path), keeps_dates)
  variant += file.variant.filter(word => not variant.has(word))

  if not title.is_empty() {
    extra = file.title.filter(word => not title.has(word) and word != "final")
    name = Name { title, variant: extra + variant, is_from_folder: true }
    if file.title.is_empty() or not is_date_folder(name, is_known) { return name }
  }

  if file.title.is_empty() { return Name { title: [untitled], variant } }
  Name { title: file.title, doubtful_number: doubtful_number(file.counter), variant }
}

// A folder such as 2027-01 only names a video if the file doesn't. 01 may be a month or an episode.
fn is_date_folder(name: Name, is_known: fn(Name) -> Bool) -> Bool {
  if not name.title.all(word => is_number(word)) { return false }
  name.title.any(word => has_year(word))
    or (name.title.any(word => is_month(word)) and not is_known(name))
}

// As 2027, 202701 and 20270107 do.
fn has_year(word: Str) -> Bool {
  word.size is 4 | 6 | 8 and word.first_bytes(4).to_u64() is some(1900..=2099)
}

fn is_month(word: Str) -> Bool { word.size <= 2 and word.to_u64() is some(1..=12) }

// One digit counts revisions, and so does a date, with or without its dashes.
fn doubtful_number(counter: [Text]) -> Text? {
  if counter is [number] and 2 <= number.size <= 4 { number } else { none }
}

// "volcano 2 blue copy" has the title volcano, the counter 2 and the variant blue.
data Parts { title: List<Text>, counter: List<Text>, variant: List<Text> }

fn split(name: Str, keeps_dates: Bool) -> Parts {
  all = words.split(name)
  rest = all[title_start(all)..]
  end = title_end(rest)
  tail = rest[end..]

  // In "rocky 2 final" another word marks the revision, so the number is part of the title.
  is_marked = tail.any(word => words.kind(word) == :marker and word != "copy")
  numbers_at = counter_start(rest[..end])
  var counter_at = if is_marked { end } else { numbers_at }
  while not keeps_dates and date_start(rest[numbers_at..counter_at], name) is some(at) {
    counter_at = numbers_at + at
  }

  Parts { title: rest[..counter_at], counter: rest[counter_at..end], variant: variant_in(tail) }
}

// Skips an opening such as "copy of" or "real final 2", but not the "new" of "new york".
fn title_start(all: [Text]) -> Int {
  var start = 0
  for at, word in all {
    kind = words.kind(word)
    follows_marker = at > 0 and at == start
    if kind == :marker or (follows_marker and (kind == :number or word == "of")) {
      start = at + 1
    } else if kind != :filler {
      break
    }
  }

  start
}

fn title_end(all: [Text]) -> Int {
  var end = if all is ["the", "final", ..] { 2 } else { 0 }
  while end < all.size and words.kind(all[end]) is not :marker | :option { end += 1 }
  while all[..end].find_last_where(word => not is_number(word)) is some(last) {
    if words.kind(all[last]) is not :filler | :look or follows(all, last, :series) { break }
    end = last
  }

  end
}

fn counter_start(title: [Text]) -> Int {
  last = title.find_last_where(word => not is_number(word)) else return title.size
  if words.kind(title[last]) == :series { title.size } else { last + 1 }
}

// Returns where the date that ends these numbers starts. `name` has to have it as 20270107,
// 2027-01-07, 2027_01_07 or 2027.01.07.
fn date_start(numbers: [Text], name: Str) -> Int? {
  last = try numbers.last()
  if last.size == 8 {
    _ = try time.Date.parse("{last[..4]}-{last[4..6]}-{last[6..]}")
    return numbers.size - 1
  }

  parts = numbers.last_items(3)
  _ = try time.Date.parse(parts.join("-"))
  if ["-", "_", "."].any(gap => name.contains(parts.join(gap))) { numbers.size - 3 } else { none }
}

fn variant_in(tail: [Text]) -> List<Text> {
  var variant = List<Text>()
  for at, word in tail {
    match words.kind(word) {
      :marker | :filler => {}
      :number => if follows(tail, at, :option) or follows(tail, at, :series) { variant.push(word) }
      :option | :look | :series | :plain => variant.push(word)
    }
  }

  variant
}

fn follows(all: [Text], at: Int, kind: words.Kind) -> Bool {
  at > 0 and words.kind(all[at - 1]) == kind
}
