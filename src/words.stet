// Splits a file name into words, and knows what artists mean by the common ones.
import unicode

pub type Kind =
  | marker  // ends the title, and never names an alternative: "final"
  | filler  // says nothing after a title, but may be part of one: "new"
  | look    // names an alternative after a title, but may be part of one: "blue"
  | option  // ends the title, and numbers an alternative: "alt 2"
  | series  // numbers a video: "episode 2"
  | number
  | plain

fn set_of(text: Str) -> Set<Text> { Set.of(text.words().map(word => copy word)) }

const markers = set_of(
  "final copy v ver version rev revision draft wip untitled "
    + "export exports exported thumb thumbs thumbnail thumbnails finals drafts"
)

pub const fillers = set_of(
  "new newer newest latest last old older current real really actual "
    + "actually for use this one ok done approved sent fix fixed edit edited update updated "
    + "revised again backup bak archive png jpg jpeg webp"
)

pub const looks = set_of(
  "red orange yellow green blue purple pink black white gray grey gold teal cyan brown "
    + "dark light bright warm cool no with without text notext logo arrow closeup a b c d"
)

const options = set_of("alt alternative option opt variant var variation")
const series = set_of("e ep episode part pt chapter season day week level vol video vid vlog")

pub fn kind(word: Str) -> Kind {
  if is_number(word) { return :number }
  if markers.has(word) { return :marker }
  if fillers.has(word) { return :filler }
  if looks.has(word) { return :look }
  if options.has(word) { return :option }
  if series.has(word) { :series } else { :plain }
}

pub fn is_number(word: Str) -> Bool {
  not word.is_empty() and word.bytes.all(byte => byte.is_digit())
}

// Returns the words in lower case. Sizes such as 1280x720 are left out, and so is the "(2)" or
// "(3rd copy)" that a file manager adds.
pub fn split(name: Str) -> List<Text> {
  var found = List<Text>()
  normal = unicode.nfc(without_copy_number(name))
  for run in unicode.split_where(normal, c => is_separator(c)) {
    if is_size(run) { continue }
    for word in split_run(run) { found += unglue(unicode.lower(word)) }
  }

  found
}

// Joins words so that "YouTube 07" and "youtube7" match, but "1 2" and "12" don't.
pub fn key(all: [Text]) -> Text {
  all.map(word => if word.to_u64() is some(number) { "{number}." } else { copy word }).join("")
}

fn without_copy_number(name: Str) -> Str {
  (before, some(after)) = name.cut_last('(') else return name
  inside = after.strip_suffix(")") else return name
  is_nth_copy = inside.strip_suffix(" copy") is some(nth)
    and (nth == "another" or is_number(nth.first_bytes(1)))
  if is_nth_copy or (is_number(inside) and inside.size < 4) { before } else { name }
}

fn is_separator(c: Char) -> Bool {
  c.is_space() or c < ' ' or unicode.is_punctuation_or_symbol(c)
}

fn is_size(run: Str) -> Bool {
  lower = run.lower_ascii()
  lower is "720p" | "1080p" | "4k" | "hd" | "2x" | "3x"
    or (lower.cut('x') is (width, some(height))
      and width.size >= 3
      and is_number(width)
      and is_number(height))
}

// Splits "volcanoFinal2" at its capital and its digit.
fn split_run(run: Str) -> List<Text> {
  var found = List<Text>(), word = "", previous: Char = ' '
  for c in run.chars {
    starts_word =
      c.is_digit() != previous.is_digit() or (unicode.is_lower(previous) and unicode.is_upper(c))
    if starts_word and not word.is_empty() { found.push(replace(edit word, "")) }
    word.push_char(c)
    previous = c
  }

  if not word.is_empty() { found.push(word) }
  found
}

// Splits "volcanofinalfinal" and the "finalv" of "finalv2".
fn unglue(word: Str) -> List<Text> {
  var rest = word, found = List<Text>()
  while (rest.strip_suffix("final") else rest.strip_suffix("finalv")) is some(before) {
    found.push("final")
    rest = before
  }

  if not rest.is_empty() { found.insert(0, rest) }
  found
}

expect split("VolcanoFINAL2_blue (3)") == ["volcano", "final", "2", "blue"]
expect split("volcanofinalfinalv2@2x 1280x720") == ["volcano", "final", "final", "2"]
expect split("Cafe\u{301} 火山") == ["café", "火山"]
expect key(split("YouTube 07")) == key(split("youtube7"))
expect key(split("1 2")) != key(split("12"))
