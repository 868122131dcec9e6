import ./exports { Export, Stamps, Survey }

const png: [u8] = embed "../test/samples/small.png"

// A whole PNG, with a label after its end that tells it from the others.
pub fn picture(label: Str) -> List<u8> { concat([png, label]) }

pub fn half_a_picture() -> List<u8> { png[..png.size / 2] }

pub const jpeg: [u8] = embed "../test/samples/small.jpg"

pub fn label_of(contents: [u8]) -> Text {
  if contents == jpeg { return "J" }
  (contents.strip_prefix(png) else return "half-written").utf8_lossy()
}

const bmp: [u8] = embed "../test/samples/small.bmp"
const webp: [u8] = embed "../test/samples/small.webp"

// These two formats have no end marker to show that a picture is whole.
pub fn whole_bmp_or_webp(extension: Str) -> List<u8> {
  if extension == "bmp" { bmp } else { webp }
}

// The survey of a folder in which just this file is new, changed or renamed.
pub fn survey_of(path: Str, id: Str, made: Moment, renamed_from: Text? = none) -> Survey {
  export = Export { path, picture: id, made, filled: made, renamed_from }
  var survey = Survey { stamps: Stamps(), found: [export] }
  if renamed_from is some(from) { survey.gone.add(from) }
  survey
}
