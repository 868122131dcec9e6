// Tells whole pictures from partly written ones. An exporter that crashes closes its file as one
// that finishes does, so only the contents can tell.
import codec
import crc
import sha256

// Names a picture by its contents: their SHA-256 in hex, and then their format's extension.
pub type Id = Text

// The SHA-256 of any file's contents, in hex.
pub type Hash = Text

// The only way to get one is `Whole.of`.
pub type Whole { pub readonly id: Id, pub readonly contents: List<u8> }

// Returns none unless the contents reach the end that their own format calls for.
pub fn Whole.of(take contents: List<u8>) -> Whole? {
  format = try whole_format(contents)
  Whole { id: "{codec.hex(sha256.sha256(contents))}.{format.name}", contents }
}

pub fn is_id(name: Str) -> Bool {
  (digits, some(format)) = name.cut('.') else return false
  codec.from_hex(digits)?.size == 32 and Format.from_name(format) is not none
}

pub fn hash(id: Str) -> Str { id.cut('.').0 }

pub fn extension(id: Str) -> Str { id.cut_last('.').1 else panic("an id ends in an extension") }

type Format = png | jpg | gif | webp | bmp

const png_signature: [u8; 8] = [0x89, 'P', 'N', 'G', '\r', '\n', 0x1a, '\n']

pub const signature_size = 8

// `start` needs only the first `signature_size` bytes of a file.
pub fn has_signature(start: [u8]) -> Bool { format_of(start) is not none }

fn format_of(bytes: [u8]) -> Format? {
  if bytes.starts_with(png_signature) { return :png }
  if bytes.be16(0) == 0xffd8 { return :jpg }
  if bytes.starts_with("GIF8") { return :gif }
  if bytes.starts_with("RIFF") { return :webp }
  if bytes.starts_with("BM") { :bmp } else { none }
}

fn whole_format(bytes: [u8]) -> Format? {
  // A BMP or a WebP is never taken while its last kilobyte or its last eighth is unwritten.
  claim if result is some(:bmp | :webp) {
    every written in 0..bytes.size {
      spec missing = bytes.size - written
      if missing >= 1024 or missing * 8 >= bytes.size { bytes[written..].any(byte => byte != 0) }
    }
  }

  format = try format_of(bytes)
  is_whole = match format {
    :png => is_whole_png(bytes)
    :jpg => is_whole_jpeg(bytes)
    :gif => is_whole_gif(bytes)
    :webp => is_whole_webp(bytes) and not looks_unfilled(bytes)
    :bmp => is_whole_bmp(bytes) and not looks_unfilled(bytes)
  }

  if is_whole { format } else { none }
}

// The checksums also catch a file that has its full size, but still has gaps.
fn is_whole_png(bytes: [u8]) -> Bool {
  var at = png_signature.size
  while bytes.be32(at) is some(size) {
    checksum_at = at + 8 + Int(size)
    chunk = bytes.slice(at + 4, checksum_at) else return false
    if bytes.be32(checksum_at) != crc.crc32(0, chunk) { return false }
    if chunk.starts_with("IEND") { return true }
    at = checksum_at + 4
  }

  false
}

// Segments are skipped by their sizes, since one may hold a preview with an end marker of its own.
fn is_whole_jpeg(bytes: [u8]) -> Bool {
  var at = 2, has_scan = false
  while bytes.be16(at) is some(marker) {
    match marker {
      0xffd9 => return has_scan
      0..=0xff01 | 0xffd0..=0xffd8 | 0xffff => at += 1  // Pixels, restarts and padding.
      else => {
        size = bytes.be16(at + 2) else return false
        has_scan = has_scan or marker == 0xffda
        at += 2 + Int(size)
      }
    }
  }

  false
}

fn is_whole_gif(bytes: [u8]) -> Bool {
  var at = 13 + gif_palette_size(bytes.get(10) else return false)
  while bytes.get(at) is some(block) {
    match block {
      ';' => return true
      '!' => at += 2
      ',' => at += 11 + gif_palette_size(bytes.get(at + 9) else return false)
      else => return false
    }

    while bytes.get(at) is some(size) and size > 0 { at += 1 + Int(size) }
    at += 1
  }

  false
}

fn gif_palette_size(flags: u8) -> Int {
  if flags < 0x80 { 0 } else { 6 << Int(flags & 7) }
}

// Here and in a BMP the size has to be exact, since some exporters leave it at 0 until the end.
fn is_whole_webp(bytes: [u8]) -> Bool {
  size = bytes.le32(4) else return false
  Int(size) + 8 == bytes.size and bytes[8..].starts_with("WEBPVP8")
}

fn is_whole_bmp(bytes: [u8]) -> Bool { bytes.le32(2) is some(size) and Int(size) == bytes.size }

// A lossy WebP with a plain background really ends in zeros: up to 6% of it, or 800 bytes at 4K.
const unfilled_bytes = 1024
const unfilled_part = 8

// A BMP or a WebP has no end marker and no checksum, so room that was reserved and never filled
// only shows as a long run of zeros. A BMP's black top edge looks the same.
pub fn looks_unfilled(bytes: [u8]) -> Bool {
  tail = bytes.last_items(min(unfilled_bytes, bytes.size.ceil_div(unfilled_part)))
  format_of(bytes) is some(:bmp | :webp) and tail.all(byte => byte == 0)
}
