const png: [u8] = embed "../test/samples/small.png"
const jpg: [u8] = embed "../test/samples/small.jpg"
const gif: [u8] = embed "../test/samples/small.gif"
const webp: [u8] = embed "../test/samples/small.webp"
const flat_webp: [u8] = embed "../test/samples/flat.webp"  // lossy, 1280 by 720, all black
const bmp: [u8] = embed "../test/samples/small.bmp"

fn sample(format: Format) -> List<u8> {
  match format {
    :png => png
    :jpg => jpg
    :gif => gif
    :webp => webp
    :bmp => bmp
  }
}

test "a picture is whole only once its last byte is there" {
  format = each(Format.all)
  bytes = sample(format)
  expect Whole.of(bytes) is some(picture) and extension(picture.id) == format.name
  for size in 0..bytes.size { expect whole_format(bytes[..size]) is none }
}

// Returns the file as it is when all its room is reserved, and only `written` bytes are there.
fn reserved(bytes: [u8], written: Int) -> List<u8> {
  concat([bytes[..written], List.filled(bytes.size - written, u8(0))])
}

test "room that's reserved but not filled isn't a picture" {
  format = each(Format.all)
  bytes = sample(format)

  // With no end marker, the last few bytes can't be told from a picture's own zeros.
  last_caught = if format is :bmp | :webp { bytes.size * 7 / 8 } else { bytes.size - 1 }
  for size in 0..=last_caught { expect whole_format(reserved(bytes, size)) is none }
}

test "a large BMP isn't whole while its last kilobyte is blank" {
  var bytes: List<u8> = ['B', 'M']
  bytes.put_le32(100_000)
  bytes.grow_to(100_000, 0xff)
  expect whole_format(reserved(bytes, 100_000 - 1024)) is none
  expect whole_format(reserved(bytes, 100_000 - 1023)) == :bmp
}

test "a WebP with a plain background is whole, though it ends in zeros" {
  expect flat_webp.last_items(90).all(byte => byte == 0)
  expect whole_format(flat_webp) == :webp
}

test "a PNG with a gap in it isn't whole" {
  var bytes = sample(:png)
  for at in 60..80 { bytes[at] = 0 }
  expect whole_format(bytes) is none
}

test "the end of a JPEG's preview isn't the end of the JPEG" {
  var bytes: List<u8> = [0xff, 0xd8, 0xff, 0xe1]
  bytes.put_be16(u16(jpg.size + 2))
  bytes.extend(jpg)
  expect whole_format(bytes) is none
  bytes.extend(jpg[2..])
  expect whole_format(bytes) == :jpg
}

test "a GIF's comment can't end it, even with an end marker in its text" {
  header_size = 13 + gif_palette_size(gif[10])
  bytes = concat([gif[..header_size], ['!', 0xfe, 1, ';', 0], gif[header_size..]])
  expect whole_format(bytes) == :gif
  for size in 0..bytes.size { expect whole_format(bytes[..size]) is none }
}

test "a damaged picture is refused, or gets an id of its own" (format: Format, at: u16, byte: u8) {
  var bytes = sample(format)
  bytes[Int(at) % bytes.size] = byte
  expect (Whole.of(bytes)?.id == Whole.of(sample(format))?.id) == (bytes == sample(format))
}
