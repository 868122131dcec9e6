const png: [u8] = embed "../test/samples/small.png"
const jpg: [u8] = embed "../test/samples/small.jpg"
const gif: [u8] = embed "../test/samples/small.gif"
const webp: [u8] = embed "../test/samples/small.webp"
const bmp: [u8] = embed "../test/samples/small.bmp"

fn sample(format: Format) -> List<u8> {
  match format {
    :png => png
    :jpg => jpg
    :gif => gif
    :webp => webp
    :bmp => bmp
  }
}

test "a picture is whole only once its last byte is there" {
  format = each(Format.all)
  bytes = sample(format)
  expect Whole.of(bytes) is some(picture) and extension(picture.id) == format.name
  for size in 0..bytes.size { expect whole_format(bytes[..size]) is none }
}

test "room that's reserved but not filled isn't a picture" {
  bytes = sample(each(Format.png, Format.jpg, Format.gif))
  for size in 0..bytes.size {
    expect whole_format(concat([bytes[..size], List.filled(bytes.size - size, u8(0))])) is none
  }
}

test "a PNG with a gap in it isn't whole" {
  var bytes = sample(:png)
  for at in 60..80 { bytes[at] = 0 }
  expect whole_format(bytes) is none
}

test "the end of a JPEG's preview isn't the end of the JPEG" {
  var bytes: List<u8> = [0xff, 0xd8, 0xff, 0xe1]
  bytes.put_be16(u16(jpg.size + 2))
  bytes.extend(jpg)
  expect whole_format(bytes) is none
  bytes.extend(jpg[2..])
  expect whole_format(bytes) == :jpg
}

test "a damaged picture is refused, or gets an id of its own" (format: Format, at: u16, byte: u8) {
  var bytes = sample(format)
  bytes[Int(at) % bytes.size] = byte
  expect (Whole.of(bytes)?.id == Whole.of(sample(format))?.id) == (bytes == sample(format))
}
