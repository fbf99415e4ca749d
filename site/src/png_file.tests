import codec

// These pieces of a PNG of one pixel were written with Python's zlib.
const head = "89504e470d0a1a0a0000000d49484452000000010000000108060000001f15c489"
const tail = "0000000d49444154789c63606462fe0f0001140106d6b9a6450000000049454e44ae426082"
const at_96 = "000000097048597300000ec400000ec401952b0e1b"
const at_200 = "000000097048597300001ec200001ec2016ed0753e"
const at_300 = "000000097048597300002e2300002e230178a53f76"

test "the resolution goes after the header, in place of any that the browser wrote" {
  png = codec.from_hex("{head}{each("", at_96)}{tail}") else panic("it's hex")
  expect codec.hex(with_resolution(png, 200)) == "{head}{at_200}{tail}"
  expect codec.hex(with_resolution(png, 300)) == "{head}{at_300}{tail}"
}
