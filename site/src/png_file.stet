// A browser's PNG doesn't say how large it's meant to be printed, so this adds that.
import crc

// A PNG's signature and its header chunk come first, and always take this many bytes.
const head_size = 33

// A chunk has four bytes each for its size and its name, then its data, then a checksum.
const chunk_overhead = 12

const resolution_chunk = "pHYs"
const unit_is_meter = 1

pub fn with_resolution(png: [u8], pixels_per_inch: Int) -> List<u8> {
  pixels_per_meter = u32((pixels_per_inch * 10_000 + 127) / 254)
  var chunk = List<u8>()
  chunk.extend(resolution_chunk)
  for _ in ["across", "down"] { chunk.put_be32(pixels_per_meter) }
  chunk.push(unit_is_meter)

  var file = png[..head_size].list()
  file.put_be32(u32(chunk.size - resolution_chunk.size))
  file.extend(chunk)
  file.put_be32(crc.crc32(0, chunk))

  // A file may have only one resolution, and some browsers write the screen's.
  var at = head_size
  while png.be32(at) is some(size) {
    end = at + chunk_overhead + size
    if not png[at + 4..].starts_with(resolution_chunk) { file.extend(png[at..end]) }
    at = end
  }

  file
}
