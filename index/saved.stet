// An index as bytes. Numbers are written lowest byte first:
//
//   4 bytes   "TRMX"
//   1 byte    the format's version, which is 1
//   8 bytes   the size of the body, so that bytes which are cut short or added to never pass
//   the body  a byte for the extra bits, a varint for the number of files, and then each file
//   4 bytes   the CRC-32 of all that comes before
//
// A file is:
//
//   name      a varint for its size, and then its bytes
//   stamp     the same
//   segments  a varint for their number, and for each a varint for its size and then its first and
//             last times and its trie, as in a saved filter
//   waiting   a varint for the number of times that aren't in a segment, and 8 bytes for each
part of index

const magic = "TRMX"
const format_version: u8 = 1
const size_offset = 5
const header_size = 13
const checksum_size = 4

pub type LoadError = not_an_index | unknown_version(u8) | damaged | malformed

LoadError is Shown {
  fn text(self) -> Text {
    match self {
      :not_an_index => "this isn't a saved tremor index"
      :unknown_version(version) => "the index is in format {version}, which this version can't read"
      :damaged => "the index is damaged, cut short or added to"
      :malformed => "the index's checksum is right, but its parts don't fit together"
    }
  }
}

// Returns the whole index as bytes that `Index.load` reads, on any machine.
pub fn Index.save(self) -> List<u8> {
  body = @write_body()
  var out = concat([magic, [format_version]])
  out.put_le64(u64(body.size))
  out.extend(body)
  out.put_le32(crc.crc32(0, out))
  out
}

fn Index.write_body(self) -> List<u8> {
  var out: List<u8> = [u8(@extra_bits)]
  leb128.put(edit out, u64(@files.size))
  for name, file in @files { write_file(name, file, edit out) }
  out
}

fn write_file(name: Str, file: File, edit out: List<u8>) {
  cursor.put_length_prefixed(edit out, name.bytes)
  cursor.put_length_prefixed(edit out, file.stamp.bytes)
  file.timeline.write(edit out)
}

// Reads what `save` returned. A damaged index could hide tremors, so it's refused.
pub fn Index.load(saved: [u8]) -> Index fails LoadError {
  body = body_of(saved)
  read_body(body) catch _ { fail :malformed }
}

fn body_of(saved: [u8]) -> [u8] fails LoadError {
  if not saved.starts_with(magic) { fail :not_an_index }
  if saved.size < header_size + checksum_size { fail :damaged }
  version = saved[magic.size]
  if version != format_version { fail :unknown_version(version) }
  end = saved.size - checksum_size
  if saved.load_le64(size_offset) != u64(end - header_size) { fail :damaged }
  if crc.crc32(0, saved[..end]) != saved.load_le32(end) { fail :damaged }
  saved[header_size..end]
}

fn read_body(body: [u8]) -> Index {
  var input = cursor.new(body)
  extra_bits = ExtraBits.of(Int(input.u8())) else fail Malformed {}
  files = read_files(edit input)
  if not input.is_at_end() { fail Malformed {} }
  Index { extra_bits, files }
}

fn read_files(edit input: Cursor) -> Map<Text, File> {
  count = input.varint_size()
  var files = Map<Text, File>()
  for _ in 0..count {
    (name, file) = read_file(edit input)
    if files.has(name) { fail Malformed {} }
    files[name] = file
  }

  files
}

fn read_file(edit input: Cursor) -> (Text, File) {
  name = read_text(edit input)
  stamp = read_text(edit input)
  (name, File { stamp, timeline: Timeline.read(edit input) })
}

fn read_text(edit input: Cursor) -> Text {
  copy (input.length_prefixed().utf8() else fail Malformed {})
}
