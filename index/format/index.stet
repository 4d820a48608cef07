// An index as bytes. Numbers are written lowest byte first:
//
//   4 bytes   "TRMX"
//   1 byte    the format's version, which is 1
//   8 bytes   the size of the body, so that bytes which are cut short or added to never pass
//   the body  a byte for the extra bits, a varint for the number of files, and then each file
//   4 bytes   the CRC-32 of all that comes before
//
// A file is:
//
//   name      a varint for its size, and then its bytes
//   stamp     the same
//   timeline  its times, as index/format/timeline.stet describes
part of index

const magic = "TRMX"
const format_version: u8 = 1
const size_offset = 5
const header_size = 13
const checksum_size = 4

pub type LoadError = not_an_index | unknown_version(u8) | damaged | malformed

LoadError is Shown {
  fn text(self) -> Text {
    match self {
      :not_an_index => "this isn't a saved tremor index"
      :unknown_version(version) => "the index is in format {version}, which this version can't read"
      :damaged => "the index is damaged, cut short or added to"
      :malformed => "the index's checksum is right, but its parts don't fit together"
    }
  }
}

// These bytes are the index in the format above.
internal spec fn Index.is_saved_as(self, saved: [u8]) -> Bool {
  is_whole(saved) and saved[header_size..saved.size - checksum_size] == @body()
}

// They have the same extra bits, and keep the very same for each name.
internal spec fn Index.is_same_as(self, other: Index) -> Bool {
  @extra_bits == other.extra_bits
    and every name: Text { identical(@files.get(name), other.files.get(name)) }
}

// The header and the checksum are right for the body between them.
internal spec fn is_whole(saved: [u8]) -> Bool {
  saved.size >= header_size + checksum_size
    and saved.starts_with(magic)
    and saved[magic.size] == format_version
    and saved.load_le64(size_offset) == saved.size - header_size - checksum_size
    and has_right_checksum(saved)
}

spec fn Index.body(self) -> [u8] {
  opaque

  [u8(@extra_bits)] + files_bytes(@files)
}

spec fn files_bytes(files: Map<Text, File>) -> [u8] {
  leb128.encoding(files.size) + files.entry_list().flat_map(file_bytes)
}

spec fn file_bytes(entry: MapEntry<Text, File>) -> [u8] {
  opaque

  text_bytes(entry.key) + text_bytes(entry.value.stamp) + entry.value.timeline.bytes()
}

spec fn text_bytes(text: Str) -> [u8] { leb128.encoding(text.size) + text.bytes }

// Returns the whole index as bytes that `Index.load` reads, on any machine.
pub fn Index.save(self) -> List<u8> {
  claim terminates
  claim @is_saved_as(result)

  body = @write_body()
  var out = concat([magic, [format_version]])
  out.put_le64(u64(body.size))
  out.extend(body)
  out.put_le32(crc.crc32(0, out))
  out
}

fn Index.write_body(self) -> List<u8> {
  claim result == @body()

  var out: List<u8> = [u8(@extra_bits)]
  leb128.put(edit out, u64(@files.size))
  spec start = out
  for at in 0..@files.size {
    invariant out == start + @files.entry_list()[..at].flat_map(file_bytes)

    write_file(@files.key_at(at), @files.value_at(at), edit out)
  }

  out
}

fn write_file(name: Str, file: File, edit out: List<u8>) {
  claim out == old out + file_bytes(MapEntry { key: name, value: file })

  cursor.put_length_prefixed(edit out, name.bytes)
  cursor.put_length_prefixed(edit out, file.stamp.bytes)
  file.timeline.write(edit out)
}

// Reads what `save` returned. A damaged index could hide tremors, so it's refused.
pub fn Index.load(saved: [u8]) -> Index fails LoadError {
  claim terminates
  claim if succeeds { is_whole(saved) }
  claim every original: Index {
    if original.is_saved_as(saved) { succeeds and result.is_same_as(original) }
  }

  body = body_of(saved)
  read_body(body) catch _ { fail :malformed }
}

fn body_of(saved: [u8]) -> [u8] fails LoadError {
  claim succeeds == is_whole(saved)
  claim if succeeds { result == saved[header_size..saved.size - checksum_size] }

  if not saved.starts_with(magic) { fail :not_an_index }
  if saved.size < header_size + checksum_size { fail :damaged }
  version = saved[magic.size]
  if version != format_version { fail :unknown_version(version) }
  end = saved.size - checksum_size
  if saved.load_le64(size_offset) != u64(end - header_size) { fail :damaged }
  if crc.crc32(0, saved[..end]) != saved.load_le32(end) { fail :damaged }
  saved[header_size..end]
}

fn read_body(body: [u8]) -> Index {
  claim every saved: Index {
    if body == saved.body() { succeeds and result.is_same_as(saved) }
  }

  var input = cursor.new(body)
  extra_bits = ExtraBits.of(Int(input.u8())) else fail Malformed {}
  files = read_files(edit input)
  if not input.is_at_end() { fail Malformed {} }
  Index { extra_bits, files }
}

fn read_files(edit input: Cursor) -> Map<Text, File> {
  claim every saved: Map<Text, File> {
    if old input.rest == files_bytes(saved) {
      succeeds and identical(result.entry_list(), saved.entry_list()) and input.rest.is_empty()
    }
  }

  count = input.varint_size()
  var files = Map<Text, File>()
  for at in 0..count {
    invariant every saved: Map<Text, File> {
      if old input.rest == files_bytes(saved) {
        count == saved.size
          and identical(files.entry_list(), saved.entry_list()[..at])
          and input.rest == saved.entry_list()[at..].flat_map(file_bytes)
      }
    }

    (name, file) = read_file(edit input)
    if files.has(name) { fail Malformed {} }
    files[name] = file
  }

  files
}

fn read_file(edit input: Cursor) -> (Text, File) {
  claim every saved: MapEntry<Text, File> {
    if (old input.rest).starts_with(file_bytes(saved)) {
      succeeds
        and result.0 == saved.key
        and identical(result.1, saved.value)
        and old input.rest == file_bytes(saved) + input.rest
    }
  }

  name = read_text(edit input)
  stamp = read_text(edit input)
  (name, File { stamp, timeline: Timeline.read(edit input) })
}

fn read_text(edit input: Cursor) -> Text {
  claim every saved: Text {
    if (old input.rest).starts_with(text_bytes(saved)) {
      succeeds and result == saved and old input.rest == text_bytes(saved) + input.rest
    }
  }

  copy (input.length_prefixed().utf8() else fail Malformed {})
}
