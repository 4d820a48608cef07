// What `load` finds in a saved filter, and in one that's been cut short.
part of tremor

proof fn span_reads_back(events: Events, bytes: [u8]) {
  require agrees(bytes, events.bytes())
  claim events.bytes().size == span_size + trie_bytes(events.trie.levels).size
  claim if bytes.size >= span_size {
    Int.wrap(bytes[..span_size].load_le64(0)) == events.first
      and Int.wrap(bytes[..span_size].load_le64(8)) == events.last
      and agrees(bytes[span_size..], trie_bytes(events.trie.levels))
  }

  fields.same_bytes(events.span_bytes().load_le64(0), u64.wrap(events.first))
  fields.same_bytes(events.span_bytes().load_le64(8), u64.wrap(events.last))
}

proof fn cut_parts_are(filter: Filter, part: [u8]) {
  require filter.is_cut_to(part)

  spec end = part.size - checksum_size
  claim if end > header_size { agrees(part[header_size..end], filter.body()) }

  // If it's left with the size and version of a filter with no events, its checksum is wrong.
  claim if end == header_size and part[magic.size] == format_version {
    not has_right_checksum(part)
  }

  unfold agrees(part, magic.bytes + [filter.version()] + filter.body())
  if end == header_size and part[magic.size] == format_version and filter.events is some(events) {
    unfold events.bytes()
    prove every k in 0..4 { part[end + k] == byte_of(u64.wrap(events.first), k) }
  }
}
