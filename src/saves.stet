// The bytes of a saved game: a header, the journal, and a checksum of both.
import bytes
import crc
import ./journals { Journal }

pub const header = "Once Every Hundred Years\n"

pub fn encode(journal: Journal) -> List<u8> {
  var saved = concat([header, bytes.encode(journal)])
  saved.put_be32(crc.crc32(0, saved))
  saved
}

// A save never reads back as some other journal.
pub proof fn reads_back(journal: Journal) {
  claim if decode(encode(journal)) is some(found) { found == journal }
}

// Returns none for anything but a whole save.
pub fn decode(saved: [u8]) -> Journal? {
  checksum = try saved.be32(saved.size - 4)
  checked = saved[..saved.size - 4]
  if crc.crc32(0, checked) != checksum { return none }

  journal = try bytes.try_decode<Journal>(try checked.strip_prefix(header))

  // Nobody can type such words, but a file could be forged to steer the terminal with them.
  if journal.deeds.any(deed => deed.words().chars.any(char => char.is_unsafe_to_print())) {
    return none
  }

  journal
}
