// Wraps a save's contents, so that other data, later formats and damage can be told apart.
//
// A save is the signature, the format's version, the contents, and a CRC-32 of all three. Both
// numbers take four bytes, lowest first. Every later format has to begin with the first two.

import crc

const signature = "LRBANDIT"
const version: u32 = 1
const header_size = signature.size + 4
const checksum_size = 4

// Why a save was refused. `unreadable_option` holds the number of that option's id.
pub type BadSave = not_a_save | later_version | damaged | unreadable_option(Size)

BadSave is Shown {
  fn text(self) -> Text {
    match self {
      :not_a_save => "this isn't a saved bandit"
      :later_version => "the bandit was saved by a later version of the package"
      :damaged => "the saved bandit is damaged"
      :unreadable_option(number) => "option {number} of the saved bandit couldn't be read"
    }
  }
}

pub fn wrap(contents: [u8]) -> List<u8> {
  claim is_intact(result) and contents_of(result) == contents

  var save = List<u8>()
  save.reserve(header_size + contents.size + checksum_size)
  save.extend(signature)
  save.put_le32(version)
  save.extend(contents)
  save.put_le32(crc.crc32(0, save))
  save
}

pub fn unwrap(save: [u8]) -> [u8] fails BadSave {
  claim succeeds == is_intact(save)
  claim if succeeds { result == contents_of(save) }
  claim never panics

  if not save.starts_with(signature) { fail :not_a_save }

  // This comes before the checksum, since a later format may have another kind.
  found = save.le32(signature.size) else fail :damaged
  if found > version { fail :later_version }

  end = save.size - checksum_size
  if found != version or end < header_size { fail :damaged }
  if save.le32(end) != crc.crc32(0, save[..end]) { fail :damaged }
  save[header_size..end]
}

// Changing any one byte of a save gets it refused.
pub proof fn shows_change(save: [u8], at: Size, byte: u8) {
  require is_intact(save), at < save.size, byte != save[at]
  claim not is_intact(save.with_item_at(at, byte))

  end = save.size - checksum_size
  if at < end { crc.crc32_shows_change(0, save[..end], at, byte) }
}

// The claims are written in terms of these definitions, which are never compiled.

pub spec fn is_intact(save: [u8]) -> Bool {
  end = save.size - checksum_size
  end >= header_size
    and save[..signature.size] == signature.bytes
    and little_endian(save[signature.size..header_size]) == version
    and little_endian(save[end..]) == crc.crc32_of(0, save[..end])
}

pub spec fn contents_of(save: [u8]) -> [u8] {
  end = save.size - checksum_size
  if end >= header_size { save[header_size..end] } else { [] }
}
