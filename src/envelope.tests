// The checksum is from zlib.
test "the format, worked by hand" {
  expect wrap("hi") == concat(["LRBANDIT", [1, 0, 0, 0], "hi", [0xed, 0xe8, 0xec, 0xa8]])
}

test "unwrapping gives the contents back" (contents: List<u8>) {
  expect unwrap(wrap(contents)) == contents
}

test "a flipped bit after the header is damage" {
  var save = wrap("contents")
  save[each(header_size..save.size)] ^= u8(1) << each(0..8)
  expect unwrap(save) fails :damaged
}

test "a save that's cut short is damaged, unless its signature is cut too" {
  save = wrap("contents")
  size = each(0..save.size)
  if size < 8 {
    expect unwrap(save[..size]) fails :not_a_save
  } else {
    expect unwrap(save[..size]) fails :damaged
  }
}

test "a later version is known by its header alone" (rest: List<u8>) {
  expect unwrap(concat(["LRBANDIT", [2, 0, 0, 0], rest])) fails :later_version
}

test "there was never a version 0" {
  var save = concat(["LRBANDIT", [0, 0, 0, 0]])
  save.put_le32(crc.crc32(0, save))
  expect unwrap(save) fails :damaged
}

expect "{BadSave.not_a_save}" == "this isn't a saved bandit"
expect "{BadSave.later_version}" == "the bandit was saved by a later version of the package"
expect "{BadSave.damaged}" == "the saved bandit is damaged"
expect "{BadSave.unreadable_option(3)}" == "option 3 of the saved bandit couldn't be read"
