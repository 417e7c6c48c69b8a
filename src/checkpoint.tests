fn chase_of(start: Str, steps: Count) -> Chase {
  var chase = Chase.new(Number.parse(start) else panic("not a number"), Limits { steps })
  chase.advance(Int.max_value())
  chase
}

fn with_checksum(body: [u8]) -> List<u8> { concat([body, crc.crc32(0, body).le_bytes()]) }

test "a chase reads back as it was saved" (start: u64, steps: u8) {
  chase = chase_of("{start}", steps)
  expect decode(encode(chase)) == chase
}

test "a checkpoint that's cut short, padded, or missing a byte is refused" {
  file = encode(chase_of("196", 100))
  for at in 0..file.size {
    expect decode(file[..at]) is none
    expect decode(concat([file[..at], file[at + 1..]])) is none
    expect decode(concat([file[..at], [0], file[at..]])) is none
  }

  expect decode(file + file) is none
  expect decode(List.filled(file.size, u8(0))) is none
}

test "a checkpoint with a burst of wrong bytes is refused" (position: u8, noise: List<u8>) {
  good = encode(chase_of("196", 100))
  var bad = copy good
  for offset, flips in noise { bad[(Int(position) + offset) % bad.size] ^= flips }
  expect bad == good or decode(bad) is none
}

test "a right checksum doesn't excuse what isn't a number" {
  words: List<u64> = each([], [0x19a], [0x196, 0], [0xf000_0000_0000_0000, 1])
  saved = each(
    Saved { start: words, limits: Limits { steps: 1 }, steps: 1, number: [0x887] },
    Saved { start: [0x196], limits: Limits { steps: 1 }, steps: 1, number: words },
  )
  expect decode(with_checksum(concat([heading, bytes.encode(saved)]))) is none
}

test "a right checksum doesn't excuse another kind of file" {
  body =
    bytes.encode(Saved { start: [0x196], limits: Limits { steps: 1 }, steps: 1, number: [0x887] })
  expect decode(with_checksum(concat([heading, body]))) == chase_of("196", 1)
  expect decode(with_checksum(concat([heading, body, "x"]))) is none
  expect decode(with_checksum(body)) is none
}
