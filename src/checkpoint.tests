import codec
import ./samples { chase_of, survey_of }

fn with_checksum(body: [u8]) -> List<u8> { concat([body, crc.crc32(0, body).le_bytes()]) }

test "a chase reads back as it was saved" (start: u64, steps: u8) {
  chase = chase_of(start, steps)
  expect decode(encode(chase)) == chase
}

test "a checkpoint that's cut short, padded, or missing a byte is refused" {
  file = encode(each(chase_of(196, 100), survey_of(190, 300, 20, 100)))
  for at in 0..file.size {
    expect decode(file[..at]) is none
    expect decode(concat([file[..at], file[at + 1..]])) is none
    expect decode(concat([file[..at], [0], file[at..]])) is none
  }

  expect decode(file + file) is none
  expect decode(List.filled(file.size, u8(0))) is none
}

test "a checkpoint with a burst of wrong bytes is refused" (position: u8, noise: List<u8>) {
  good = encode(each(chase_of(196, 100), survey_of(190, 300, 20, 100)))
  var bad = copy good
  for offset, flips in noise { bad[(Int(position) + offset) % bad.size] ^= flips }
  expect bad == good or decode(bad) is none
}

test "a right checksum doesn't excuse what isn't a number" {
  words: List<u64> = each([], [0x19a], [0x196, 0], [0xf000_0000_0000_0000, 1])
  saved = each(
    SavedChase { start: words, limits: Limits { steps: 1 }, steps: 1, number: [0x887] },
    SavedChase { start: [0x196], limits: Limits { steps: 1 }, steps: 1, number: words },
  )
  expect decode(with_checksum(concat([chase_heading, bytes.encode(saved)]))) is none
}

test "a right checksum doesn't excuse another kind of file" {
  body = bytes.encode(SavedChase {
    start: [0x196],
    limits: Limits { steps: 1 },
    steps: 1,
    number: [0x887],
  })

  expect decode(with_checksum(concat([chase_heading, body]))) == chase_of(196, 1)
  expect decode(with_checksum(concat([chase_heading, body, "x"]))) is none
  expect decode(with_checksum(body)) is none
}

test "a survey reads back as it was saved" (first: u32, more: u8, digits: u8, steps: u8) {
  survey = survey_of(first, Int(first) + more, digits, 10 * Int(steps))
  loaded = decode(encode(survey)) else panic("it was refused")
  expect loaded == survey and encode(loaded) == encode(survey)
}

test "a right checksum doesn't excuse a survey of what isn't a number" {
  file = encode(survey_of(55, 55, 9, 0))
  good = file[..file.size - checksum_size]
  expect decode(with_checksum(good.replace([0x55], [0x56]))) == survey_of(56, 56, 9, 0)
  expect decode(with_checksum(good.replace([0x55], [0x5a]))) is none
}

test "a checkpoint from before there were surveys still opens" {
  hex = "84415ff461766b019d82019d92b618281fffffffffffffff7fe9019601eb0233"
    + "49735004536152301300000000000018282e3b4cb1"
  expect decode(concat(["reverse-and-add checkpoint\n", codec.from_hex(hex) else panic("not hex")]))
    == chase_of(196, 40)
}

test "a survey from before its end could be moved still opens" {
  unfinished =
    "83244bbf62d970853128b692e09e9fb80af601a103f84a766b019d813df6e9013993813df6e901950104a102"
      + "f27fe9ec01813df6e90196010162813df6eb0111955811010000000084415ff461766b019d82019d92b61fff"
      + "ffffffffffff7f09813df6e9019701813df6e90197010083c09092b6f8bb813df6e901950109813df6e90100"
      + "0250ea9a5c"
  finished =
    "83244bbf62d970853128b692e09e9fb80af601a203f84a766b019d813df6e9013993813df6e901950104813d"
      + "f6ea0188118800813df6e901970107a102f27fe9ec01813df6e90196010562813df6eb011195581101000000"
      + "00e083c09092b6f8bb813df6e901950109813df6e90100023e13da79"
  (hex, steps) = each((unfinished, 17), (finished, 999))
  expect decode(concat(["reverse-and-add survey\n", codec.from_hex(hex) else panic("not hex")]))
    == survey_of(195, 200, 9, steps)
}
