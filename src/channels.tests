fn first_voices(text: Str) -> List<Channel>? {
  chosen = try Channels.read(text)
  List.filled_by(5, voice => chosen.of_voice(voice))
}

test "the list starts over when it runs out, and may have repeats" {
  expect first_voices("10") == [10, 10, 10, 10, 10]
  expect first_voices("3,16") == [3, 16, 3, 16, 3]
  expect first_voices("2,2,01") == [2, 2, 1, 2, 2]
}

test "a list has one to sixteen channels, each from 1 to 16" {
  expect Channels.read("1" + ",16".repeat(15)) is not none
  expect Channels.read("1" + ",16".repeat(16)) is none
  for bad in ["", ",", "0", "17", "1,17", "1,", ",1", "1,,2", "1, 2", "+1", "-1", "1-4", "a"] {
    expect Channels.read(bad) is none
  }

  expect Channels.read("18446744073709551617") is none
}
