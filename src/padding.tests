import ./samples { noise }

fn repeated(pattern: [u8], size: Int) -> List<u8> {
  List.filled_by(size, at => pattern[at % pattern.size])
}

expect is_padding(repeated([0], 4096)) and is_padding(repeated([0xff], 4096))
expect is_padding(repeated("PADDINGXXPADDING", 4096))
expect not is_padding(noise(4096)) and not is_padding(noise(100))
expect not is_padding("This installer will copy the program's files to the folder that you choose.")

test "any pattern of up to 16 bytes is padding" {
  expect is_padding(repeated(noise(each(1..=16)), each(100, 4096)))
}

test "a page is padding unless more than a quarter of it is content" {
  expect is_padding(noise(1_000) + repeated([0], 3_096))
  expect not is_padding(noise(1_100) + repeated([0], 2_996))
}

test "a last page of a few bytes is as easy to guess as padding" {
  expect is_padding(noise(each(0..=12)))
}
