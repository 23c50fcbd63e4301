import ./samples { noise, survey_of, with_byte_changed, zeros }

// The ranges of a challenge for `target`.
fn ranges_for(target: List<u8>, rivals: [List<u8>] = []) -> List<ByteRange>? {
  var stored = Map<Text, List<u8>>()
  stored["target"] = target
  var spots = try SpotCheck.of(Surveyed { upload: "target", survey: survey_of(target) })
  for rival in rivals {
    stored["rival"] = rival
    spots.tell_apart(
      Surveyed { upload: "rival", survey: survey_of(rival) },
      (upload, range) => copy stored[upload][range.offset..range.end()],
    )
  }

  spots.ranges()
}

fn could_pass(rival: [u8], target: [u8], ranges: [ByteRange]) -> Bool {
  ranges.all(range => rival.slice(range.offset, range.end()) == target[range.offset..range.end()])
}

test "a file that's all padding gets no challenge" {
  expect ranges_for(zeros(each(0, 1, 100_000))) is none
}

test "a small file's content is all asked for, and none of its padding" {
  expect ranges_for(zeros(8_192) + noise(4_096) + zeros(4_096) + noise(500)) is some(ranges)
    and ranges
      == [ByteRange { offset: 8_192, length: 4_096 }, ByteRange { offset: 16_384, length: 500 }]
}

test "a large file gets 32 different pages of its content, and others the next time" {
  installer = zeros(1 << 20) + noise(1 << 20) + zeros(1 << 20)
  ranges = ranges_for(installer) else panic("it has content")
  expect ranges.size == 32 and Set.of(ranges).size == 32
  expect ranges.all(range => range.offset >= 1 << 20 and range.end() <= 2 << 20)
  expect ranges_for(installer) != ranges
}

test "each build that differs by one byte is told apart" {
  installer = noise(4 * block_bytes + 50)
  offsets = [
    0,
    4_095,
    4_096,
    block_bytes - 1,
    block_bytes,
    3 * block_bytes + 9_000,
    installer.size - 1,
  ]
  rivals = offsets.map(offset => with_byte_changed(installer, offset))
  ranges = ranges_for(installer, rivals) else panic("it has content")
  expect not rivals.any(rival => could_pass(rival, installer, ranges))
}

test "padding is asked for only if a similar file differs nowhere else" {
  installer = zeros(60 * page_bytes) + noise(4 * block_bytes)
  stamped = with_byte_changed(installer, 5_000)
  expect ranges_for(installer, [stamped]) is some(with_padding)
    and with_padding.filter(range => range.offset < 60 * page_bytes)
      == [ByteRange { offset: 4_096, length: 4_096 }]

  patched = with_byte_changed(stamped, each(61 * page_bytes, 3 * block_bytes))
  expect ranges_for(installer, [patched]) is some(ranges)
    and ranges.all(range => range.offset >= 60 * page_bytes)
}

const build_bytes = 2 * block_bytes + 5_000

type Offset = Int where 0 <= it < build_bytes
type Edit = change(Offset) | insert(Offset) | truncate(Offset) | append | none_at_all

fn edited(take bytes: List<u8>, how: Edit) -> List<u8> {
  match how {
    :change(offset) => bytes[offset] = ~bytes[offset]
    :insert(offset) => bytes.insert(offset, 0)
    :truncate(size) => bytes.truncate(size)
    :append => bytes.push(1)
    :none_at_all => {}
  }

  bytes
}

const build: List<u8> = zeros(50_000) + noise(build_bytes - 60_000) + zeros(10_000)

test "another file passes only if it begins with the whole target" (first: Edit, second: Edit) {
  set_time_limit(120s)
  rivals = [edited(build, first), edited(build, second)]
  ranges = ranges_for(build, rivals) else panic("it has content")
  expect ranges.size <= 32 + rivals.size
  for rival in rivals {
    expect could_pass(rival, build, ranges) == rival.starts_with(build)
  }
}

const program_bytes = 2 * block_bytes
const program: List<u8> = noise(program_bytes + page_bytes)

type InPage = Int where 0 <= it < page_bytes
type Page = Int where 0 <= it < program_bytes / page_bytes
type PatternBytes = Int where 1 <= it <= 16

// A patch that's at a page's very edge, or beside padding, may be taken for padding itself.
type AwayFromEdges = Int where 64 <= it < page_bytes - 64

test "a patched build never passes with the right padding, wherever that begins" (
  last_page_bytes: InPage,
  pattern_bytes: PatternBytes,
  their_padding_bytes: InPage,
  patched_page: Page,
  patched_byte: AwayFromEdges,
) {
  set_time_limit(120s)
  ours = copy program[..program_bytes + last_page_bytes]
  theirs = with_byte_changed(ours, patched_page * page_bytes + patched_byte)
  our_padding = List.filled_by(3 * page_bytes, at => u8(at % pattern_bytes))
  rival = theirs + List.filled(their_padding_bytes, u8(0xff))
  ranges = ranges_for(ours + our_padding, [rival]) else panic("it has content")
  expect not could_pass(theirs + our_padding, ours + our_padding, ranges)
}

const long_blocks = 20

// Each block ends with a page of this padding.
fn long_build(fill: u8) -> List<u8> {
  block = program[..block_bytes - page_bytes] + List.filled(page_bytes, fill)
  List.filled(long_blocks, block).flat_map(bytes => bytes)
}

// Returns the rival's cost, and how many of its blocks a search then reads.
fn cost_and_reads(rival: List<u8>) -> (Size, Size) {
  target = long_build(0)
  ours = Surveyed { upload: "ours", survey: survey_of(target) }
  theirs = Surveyed { upload: "theirs", survey: survey_of(rival) }
  stored: Map<Text, List<u8>> = Map.of_pairs([("ours", target), ("theirs", rival)])
  cost =
    search_cost(ours, theirs, (upload, range) => copy stored[upload][range.offset..range.end()])

  var blocks_read: Size = 0, spots = SpotCheck.of(ours) else panic("it has content")
  spots.tell_apart(theirs, (upload, range) => {
    if upload == "theirs" and range.length == block_bytes { blocks_read += 1 }
    copy stored[upload][range.offset..range.end()]
  })

  expect not could_pass(rival, target, spots.ranges())
  (cost, blocks_read)
}

test "a build costs each block that differs only in padding, but just one if it differs all over" {
  expect cost_and_reads(long_build(0xcc)).0 == long_blocks
  expect cost_and_reads(long_build(0)[1..]) == (1, 0)
}

test "wherever a build with other padding is patched, its cost bounds the search" {
  set_time_limit(120s)
  patched = with_byte_changed(long_build(0xcc), each(0..long_blocks) * block_bytes + 5_000)
  (cost, blocks_read) = cost_and_reads(patched)
  expect blocks_read <= cost + max_probes + 1
}
