// Choosing the pages that a challenge asks for: a random sample of the file's content, and for each
// similar file, a page at which that one differs. That's padding only if no other page would do.
import ./byte_ranges { ByteRange }
import ./padding
import ./survey { Survey, block_bytes, page_bytes, pages_per_block }

const sample_pages = 32
const max_probes = 8

pub data Surveyed { upload: Text, survey: Survey }

// Returns a range of an upload's bytes.
pub type Read<E> = fn(Str, ByteRange) -> List<u8> fails E

pub type SpotCheck { pub readonly target: Surveyed, pub readonly pages: List<Size> }
  claim any at in 0..@target.survey.size {
    @pages.has(at / page_bytes) and @target.survey.is_content(at / page_bytes)
  }

// Returns none if the file is all padding, since any answer could then be guessed.
pub fn SpotCheck.of(take target: Surveyed) -> SpotCheck? {
  pages = sample(target.survey)
  if pages.is_empty() { return none }

  spec first_byte = pages[0] * page_bytes
  prove first_byte < target.survey.size and first_byte / page_bytes == pages[0]
  SpotCheck { target, pages }
}

fn sample(survey: Survey) -> List<Size> {
  claim every page in result { page < survey.page_count() and survey.is_content(page) }
  claim result.size
    == min(sample_pages, range_list(0, survey.page_count()).count(page => survey.is_content(page)))

  var content = List<Size>()
  for page in 0..survey.page_count() {
    if survey.is_content(page) { content.push(page) }
  }

  var chosen = List<Size>()
  while chosen.size < sample_pages and not content.is_empty() { chosen.push(draw(edit content)) }
  chosen
}

fn draw(edit pool: List<Size>) -> Size {
  require not pool.is_empty()
  claim (old pool).has(result) and pool.size == (old pool).size - 1
  claim every item in pool { (old pool).has(item) }
  claim every item in old pool { item == result or pool.has(item) }

  pool.swap_remove(Random.below(pool.size))
}

pub fn SpotCheck.ranges(self) -> List<ByteRange> {
  claim every at in 0..@target.survey.size {
    if @pages.has(at / page_bytes) { byte_ranges.covers(result, at) }
  }

  @pages.sorted().map(page => @target.survey.page_range(page))
}

// Makes sure that someone who has only `rival` fails. That's impossible only if it begins with all
// of the target's bytes, and then they do have the target.
pub fn SpotCheck.tell_apart<E>(edit self, rival: Surveyed, read: Read<E>) fails E {
  claim identical(@target, old @target)
  claim every page in old @pages { @pages.has(page) }
  claim every ours: List<u8>, theirs: List<u8> {
    if succeeds and could_be(@target, ours, rival, theirs) {
      ours.is_prefix_of(theirs) or any page in @pages { differs_in(ours, theirs, page) }
    }
  }

  // Nor does it help them to guess the padding, and none is asked for unless it has to be.
  claim every ours: List<u8>, theirs: List<u8> {
    if succeeds
        and could_be(@target, ours, rival, theirs)
        and lacks_content(@target.survey, ours, theirs) {
      (any page in @pages {
        @target.survey.is_content(page) and differs_in(ours, theirs, page)
      }) and every page in @pages { (old @pages).has(page) or @target.survey.is_content(page) }
    }
  }

  if @tell_apart_in(:clear_content, rival, read) or @tell_apart_in(:content, rival, read) { return }
  _ = @tell_apart_in(:padding, rival, read)
}

// The kinds of difference, from the hardest to guess to the easiest. `clear_content` leaves out
// any padding that's inside a page of content.
table DifferenceKind | is_content: Bool {
  clear_content      | true
  content            | true
  padding            | false
}

// Asks for a page at which the rival has that kind of difference, unless one is asked for already.
// Returns false if there's no such page.
fn SpotCheck.tell_apart_in<E>(
  edit self,
  kind: DifferenceKind,
  rival: Surveyed,
  read: Read<E>,
) -> Bool fails E {
  claim identical(@target, old @target)
  claim every page in old @pages { @pages.has(page) }
  claim every page in @pages {
    (old @pages).has(page) or @target.survey.is_content(page) == kind.is_content
  }

  claim every ours: List<u8>, theirs: List<u8> {
    if succeeds and result and could_be(@target, ours, rival, theirs) {
      any page in @pages {
        @target.survey.is_content(page) == kind.is_content and differs_in(ours, theirs, page)
      }
    }
  }

  claim every ours: List<u8>, theirs: List<u8> {
    if succeeds
        and not result
        and kind is not :clear_content
        and could_be(@target, ours, rival, theirs) {
      every at in 0..ours.size {
        @target.survey.is_content(at / page_bytes) != kind.is_content or theirs.get(at) == ours[at]
      }
    }
  }

  survey = @target.survey
  for page in @pages {
    if survey.shares_block(rival.survey, page / pages_per_block) { continue }
    if survey.is_content(page) != kind.is_content { continue }
    if not differences(@target, kind, rival, survey.page_range(page), read).is_empty() {
      return true
    }
  }

  var blocks = blocks_to_search(survey, rival.survey, kind.is_content)
  var planned = if kind is :clear_content { plan(blocks) } else { [] }
  while not blocks.is_empty() {
    invariant every ours: List<u8>, theirs: List<u8> {
      if kind is not :clear_content and could_be(@target, ours, rival, theirs) {
        every at in 0..ours.size {
          blocks.has(at / block_bytes)
            or survey.is_content(at / page_bytes) != kind.is_content
            or theirs.get(at) == ours[at]
        }
      }
    }

    block = planned.pop() else draw(edit blocks)
    differing = differences(@target, kind, rival, survey.block_range(block), read)
    var pages = differing.filter(page => survey.is_content(page) == kind.is_content)
    if pages.is_empty() { continue }

    @pages.push(draw(edit pages))
    return true
  }

  false
}

// The blocks that a long search begins with, last first. One is random, so that challenges vary,
// and then come the probes, which `search_cost` counts on.
fn plan(blocks: [Size]) -> List<Size> {
  if blocks.size <= max_probes { return [] }
  probes(blocks) + [blocks[Random.below(blocks.size)]]
}

// A few of the blocks, evenly spread.
fn probes(blocks: [Size]) -> List<Size> {
  count = min(blocks.size, max_probes)
  List.filled_by(count, at => blocks[at * blocks.size / count])
}

// About how many blocks `tell_apart` may have to compare. That's one if a probe finds a clear
// difference, and otherwise every block of content that differs. It depends on the two files alone.
pub fn search_cost<E>(target: Surveyed, rival: Surveyed, read: Read<E>) -> Size fails E {
  blocks = blocks_to_search(target.survey, rival.survey, in_content: true)
  if blocks.size <= 1 { return blocks.size }

  for block in probes(blocks) {
    pages = differences(target, :clear_content, rival, target.survey.block_range(block), read)
    if pages.any(page => target.survey.is_content(page)) { return 1 }
  }

  blocks.size
}

// The target's blocks that may differ from the rival's, in their content if that's asked for.
fn blocks_to_search(target: Survey, rival: Survey, in_content: Bool) -> List<Size> {
  claim every block in 0..target.blocks.size {
    result.has(block)
      or target.shares_block(rival, block)
      or (in_content and not target.blocks[block].has_content())
  }

  var blocks = List<Size>()
  for at, block in target.blocks {
    if in_content and not block.has_content() { continue }
    if not target.shares_block(rival, at) { blocks.push(at) }
  }

  blocks
}

// Whether these are the two files' bytes, for all that the surveys and the reads so far have shown.
pub spec fn could_be(target: Surveyed, ours: [u8], rival: Surveyed, theirs: [u8]) -> Bool {
  are_bytes_of(target, ours)
    and are_bytes_of(rival, theirs)
    and checksums_hold(target.survey, rival.survey, ours, theirs)
}

// Whether the file has this many bytes, and each read of it so far has returned part of them.
spec fn are_bytes_of(file: Surveyed, contents: [u8]) -> Bool {
  contents.size == file.survey.size and every fetch(upload, range, _) returned bytes {
    if upload == file.upload {
      bytes.size == range.length and appears_at(contents, bytes, range.offset)
    }
  }
}

// Whether blocks with the same checksum have the same bytes, as they do unless SHA-256 is broken.
spec fn checksums_hold(first: Survey, second: Survey, ours: [u8], theirs: [u8]) -> Bool {
  every at in 0..min(ours.size, first.size) {
    if first.shares_block(second, at / block_bytes) { theirs.get(at) == ours[at] }
  }
}

// Whether `theirs` has another byte somewhere in that page of `ours`, or has ended.
pub spec fn differs_in(ours: [u8], theirs: [u8], page: Int) -> Bool {
  any at in 0..ours.size { at / page_bytes == page and theirs.get(at) != ours[at] }
}

// Whether `theirs` has another byte, or has ended, somewhere outside the padding of `ours`.
pub spec fn lacks_content(survey: Survey, ours: [u8], theirs: [u8]) -> Bool {
  any at in 0..ours.size {
    survey.is_content(at / page_bytes) and theirs.get(at) != ours[at]
  }
}

// A claim can name this function's calls, but not a callback's.
fn fetch<E>(upload: Str, range: ByteRange, read: Read<E>) -> List<u8> fails E {
  read(upload, range)
}

// The pages in one of the target's ranges at which the rival has other bytes, or has ended. For
// `clear_content`, it's only those at which that's so away from any padding.
fn differences<E>(
  target: Surveyed,
  kind: DifferenceKind,
  rival: Surveyed,
  range: ByteRange,
  read: Read<E>,
) -> List<Size> fails E {
  require range.offset % page_bytes == 0
  claim every ours: List<u8>, theirs: List<u8> {
    if succeeds and are_bytes_of(target, ours) and are_bytes_of(rival, theirs) {
      every page in result {
        differs_in(ours, theirs, page)
          and range.offset <= page * page_bytes < range.offset + range.length
      }
    }
  }

  claim every ours: List<u8>, theirs: List<u8> {
    if succeeds
        and kind is not :clear_content
        and are_bytes_of(target, ours)
        and are_bytes_of(rival, theirs) {
      every at in range.offset..range.offset + range.length {
        result.has(at / page_bytes) or theirs.get(at) == ours.get(at)
      }
    }
  }

  our_part = fetch(target.upload, range, read)
  their_part = if range.cut_off_at(rival.survey.size) is some(rest) {
    fetch(rival.upload, rest, read)
  } else {
    []
  }

  var pages = differing_pages(our_part, their_part)
  if kind is :clear_content {
    pages.retain(
      page => padding.differs_clear_of_padding(page_of(our_part, page), page_of(their_part, page))
    )
  }

  pages.map(page => range.offset / page_bytes + page)
}

// As much of that page as the bytes have.
fn page_of(bytes: [u8], page: Size) -> [u8] {
  bytes[min(page * page_bytes, bytes.size)..].first_items(page_bytes)
}

fn differing_pages(ours: [u8], theirs: [u8]) -> List<Size> {
  claim every page in result { differs_in(ours, theirs, page) }
  claim every at in 0..ours.size { result.has(at / page_bytes) or theirs.get(at) == ours[at] }

  var pages = List<Size>()
  for page in 0..ours.size.ceil_div(page_bytes) {
    range = byte_ranges.nth_slice(page, page_bytes, ours.size)
    if theirs.slice(range.offset, range.end()) != ours[range.offset..range.end()] {
      pages.push(page)
    }
  }

  pages
}
