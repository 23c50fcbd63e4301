// Choosing the pages that a challenge asks for: a random sample of the file's content, and for each
// similar file, a page at which that one differs.
import ./byte_ranges { ByteRange }
import ./survey { Survey, page_bytes, pages_per_block }

const sample_pages = 32

pub data Surveyed { upload: Text, survey: Survey }

// Returns a range of an upload's bytes.
pub type Read<E> = fn(Str, ByteRange) -> List<u8> fails E

pub type SpotCheck { target: Surveyed, pages: List<Size> }

// Returns none if the file is all padding, since any answer could then be guessed.
pub fn SpotCheck.of(take target: Surveyed) -> SpotCheck? {
  pages = sample(target.survey)
  if pages.is_empty() { none } else { SpotCheck { target, pages } }
}

fn sample(survey: Survey) -> List<Size> {
  claim every page in result { page < survey.page_count() and survey.is_content(page) }
  claim result.size
    == min(sample_pages, range_list(0, survey.page_count()).count(page => survey.is_content(page)))

  var content = List<Size>()
  for page in 0..survey.page_count() {
    if survey.is_content(page) { content.push(page) }
  }

  var chosen = List<Size>()
  while chosen.size < sample_pages and not content.is_empty() { chosen.push(draw(edit content)) }
  chosen
}

fn draw(edit pool: List<Size>) -> Size {
  require not pool.is_empty()

  pool.swap_remove(Random.below(pool.size))
}

pub fn SpotCheck.ranges(self) -> List<ByteRange> {
  @pages.sorted().map(page => @target.survey.page_range(page))
}

// Makes sure that someone who has only `rival` fails. That's impossible only if it begins with all
// of the target's bytes, and then they do have the target.
pub fn SpotCheck.tell_apart<E>(edit self, rival: Surveyed, read: Read<E>) fails E {
  survey = @target.survey
  for page in @pages {
    if survey.shares_block(rival.survey, page / pages_per_block) { continue }
    if not @differences(rival, survey.page_range(page), read).is_empty() { return }
  }

  var blocks = List<Size>()
  for block in 0..survey.blocks.size {
    if not survey.shares_block(rival.survey, block) { blocks.push(block) }
  }

  // The target's last block may have another checksum just because the rival's goes on for longer.
  while not blocks.is_empty() {
    var pages = @differences(rival, survey.block_range(draw(edit blocks)), read)
    if pages.is_empty() { continue }

    if pages.any(page => survey.is_content(page)) { pages.retain(page => survey.is_content(page)) }
    @pages.push(draw(edit pages))
    return
  }
}

// The pages in one of the target's ranges at which the rival has other bytes, or has ended.
fn SpotCheck.differences<E>(self, rival: Surveyed, range: ByteRange, read: Read<E>) -> List<Size>
    fails E {
  ours = read(@target.upload, range)
  theirs = if range.cut_off_at(rival.survey.size) is some(rest) {
    read(rival.upload, rest)
  } else {
    []
  }

  var pages = List<Size>()
  for page in byte_ranges.pieces(page_bytes, ours.size) {
    if theirs.slice(page.offset, page.end()) != ours[page.offset..page.end()] {
      pages.push((range.offset + page.offset) / page_bytes)
    }
  }

  pages
}
