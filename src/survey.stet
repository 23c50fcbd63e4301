// A survey is made as a file is uploaded. It records where the file has content and not padding,
// and enough to see where it differs from another, so that a challenge needn't read all of either.
//
// A challenge asks for pages. The survey groups them in blocks, to take just 160 KiB for each GiB.
import sha256
import ./byte_ranges { ByteRange }
import ./padding

pub const page_bytes = 4096
pub const pages_per_block = 64
pub const block_bytes = page_bytes * pages_per_block

// `content_pages` has a bit for each page that isn't padding.
pub data Block { sha256: [u8; 32], content_pages: u64 }

fn Block.new(bytes: [u8]) -> Block {
  require bytes.size <= block_bytes

  var content_pages: u64 = 0
  for page, range in byte_ranges.slices(page_bytes, bytes.size) {
    if not padding.is_padding(bytes[range.offset..range.end()]) { content_pages |= u64(1) << page }
  }

  Block { sha256: sha256.sha256(bytes), content_pages }
}

pub fn Block.has_content(self) -> Bool { @content_pages != 0 }

pub data Survey { size: Size, blocks: List<Block> } where blocks.size == size.ceil_div(block_bytes)

pub fn Survey.page_count(self) -> Size { @size.ceil_div(page_bytes) }

pub fn Survey.page_range(self, page: Size) -> ByteRange {
  byte_ranges.nth_slice(page, page_bytes, @size)
}

pub fn Survey.block_range(self, block: Size) -> ByteRange {
  byte_ranges.nth_slice(block, block_bytes, @size)
}

pub fn Survey.is_content(self, page: Size) -> Bool {
  @blocks.get(page / pages_per_block) is some(block)
    and ((block.content_pages >> (page % pages_per_block)) & 1) == 1
}

pub fn Survey.shares_block(self, other: Survey, block: Size) -> Bool {
  other.blocks.get(block) is some(theirs) and theirs.sha256 == @blocks[block].sha256
}

// Files are similar if they have about the same size, or a block of the same content in one place.
pub fn Survey.is_similar_to(self, other: Survey) -> Bool {
  claim result
    == ((@size - other.size).abs() <= 256 << 10 or any at, block in @blocks {
      block.content_pages != 0 and other.blocks.get(at)?.sha256 == block.sha256
    })

  if (@size - other.size).abs() <= block_bytes { return true }

  for block in 0..min(@blocks.size, other.blocks.size) {
    if @blocks[block].has_content() and @shares_block(other, block) { return true }
  }

  false
}

// Surveys a file that arrives in chunks. `pending` is the start of the next block.
pub type Surveyor { blocks: List<Block>, pending: List<u8> }

pub fn Surveyor.new() -> Surveyor { Surveyor { blocks: [], pending: [] } }

pub fn Surveyor.add(edit self, chunk: [u8]) {
  @pending.extend(chunk)
  while @pending.size >= block_bytes {
    @blocks.push(Block(@pending[..block_bytes]))
    @pending.remove_range(0, block_bytes)
  }
}

pub fn Surveyor.survey(self) -> Survey {
  var blocks = copy @blocks
  if not @pending.is_empty() { blocks.push(Block(@pending)) }
  Survey { size: @blocks.size * block_bytes + @pending.size, blocks }
}
