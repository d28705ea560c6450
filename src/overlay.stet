// Writes an overlay into the spare blocks, and reads it back. plan.stet has its layout.

import bytes
import crc
import sha256 { Sha256 }
import ../device { BlockDevice, block_size }
import ../update { Digest, Update }
import ./index { Index }
import ./plan { ImageBlocks, Plan }
import ./problem { Problem }
import ./state { Download, Overlay, Progress }
import ./view { View, scan_blocks }

// An overlay whose payload is still arriving. A power cut loses what the state doesn't keep of it.
pub type Incoming {
  pub readonly image_blocks: ImageBlocks,
  pub readonly tries: u8,
  pub readonly new_digest: Digest,
  pub readonly fingerprint: Digest,
  plan: Plan,
  pub readonly written_blocks: Size = 0,
  written_hash: Sha256 = Sha256.new(),
  // The start of the next block.
  partial: List<u8> = [],
  // Whether it has written any of the payload since it was begun or resumed.
  pub readonly has_written: Bool = false,
}

pub fn Incoming.new(
  take planned: Plan,
  image_blocks: ImageBlocks,
  update: Update,
  tries: u8,
) -> Incoming {
  fingerprint = fingerprint_of(update)
  Incoming { image_blocks, tries, plan: planned, new_digest: update.new_digest, fingerprint }
}

pub fn fingerprint_of(update: Update) -> Digest { sha256.sha256(bytes.encode(update)) }

// Whether a download is of this update, and its blocks have just been found to have its digest.
pub spec fn Incoming.can_resume(self, kept: Download) -> Bool {
  kept.fingerprint == @fingerprint
    and kept.blocks <= @plan.payload_blocks
    and last hash_of(@image_blocks, kept.blocks) returned hash
    and hash.digest() == kept.blocks_digest
}

// Goes on from a kept download, if it's of this update and its blocks still have what was received.
pub fn Incoming.resume(edit self, kept: Download) {
  proved require @written_blocks == 0 and @partial.is_empty()

  if kept.fingerprint != @fingerprint or kept.blocks > @plan.payload_blocks { return }
  hash = hash_of(@image_blocks, kept.blocks)
  if hash.digest() != kept.blocks_digest { return }
  @written_blocks = kept.blocks
  @written_hash = hash
}

// What to keep of it. Flush the disk before saving this.
pub fn Incoming.so_far(self) -> Download {
  Download {
    fingerprint: @fingerprint,
    new_digest: @new_digest,
    blocks: @written_blocks,
    blocks_digest: @written_hash.digest(),
  }
}

// The block after the overlay's last.
pub spec fn Incoming.end(self) -> Int {
  @image_blocks
    + @plan.payload_blocks
    + @plan.rescued.size
    + @plan.index_bytes.size.ceil_div(block_size)
}

pub spec fn Incoming.bytes_received(self) -> Int { @written_blocks * block_size + @partial.size }

// Whether every whole block that has been received has been written.
pub spec fn Incoming.is_between_calls(self) -> Bool { @partial.size < block_size }

// Whether a download is of this update, and has no block that this one hasn't written.
pub spec fn Incoming.covers(self, kept: Download) -> Bool {
  kept.fingerprint == @fingerprint and kept.blocks <= @written_blocks
}

pub fn Incoming.bytes_left(self) -> Size {
  (@plan.payload_blocks - @written_blocks) * block_size - @partial.size
}

// Whether `receive` would write to the disk, if it were given this many bytes.
pub fn Incoming.fills_a_block(self, size: Size) -> Bool { @partial.size + size >= block_size }

pub fn Incoming.receive(edit self, payload: [u8]) {
  require payload.size <= @bytes_left()
  claim before BlockDevice.write(first, bytes) {
    first + bytes.size / block_size <= (old self).end()
  }

  var rest = payload
  if not @partial.is_empty() {
    taken = min(block_size - @partial.size, rest.size)
    @partial.extend(rest[..taken])
    rest = rest[taken..]
    if @partial.size < block_size { return }
    @append(@partial)
    @partial.clear()
  }

  whole = rest.size - rest.size % block_size
  if whole > 0 { @append(rest[..whole]) }
  @partial.extend(rest[whole..])
}

fn Incoming.append(edit self, blocks: [u8]) {
  BlockDevice.write(@image_blocks + @written_blocks, blocks)
  @has_written = true
  @written_blocks += blocks.size / block_size
  @written_hash.add(blocks)
}

// Writes the rest of the overlay, and checks that reading through it gives the new image.
pub fn Incoming.finish(take self) -> Overlay {
  require @bytes_left() == 0
  claim before BlockDevice.write(first, bytes) {
    first + bytes.size / block_size <= (old self).end()
  }

  claim if succeeds { device.is_all_flushed() }

  stored_blocks = @plan.stored_blocks()
  planned = index.decode(@plan.index_bytes, @image_blocks, @image_blocks + stored_blocks)
    else panic("the planned merge isn't safe")

  rescued_at = @image_blocks + @plan.payload_blocks
  for done in 0..@plan.rescued.size by scan_blocks {
    sources = @plan.rescued[done..].first_items(scan_blocks)
    var blocks = List.filled(sources.size * block_size, u8(0))
    view.gather(edit blocks, at => :disk(sources[at]))
    BlockDevice.write(rescued_at + done, blocks)
  }

  var padded_index = copy @plan.index_bytes
  padded_index.grow_to(padded_index.size.round_up(block_size), 0)
  BlockDevice.write(@image_blocks + stored_blocks, padded_index)
  BlockDevice.flush()

  if View(planned).digest() != @new_digest { fail Problem.wrong_digest }
  Overlay {
    new_digest: @new_digest,
    stored_blocks,
    stored_checksum: checksum_of(@image_blocks, stored_blocks),
    index_size: @plan.index_bytes.size,
    index_checksum: crc.crc32c(0, @plan.index_bytes),
  }
}

// Whether it covers the image, and reads only from the base and the overlay's stored blocks.
spec fn is_index_of(found: Index, overlay: Overlay, image_blocks: Int) -> Bool {
  found.lookup.block_count == image_blocks
    and found.reads_below(image_blocks + overlay.stored_blocks)
}

// Returns none if the index is damaged.
pub fn read_index(overlay: Overlay, image_blocks: ImageBlocks) -> Index? {
  claim if succeeds and result is some(intact) { is_index_of(intact, overlay, image_blocks) }

  index_at = image_blocks + overlay.stored_blocks
  var bytes = List.filled(overlay.index_size.round_up(block_size), u8(0))
  BlockDevice.read(index_at, edit bytes)
  bytes.truncate(overlay.index_size)
  if crc.crc32c(0, bytes) != overlay.index_checksum { return none }
  index.decode(bytes, image_blocks, index_at)
}

// Returns a view through the overlay, unless that no longer gives the new image. Copied and
// unchanged blocks come from the base, so once the quick checksums have passed, it reads them all.
pub fn read_if_intact(overlay: Overlay, image_blocks: ImageBlocks) -> View? {
  claim if succeeds and result is some(intact) {
    intact.progress == Progress {} and is_index_of(intact.index, overlay, image_blocks)
  }

  claim if succeeds and result is some(intact) {
    last View.digest(checked) returned digest
      and digest == overlay.new_digest
      and identical(checked, intact)
  }

  if checksum_of(image_blocks, overlay.stored_blocks) != overlay.stored_checksum { return none }
  shown = View(try read_index(overlay, image_blocks))
  if shown.digest() == overlay.new_digest { shown } else { none }
}

fn checksum_of(first: Size, block_count: Size) -> u32 {
  var checksum = u32(0)
  scan(first, block_count, piece => { checksum = crc.crc32c(checksum, piece) })
  checksum
}

fn hash_of(first: Size, block_count: Size) -> Sha256 {
  var hash = Sha256.new()
  scan(first, block_count, piece => hash.add(piece))
  hash
}

// Reads these blocks in order, a piece at a time.
inline fn scan(first: Size, block_count: Size, visit: fn([u8])) {
  var buffer = List.filled(min(scan_blocks, block_count) * block_size, u8(0))
  for done in 0..block_count by scan_blocks {
    edit piece = buffer[..min(scan_blocks, block_count - done) * block_size]
    BlockDevice.read(first + done, edit piece)
    visit(piece)
  }
}
