// Works out the overlay that an update needs, without touching the disk.
//
// The overlay comes straight after the base image. It has the payload, then the rescued blocks,
// and then the index. Zeroed and copied blocks take no space outside the index.

import bitset { BitSet }
import ../device { blocks_for }
import ../update { Change }
import ./index
import ./lookup { Source }
import ./ordering
import ./problem { Problem }

// The plan for an update that's too large still needs a number for each of its overlay's blocks.
pub type ImageBlocks = Int where 1 <= it <= lookup.block_limit / 2

pub data Plan {
  payload_blocks: Size,
  // The base's blocks that have to be saved in the overlay, one for each cycle of copies.
  rescued: List<u32>,
  index_bytes: List<u8>,
}

pub fn Plan.stored_blocks(self) -> Size { @payload_blocks + @rescued.size }

pub fn Plan.overlay_blocks(self) -> Size { @stored_blocks() + blocks_for(@index_bytes.size) }

pub fn Plan.new(changes: [Change], image_blocks: ImageBlocks) -> Plan fails Problem {
  var sources = sources_of(changes, image_blocks)
  payload_blocks = changes.sum(change => if change.content is :replaced { change.count } else { 0 })

  var rescued = List<u32>()
  for block in ordering.cycle_breakers(sources) {
    slot = image_blocks + payload_blocks + rescued.size
    rescued.push(replace(edit sources[block], u32(slot)))
  }

  // The other changes go last, since they read nothing from the base.
  var order = ordering.order_copies(sources)
  for block, source in sources {
    if source >= image_blocks { order.push(u32(block)) }
  }

  runs = lookup.runs_of(image_blocks, block => to_source(sources[block]))
  Plan { payload_blocks, rescued, index_bytes: index.encode(runs, order) }
}

fn to_source(number: u32) -> Source {
  if number == index.zeros_mark { :zeros } else { :disk(number) }
}

// Returns where on the disk each block of the new image will be, or zeros_mark.
fn sources_of(changes: [Change], image_blocks: ImageBlocks) -> List<u32> fails Problem {
  var sources = List.filled_by(image_blocks, block => u32(block))
  var changed = BitSet.new(), next_slot: Int = image_blocks
  for at, change in changes {
    if not is_inside(change, image_blocks) { fail :bad_change(at) }
    end = change.first + change.count
    if changed.add_range(change.first, end) != change.count { fail :bad_change(at) }

    edit covered = sources[change.first..end]
    match change.content {
      :zeroed => covered.fill(index.zeros_mark)
      :copied(source) => count_from(source, edit covered)
      :replaced => {
        count_from(next_slot, edit covered)
        next_slot += change.count
      }
    }
  }

  sources
}

fn is_inside(change: Change, image_blocks: ImageBlocks) -> Bool {
  if not 1 <= change.count <= image_blocks { return false }
  last_start = image_blocks - change.count
  if change.content is :copied(source) and not 0 <= source <= last_start { return false }
  0 <= change.first <= last_start
}

fn count_from(first: Int, edit numbers: [u32]) {
  for offset in 0..numbers.size { numbers[offset] = u32(first + offset) }
}
