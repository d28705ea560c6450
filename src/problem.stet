// In blocks.
pub data Shortage { needed: Size, available: Size }

// Why the updater refused a call. A failure of the disk itself is a DiskError.
pub type Problem =
  | bad_size
  | not_formatted
  | out_of_range
  | wrong_phase
  | must_reopen
  | wrong_base
  | bad_change(Size)
  | no_room(Shortage)
  | payload_too_long
  | payload_too_short
  | wrong_digest
  | damaged

Problem is Shown {
  fn text(self) -> Text {
    match self {
      :bad_size => "the image is empty or doesn't fit the disk, or the disk is over 4 TiB"
      :not_formatted => "the disk has no record of an image"
      :out_of_range => "the read is outside the image"
      :wrong_phase => "that can't be done at this stage of an update"
      :must_reopen => "the state has changed or couldn't be written, so open the disk again"
      :wrong_base => "the update was made for another image"
      :bad_change(at) => "change {at} is empty, is outside the image or overlaps another"
      :no_room(blocks) =>
        "the overlay needs {blocks.needed} blocks, and {blocks.available} are spare"
      :payload_too_long => "the payload is longer than the replaced blocks"
      :payload_too_short => "some of the payload hasn't been received"
      :wrong_digest => "the overlay doesn't give the image that the update promised"
      :damaged => "the overlay, or a part of the base that it reads, has been damaged"
    }
  }
}
