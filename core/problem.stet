// Why a call was refused. A refused call has changed nothing.

// Both numbers are blocks, and `needed` includes those that would be set aside for the tree.
pub data Shortage { needed: Int, available: Int }

// `damaged` has the address of a tree node that's wrong. A `blank` device has only zeros, so it's
// the only kind that can be formatted without losing anything.
pub type Problem =
  | no_space(Shortage)
  | no_such_file
  | out_of_range
  | damaged(Int)
  | too_large
  | blank

pub Problem is Shown {
  fn text(self) -> Text {
    match self {
      :no_space(shortage) =>
        "{shortage.needed} blocks are needed, and {shortage.available} are available"
      :no_such_file => "there's no such file"
      :out_of_range => "offsets and sizes have to be from 0 to 2^62 bytes"
      :damaged(address) => "the device is damaged at block {address}, or holds something else"
      :too_large => "a read returns at most 2^30 bytes, so use read_into, which has no such limit"
      :blank => "the device is blank: every byte on it is zero"
    }
  }
}
