// What all the files on a device share.

import ./device { Device }
import ./extent { Span }
import ./node
import ./space { FreeSpace }

pub type Store { pub device: Device, pub space: FreeSpace }

// Makes a store in which every block is free.
pub fn Store.new(take device: Device) -> Store {
  Store { space: FreeSpace(device.block_count), device }
}

// Nodes fill the device from its far end, so that they don't break up the runs of data.
pub fn Store.add_node(edit self, level: Int) -> Int {
  address = @space.take_last() else panic("there's no block for a tree node")
  node.format(edit @device.edit_block(address), level)
  address
}

pub fn Store.free_node(edit self, address: Int) {
  @space.release(Span { start: address, end: address + 1 })
}
