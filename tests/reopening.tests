// A stand-in for a Volume that makes a test run twice: once as it's written, and once with the
// device opened again after every change, even one that's refused. Opening works out the free
// space, the sharing and the totals afresh, so both runs only agree if the calls kept them right.

import extents { Device, Extent, FileId, Problem, Usage, Volume }
import ./helpers { contents, device_state, with_file }

pub type Reopening { volume: Volume, reopens: Bool }

// A new volume, and a file on it that holds so many ones.
pub fn Reopening.with_file(block_count: Size, size: Int) -> (Reopening, FileId) {
  (volume, file) = with_file(block_count, size)
  var made = Reopening { volume, reopens: each(false, true) }
  made.reopen()
  (made, file)
}

fn Reopening.reopen(edit self) {
  if @reopens { @volume = Volume.open(@volume.device()) }
}

fn Reopening.change<T: Owned>(edit self, call: fn(edit Volume) -> T fails Problem) -> T {
  answer = call(edit @volume) catch problem {
    @reopen()
    fail problem
  }

  @reopen()
  answer
}

pub fn Reopening.create(edit self) -> FileId { @change((edit volume) => volume.create()) }

pub fn Reopening.clone(edit self, file: FileId) -> FileId {
  @change((edit volume) => volume.clone(file))
}

pub fn Reopening.delete(edit self, file: FileId) { @change((edit volume) => volume.delete(file)) }

pub fn Reopening.resize(edit self, file: FileId, size: Int) {
  @change((edit volume) => volume.resize(file, size))
}

pub fn Reopening.write(edit self, file: FileId, offset: Int, bytes: [u8]) {
  @change((edit volume) => volume.write(file, offset, bytes))
}

pub fn Reopening.reserve(edit self, file: FileId, offset: Int, length: Int) {
  @change((edit volume) => volume.reserve(file, offset, length))
}

pub fn Reopening.punch(edit self, file: FileId, offset: Int, length: Int) {
  @change((edit volume) => volume.punch(file, offset, length))
}

pub fn Reopening.zero(edit self, file: FileId, offset: Int, length: Int) {
  @change((edit volume) => volume.zero(file, offset, length))
}

// The rest only read the volume.

pub fn Reopening.device(self) -> read Device { @volume.device() }
pub fn Reopening.device_state(self) -> (List<List<u8>>, Int, Int) { device_state(@volume) }
pub fn Reopening.free_blocks(self) -> Int { @volume.free_blocks() }
pub fn Reopening.available_blocks(self) -> Int { @volume.available_blocks() }
pub fn Reopening.size(self, file: FileId) -> Int { @volume.size(file) }
pub fn Reopening.usage(self, file: FileId) -> Usage { @volume.usage(file) }
pub fn Reopening.shared_blocks(self, file: FileId) -> Int { @volume.shared_blocks(file) }
pub fn Reopening.extents(self, file: FileId) -> List<Extent> { @volume.extents(file) }
pub fn Reopening.contents(self, file: FileId) -> List<u8> { contents(@volume, file) }

pub fn Reopening.next_data(self, file: FileId, offset: Int) -> Int? {
  @volume.next_data(file, offset)
}

pub fn Reopening.next_hole(self, file: FileId, offset: Int) -> Int? {
  @volume.next_hole(file, offset)
}

pub fn Reopening.read(self, file: FileId, offset: Int, length: Int) -> List<u8> {
  @volume.read(file, offset, length)
}
