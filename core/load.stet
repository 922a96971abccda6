// Reads a volume back from its device. Free space, sharing and each tree's totals aren't stored,
// but worked out by walking every tree. The walk checks all that the other modules take for
// granted, so they needn't.

part proofs/load

import ./catalog { catalog, format }
import ./device { Device, max_size }
import ./extent { Extent, Span, block_limit }
import ./file { File }
import ./node { Entry, capacity }
import ./problem { Problem }
import ./range { Range }
import ./spec/extent_list {
  data_uses, held_blocks, home_in, is_merged, is_ordered, occupies, written_blocks, written_length,
}
import ./spec/forest { Forest, below, branch, branch_of, leaf, node_at, row }
import ./spec/layout { extents_of, inner_uses, is_well_formed, may_share, set_aside }
import ./spec/volume {
  counts_one_more, file_at, is_only_data, is_valid, is_valid_up_to, may_be_shared_by, skips_gap,
  uses_are_counted,
}
import ./store { Store, Totals, first_block }
import ./tally { Tally }
import ./tree { Tree }

// Each level at least doubles the extents, and a file has at most 2^55 blocks.
const max_level = 55

// The books of the files that have been walked so far.
type Loader {
  store: Store,

  // For each block that a file has written, this is its extent's `mark_of`. For any other, it's 0.
  marks: Tally,

  // While this is false, nothing is marked, and any block that's used twice is damage.
  can_share: Bool = false,
}

// What a walk has seen of one file so far.
type Walk {
  last: Extent? = none,
  held: Int = 0,
  written: Int = 0,
  nodes: Int = 0,
  seen: ProofOnly<List<Extent>> = proof_only([]),
}

pub fn load(take device: Device) -> Store fails Problem {
  claim if succeeds { is_valid(result) and identical(result.device, device) }
  claim if device.is_blank() { fails :blank } else { succeeds or fails :damaged(_) }

  if device.has_only_zeros() { fail :blank }
  var loader = Loader(device)

  // It's quicker not to keep track of what may be shared, so that waits until a walk has failed.
  loader.load_all(can_share: false) catch _ {
    loader = Loader(take loader.store.device)
    loader.load_all(can_share: true)
  }

  take loader.store
}

pub fn load_or_format(take device: Device) -> Store fails Problem {
  if device.has_only_zeros() { format(device) } else { load(device) }
}

fn Loader.new(take device: Device) -> Loader fails Problem {
  Loader { marks: Tally(device.block_count), store: Store(device) }
}

fn Loader.load_all(edit self, can_share: Bool) fails Problem {
  proved require @store.is_unused() and @store.device.block_count > 0 and not @can_share
  proved require every address: Int { @marks.at(address) == 0 }
  claim identical(@store.device, (old @store).device)
  claim if succeeds { is_valid(@store) }
  claim if fails problem { problem is :damaged(_) }

  @load_file(catalog)
  verify(catalog.size(@store.device) % @store.device.block_size == 0, first_block)
  proof catalog_was_loaded(old self, self)

  // This comes after the catalog, whose blocks no file may share.
  @can_share = can_share
  extents = catalog.tree.extents(@store.device)
  for index, roots in extents {
    // The files that have been loaded so far make a valid volume.
    invariant @covers(end_of(extents[..index]))

    verify(roots.kind is :written, first_block)
    @load_files(roots)
  }

  proof skips_to(self, extents, extents.size)
}

fn Loader.load_files(edit self, roots: Extent) fails Problem {
  proved require @covers(roots.start) and roots.kind is :written
  proved require extents_of(@store.device, catalog.tree).has(roots)
  claim identical(@store.device, (old @store).device)
  claim if succeeds { @covers(roots.end) }
  claim if fails problem { problem is :damaged(_) }

  for number in roots.start..roots.end {
    invariant identical(@store.device, (old @store).device) and @covers(number)

    spec before = self
    file = File { tree: Tree { root: roots.address_of(number) } }
    @load_file(file)
    proof file_was_loaded(before, self, number, file)
  }
}

fn Loader.load_file(edit self, file: File) fails Problem {
  proved require @agrees()
  claim @continues(old self)
  claim if succeeds { is_loaded(old self, self, file) }
  claim if fails problem { problem is :damaged(_) }

  root = file.tree.root
  level = node.level(@store.device.block(root))
  verify(level <= max_level, root)

  var walk = Walk {}
  @visit(edit walk, root, level, min_count: if level > 0 { 2 } else { 0 })
  proof marked_blocks_are_data(@store.device, file.tree, self)
  verify(walk.held == @store.held_by(root), root)

  contents = Range.checked(0, file.size(@store.device)) else fail :damaged(root)
  if walk.last is some(last) { verify(ends_cleanly(@store.device, last, contents), root) }

  proof if walk.last is none { hole_ends_cleanly(@store.device, file) }
  proof if walk.last is some(last) { last_ends_cleanly(@store.device, file, last) }
  verify(@store.cost(0, walk.held) <= @store.available, root)
  @store.adopt_tree(root, Totals { written: walk.written, nodes: walk.nodes })
}

// Whether a file has no block past its end, and only zeros past it in its last block.
fn ends_cleanly(device: Device, last: Extent, contents: Range) -> Bool {
  proved require contents.start == 0
  claim if result { is_clean_end(device, last, contents.end) }

  if last.end <= contents.whole_blocks(device.block_size).end { return true }
  if last.end > contents.touched_blocks(device.block_size).end { return false }

  final_block = device.block(last.address_of(last.end - 1))
  last.kind is :reserved or final_block[contents.end % device.block_size..].all(byte => byte == 0)
}

// Takes each block below a node out of the free space, which finds any that's wrongly used twice.
// allow(may-not-terminate): each call is one level nearer the leaves, from at most max_level.
fn Loader.visit(edit self, edit walk: Walk, address: Int, level: Int, min_count: Int)
    fails Problem {
  spec device = (old @store).device
  proved require walk.is_consistent() and @agrees()
  claim @continues(old self)
  claim if fails problem { problem is :damaged(_) }
  claim if succeeds {
    node_at(device, address).level == level
      and min_count <= node_at(device, address).entries.size <= capacity(device.block_size)
      and has_walked(old walk, walk, old self, self, below(device, address))
  }

  spec entries = node_at(device, address).entries
  verify(has_good_header(@store.device, address, level, min_count), address)
  for index in 0..node.count(@store.device.block(address)) {
    spec passed = row(device, entries[..index], level)

    invariant @continues(old self) and has_walked(old walk, walk, old self, self, passed)

    spec (walk_before, before) = (walk, self)
    entry = node.entry(@store.device.block(address), index)
    verify(0 <= entry.address < @store.device.block_count, address)
    if level == 0 {
      @visit_extent(edit walk, address, entry)
    } else {
      @visit_child(edit walk, address, entry, level)
    }

    proof walks_join(
      old walk,
      walk_before,
      walk,
      old self,
      before,
      self,
      passed,
      branch(device, entry, level),
    )
  }
}

fn has_good_header(device: Device, address: Int, level: Int, min_count: Int) -> Bool {
  block = device.block(address)
  node.has_signature(block)
    and node.level(block) == level
    and min_count <= node.count(block) <= node.max_entries(device.block_size)
}

// Checks one entry of an inner node, and all that's below it.
// allow(may-not-terminate): it only calls `visit` one level nearer the leaves.
fn Loader.visit_child(edit self, edit walk: Walk, parent: Int, entry: Entry, level: Int)
    fails Problem {
  spec device = (old @store).device
  proved require walk.is_consistent() and @agrees() and level > 0
  claim @continues(old self)
  claim if fails problem { problem is :damaged(_) }
  claim if succeeds {
    has_walked(old walk, walk, old self, self, branch(device, entry, level))
  }

  verify(@store.space.take_exact(Span { start: entry.address, end: entry.address + 1 }), parent)
  @visit(edit walk, entry.address, level - 1, node.min_entries(@store.device.block_size))
  verify(entry == node.summary(@store.device.block(entry.address), entry.address), parent)
  walk.nodes += 1
  proof branch_of(device, entry, level)
}

// Checks one entry of a leaf.
fn Loader.visit_extent(edit self, edit walk: Walk, parent: Int, entry: Entry) fails Problem {
  spec device = (old @store).device
  proved require walk.is_consistent() and @agrees()
  claim @continues(old self)
  claim if fails problem { problem is :damaged(_) }
  claim if succeeds {
    has_walked(old walk, walk, old self, self, branch(device, entry, 0))
  }

  verify(is_extent(@store.device, entry), parent)
  extent = entry.extent()
  verify(walk.can_follow(extent), parent)
  if @can_share and extent.kind is :written {
    verify(@take_or_share(extent), parent)
  } else {
    verify(@store.space.take_exact(extent.run()), parent)
  }

  walk.add(extent)
  proof extent_was_walked(old walk, walk, old self, self, device, entry, extent)
}

fn is_extent(device: Device, entry: Entry) -> Bool {
  entry.weight != 0
    and -device.block_count <= entry.weight <= device.block_count
    and 0 <= entry.start < max_size / device.block_size
}

fn Walk.can_follow(self, extent: Extent) -> Bool {
  last = @last else return true
  last.end <= extent.start and last.merge(extent) is none
}

fn Walk.add(edit self, extent: Extent) {
  @last = extent
  @held += extent.length()
  @written += extent.written()
  @seen = proof_only(@seen + [extent])
}

// Returns false if one of a written extent's blocks is in use, other than as written data at the
// same offset. That can only be another file's, since a file's own extents don't overlap.
fn Loader.take_or_share(edit self, extent: Extent) -> Bool {
  proved require @agrees()
  claim identical(@store.device, (old @store).device)
  claim if result {
    has_taken(old self, self, extent.address, extent.run().end, mark_of(extent))
  }

  mark = mark_of(extent)
  var rest = extent.run()
  if rest.end > @store.device.block_count { return false }
  while rest.length() > 0 {
    invariant has_taken(old self, self, extent.address, rest.start, mark)

    if @store.space.take_at(rest.start, rest.length()) is some(taken) {
      @marks.add(taken, mark)
      rest.start = taken.end
    } else {
      at_least = Span { start: rest.start, end: @marks.skip(rest, mark - 1, true) }
      same = Span { start: rest.start, end: @marks.skip(at_least, mark, false) }
      if same.length() == 0 { return false }
      @store.add_sharer(same)
      rest.start = same.end
    }
  }

  true
}

// Two extents have the same mark just when a block that's in both is at the same offset in each.
// An address can be larger than its block's number, but not by `block_limit`. Adding that keeps a
// mark above 0, which a tally needs, and which is kept for a block that has no mark.
fn mark_of(extent: Extent) -> Int {
  claim result > 0

  block_limit + extent.start - extent.address
}

fn verify(holds: Bool, address: Int) fails Problem {
  if not holds { fail :damaged(address) }
}
