// A list of patches for the searches' inner loops. Whether a search spills into the next word is
// too random to predict, so this list can add a patch or drop it without a branch.
import ./boards { Patch }

pub type Patches { slots: List<Patch> = [], pub readonly size: Size = 0 } where size <= slots.size

pub fn Patches.new() -> Patches { Patches {} }

pub inline fn Patches.items(self) -> [Patch] { @slots[..@size] }

pub inline fn Patches.set(edit self, index: Size, patch: Patch) {
  require index < @size

  @slots[index] = patch
}

pub fn Patches.clear(edit self) { @size = 0 }

// Makes room for this many more calls of push_if.
pub inline fn Patches.make_room(edit self, count: Size) {
  if @size + count > @slots.size { @slots.grow_by(@size + count, Patch { word: 0, cells: 0 }) }
}

pub inline fn Patches.push_if(edit self, is_wanted: Bool, patch: Patch) {
  require @size < @slots.size

  @slots[@size] = patch
  @size += Int(is_wanted)
}

pub fn Patches.push(edit self, patch: Patch) {
  @make_room(1)
  @push_if(true, patch)
}
