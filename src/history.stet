// Earlier boards, for undo and redo. They share their scraps, so each holds little but positions.
import ./board { Board }

pub data Snapshot { board: Board, selected: Size }

pub type History { past: List<Frozen<Snapshot>> = [], future: List<Frozen<Snapshot>> = [] }

pub fn History.new() -> History { History {} }

// Records how things were before a change.
pub fn History.record(edit self, take before: Snapshot) {
  @past.push(Frozen.of(before))
  @future.clear()
}

pub fn History.undo(edit self, take current: Snapshot) -> Snapshot? {
  earlier = try @past.pop()
  @future.push(Frozen.of(current))
  earlier.value
}

pub fn History.redo(edit self, take current: Snapshot) -> Snapshot? {
  later = try @future.pop()
  @past.push(Frozen.of(current))
  later.value
}
