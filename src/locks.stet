// Whose turn it is at a cube.
//
// Queries share a lock on the folder, and a change has it alone. That lock serves its waiters in no
// order, so a change also has a place in a line for as long as it waits, and a query first waits
// until the changes that are in the line have left it.
//
// A place is a lock on one byte of the cells file, which has nothing to do with what's stored
// there. So it ends with its process, and a query needs only permission to read to see it.
import io
import system { Disk }
import tasks
import ./cell_file { cells_name }

// Queries take turns at rolling back by locking this byte. On a Mac, a lock on the whole file would
// wait for the changes in the line, which wait for the query.
const rollback_byte = 0

const first_place = 1
const max_place = 1 << 61

// If the cells can't be opened there's no line, and loading the cube says what's wrong.
fn open_line(folder: io.Folder) -> io.File? {
  folder.open(cells_name) catch _ { none }
}

// Whether a change has a place from `first` up to but not including `end`.
fn is_anyone_in(line: io.File, first: Int, end: Int) -> Bool {
  first < end and match Disk.is_locked(line.handle, first, end - first) {
    :locked => true
    :unlocked => false
    :failed(reason) => fail line.error(reason)
  }
}

// The place after the last one that's taken.
fn end_of_line(line: io.File) -> Int {
  if not is_anyone_in(line, first_place, max_place) { return first_place }

  var low = first_place, high = max_place
  while low < high {
    middle = low + (high - low) / 2
    if is_anyone_in(line, middle, max_place) { low = middle + 1 } else { high = middle }
  }

  high
}

fn pause(cells: io.File) {
  if tasks.sleep(2ms) is not :woke { fail cells.error(:canceled) }
}

fn lock_byte(cells: io.File, at: Int, mode: system.Lock) {
  loop {
    match Disk.lock(cells.handle, at, 1, mode) {
      :done => return
      :failed(:busy) => pause(cells)
      :failed(reason) => fail cells.error(reason)
    }
  }
}

pub fn for_query(folder: io.Folder) -> io.Lock {
  if open_line(folder) is some(line) {
    // It doesn't wait for those that join behind them, or changes could keep it out for good.
    end = end_of_line(line)
    while is_anyone_in(line, first_place, end) { pause(line) }
  }

  folder.lock(shared: true)
}

pub fn for_change(folder: io.Folder) -> io.Lock {
  line = open_line(folder) else return folder.lock()

  // Two changes may pick the same place, so it's shared. It's given up when `line` is closed.
  lock_byte(line, end_of_line(line), :shared)

  // A wait with no end would log a notice, and hold up the queries until that had been read.
  loop {
    return folder.lock(wait: 1h) catch io.Error { reason: :busy, .. } { continue }
  }
}

pub fn begin_rollback(cells: io.File) { lock_byte(cells, rollback_byte, :exclusive) }
pub fn end_rollback(cells: io.File) { lock_byte(cells, rollback_byte, :unlock) }
