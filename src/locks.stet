// Whose turn it is at a cube.
//
// Queries share a lock on the folder, and a change has it alone. That lock serves its waiters in no
// order, so a command also has a numbered place for as long as it waits. It doesn't try the lock
// while a command of the other kind has a lower number.
//
// A place is a shared lock on one byte of the cells file, which has nothing to do with what's
// stored there. So it ends with its process, and needs only permission to read.
import io
import system { Disk }
import tasks
import ./cell_file { cells_name }

// Queries take turns at rolling back by locking this byte. On a Mac, a lock on the whole file would
// wait for the changes that have places, which wait for the query.
const rollback_byte = 0

const first_place = 1
const max_place = 1 << 61

// Each kind of command has a line of its own, whose places are that far into the file.
table Kind | offset: Int {
  change   | 0
  query    | max_place
}

fn Kind.other(self) -> Kind {
  if self is :change { :query } else { :change }
}

// Whether one of this kind has a place from `first` up to but not including `end`.
fn is_anyone_in(cells: io.File, kind: Kind, first: Int, end: Int) -> Bool {
  first < end and match Disk.is_locked(cells.handle, kind.offset + first, end - first) {
    :locked => true
    :unlocked => false
    :failed(reason) => fail cells.error(reason)
  }
}

fn is_anyone_from(cells: io.File, first: Int) -> Bool {
  Kind.all.any(kind => is_anyone_in(cells, kind, first, max_place))
}

// The number after the highest that's taken.
fn next_number(cells: io.File) -> Int {
  if not is_anyone_from(cells, first_place) { return first_place }

  var low = first_place, high = max_place
  while low < high {
    middle = low + (high - low) / 2
    if is_anyone_from(cells, middle) { low = middle + 1 } else { high = middle }
  }

  high
}

fn lock_byte(cells: io.File, at: Int, mode: system.Lock) {
  loop {
    match Disk.lock(cells.handle, at, 1, mode) {
      :done => return
      :failed(:busy) => if tasks.sleep(2ms) is not :woke { fail cells.error(:canceled) }
      :failed(reason) => fail cells.error(reason)
    }
  }
}

// It's given up when it's dropped. Two that start together may get the same number, and then
// neither waits for the other.
type Place { cells: io.File, kind: Kind, number: Int }

// If the cells can't be opened there's no line, and loading the cube says what's wrong.
fn take_place(folder: io.Folder, kind: Kind) -> Place? {
  cells = folder.open(cells_name) catch _ { return none }
  number = next_number(cells)
  place = Place { cells, kind, number }
  place.set(:shared)
  place
}

fn Place.set(self, mode: system.Lock) { lock_byte(@cells, @kind.offset + @number, mode) }

fn Place.is_behind(self) -> Bool { is_anyone_in(@cells, @kind.other(), first_place, @number) }

// The line is asked at each try, since a query leaves it for a moment to print its notice.
fn try_lock(folder: io.Folder, kind: Kind, place: Place?) -> io.Lock? {
  if place is some(held) and held.is_behind() { return none }
  folder.lock(wait: 0s, shared: kind is :query) catch io.Error { reason: :busy, .. } { none }
}

// Standard error may be a full pipe, and changes mustn't have to wait until that's read.
fn print_notice(place: Place?) {
  if place is some(held) { held.set(:unlock) }
  Log.line("cube: waiting for a change to finish")
  if place is some(held) { held.set(:shared) }
}

fn wait_for_turn(folder: io.Folder, kind: Kind) -> io.Lock {
  place = take_place(folder, kind)
  started = Clock.monotonic()
  var is_notice_owed = kind is :query
  loop {
    if try_lock(folder, kind, place) is some(lock) { return lock }

    waited = Clock.monotonic() - started
    if is_notice_owed and waited >= 10s {
      print_notice(place)
      is_notice_owed = false
    }

    // A long wait tries less often.
    pause = max(1ms, min(waited / 500, 64ms))
    if tasks.sleep(pause) is not :woke { fail folder.error("", :canceled) }
  }
}

pub fn for_query(folder: io.Folder) -> io.Lock { wait_for_turn(folder, :query) }
pub fn for_change(folder: io.Folder) -> io.Lock { wait_for_turn(folder, :change) }

pub fn begin_rollback(cells: io.File) { lock_byte(cells, rollback_byte, :exclusive) }
pub fn end_rollback(cells: io.File) { lock_byte(cells, rollback_byte, :unlock) }
