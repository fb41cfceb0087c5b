// The command that drives the engine.
import cli
import io
import system
import ./batch
import ./catalog { Refusal }
import ./cell_file { Damage }
import ./journal
import ./locks
import ./record
import ./report
import ./scan
import ./selection { Filter }
import ./store { Cube, Effect, Receipt, Unconfirmed }

// Only the store changes files, and only these of its functions write or cut off pages.
claim never uses files except [
  files.read,
  store.create,
  store.open_to_read,
  store.open_to_write,
  store.Cube.grow,
  store.Cube.apply,
  store.Cube.load,
  store.Cube.forget,
]

claim never uses io.File.add

claim never uses io.File.write_at except [
  store.Cube.add_pages_for,
  store.Cube.update_cells,
  journal.roll_back,
]

claim never uses io.File.resize except [store.Cube.cut_off_leftover_pages, record.cut_back]

claim never uses journal.discard except [
  store.Cube.apply,
  store.Cube.load,
  store.Cube.forget,
  store.Cube.settle_journal,
]

// No command has the cube open while it reads its input or prints. A query only has it in `ask`.
claim never uses store.open_to_read except [ask]
claim before io.Reader.read_all(_) { store.open_to_write never called }
claim before io.with_stdout(_) { store.open_to_write never called }

// A load prints only once it has used up the cube that it opened.
claim before io.write_stdout(_) {
  store.open_to_write.calls.size <= 1 and store.Cube.load returned _
}

// A batch that's applied came from an input whose last line, if it has any, is finished.
claim before store.Cube.update_cells(_, changes, _) {
  any io.Reader.read_all(_) returned input {
    (input.is_empty() or input.ends_with("\n"))
      and any batch.parse(_, _, text) returned parsed { text == input and parsed == changes }
  }
}

// No command takes the cube without regard to the others that are waiting for it.
claim never uses io.Folder.lock except [locks.for_query, locks.for_change, store.open_and_roll_back]

// No cells are listed or added up without a look for counts that the catalog doesn't know.
claim before scan.Scan.new(_, _) { store.Cube.check_leftover_pages returned _ }

type Words = List<Text> where it.size > 0

// Keeps counts in a cube that can grow along any dimension. CUBE is a folder.
type Command =
  | create(cube: cli.File, dimensions: Words)  // make an empty cube
  | grow(cube: cli.File, dimension: Text, labels: Words)  // add members to a dimension
  | add(cube: cli.File, batch: cli.File?)  // add a CSV file's counts to the cells
  | set(cube: cli.File, batch: cli.File?)  // replace counts with a CSV file's
  | load(cube: cli.File, id: Text, batch: cli.File?, Growth)  // add a batch once, under an ID
  | forget(cube: cli.File, id: Text)  // take a load off the list, and leave its counts
  | total(cube: cli.File, Filter, Grouping)  // add up the cells
  | slice(cube: cli.File, Filter)  // print the cells that aren't zero, as CSV
  | plan(cube: cli.File, Filter)  // list the pages that a query would read
  | info(cube: cli.File)  // show the sizes and the growth history
  | members(cube: cli.File, dimension: Text)  // list a dimension's labels
  | locate(cube: cli.File, labels: Words)  // show one cell's address and count
  | loads(cube: cli.File)  // list the loads that haven't been forgotten, as CSV

data Grouping {
  by: List<Text>,  // print a subtotal for each of this dimension's members
}

data Growth {
  grow: List<Text>,  // add the batch's new labels to this dimension
}

Command is cli.Cli
Growth is cli.Cli { grow as "--grow DIMENSION" }
Grouping is cli.Cli { by as "--by DIMENSION" }

fn run(command: Command) {
  // The claims about input and output only name these calls.
  claim never uses Stdout except [io.with_stdout, io.write_stdout]
  claim never uses Stdin except [io.reader_or_stdin, io.Reader.read_all]

  match command {
    :create(folder, dimensions) => store.create(folder.path(), dimensions)
    :grow(folder, dimension, labels) => store.open_to_write(folder.path()).grow(dimension, labels)
    :add(folder, file) => run_batch(folder.path(), :add, file?.path())
    :set(folder, file) => run_batch(folder.path(), :set, file?.path())
    :load(folder, id, file, growth) => {
      print_receipt(run_load(folder.path(), id, growth.grow, file?.path()))
    }
    :forget(folder, id) => store.open_to_write(folder.path()).forget(id)
    :total(folder, filter, grouping) => {
      answer = ask_of_whole(folder, cube => report.total(cube, filter, grouping.by))
      io.with_stdout(add => answer.print(add))
    }
    :slice(folder, filter) => {
      answer = ask_of_whole(folder, cube => report.slice(cube, filter))
      io.with_stdout(add => answer.print(add))
    }
    :plan(folder, filter) => print(ask(folder, cube => report.planned_pages(cube.catalog, filter)))
    :info(folder) => print(ask(folder, cube => report.summary(cube.catalog)))
    :members(folder, name) => print(ask(folder, cube => report.members(cube.catalog, name)))
    :locate(folder, labels) => print(ask(folder, cube => report.location(cube, labels)))
    :loads(folder) => print(ask_of_whole(folder, cube => report.loads(cube.read_record())))
  }
}

// The cube is unlocked before the answer is printed, since whoever reads that may change the cube.
fn ask<T: Owned, E>(folder: cli.File, query: fn(Cube) -> T fails E) -> T {
  claim never uses Stdout
  claim never uses io.Reader.read_all

  query(store.open_to_read(folder.path()))
}

// For a query whose answer would be wrong if the catalog left out counts. That's reported first,
// since it may also be why a filter's label is unknown.
fn ask_of_whole<T: Owned, E>(folder: cli.File, query: fn(Cube) -> T fails E) -> T {
  ask(folder, cube => {
    cube.check_leftover_pages()
    query(cube)
  })
}

fn run_batch(folder: Path, mode: batch.Mode, file: Path?) {
  // The input is read before the cube is locked, since it may be piped from a query of this cube.
  input = io.reader_or_stdin(file).read_all()
  cube = store.open_to_write(folder)
  changes = batch.parse(cube.catalog, mode, input)
  cube.apply(changes)
}

fn run_load(folder: Path, id: Str, growing: [Text], file: Path?) -> Receipt {
  input = io.reader_or_stdin(file).read_all()
  store.open_to_write(folder).load(id, growing, input)
}

// A load took effect, and then couldn't say so.
data Unreported { cause: io.Error }

// With `print`, lost output would set the exit code, whatever main returned.
fn print_receipt(receipt: Receipt) {
  io.write_stdout(report.receipt(receipt)) catch cause {
    if receipt.is_repeat { fail cause }
    fail Unreported { cause }
  }
}

fn print(text: Str) { io.with_stdout(add => add(text)) }

table doubt_of(effect: Effect) -> Str {
  :batch_applied  => "the batch may or may not have been applied"
  :load_forgotten => "the load may or may not have been forgotten"
}

fn report_error(exit_code: u8, message: Str) -> u8 {
  io.report(exit_code, "cube: {system.unquoted_line(message)}")
}

fn main() -> u8 {
  command = cli.read<Command>("cube") catch e { return cli.report(e) }
  run(command) catch e {
    return match e {
      Refusal(refusal) => report_error(1, refusal.message)
      io.Error(failure) => report_error(3, failure.unquoted())
      Damage(damage) => report_error(4, "the cube is damaged: {damage.message}")
      Unconfirmed(failure) =>
        report_error(5, "{doubt_of(failure.effect)}: {failure.cause.unquoted()}")
      Unreported(failure) => {
        report_error(5, "the load was applied, but its output was lost: {failure.cause.unquoted()}")
      }
    }
  }

  0
}
