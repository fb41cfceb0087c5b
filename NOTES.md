# Notes

## Open questions about the spec
None.

## Rules that must always hold
1. Growing a dimension never changes an existing cell's address, and no two cells share one.
2. New cells read as zero, even after a kill during growth.
3. A batch, a load or a `forget` takes effect whole or not at all, and one that was reported as done
   is never lost. So a load's members, counts and record appear together, and a change that's cut
   off isn't reported as damage. A cube that was only cut off recovers, whichever version left it.
4. A command that exits with 1 to 4 has applied no batch and no load, and has forgotten no load.
5. A batch whose last line is unfinished changes no count.
6. However often a load is repeated, killed or run at the same time, its rows are counted at most
   once, and exactly once if any run succeeded. That still holds after it's forgotten. Forgetting it
   changes no count and no member, and takes no other load off the list.
7. A slice reads each page that it needs once, in order, and no other page that the catalog names.
8. Totals are exact. Damaged data gives an error, and not a wrong number, and a slice or a total
   that fails on the cube's data prints nothing. A damaged or lost record of loads is never taken
   for an empty one. The limit is that an older copy of a page, or another cube's, isn't noticed.
9. Ties aside, which numbered weeks are in a range never depends on when they were loaded.
10. Recovery never mixes any of a killed change into a restored backup, within the limits that
    README.md gives.
11. No command holds the cube while it waits for its input or for its output to be read.
12. Later changes never keep a waiting query out, nor later queries a waiting change.
13. Whether a load or a `forget` works or fails, the files keep their mode and group. If they can't,
    it exits with 3 and changes nothing.

## Other rules that a user would notice
**Names and sizes**
- A cube has from 1 to 64 dimensions, fixed when it's created. With two members each, 64 would
  already be larger than any file.
- Names, labels and the IDs of loads are compared exactly. They're UTF-8, aren't empty, and have no
  character below a space, such as a tab or a line break. A dimension's name can't be `count` or
  contain `=`.
- A count is a whole number from 0 to 2^63 - 1. Totals may be larger.
- An extension that the disk has no room for is refused before anything is written.

**Batches and loads**
- A batch's first line names every dimension and `count`, in any order, and no other column. `add`
  and `set` refuse an unknown label.
- `add` sums the rows for one cell, and only the result has to be in range. So a row may subtract,
  but no count may end below zero. `set` refuses two rows for one cell.
- A load is checked before it's compared with the record. So a bad row, an empty batch or an unknown
  dimension after `--grow` is reported as such, even if the ID has been used.
- A repeat's numbers are compared by value, so it may have `+07` for `7`. A repeat that can't print
  exits with 3, since it applied nothing.
- The record keeps forgotten loads, so `forget` makes it a little larger. A repeat of one is told to
  use a new ID. But if a later load with that ID is on the list, it's refused like any other rows.

**Queries**
- With several `--from` or `--to` for one dimension, a member has to be within each. The query is
  refused if any `--to` is before any `--from`.
- Subtotals include zeros, and are in the order of `--by` and then of growth. A selection with no
  cells has a total of 0 and no subtotals.
- A slice is in the order of addresses. It keeps its rows nowhere that another user can read or that
  outlasts a kill.

**Damage and clearing up**
- Only `load`, `loads` and `forget` read the record of loads, so the other commands still work if
  it's damaged.
- Counts past the catalog's last page are reported even before a mistake in a filter. `plan`,
  `info`, `members` and `locate` still answer for the members that the catalog has.
- A change that's killed while it saves a file leaves a hidden draft in the folder. That's never
  read, and takes up room until the next change.
- A backup from before the first load has no record of loads. If it's copied over a cube that has
  one, `load`, `loads` and `forget` report damage, though a change may first remove drafts.

**Permissions**
- The journal gets the same permissions as `cells`, and so does the record of loads when it's made.
  After that the record keeps its own, and a file that's replaced loses any set-ID or sticky bit. A
  load or a `forget` needs permission to write the catalog and the record. That's checked, along
  with their groups, once it's known not to be a repeat, and before its counts' range is.

**Waiting**
- Changes that wait together go in no set order, and in silence. A query's notice is
  `cube: waiting for a change to finish`. To keep rule 11, the query is out of the line while it
  writes that, so a later change can go first if the cube is free just then.

**Speed**
- Apart from writing new pages, a load of 5 million rows should take at most twice the time and
  memory of an `add`. The record doesn't grow with a batch's size, and 10,000 loads should add under
  10 ms to a total.
- A slice of ten million rows should take under a second, and under 400 MB. README.md names the
  shapes of cube that miss this.
