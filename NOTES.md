# Notes

## Open questions about the spec
None.

## Rules that must always hold
1. Growing a dimension never changes an existing cell's address.
2. No two cells share an address.
3. New cells read as zero, even after a kill during growth.
4. A batch is applied whole or not at all, and one that was reported as done is never lost.
5. A slice reads each page that it needs once, in order, and no other page that the catalog names.
6. Totals are exact. Damaged data gives an error, and not a wrong number. The limit is that an older
   copy of a page, or another cube's page, isn't noticed.
7. A batch whose last line is unfinished changes no count.
8. No command holds the cube while it waits for its input or for its output to be read.
9. A slice or a total that fails on the cube's data prints nothing.
10. Later changes never keep a waiting query out, nor later queries a waiting change.
11. However often a load is repeated, killed or run at the same time, its rows are counted at most
    once, and exactly once if any run succeeded. That still holds after it's forgotten.
12. A load's members, counts and record appear together or not at all.
13. A damaged or lost record of loads gives an error, and is never taken for an empty one.
14. A command that exits with 1 to 4 has applied no batch and no load, and has forgotten no load.
15. Forgetting a load changes no count and no member, and takes no other load off the list.
16. After a `forget` that's cut off, the load is either on the list or off it, and no command reports
    damage.
17. Ties aside, which numbered weeks are in a range never depends on when they were loaded.
18. Recovery never mixes a killed change's leftovers into a restored backup, within the limits that
    README.md gives. A cube that was only cut off still recovers, whichever version left it.
19. Whether a load or a `forget` works or fails, the files keep their mode and group. If they can't,
    it exits with 3 and changes nothing.

## Other rules that a user would notice
- A count is a whole number from 0 to 2^63 - 1. Totals may be larger.
- A batch's first line names every dimension and `count`, in any order, and no other column.
- `add` sums the rows for one cell, and only the result has to be in range. So a row may subtract,
  but no count may end below zero. `set` refuses two rows for one cell.
- A batch that names an unknown label is refused, unless it's a load that may grow that dimension.
- A load's ID follows the rules for labels.
- A load is checked before it's compared with the record. So a bad row, an empty batch or an unknown
  dimension after `--grow` is reported as such, even if the ID has been used.
- Numbers are compared by value, so a repeat may have `+07` for `7`.
- A repeat that can't print exits with 3, since it applied nothing.
- `forget` takes a load off the list, and frees its ID for other rows, whose load goes at the end of
  the list. It refuses an ID that isn't on the list, which includes one that no load could have.
- A repeat of a forgotten load is refused, and told to use a new ID. If a later load with that ID is
  on the list, it's refused like any other rows under that ID.
- The record keeps forgotten loads, to know their repeats, so `forget` makes it a little larger.
- Only `load`, `loads` and `forget` read the record of loads, so the other commands still work if
  it's damaged.
- Apart from writing new pages, a load of 5 million rows should take at most twice the time and
  memory of an `add`. The record doesn't grow with a batch's size, and 10,000 loads should add under
  10 ms to a total.
- A cube has from 1 to 64 dimensions, fixed when it's created. With two members each, 64 would
  already be larger than any file.
- Names and labels are compared exactly. They're UTF-8, aren't empty, and have no character below a
  space, such as a tab or a line break. A dimension's name can't be `count` or contain `=`.
- Members can't be removed or renamed.
- A query that names an unknown dimension or label, or a range that ends before it starts, is refused.
- With several `--from` or `--to` for one dimension, a member has to be within each. The query is
  refused if any `--to` is before any `--from`.
- Subtotals include zeros, and are in the order of `--by` and then of growth. A selection with no
  cells has a total of 0 and no subtotals. A slice is in the order of addresses.
- A slice keeps its rows nowhere that another user can read or that outlasts a kill. Ten million
  rows should take under a second, and under 400 MB.
- An extension that the disk has no room for is refused before anything is written.
- If `cells` has counts past the catalog's last page, as when an older catalog has been put back,
  every change, total, slice and `loads` reports damage, even before a mistake in its filter. The
  other queries still answer for the members that the catalog has. What a killed extension or load
  leaves is no damage, but each total, slice and `loads` reads it until the next change clears it up.
- The journal gets the same permissions as `cells`, and so does the record of loads when it's made.
  After that the record keeps its own. A file that's replaced loses any set-ID or sticky bit.
- A load or a `forget` needs permission to write the catalog and the record. That's checked, along
  with their groups, once it's known not to be a repeat, and before its counts' range is.
- A batch, a load or a `forget` that's killed while it saves a file leaves a hidden,
  unfinished copy in the folder. That's never read, and takes up room until the next change.
- A backup from before the first load has no record of loads. If it's copied over a cube that has
  one, `load`, `loads` and `forget` report damage, though a change may first remove unfinished
  copies.
- A query needs only permission to read. But after a batch, a load or a `forget` was cut off, it
  needs permission to write too, since it has to roll that back or remove its journal.
- Changes that wait together go in no set order. One that's suspended while it waits, as by Ctrl-Z,
  holds up later queries until it's resumed or killed. A query that's suspended while it waits holds
  up later changes in the same way.
- A change waits in silence. A query that has waited 10 s, for changes that are running or waiting,
  says `cube: waiting for a change to finish` once. To keep rule 8, it's out of the line while it
  writes that, so a later change can go first if the cube is free just then.
