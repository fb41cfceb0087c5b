# Notes

## Open questions about the spec
- **May a count go down?** The spec only says that batches update cells. A row may subtract, so that
  a mistake can be corrected, but a batch that would leave a cell below zero is refused.
- **Should a batch grow the cube when it names a new label?** It doesn't: it's refused, since a
  label can never be removed and a typing mistake would stay for good.

## Rules that must always hold
1. Growing a dimension never changes an existing cell's address.
2. No two cells share an address.
3. New cells read as zero, even after a kill during growth.
4. A batch is applied whole or not at all, and one that was reported as done is never lost.
5. A slice reads each page that it needs once, in order, and no other page.
6. Totals are exact. Damaged data gives an error, and not a wrong number.
