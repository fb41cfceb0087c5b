// Facts about sorted rows.
part of batch

proof fn cell_has_just_these_rows(changes: Batch, address: Int, first: Int, end: Int) {
  require 0 <= first <= end <= changes.rows.size
  require every i, row in changes.rows { (row.address == address) == (first <= i < end) }
  claim changes.row_count(address) == end - first
  claim changes.rows.sum(row => if row.address == address { row.amount } else { 0 })
    == changes.rows[first..end].sum(row => row.amount)
}
