// Facts about replaying a history.
part of catalog

proof fn slabs_decide_the_catalog(a: Catalog, b: Catalog) {
  require a.is_start_of(b), a.layout.slabs.size == b.layout.slabs.size
  claim a.is_same_as(b)

  // The same layout has the same number of members, so neither catalog has more labels.
  layout.slabs_decide_the_layout(a.layout, b.layout)
}
