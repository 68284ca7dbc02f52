// What a section of weights stores for each of its cells.
part of means

spec fn Section.cover(self, cell: Int) -> Cover {
  entry = @entries.get(cell) else Entry {}
  is_stored = entry.start <= entry.end <= @patches.size
  Cover {
    first: entry.first_source,
    patches: if is_stored { @patches[entry.start..entry.end] } else { [] },
  }
}

spec fn Section.is_whole(self) -> Bool {
  every entry in @entries { entry.start <= entry.end <= @patches.size }
}

spec fn Section.is_found(self, first: Int, source: Mesh, destination: Mesh) -> Bool {
  @is_whole() and every i: Int { is_well_covered(first + i, @cover(i), source, destination) }
}

spec fn is_made_of(cover: Cover, pieces: [Piece]) -> Bool {
  cover.patches.size == pieces.size
    and every i, patch in cover.patches { cover.source_of(patch) == pieces[i].cell }
}
