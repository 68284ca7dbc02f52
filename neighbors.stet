// Finds the cells of a mesh whose bounds overlap a given cell's.
//
// Cells with consecutive numbers usually lie together, so they're indexed and looked up a cluster
// at a time. In a mesh that's numbered in no order, each cluster has just one cell.
import masks
import parallel
import ./boxes { Bounds, BoxTree, Node, fanout }
import ./geometry { Corner, max_extent }
import ./mesh { Cell, Mesh, Stretch, list_cells, page_size }

// Calls `visit` with the bounds and the cells of each of a page's clusters, in order. `cells` is
// only there to be reused.
inline fn each_cluster(mesh: Mesh, page: Int, edit cells: List<Cell>, visit: fn(Bounds, [Cell])) {
  list_cells(mesh, page, edit cells)
  var start = 0
  while start < cells.size {
    (bounds, end) = cluster_at(cells, start)
    visit(bounds, cells[start..end])
    start = end
  }
}

// Returns the bounds and the end of the cluster that begins at `start`, among a page's cells.
inline fn cluster_at(cells: [Cell], start: Size) -> (Bounds, Size) {
  claim start < result.1 <= cells.size

  var bounds = cells[start].bounds, end = start + 1
  while end < cells.size {
    // A cell joins a cluster unless that would add far more than its own area.
    joined = bounds.join(cells[end].bounds)
    if (joined.area() - bounds.area()) / 8 > cells[end].bounds.area() { break }
    (bounds, end) = (joined, end + 1)
  }

  (bounds, end)
}

// Box i of the tree is that of cluster i, and the clusters are in the order of their cells.
pub type Index { clusters: List<Stretch>, tree: BoxTree }

const index_parts = 64

// The clusters of some consecutive pages and the box of each, with a list to reuse for their cells.
data IndexPart { clusters: List<Stretch> = [], boxes: List<Bounds> = [], cells: List<Cell> = [] }

pub fn Index.new(mesh: Mesh) -> Index {
  pages = mesh.size().ceil_div(page_size)
  IndexPart { clusters, boxes, .. } = parallel.fold(
    pages,
    (pages / 64).clamp(1, index_parts),
    IndexPart {},
    (edit found, page) => each_cluster(mesh, page, edit found.cells, (bounds, cluster) => {
      found.clusters.push(Stretch.new(mesh, cluster[0], cluster[cluster.size - 1]))
      found.boxes.push(bounds)
    }),
    (edit found, take later) => {
      found.clusters.extend(later.clusters)
      found.boxes.extend(later.boxes)
    },
  )

  Index { clusters, tree: BoxTree.new(boxes) }
}

// A cell whose bounds overlap another's, and the step between the southwest corners of the two. A
// wide cell may be a neighbor twice, once at each end.
pub data Neighbor { cell: u32, shape: Size, offset: Corner }

// Holds the lists that one thread reuses as it looks for neighbors.
pub type Search {
  cells: List<Cell> = [],
  neighborhood: Neighborhood = Neighborhood {},
  neighbors: List<Neighbor> = [],
}

pub fn Search.new() -> Search { Search {} }

// Calls `visit` with each unmasked cell of a page in turn, and its neighbors in the indexed mesh.
pub inline fn Search.each_cell(
  edit self,
  own_mesh: Mesh,
  page: Int,
  mesh: Mesh,
  index: Index,
  visit: fn(Cell, [Neighbor]),
) {
  each_cluster(own_mesh, page, edit @cells, (bounds, cluster) => {
    @neighborhood.move_to(bounds, mesh, index)
    for cell in cluster {
      @neighborhood.find(cell.bounds, edit @neighbors)
      visit(cell, @neighbors)
    }
  })
}

// The cells that are near one cluster, in the order of their numbers. Their bounds are kept side by
// side too, to be tested many at a time.
type Neighborhood { clusters: List<u32> = [], cells: List<Cell> = [], nodes: List<Node> = [] }

spec fn Neighborhood.is_open_in(self, mesh: Mesh) -> Bool {
  every cell in @cells { mesh.is_open(cell.number) }
}

pub spec fn is_among(neighbors: [Neighbor], cell: Int) -> Bool {
  any neighbor in neighbors { neighbor.cell == cell }
}

// Moves a box east by up to a map's width either way. A neighborhood measures x from `max_extent`,
// so that the result fits in 32 bits.
fn shifted(box: Bounds, shift: Int) -> Bounds {
  Bounds {
    ..box,
    west: i32(box.west + shift - max_extent),
    east: i32(box.east + shift - max_extent),
  }
}

// Collects the cells of a mesh whose bounds overlap these.
fn Neighborhood.move_to(edit self, bounds: Bounds, mesh: Mesh, index: Index) {
  claim @is_open_in(mesh)

  @cells.clear()
  @collect(bounds, 0, mesh, index)
  in_order = @cells.size

  // Every cell starts on the map and is no wider than it, so these are the only other shifts that
  // can bring two together.
  @collect(bounds, -mesh.width, mesh, index)
  @collect(bounds, mesh.width, mesh, index)
  if @cells.size > in_order { @cells.sort_with((a, b) => a.number < b.number) }

  while @nodes.size * fanout < @cells.size { @nodes.push(Node.of([])) }
  for i, cell in @cells { @nodes[i / fanout].set(i % fanout, cell.bounds) }
}

fn Neighborhood.collect(edit self, bounds: Bounds, shift: Int, mesh: Mesh, index: Index) {
  require -max_extent <= shift <= max_extent
  proved require @is_open_in(mesh)
  claim @is_open_in(mesh)

  index.tree.find(bounds, shift, edit @clusters)
  @clusters.sort()
  wanted = shifted(bounds, 0)
  for number in @clusters {
    invariant @is_open_in(mesh)

    index.clusters[number].each_cell(mesh, cell => {
      moved = shifted(cell.bounds, shift)
      if moved.overlaps(wanted) { @cells.push(Cell { ..cell, bounds: moved }) }
    })
  }
}

// Replaces `found` with the neighbors of a cell that's within the neighborhood's bounds, in order.
inline fn Neighborhood.find(self, bounds: Bounds, edit found: List<Neighbor>) {
  claim every neighbor in found {
    any cell in @cells { cell.number == neighbor.cell }
  }

  found.clear()
  wanted = shifted(bounds, 0)
  for start in 0..@cells.size by 64 {
    count = min(@cells.size - start, 64)
    var hits: u64 = 0
    for i, node in @nodes[start / fanout..(start + count).ceil_div(fanout)] {
      hits |= u64(node.overlapping(wanted)) << (i * fanout)
    }

    // The last node may still have boxes from an earlier cluster.
    hits &= u64.max_value() >> (64 - count)
    while hits != 0 {
      cell = @cells[start + masks.first_set_bit(hits)]
      hits = masks.clear_first_set_bit(hits)
      offset = Corner { x: cell.bounds.west - wanted.west, y: cell.bounds.south - wanted.south }
      found.push(Neighbor { cell: cell.number, shape: cell.shape, offset })
    }
  }
}
