// Finds the sites near a place without looking at all of them.
//
// The sites are sorted by their cell on the first axis, then by that on the second, and so on, so
// the sites of a cell are a range of indexes. Empty cells take no memory and are never visited,
// which keeps far outliers and many axes cheap.

import parallel

// Places are measured in widths. This is a power of two, so dividing by it doesn't round.
const cell_side = 2.0

// Looking at this many sites costs less than narrowing them down on another axis.
const few_sites = 32

// The weight only pulls, so it may round. The exact totals come from the points themselves.
pub data Site { place: List<F64>, weight: F64 }

// The sites from index `start` up to `end`, and a lower bound on their squared distance.
pub data Span { start: Size, end: Size, squared_gap: F64 }

pub type Grid {
  // Each axis has a column, so that a loop over a span reads neighboring memory.
  pub readonly columns: List<List<F64>>,
  pub readonly weights: List<F64>,
  // The index that each site had in the list that the grid was made from.
  pub readonly origins: List<Size>,
}
  where origins.size == weights.size
    and columns.all(column => column.size == weights.size)
    and origins.all(origin => origin < weights.size)

pub fn Grid.new(sites: [Site], dimensions: Size) -> Grid {
  proved require have_dimensions(sites, dimensions)

  claim result.columns.size == dimensions and result.weights.size == sites.size

  origins = order_by_cell(sites, dimensions, cell_side)
  Grid {
    columns: List.filled_by(dimensions, axis => origins.map(index => sites[index].place[axis])),
    weights: origins.map(index => sites[index].weight),
    origins,
  }
}

// Returns spans that don't overlap, and that hold every site closer than `radius` to the place.
// They may hold other sites too.
pub fn Grid.spans_near(self, place: [F64], radius: F64) -> List<Span> {
  require place.size == @columns.size

  claim result.all(span => span.end <= @weights.size)

  var spans: List<Span> = [Span { start: 0, end: @weights.size, squared_gap: 0.0 }]
  for axis, column in @columns {
    var narrowed = List<Span>()
    for span in spans {
      if span.end - span.start <= few_sites {
        narrowed.push(span)
        continue
      }

      inside = trim(span, column, place[axis], radius)
      if axis == @columns.size - 1 {
        narrowed.push(inside)
      } else {
        split_by_cell(inside, column, place[axis], edit narrowed)
      }
    }

    spans = narrowed
  }

  spans
}

// Returns the original index of each site that's closer than `radius` to the place.
pub fn Grid.neighbors(self, place: [F64], radius: F64) -> List<Size> {
  require place.size == @columns.size

  claim result.all(index => index < @weights.size)

  var found = List<Size>()
  for span in @spans_near(place, radius) {
    for site in span.start..span.end {
      var squared_distance = 0.0
      for axis, column in @columns { squared_distance += squared(column[site] - place[axis]) }
      if squared_distance < squared(radius) { found.push(@origins[site]) }
    }
  }

  found
}

// Drops the cells at either end of a span that are too far from x on the column's axis.
fn trim(span: Span, column: [F64], x: F64, radius: F64) -> Span {
  require span.start <= span.end <= column.size

  claim result.end <= span.end

  // Rounding can take the gap just past the radius.
  slack = max(squared(radius) - span.squared_gap, 0.0).sqrt()
  first_cell = cell_of(x - slack, cell_side)
  next_cell = cell_after(cell_of(x + slack, cell_side))
  values = column[span.start..span.end]
  Span {
    ..span,
    start: span.start + values.partition_point(value => value / cell_side < first_cell),
    end: span.start + values.partition_point(value => value / cell_side < next_cell),
  }
}

// Adds a span for each occupied cell on the column's axis.
fn split_by_cell(span: Span, column: [F64], x: F64, edit parts: List<Span>) {
  proved require span.end <= column.size, parts.all(part => part.end <= column.size)

  claim parts.all(part => part.end <= column.size)

  var start = span.start
  while start < span.end {
    decreases span.end - start

    cell = cell_of(column[start], cell_side)
    later = column[start + 1..span.end]
    next_cell = cell_after(cell)
    end = start + 1 + later.partition_point(value => value / cell_side < next_cell)
    gap = max(max(cell * cell_side - x, x - (cell + 1.0) * cell_side), 0.0)
    parts.push(Span { start, end, squared_gap: span.squared_gap + squared(gap) })
    start = end
  }
}

// Sites that stand in for others, and the index of the one that stands in for each.
pub data Pools { sites: List<Site>, pool_of: List<Size> }

// Replaces the sites in each cell of the given side by one at their center of weight. With no side,
// it only joins sites that are at the very same place.
pub fn pool(sites: [Site], dimensions: Size, side: F64?) -> Pools {
  proved require have_dimensions(sites, dimensions)

  claim have_dimensions(result.sites, dimensions)
  claim result.pool_of.size == sites.size and result.pool_of.all(index => index < result.sites.size)

  var pools = Pools { sites: [], pool_of: List.filled(sites.size, 0) }
  order = order_by_cell(sites, dimensions, side else cell_side)
  for position, index in order {
    invariant pools.pool_of.all(pool => pool == 0 or pool < pools.sites.size)

    site = sites[index]
    if position > 0 and share_a_pool(sites[order[position - 1]], site, side) {
      pools.sites[pools.sites.size - 1].absorb(site)
    } else {
      pools.sites.push(site)
    }

    pools.pool_of[index] = pools.sites.size - 1
  }

  pools
}

// Returns the sites' center of weight, or none if there are no sites.
pub fn center_of(sites: [Site], dimensions: Size) -> List<F64>? {
  proved require have_dimensions(sites, dimensions)

  claim if result is some(place) { place.size == dimensions }

  var center = copy try sites.first()
  for site in sites[1..] { center.absorb(site) }
  center.place
}

fn share_a_pool(a: Site, b: Site, side: F64?) -> Bool {
  require a.place.size == b.place.size

  size = side else return a.place == b.place
  for axis, x in a.place {
    if cell_of(x, size) != cell_of(b.place[axis], size) { return false }
  }

  true
}

fn Site.absorb(edit self, other: Site) {
  require @place.size == other.place.size

  claim @place.size == other.place.size

  if other.weight == 0.0 { return }

  // Moving all the way from a weightless site's place would round, and so let it change the pool's.
  if @weight == 0.0 { @place = other.place }
  @weight += other.weight
  share = other.weight / @weight
  for axis, edit x in @place { x += (other.place[axis] - x) * share }
}

// Ties are broken by place and weight, so that no sum depends on the order of the input.
fn order_by_cell(sites: [Site], dimensions: Size, side: F64) -> List<Size> {
  proved require have_dimensions(sites, dimensions)

  claim result.size == sites.size and result.all(index => index < sites.size)

  var order = List<Size>.filled_by(sites.size, index => index)
  parallel.sort_with(edit order, (a, b) => {
    // The prover doesn't know which items a parallel sort passes to its comparison.
    if max(a, b) >= sites.size or sites[a].place.size != sites[b].place.size {
      panic("the sort only compares the indexes that it was given")
    }

    comes_before(sites[a], sites[b], side)
  })

  order
}

fn comes_before(a: Site, b: Site, side: F64) -> Bool {
  require a.place.size == b.place.size

  for axis, x in a.place {
    (cell, other_cell) = (cell_of(x, side), cell_of(b.place[axis], side))
    if cell != other_cell { return cell < other_cell }
  }

  for axis, x in a.place {
    if x != b.place[axis] { return x < b.place[axis] }
  }

  a.weight < b.weight
}

// A cell's number stays a float, since a far outlier's may not fit in an Int.
fn cell_of(x: F64, side: F64) -> F64 { (x / side).floor() }

// A search compares values with this, which spares it a `floor` for each. Far from 0, adding 1 is
// lost to rounding, and the next float is the next cell.
fn cell_after(cell: F64) -> F64 {
  if cell.abs() < 1e15 { cell + 1.0 } else { cell.nextafter(F64.infinity()).ceil() }
}

fn squared(x: F64) -> F64 { x * x }

pub spec fn have_dimensions(sites: [Site], dimensions: Int) -> Bool {
  every site in sites { site.place.size == dimensions }
}
