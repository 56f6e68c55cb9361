// Lines up two sets of bins. Cutting each at the other's edges means that nothing is resampled.

part of bins

// For each of its bins, an alignment has the piece that says where that bin came from.
internal data Alignment { bins: Bins, pieces: List<Piece> }

// The index of a bin on each side. `other` is -1 below the other side's range, and its count of
// bins above that range.
internal data Piece { own: Int, other: Int }

// Cuts these bins at each edge of `other` that's inside their range.
internal fn Bins.align(self, other: Bins) -> Alignment {
  claim result.bins.range() == @range()
  claim result.pieces.size == result.bins.count()
  claim every i, piece in result.pieces {
    0 <= piece.own < @count()
      and @encloses(piece.own, result.bins.edges[i], result.bins.edges[i + 1])
      and other.encloses(piece.other, result.bins.edges[i], result.bins.edges[i + 1])
  }

  var edges: List<F64> = [@edges[0]], pieces = List<Piece>()
  edges.reserve(@count())
  pieces.reserve(@count())
  var own = 0, next_cut = other.edges.partition_point(edge => edge <= @edges[0])
  while own < @count() {
    decreases @count() - own + other.edges.size - next_cut

    // The last edge so far is inside the current bin of each side.
    invariant @is_in(own, edges[pieces.size]) and edges[pieces.size] <= @edges[@count()]
    invariant other.is_in(next_cut - 1, edges[pieces.size])

    pieces.push(Piece { own, other: next_cut - 1 })
    end = @edges[own + 1]
    if other.edges.get(next_cut) is some(cut) and cut <= end {
      edges.push(cut)
      next_cut += 1
      if cut == end { own += 1 }
    } else {
      edges.push(end)
      own += 1
    }
  }

  Alignment { bins: Bins { edges }, pieces }
}

// Takes the index of a bin's first piece, and returns the index after its last.
internal fn Alignment.end_of_bin(self, start: Int) -> Int {
  require 0 <= start < @pieces.size

  claim start < result <= @pieces.size and @pieces[result - 1].own == @pieces[start].own
  claim result == @pieces.size or @pieces[result].own != @pieces[start].own

  var end = start + 1
  while end < @pieces.size and @pieces[end].own == @pieces[start].own { end += 1 }
  end
}

// These two count what's below the range as bin -1, and what's above it as one more bin.
internal spec fn Bins.is_in(self, index: Int, wavelength: F64) -> Bool {
  -1 <= index <= @count()
    and (index == -1 or @edges[index] <= wavelength)
    and (index == @count() or wavelength < @edges[index + 1])
}

internal spec fn Bins.encloses(self, index: Int, low: F64, high: F64) -> Bool {
  -1 <= index <= @count()
    and (index == -1 or @edges[index] <= low)
    and (index == @count() or high <= @edges[index + 1])
}
