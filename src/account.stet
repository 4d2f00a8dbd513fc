// The year-by-year figures that are shown and saved, in whole millimeters. Sinking is positive.
import ./layer { Layer }
import ./rounding
import ./stratum { Loading, Stratum }

// What one layer, or the surface, has done by the end of a year.
pub data Share {
  // In that year alone.
  change: Int = 0,
  // Since the first year.
  total: Int = 0,
  // The part of the total that never comes back. It's rounded down, so that it's never overstated.
  permanent: Int = 0,
}

pub table Measure | title: Str {
  change          | "Sinking in each year, mm"
  total           | "Sinking since the first year, mm"
  permanent       | "Permanent compaction since the first year, mm"
}

pub fn Measure.of(self, share: Share) -> Int {
  match self {
    :change => share.change
    :total => share.total
    :permanent => share.permanent
  }
}

// One year of the account.
pub data Entry { surface: Share, layers: List<Share> }

pub type Account { pub readonly strata: List<Stratum>, pub readonly entries: List<Entry> }
  claim @entries.size > 0
  claim every share in @entries[0].layers { share == Share {} }
  claim every entry in @entries { entry.layers.size == @strata.size and adds_up(entry) }
  claim every year in 1..@entries.size { follows(@entries[year], @entries[year - 1]) }
  claim every entry in @entries { spares_sand(entry, @strata) }
  claim describes(@entries[@entries.size - 1], @strata)
  claim is_nearest(@entries[@entries.size - 1], @strata)

// The layers' figures add up to the surface's.
spec fn adds_up(entry: Entry) -> Bool {
  entry.layers.sum(share => share.change) == entry.surface.change
    and entry.layers.sum(share => share.total) == entry.surface.total
    and entry.layers.sum(share => share.permanent) == entry.surface.permanent
}

// No layer has less permanent compaction than the year before, and its change is the difference
// between the two totals.
spec fn follows(entry: Entry, previous: Entry) -> Bool {
  entry.layers.size == previous.layers.size and every at in 0..entry.layers.size {
    entry.layers[at].permanent >= previous.layers[at].permanent
      and entry.layers[at].change == entry.layers[at].total - previous.layers[at].total
  }
}

// No sand has any permanent compaction.
spec fn spares_sand(entry: Entry, strata: [Stratum]) -> Bool {
  entry.layers.size == strata.size and every at in 0..strata.size {
    if strata[at].layer.soil is :sand { entry.layers[at].permanent == 0 }
  }
}

// Each layer's figures are less than a millimeter from what was calculated for it.
spec fn describes(entry: Entry, strata: [Stratum]) -> Bool {
  entry.layers.size == strata.size and every at in 0..strata.size {
    0 <= strata[at].permanent() - entry.layers[at].permanent * 1000 < 1000
      and -1000 < strata[at].total() - entry.layers[at].total * 1000 < 1000
  }
}

// However many layers were rounded, the surface is right to the nearest millimeter.
spec fn is_nearest(entry: Entry, strata: [Stratum]) -> Bool {
  -500 <= strata.sum(stratum => stratum.total()) - entry.surface.total * 1000 < 500
}

// Returns an account with just the first year, in which nothing has moved.
pub fn Account.new(layers: [Layer]) -> Account {
  claim result.entries.size == 1 and result.is_for(layers)

  first = Entry { surface: Share {}, layers: List.filled(layers.size, Share {}) }
  Account { strata: layers.map(layer => Stratum.new(layer)), entries: [first] }
}

// The account has these layers, in this order.
pub spec fn Account.is_for(self, layers: [Layer]) -> Bool {
  @strata.size == layers.size and every at in 0..layers.size { @strata[at].layer == layers[at] }
}

pub fn Account.latest(self) -> read Entry { @entries[@entries.size - 1] }

// Adds a year that leaves the layers with these loadings.
pub fn Account.add_year(edit self, loadings: [Loading]) {
  require loadings.size == @strata.size

  // Earlier years stay as they were.
  claim @entries.size == (old @entries).size + 1 and @entries[..@entries.size - 1] == old @entries

  // Each layer takes its own loading, and its permanent figure only grows if that's new to it.
  claim @strata.size == loadings.size
    and every at, before in old @strata { @strata[at].has_taken(loadings[at], before) }
  claim every at, before in old @strata {
    if before.has_known(loadings[at]) {
      @latest().layers[at].permanent == (old self).latest().layers[at].permanent
    }
  }

  for at, edit stratum in @strata { stratum.bear(loadings[at]) }
  entry = entry_after(@entries[@entries.size - 1], @strata)
  @entries.push(entry)
}

// Returns the entry for layers that have come to be as `strata` are since `previous`.
pub fn entry_after(previous: Entry, strata: [Stratum]) -> Entry {
  require previous.layers.size == strata.size
  claim adds_up(result) and describes(result, strata) and is_nearest(result, strata)
  claim every at in 0..strata.size {
    result.layers[at].change == result.layers[at].total - previous.layers[at].total
  }

  totals = rounding.share_out(
    strata.map(stratum => stratum.total()),
    previous.layers.map(share => share.total),
  )

  var surface = Share {}, layers = List<Share>()
  for at, stratum in strata {
    share = Share {
      change: totals[at] - previous.layers[at].total,
      total: totals[at],
      permanent: stratum.permanent() / 1000,
    }

    layers.push(share)
    surface.change += share.change
    surface.total += share.total
    surface.permanent += share.permanent
  }

  Entry { surface, layers }
}
