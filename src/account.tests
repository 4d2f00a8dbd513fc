import ./stratum { Load }

// Returns the account of layers that drain at once, under these drops in meters.
fn after_drops(layers: [Layer], drops: [Int]) -> Account {
  var account = Account.new(layers)
  for meters in drops {
    account.add_year(List.filled(layers.size, Loading.even(Load(meters * 1_000_000))))
  }

  account
}

test "when the water returns, the sand comes back and most of the clay doesn't" {
  account = after_drops([Layer.typical(:sand), Layer.typical(:clay)], [10, 0])
  expect account.entries.map(entry => entry.surface.total) == [0, 206, 177]
  expect account.latest().layers == [
    Share { change: -10, total: 0, permanent: 0 },
    Share { change: -19, total: 177, permanent: 176 },
  ]
}

test "many thin layers sink as far as one thick one" {
  thin = Layer { ..Layer.typical(:sand), thickness: 0.1 }
  expect after_drops(List.filled(100, thin), [10]).latest().surface.total == 10
}

test "with no layers, nothing moves" { expect after_drops([], [10]).latest().surface == Share {} }
