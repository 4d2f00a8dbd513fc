const clay = Layer { ..Layer.typical(:clay), well: 9 }

fn sand(well: Size) -> Layer { Layer { ..Layer.typical(:sand), well } }

fn all_faces(layers: [Layer]) -> List<(Int, Int)> {
  List
    .filled_by(layers.size, row => Faces.of(layers, row))
    .map(faces => (Int(faces.top), Int(faces.bottom)))
}

expect all_faces([clay, clay]) == [(0, 0), (0, 0)]
expect all_faces([clay, sand(1), clay]) == [(0, 1), (1, 1), (1, 1)]

expect all_faces([sand(1), sand(2), clay, clay, sand(0), sand(3)])
  == [(1, 1), (2, 2), (2, 0), (2, 0), (0, 0), (3, 3)]
