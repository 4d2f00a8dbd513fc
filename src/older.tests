// The example as earlier versions of the program had it, for other tests.
import json
import ./study { Study }

// As it was saved before studies had a zero year.
pub const first_file = """
  \{"layers": [
    \{"name": "Marine clay", "soil": "clay", "thickness": 14.00, "stiffness": 4.00,
      "drainage": 1.500, "rebound": 10, "preload": 2.00},
    \{"name": "Upper sand", "soil": "sand", "thickness": 12.00, "stiffness": 80.00,
      "drainage": 100000.000, "rebound": 10, "preload": 0.00},
    \{"name": "Thin clay", "soil": "clay", "thickness": 4.00, "stiffness": 8.00,
      "drainage": 3.000, "rebound": 10, "preload": 3.00},
    \{"name": "Middle sand", "soil": "sand", "thickness": 20.00, "stiffness": 150.00,
      "drainage": 100000.000, "rebound": 10, "preload": 0.00},
    \{"name": "Deep clay", "soil": "clay", "thickness": 40.00, "stiffness": 14.00,
      "drainage": 4.000, "rebound": 10, "preload": 5.00},
    \{"name": "Deep sand", "soil": "sand", "thickness": 30.00, "stiffness": 250.00,
      "drainage": 100000.000, "rebound": 10, "preload": 0.00}],
  "scenarios": ["Keep pumping", "Hold at 2000", "Refill"],
  "readings": [
    \{"year": 1975, "depths": [3.00, 3.00, 3.00]},
    \{"year": 1982, "measured": 80, "depths": [9.00, 9.00, 9.00]},
    \{"year": 1991, "measured": 450, "depths": [21.00, 21.00, 21.00]},
    \{"year": 1997, "measured": 810, "depths": [null, null, null]},
    \{"year": 2000, "depths": [33.00, 33.00, 33.00]},
    \{"year": 2007, "measured": 1390, "depths": [41.00, 33.00, 41.00]},
    \{"year": 2015, "measured": 1930, "depths": [47.00, null, 47.00]},
    \{"year": 2020, "measured": 2180, "depths": [50.00, null, 44.00]},
    \{"year": 2025, "measured": 2470, "depths": [53.00, null, 36.00]},
    \{"year": 2045, "depths": [null, null, 3.00]},
    \{"year": 2070, "depths": [70.00, null, null]}]}
  """

// As it was saved before studies had wells.
pub fn second_file() -> Text {
  `{"stet_version": 2, ` + first_file[1..first_file.size - 1] + `, "zero_year": 1975}`
}

pub fn example() -> Study { json.decode_saved<Study>(second_file()) }
