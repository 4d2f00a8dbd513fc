fn with_one_clay() -> Study {
  var study = Study.new()
  study.layers.push(Layer.typical(:clay))
  study
}

// Returns how the cell reads after this is typed, or none if it's refused.
fn after_typing(target: Target, typed: Str) -> Text? {
  var study = with_one_clay()
  target.set(edit study, typed) catch _ {
    expect study == with_one_clay()
    return none
  }

  target.text(study)
}

test "each of a layer's numbers is accepted to the ends of its range, and no further" {
  (field, below, least, most, above) = each(
    (LayerField.thickness, "0", "0.01", "1000", "1000.01"),
    (LayerField.stiffness, "0.09", "0.1", "100000", "100000.01"),
    (LayerField.drainage, "0", "0.001", "1000000", "1000000.001"),
    (LayerField.rebound, "-1", "0", "100", "101"),
    (LayerField.preload, "-0.01", "0", "1000", "1000.01"),
  )
  target: Target = :layer(0, field)
  expect after_typing(target, least) == least and after_typing(target, most) == most
  expect after_typing(target, below) is none and after_typing(target, above) is none
}

test "a number is never rounded or guessed at" {
  expect after_typing(:layer(0, :thickness), each("", "1.234", "1,5", "NaN", "2 m", "-")) is none
  expect after_typing(:layer(0, :thickness), " 2.50 ") == "2.5"
}

test "a name can't be blank" {
  expect after_typing(:layer(0, :label), " \u{a0}") is none
  expect after_typing(:layer(0, :label), " Lempung biru ") == "Lempung biru"
}
