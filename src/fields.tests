fn two_years_of_clay() -> Study {
  var study = Study.new()
  study.add_layer(0, Layer.typical(:clay))
  for year in [1990, 2000] { _ = study.add_year(Year(year)) }
  study.copy_scenario(0, "Refill")
  study
}

// Returns how the cell reads after this is typed, or none if it's refused.
fn after_typing(target: Target, typed: Str) -> Text? {
  var study = two_years_of_clay()
  _ = target.set(edit study, typed) catch _ {
    expect study == two_years_of_clay()
    return none
  }

  target.text(study)
}

test "each of a layer's numbers is accepted to the ends of its range, and no further" {
  (field, below, least, most, above) = each(
    (LayerField.thickness, "0", "0.01", "1000", "1000.01"),
    (LayerField.stiffness, "0.09", "0.1", "100000", "100000.01"),
    (LayerField.drainage, "0", "0.001", "1000000", "1000000.001"),
    (LayerField.rebound, "-1", "0", "100", "101"),
    (LayerField.preload, "-0.01", "0", "1000", "1000.01"),
  )
  target: Target = :layer(0, field)
  expect after_typing(target, least) == least and after_typing(target, most) == most
  expect after_typing(target, below) is none and after_typing(target, above) is none
}

test "a number is never rounded or guessed at" {
  expect after_typing(:layer(0, :thickness), each("", "1.234", "1,5", "NaN", "2 m", "-")) is none
  expect after_typing(:layer(0, :thickness), " 2.50 ") == "2.5"
}

test "a name can't be blank" {
  expect after_typing(:layer(0, :label), " \u{a0}") is none
  expect after_typing(:layer(0, :label), " Lempung biru ") == "Lempung biru"
}

test "a year, a measurement and a level are accepted to the ends of their ranges, and no further" {
  (target, inside, outside) = each(
    (Target.year(0), "0", "-1"),
    (Target.year(1), "9999", "10000"),
    (Target.measured(0), "-1000000", "-1000001"),
    (Target.measured(0), "1000000", "1000001"),
    (Target.depth(0, 1, 0), "-1000", "-1000.01"),
    (Target.depth(0, 1, 0), "1000", "1000.01"),
  )
  expect after_typing(target, inside) == inside and after_typing(target, outside) is none
}

test "a measurement or a level can be blank, and a year can't" {
  expect after_typing(:measured(0), "") == "" and after_typing(:depth(0, 0, 0), " ") == ""
  expect after_typing(:year(0), "") is none
}

test "no year or scenario is there twice" {
  expect after_typing(:year(0), "2000") is none and after_typing(:new_year, "2000") is none
  expect after_typing(:scenario_name(0), "Refill") is none
  expect after_typing(:new_scenario(0), "Refill") is none
  expect after_typing(:scenario_name(1), "Refill") == "Refill"
}

test "a sand's well is the number of one that exists" {
  var study = two_years_of_clay()
  study.add_layer(0, Layer.typical(:sand))
  study.copy_well(0, "Deep")
  target: Target = :layer(0, :well)
  expect target.set(edit study, each("0", "3", "-1", "1.5", "", "Deep")) fails Refusal { .. }
  _ = target.set(edit study, "2")
  expect study.layers[0].well == 1 and target.text(study) == "2"
}
