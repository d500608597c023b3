// A reader filters by the description that's printed, so it has to say what was counted.
import subgroups { Study }

test "a category with an invisible mark isn't printed as another category" {
  cities = ["Haifa", "Haifa", "Haifa\u{200f}"]
  var study = Study.new(cities, city => city != "Haifa")
  study.add_category("city", city => city)
  expect study.search(min_size: 1).text().contains(`city = "Haifa\u200f"`)
}

test "a flag's name isn't read as two conditions" {
  var study = Study.new([true, false], is_covered => not is_covered)
  study.add_flag("signed and insured", is_covered => is_covered)
  expect study.search(min_size: 1).groups[0].description() == `not "signed and insured"`
}
