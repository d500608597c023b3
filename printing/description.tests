fn shown(take test: Test) -> Text { Condition { feature: "x", test }.text() }

expect shown(:at_least(100.0)) == "x >= 100"
expect shown(:below(0.1 + 0.2)) == "x < 0.30000000000000004"
expect shown(:equals("north")) == `x = "north"`
expect shown(:equals("a\" and b\n")) == `x = "a\" and b\n"`
expect shown(:flag_is(true)) == "x" and shown(:flag_is(false)) == "not x"
expect shown(:is_missing) == "x is missing"

fn flag_named(feature: Str) -> Text { Condition { feature, test: :flag_is(true) }.text() }

expect flag_named("card not present") == "card not present"
expect flag_named("größe (cm)") == "größe (cm)"
expect flag_named("late or lost") == `"late or lost"`

test "a printed cut reads back as the same number" (cut: F64) {
  if cut.is_finite() {
    expect shown(:below(cut)).trim_prefix("x < ").to_float() == cut
  }
}
