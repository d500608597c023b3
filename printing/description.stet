// A condition and a description as people read them.

part of condition

import ./names

// Filtering by what's printed has to find the same records, so a cut is printed in full, and no
// name can be taken for another, or for part of the description.
pub Condition is Shown {
  fn text(self) -> Text {
    feature = names.feature_in_description(@feature)
    match @test {
      :at_least(cut) => "{feature} >= {cut}"
      :below(cut) => "{feature} < {cut}"
      :equals(name) => "{feature} = {names.quoted(name)}"
      :flag_is(is_set) => if is_set { feature } else { "not {feature}" }
      :is_missing => "{feature} is missing"
    }
  }
}

pub fn describe(conditions: [Condition]) -> Text {
  conditions.map(condition => condition.text()).join(" and ")
}
