// The simple conditions that descriptions are made of.

part printing/description

// What a record has for one feature.
pub type Value = number(F64) | category(Str) | flag(Bool) | missing

pub spec fn number_value(number: F64?) -> Value {
  if number is some(given) { :number(given) } else { :missing }
}

pub spec fn flag_value(flag: Bool?) -> Value {
  if flag is some(given) { :flag(given) } else { :missing }
}

pub spec fn is_named(value: Value, name: Text?) -> Bool {
  if name is some(given) { value is :category(own) and own == given } else { value is :missing }
}

pub type Test = at_least(F64) | below(F64) | equals(Text) | flag_is(Bool) | is_missing

// A record with no value for the feature passes only :is_missing.
pub spec fn accepts(test: Test, value: Value) -> Bool {
  match test {
    :at_least(cut) => value is :number(number) and number >= cut
    :below(cut) => value is :number(number) and number < cut
    :equals(wanted) => value is :category(name) and name == wanted
    :flag_is(wanted) => value is :flag(is_set) and is_set == wanted
    :is_missing => value is :missing
  }
}

// The order in which one feature's tests are offered.
pub spec fn comes_before(a: Test, b: Test) -> Bool {
  match (a, b) {
    (:at_least(low), :at_least(high)) | (:below(low), :below(high)) => low < high
    (:at_least(_), :below(_)) => true
    (:equals(first), :equals(second)) => first < second
    (:flag_is(first), :flag_is(second)) => first and not second
    else => a is not :is_missing and b is :is_missing
  }
}

pub data Condition { feature: Text, test: Test }

pub spec fn includes(conditions: [Condition], wanted: Condition) -> Bool {
  any condition in conditions { identical(condition, wanted) }
}
