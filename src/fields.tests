import ./rooms { by_the_valve, upper }

// What the field holds after this answer, or none if it's refused.
fn value_after(field: Field, answer: Str) -> Text? {
  var plan = by_the_valve([upper()])
  field.set(edit plan, answer) catch _ { return none }
  field.value(plan)
}

test "every whole number can be typed as the program prints it" (
  strength: Strength,
  minutes: Minutes,
  percent: Percent,
  allowance: Allowance,
) {
  answers: List<(Field, Int)> = [
    (:strength(0), strength),
    (:passes(0), percent),
    (:install_time(0), minutes),
    (:removal_time(0), minutes),
    (:stop_time(0, 0), minutes),
    (:allowance(0), allowance),
    (:allowance(1), allowance),
  ]
  for (field, number) in answers {
    expect value_after(field, "{number}") == "{number}"
    expect value_after(field, number.with_commas()) == "{number}"
  }
}

test "a comma is only taken before the last three digits of a number in the thousands" (
  strength: Strength,
) {
  for digits in ["{strength}", "0{strength}"] {
    for at in 0..=digits.size {
      is_right = strength >= 1000 and at == digits.size - 3 and not digits.starts_with("0")
      expect (value_after(:strength(0), "{digits[..at]},{digits[at..]}") is not none) == is_right
      expect value_after(:strength(0), "{digits[..at]},,{digits[at..]}") is none
    }
  }
}
