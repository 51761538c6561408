import ./samples { panel, tower }

fn unit_of_first_machine(terms: Terms) -> Unit {
  Unit { id: 1, original: 1, terms, minimums: tower(64) }
}

test "an original goes back even if it's stripped" {
  terms = each(Terms.all)
  machine = Machine { id: 1, terms, contents: tower(0, 0) }
  expect refusal(machine, unit_of_first_machine(terms)) is none
}

test "a substitute has to meet every minimum" {
  unit = unit_of_first_machine(:equal_or_better)
  other = Machine { id: 2, terms: :equal_or_better, contents: tower(64) }
  expect refusal(other, unit) is none
  expect refusal(Machine { ..other, contents: tower(63, 48) }, unit) == :below_minimums
  expect refusal(Machine { ..other, contents: panel() }, unit) == :wrong_kind
}

test "a lease that demands its serial numbers neither gives nor takes a substitute" {
  better = Machine { id: 2, terms: :equal_or_better, contents: tower(256) }
  expect refusal(better, unit_of_first_machine(:same_serial)) == :line_demands_original

  owed = Machine { ..better, terms: :same_serial }
  expect refusal(owed, unit_of_first_machine(:equal_or_better)) == :machine_is_demanded_back
}
