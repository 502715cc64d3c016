fn System.shown(self) -> Text {
  List
    .filled_by(@unknown_count, i => if @value(i) is some(value) { "{value}" } else { "?" })
    .join(" ")
}

test "an unknown gets its value once the equations force it" {
  var system = System(3)
  expect system.add(Equation.summing(3, [0, 1], 2)) and system.add(Equation.fixing(3, 2, 10))
  expect system.shown() == "? ? 10" and system.freedom() == 1
  expect system.add(Equation.fixing(3, 0, 13))
  expect system.shown() == "13 -3 10" and system.freedom() == 0
}

test "a contradiction is refused, and a repeat uses no freedom" {
  var system = System(2)
  expect system.add(Equation.fixing(2, 0, 5)) and system.add(Equation.fixing(2, 0, 5))
  expect not system.add(Equation.fixing(2, 0, 6))
  expect system.shown() == "5 ?" and system.freedom() == 1
}

test "fractions and huge numbers are exact" {
  var system = System(3)
  expect system.add(Equation.summing(3, [0, 0, 0], 1))
    and system.add(Equation.summing(3, [1, 1], 2))
  expect system.add(Equation.fixing(3, 1, Int.max_value()))
  expect system.shown() == "9223372036854775807/3 9223372036854775807 18446744073709551614"
}
