fn sum_of(numbers: [Int]) -> List<Addend> {
  numbers.map(number => Addend { term: :literal(:int(number)) })
}

// Lists the comparisons that hold between two numbers.
fn symbols(left: Int, right: Int) -> Text {
  Comparison.all
    .filter(
      comparison => Condition.numbers(sum_of([left]), comparison, sum_of([right])).holds([], [])
    )
    .map(comparison => comparison.symbol)
    .join(" ")
}

expect symbols(1, 2) == "<> <= <"
expect symbols(2, 2) == "<= >= ="
expect symbols(3, 2) == "<> >= >"

test "a sum reads the row and the answers" {
  difference = Expression.number([
    Addend { term: :column(1) },
    Addend { term: :answer(0), is_subtracted: true },
  ])

  expect difference.value([:int(1), :int(50)], [:int(8)]) == :int(42)
}

test "a sum that's too large for a cell can still be compared" {
  large = sum_of([Int.max_value(), 1])
  expect Expression.number(large).value([], []) is none
  expect Condition.numbers(large, :greater, sum_of([Int.max_value()])).holds([], [])
}
