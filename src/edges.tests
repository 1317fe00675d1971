// Tries labels whose lines don't all begin together, and labels with a field at one side.
import ./model { records_of }
import ./samples { read_sheet }

test "a number that begins left of its label's other lines stays with that label" {
  expect records_of(read_sheet([
    "1001   Ann Abbott           1002   Bob Baker            1003   Cy Cole",
    "       14 Mill Ln                  220 Oak St                  9 Ash Ave",
    "       Salem OR 97301              Keizer OR 97303             Turner OR 97392",
  ]))
    == [
      ["1001   Ann Abbott", "14 Mill Ln", "Salem OR 97301"],
      ["1002   Bob Baker", "220 Oak St", "Keizer OR 97303"],
      ["1003   Cy Cole", "9 Ash Ave", "Turner OR 97392"],
    ]
}

test "so does a name" {
  expect records_of(read_sheet([
    "Ann Abbott            Bob Baker",
    "  14 Mill Ln            220 Oak St",
    "  Salem OR 97301        Keizer OR 97303",
  ]))
    == [
      ["Ann Abbott", "14 Mill Ln", "Salem OR 97301"],
      ["Bob Baker", "220 Oak St", "Keizer OR 97303"],
    ]
}

test "if only the labels between have numbers, the file can't show whose they are" {
  readings = read_sheet([
    "       Ann Abbott           1002   Bob Baker            1003   Cy Cole",
    "       14 Mill Ln                  220 Oak St                  9 Ash Ave",
    "       Salem OR 97301              Keizer OR 97303             Turner OR 97392",
  ])
  expect readings.size == 3 and records_of(readings) == []
}
