test "an erased supplier never gets a number that the stop has had" {
  numbering = SupplierNumbering { number: 1, left_as: ["alfa"] }.replaced("Alfa", "")
  expect numbering == SupplierNumbering { number: 2, left_as: ["", "alfa"] }
}

test "a supplier that an older trip has twice comes back with the later number" {
  expect SupplierNumbering { number: 2, left_as: ["alfa", "alfa"] }.replaced("Bravo", "Alfa").number
    == 1
}
