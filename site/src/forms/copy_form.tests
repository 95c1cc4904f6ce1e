test "a copy is offered the first name that's free, however the others are capitalized" {
  expect copy_name("Deaf", ["Deaf"]) == "Deaf copy"
  expect copy_name("Deaf", ["Deaf", "DEAF COPY ", "deaf copy 2", "Deaf copy 4"]) == "Deaf copy 3"
  expect copy_name("Deaf", ["Deaf", "Deaf copy 2"]) == "Deaf copy"
  expect copy_name("Deaf copy", ["Deaf", "Deaf copy"]) == "Deaf copy copy"
}
