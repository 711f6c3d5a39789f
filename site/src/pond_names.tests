test "a pond's name reads back" (name: PondName) { expect PondName.parse(name.slug()) == name }

test "nonsense names no pond" {
  expect PondName.parse(each("", "lake", "lake-0", "lake--1", "sea-1", "lake-1000000")) is none
}
