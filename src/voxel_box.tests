fn span(first: Size, last: Size) -> Span { Span { first, last } }

test "a box is its lowest voxel, and then its highest" {
  expect parse("1,2,3,40,50,60") == VoxelBox { x: span(1, 40), y: span(2, 50), z: span(3, 60) }
  expect parse("3,0,7,3,0,7") == VoxelBox { x: span(3, 3), y: span(0, 0), z: span(7, 7) }
}

test "leading zeros are fine, and don't make a number octal or high" {
  expect parse("009,0,000000000,10,015,999999999")
    == VoxelBox { x: span(9, 10), y: span(0, 15), z: span(0, 999_999_999) }
}

test "a box has six numbers, with single commas between them" {
  expect parse(each("", "0", "0,0,0,1,1", "0,0,0,1,1,1,1", "0 0 0 1 1 1")) is none
  expect parse(each(",0,0,0,1,1,1", "0,0,0,1,1,1,", "0,0,0,,1,1,1")) is none
}

test "each number is one to nine digits, and nothing else" {
  var numbers: List<Text> = ["0", "0", "0", "99", "99", "99"]
  numbers[each(0..6)] = each(
    "",
    "+1",
    "-0",
    " 1",
    "1 ",
    "1\n",
    "1.0",
    "1e1",
    "0x1",
    "1_0",
    "a",
    "١",
    "0000000001",
    "1000000000",
    "99999999999999999999",
  )
  expect parse(numbers.join(",")) is none
}

test "a lowest number can't be above its highest" {
  expect parse(each("2,0,0,1,5,5", "0,2,0,5,1,5", "0,0,2,5,5,1", "10,0,0,9,5,5")) is none
}
