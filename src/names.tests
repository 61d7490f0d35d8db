test "a name matches in any case, with or without each apostrophe that was added" {
  names = Names(["001", "@Amal", "=b;=c"])
  expect names.matching("001") == [0]
  expect names.matching(each("@amal", "'@AMAL")) == [1]
  expect names.matching(each("=b;=c", "'=b;=c", "=b;'=c", "'=b;'=c")) == [2]
}

test "any other apostrophe is part of the name, and so is a leading zero" {
  names = Names(["001", "@amal", "'ali", "sa'id"])
  expect names.matching(each("1", "'001", "''@amal", "@a'mal", "ali", "said")) == []
  expect names.matching("'ali") == [2] and names.matching("sa'id") == [3]
}

test "one name can be written as another was recorded" {
  names = Names(["@a", "'@a"])
  expect names.matching("@a") == [0] and names.matching("''@a") == [1]
  expect names.matching("'@a") == [0, 1]
}

test "an apostrophe can be in front of a line break" {
  expect Names(["\na"]).matching("'\na") == [0]
}

test "any name matches itself, as recorded and as written" (name: Text) {
  names = Names([name])
  expect names.matching(name) == [0] and names.matching(table_format.as_written(name)) == [0]
}
