import ./domain { Domain }

test "listed inputs come first, as they are, and don't count toward the generated ones" {
  listed = parse_list("1.{"0".repeat(29_998)}1\n2.50\n2.50\n-7e99999\n1")
  domain = Domain.between(Number(1), Number(9), 2) else panic("the range isn't empty")
  var inputs = Inputs(listed, Search(domain, 1), 2), given = List<Number>()
  while inputs.next() is some(input) { given.push(input) }
  expect given == listed + [Number(10, -1), Number(90, -1)]
}
