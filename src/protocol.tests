import ./support { parsed }

fn to_calculator() -> Request { Request { tag: 17, question: :calculate(parsed("2.50")) } }
fn to_reference() -> Request { Request { tag: 18, question: :bound(parsed("2.50"), 15) } }

test "a request is one line" {
  expect to_calculator().line() == "17 2.50\n"
  expect to_reference().line() == "18 2.50 15\n"
}

test "replies are read whatever their spacing" {
  expect to_calculator().read_reply(each("17 1.58", " 17\t1.58 ")) == :answer(parsed("1.58"))
  expect to_calculator().read_reply("17 error") == :no_value
  expect to_reference().read_reply("18 error") == :no_value
  expect to_reference().read_reply("18 1.5  1.50")
    == :bounds(Bounds { low: parsed("1.5"), high: parsed("1.50") })
}

test "a reply to any other question is refused" {
  expect to_calculator()
    .read_reply(each("", "1.58", "16 1.58", "170 1.58", "1 error")) fails :wrong_tag
}

test "a reply of the wrong shape is refused" {
  expect to_calculator().read_reply(each("17", "17 nan", "17 1 2", "17 error 1")) fails :unreadable
  expect to_reference().read_reply(each("18 1", "18 1 inf", "18 1 2 3")) fails :unreadable
  expect to_reference().read_reply("18 -1 -2") fails :reversed_bounds
}
