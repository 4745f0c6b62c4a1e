test "a design reads back from its code" (design: Design) {
  expect from_code(design.to_code()) == design
}

test "a code that's cut short is refused" {
  code = sample(2027).to_code()
  expect from_code(code[..each(0, 1, 40, code.size - 4)]) is none
}

test "a code that breaks a limit is refused" {
  (good, bad) = each(
    (`"shares":12000`, `"shares":0`),
    (`"2027-01-31"`, `"9999-01-31"`),
    (`"cliff_months":12`, `"cliff_months":49`),
    (`"even"`, `{"custom":[25,25,25,24]}`),
    (`"even"`, `{"custom":[50,50]}`),
    (`"if_retires":"forfeit"`, `"if_retires":{"extra_months":0}`),
    (`"if_retires":"forfeit"`, `"if_retires":{"extra_months":25}`),
    (`"sale":880`, `"sale":-1`),
    (`"days":120`, `"days":731`),
  )
  written = json.encode(sample(2027))
  expect written.contains(good)
  expect from_code(codec.base64_url(written.replace(good, bad))) is none
}
