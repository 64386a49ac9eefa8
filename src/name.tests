pub fn named(typed: Str) -> Name { Name.of(typed) else panic("{typed} isn't a name") }

test "a name is 1 to 12 letters or digits, and is shown in lowercase" {
  expect "{named("Ana")} {named("7")} {named("ABCDEFghij09")}" == "ana 7 abcdefghij09"
  expect Name.of(each("", "abcdefghijklm", "../ana", "ana b", "josé", "ana\n", "٣")) is none
}

test "no other ASCII character is taken" {
  for code in 0..128 {
    character = "{Char(u8(code))}"
    is_allowed = "abcdefghijklmnopqrstuvwxyz0123456789".contains(character.lower_ascii())
    expect (Name.of("a{character}") is not none) == is_allowed
  }
}
