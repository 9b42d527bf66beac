test is_component_name {
  "a"             => true
  "0"             => true
  "link_eu-1.a"   => true
  "a".repeat(100) => true
  "a".repeat(101) => false
  ""              => false
  "é"             => false
  "dé"            => false
}

test "a name takes just the characters that NOTES.md lists" {
  for code in 0..128 {
    char = "{Char(u8(code))}"
    may_start = "abcdefghijklmnopqrstuvwxyz0123456789".contains(char)
    may_follow = may_start or "-_.".contains(char)
    expect is_component_name("{char}b") == may_start
    expect is_component_name("a{char}b") == may_follow
    expect is_component_name("a{char}") == may_follow
  }
}
