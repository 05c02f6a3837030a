test "awkward branch names become readable labels" {
  expect stem("main") == "main"
  expect stem("feature/JIRA-123_Fix.login") == "feature-jira-123-fix-login"
  expect stem("--wip//(ann)--") == "wip-ann"
  expect stem("café/Größe") == "cafe-grosse"
  expect stem("xn--80ak6aa92e") == "xn-80ak6aa92e"
  expect stem(each("修复", "🚀", "___", "")) == "branch"
}

test "a long name is cut, and never at a hyphen" {
  expect stem("x".repeat(300)) == "x".repeat(52)
  expect stem("{"x".repeat(51)}/y") == "x".repeat(51)
  expect stem("{"x".repeat(50)}/yz") == "{"x".repeat(50)}-y"
  expect numbered(stem("x".repeat(300)), 4_294_967_295).size == 63
}

test "any branch's label is legal with any number" (parts: List<Text>, number: u32) {
  label = numbered(stem(parts.join("/")), number)
  expect label.size <= 63
  for word in label.split('-') {
    expect not word.is_empty() and word.bytes.all(byte => byte.is_digit() or 'a' <= byte <= 'z')
  }
}
