test "only the escapes that a string can't do without are kept" {
  expect spelled_plainly(`"\u00e9\ud842\udfb7\/\u0022\\u00e9\u000a\ud842\u00e9"`)
    == `"é𠮷/\"\\u00e9\n\ud842é"`.bytes
}

test "an escape that's broken or cut short is left as it is" {
  source = each(`\`, `\u`, `\u00e`, `\u00eg`, `\x41`, `\é`, `\ud842`, `\ud842\udf`, `\udfb7`)
  expect spelled_plainly(source) == source.bytes
}
