test "a name is a path" {
  expect is_name(each("/cern", "/cern/atlas/Ada Byron", "/DC=ch/CN=Zoë"))
  expect not is_name(each("", "/", "cern", "/cern/", "/cern//ada"))
}

test "a name can't have a part that might be trimmed or resolved" {
  expect not is_name(each("/cern/../fnal", "/cern/.", "/cern/ada ", "/ cern", "/cern/a\nb"))
}

test "a name has at most 16 parts and 256 bytes" {
  expect is_name("/a".repeat(16)) and not is_name("/a".repeat(17))
  expect is_name("/" + "a".repeat(255)) and not is_name("/" + "a".repeat(256))
}

test "a prefix covers whole parts, exactly as they're spelled" {
  expect covers(each("/", "/cern", "/cern/atlas", "/cern/atlas/ada"), "/cern/atlas/ada")
  expect not covers(
    each("/c", "/cern/at", "/CERN", "/atlas", "/cern/atlas/ada/x"),
    "/cern/atlas/ada",
  )
}

test "two names share whole parts" {
  expect shared_size("/cern/ada", "/cern/adam") == "/cern".size
  expect shared_size("/cern/ada", "/cern") == "/cern".size
  expect shared_size("/cern/ada", "/cernish/ada") == "/".size
}

expect covering_prefixes("/cern/adé") == ["/", "/cern", "/cern/adé"]
