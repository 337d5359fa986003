import landmarks { Index, Landmark, NameTaken }

test "a name can only be used once" {
  var index = Index()
  expect not index.has("tide")
  index.add("tide", [Landmark { time: 0, label: 1 }])
  expect index.has("tide")
  expect index.add("tide", []) fails NameTaken { name: "tide" }
}

expect "{NameTaken { name: "tide" }}" == "the index already has a recording named tide"
