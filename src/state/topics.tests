test "only an editor adds a topic, and it stays" {
  expect is_allowed("ed", state => state.topics.insert("art", Topic { description: "" }))
  expect not is_allowed("ann", state => state.topics.insert("art", Topic { description: "" }))
  expect not is_allowed("ed", state => state.topics.remove("news"))
}
