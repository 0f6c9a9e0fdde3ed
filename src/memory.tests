import json

test "any memory is read back as it was saved" (memory: Memory) {
  expect json.decode_saved<Memory>(json.encode(memory)) == memory
}
