test "the week ends with the frame reading the laptop's note" {
  expect main() == 0
  expect Console.print("The frame renames one. The index is stale.") called
  expect Console.print("The frame reads the note: Takk for oss!") called
}
