test "a load is busy from 80%, and over only beyond 100%" {
  expect [0, full * 4 / 5 - 1, full * 4 / 5, full, full + 1].map(fullness => level_of(fullness))
    == [:idle, :easy, :busy, :busy, :over]
}
