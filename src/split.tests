fn kobo(fee: Fee, words: [ChapterLength]) -> List<Int> {
  read = words.map(count => NewWords { chapter: ChapterId { book: 1, number: 1 }, words: count })
  divide(fee, read).shares.map(share => Int(share.kobo))
}

expect kobo(100_000, [300, 100]) == [75_000, 25_000]
expect kobo(100, [1, 1, 1]) == [33, 33, 34]
expect kobo(1, [1, 1, 1]) == [0, 0, 1]
expect kobo(0, [5]) == [0]

test "the fee of someone who read nothing new is unallocated" {
  expect divide(150_000, []).unallocated() == 150_000
}

test "many short chapters don't lose their author's share to rounding" {
  shares = kobo(100, List.filled(1_000, ChapterLength(1)) + [1_000])
  expect shares[..1_000].sum() == 50 and shares[1_000] == 50
}

test "the largest fee divides among the longest chapters" {
  expect kobo(1_000_000_000, List.filled(10_000, ChapterLength(1_000_000))).all(it => it == 100_000)
}
