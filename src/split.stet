// How one reader's fee for one month is divided among the chapters that they newly read.
import server/store
import ./book { ChapterId, ChapterLength }

// The distributable part of a monthly fee, in kobo, up to ten million naira.
pub type Fee = Int where 0 <= it <= 1_000_000_000

pub data NewWords { chapter: ChapterId, words: ChapterLength }
pub data Share { chapter: ChapterId, words: ChapterLength, kobo: Fee }

pub type Split { pub readonly fee: Fee = 0, pub readonly shares: List<Share> = [] }
  // If anything new was read, authors get the whole fee and not a kobo more.
  claim @shares.is_empty() or @shares.sum(share => share.kobo) == @fee

pub Split is store.Row, Equal

pub fn Split.unallocated(self) -> Fee {
  claim @shares.sum(share => share.kobo) + result == @fee

  if @shares.is_empty() { @fee } else { 0 }
}

pub type Unit = words | kobo

// How many words or kobo these shares give to one chapter.
pub spec fn share_of(shares: [Share], chapter: ChapterId, unit: Unit) -> Int {
  shares.sum(share => if share.chapter != chapter {
    0
  } else if unit is :kobo {
    share.kobo
  } else {
    share.words
  })
}

pub spec fn words_read(read: [NewWords], chapter: ChapterId) -> Int {
  read.sum(new => if new.chapter == chapter { new.words } else { 0 })
}

// Each share is rounded down, and the fraction that it loses is carried to the next. So any run of
// neighbors gets its exact part to within a kobo. Keep an author's chapters together in `read`, and
// that holds for the author too, which it wouldn't if each chapter were rounded by itself.
pub fn divide(fee: Fee, read: [NewWords]) -> Split {
  claim result.fee == fee and result.shares.size == read.size
  claim every i in 0..read.size {
    result.shares[i].chapter == read[i].chapter and result.shares[i].words == read[i].words
  }

  claim every chapter: ChapterId {
    share_of(result.shares, chapter, :words) == words_read(read, chapter)
  }

  claim every end in 1..=read.size {
    0 <= shortfall(fee, read, result.shares, 0, end) < total_words(read)
  }

  total = read.sum(new => new.words)
  var shares = List<Share>(), carry = 0
  for at, new in read {
    invariant shares.size == at and carry == shortfall(fee, read, shares, 0, at)
    invariant carry == 0 or 0 <= carry < total
    invariant every i in 0..at {
      shares[i].chapter == read[i].chapter and shares[i].words == read[i].words
    }

    invariant every end in 1..=at { 0 <= shortfall(fee, read, shares, 0, end) < total }

    due = fee * new.words + carry
    shares.push(Share { chapter: new.chapter, words: new.words, kobo: due / total })
    carry = due % total
  }

  Split { fee, shares }
}

spec fn total_words(read: [NewWords]) -> Int { read.sum(new => new.words) }

// How much less the shares in `start..end` got than their exact part of the fee, in units of which
// `total_words` make a kobo.
spec fn shortfall(fee: Int, read: [NewWords], shares: [Share], start: Int, end: Int) -> Int {
  if not (0 <= start <= end <= min(read.size, shares.size)) { return 0 }
  fee * total_words(read[start..end])
    - shares[start..end].sum(share => share.kobo) * total_words(read)
}

pub proof fn no_run_is_a_kobo_off(fee: Fee, read: [NewWords], start: Int, end: Int) {
  require 0 <= start < end <= read.size
  claim shortfall(fee, read, divide(fee, read).shares, start, end).abs() < total_words(read)

  spec shares = divide(fee, read).shares
  shortfalls_add_up(fee, read, shares, start, end)
}

proof fn shortfalls_add_up(fee: Fee, read: [NewWords], shares: [Share], start: Int, end: Int) {
  require 0 <= start <= end <= read.size == shares.size
  claim shortfall(fee, read, shares, 0, end)
    == shortfall(fee, read, shares, 0, start) + shortfall(fee, read, shares, start, end)
}
