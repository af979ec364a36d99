// A list of numbers that only rise, in which the first that's above a limit is found by a binary
// search, although they aren't sorted.
//
// The search always comes to an index with the same lower bound. So all that it needs there is the
// largest number from that bound up to the index, which is the index's peak.

pub type MaxTree { peaks: List<Size>, largest: Size, pub readonly numbers: ProofOnly<List<Size>> }
  claim @peaks.size == @numbers.size
  claim every i, peak in @peaks { is_peak(peak, i, @numbers) }
  claim every number in @numbers { number <= @largest }

// All of its numbers start at 0.
pub fn MaxTree.new(size: Size) -> MaxTree {
  claim never panics
  claim result.numbers.size == size and every number in result.numbers { number == 0 }

  peaks = List<Size>.filled(size, 0)
  MaxTree { numbers: proof_only(peaks), peaks, largest: 0 }
}

pub fn MaxTree.raise(edit self, index: Size, number: Size) {
  proved require index < @numbers.size and @numbers[index] <= number
  claim never panics
  claim terminates
  claim @numbers.size == old @numbers.size
  claim every i, now in @numbers {
    now == if i == index { number } else { (old @numbers)[i] }
  }

  @numbers = proof_only(@numbers[..index] + [number] + @numbers[index + 1..])
  @largest = max(@largest, number)
  var low: Size = 0, high: Size = @peaks.size
  while low < high {
    invariant is_searched(low, high, @peaks.size) and low <= index <= high
    invariant every i, peak in @peaks {
      was = (old @peaks)[i]
      peak
        == if i >= high and bound_at(i, 0, @peaks.size) <= index { max(was, number) } else { was }
    }

    middle = (low + high) / 2
    if index <= middle {
      @peaks[middle] = max(@peaks[middle], number)
      high = middle
    } else {
      low = middle + 1
    }
  }
}

// Returns the index of the first number that's above the limit.
pub fn MaxTree.first_above(self, limit: Size) -> Size? {
  claim never panics
  claim terminates
  claim if result is some(first) { first < @numbers.size and @numbers[first] > limit }
  claim every i, number in @numbers {
    if number > limit { result is some(first) and first <= i }
  }

  if @largest <= limit { return none }

  var low: Size = 0, high: Size = @peaks.size
  while low < high {
    invariant is_searched(low, high, @peaks.size)

    // The first number that's above the limit is in low..=high.
    invariant every i in 0..low { @numbers[i] <= limit }
    invariant high == @peaks.size or any i in low..=high { @numbers[i] > limit }

    middle = (low + high) / 2
    if @peaks[middle] > limit { high = middle } else { low = middle + 1 }
  }

  if low < @peaks.size { low } else { none }
}

// The lower bound of a search of `low..high`, when it comes to the index.
spec fn bound_at(index: Int, low: Int, high: Int) -> Int {
  decreases max(high - low, 0)
  claim low <= result <= max(index, low)

  middle = (low + high) / 2
  if not (0 <= low <= index < high) or index == middle { return low }
  if index < middle { bound_at(index, low, middle) } else { bound_at(index, middle + 1, high) }
}

// A search of the whole list can narrow to `low..high`.
spec fn is_searched(low: Int, high: Int, size: Int) -> Bool {
  0 <= low <= high <= size
    and every i in low..high { bound_at(i, 0, size) == bound_at(i, low, high) }
}

spec fn is_peak(peak: Int, index: Int, numbers: [Size]) -> Bool {
  bound = bound_at(index, 0, numbers.size)
  index < numbers.size
    and (every i in bound..=index { numbers[i] <= peak })
    and any i in bound..=index { numbers[i] == peak }
}
