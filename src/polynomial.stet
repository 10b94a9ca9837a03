// Laurent polynomials in one variable, with exact coefficients of any size.
import big { Integer }

// The coefficient of the power `lowest + i` is `words[i]` plus `carries[i]`. Big integers are many
// times slower than machine words, so there are no carries until a word overflows.
pub type Polynomial { lowest: Int, words: List<Int>, carries: List<Integer> }
  claim @carries.size == 0 or @carries.size == @words.size

pub data Term { power: Int, coefficient: Integer }

// A claim about every Power covers those beyond 64 bits too, so a proof may shift one freely.
pub spec data Power { value: Int }

pub spec fn Polynomial.coefficient(self, power: Int) -> Int {
  word_at(@words, power - @lowest) + carry_at(@carries, power - @lowest)
}

spec fn word_at(words: [Int], at: Int) -> Int {
  if 0 <= at < words.size { words[at] } else { 0 }
}

spec fn carry_at(carries: [Integer], at: Int) -> Int {
  if 0 <= at < carries.size { carries[at].value() } else { 0 }
}

pub fn zero() -> Polynomial {
  claim every power: Power { result.coefficient(power.value) == 0 }

  Polynomial { lowest: 0, words: [], carries: [] }
}

pub fn one() -> Polynomial {
  claim every power: Power {
    result.coefficient(power.value) == if power.value == 0 { 1 } else { 0 }
  }

  Polynomial { lowest: 0, words: [1], carries: [] }
}

pub fn Polynomial.is_zero(self) -> Bool {
  claim if result {
    every power: Power { @coefficient(power.value) == 0 }
  }

  @words.all(word => word == 0) and @carries.all(carry => carry.is_zero())
}

// Adds `other` times `factor`, with each of its powers raised by `shift`.
pub fn Polynomial.add_multiple(edit self, other: Polynomial, factor: Int, shift: Int) {
  claim every power: Power {
    @coefficient(power.value)
      == (old self).coefficient(power.value) + factor * other.coefficient(power.value - shift)
  }

  @make_room(other.lowest + shift, other.words.size)
  start = other.lowest + shift - @lowest
  spec before = self
  for at, word in other.words {
    invariant every power: Power {
      @coefficient(power.value)
        == before.coefficient(power.value)
          + if power.value - @lowest < start + at {
            factor * word_at(other.words, power.value - @lowest - start)
          } else {
            0
          }
    }

    if word.checked_mul(factor) is some(product)
        and @words[start + at].checked_add(product) is some(sum) {
      @words[start + at] = sum
    } else {
      @spill(start + at, Integer.from_int(word).mul_int(factor))
    }
  }

  for at, carry in other.carries {
    invariant @lowest == before.lowest and @words.size == before.words.size

    if not carry.is_zero() { @spill(start + at, carry.mul_int(factor)) }
  }
}

// Adds `amount` to one coefficient, and moves the whole of it into its carry.
fn Polynomial.spill(edit self, at: Size, amount: Integer) {
  require at < @words.size

  claim @lowest == old @lowest and @words.size == old @words.size
  claim every power: Power {
    @coefficient(power.value)
      == (old self).coefficient(power.value)
        + if power.value == @lowest + at { amount.value() } else { 0 }
  }

  if @carries.is_empty() { @carries = List.filled(@words.size, Integer.from_int(0)) }
  @carries[at] = @carries[at].add(amount.add_int(@words[at]))
  @words[at] = 0
}

// Makes sure that there are places for `count` powers, from `lowest` up.
fn Polynomial.make_room(edit self, lowest: Int, count: Size) {
  claim every power: Power {
    @coefficient(power.value) == (old self).coefficient(power.value)
  }

  claim @lowest <= lowest and lowest + count <= @lowest + @words.size

  if @words.is_empty() { @lowest = lowest }
  below = max(@lowest - lowest, 0)
  above = max(lowest + count - @lowest - @words.size, 0)
  if below == 0 and above == 0 { return }
  @lowest -= below
  @words = padded(@words, below, above, 0)
  if not @carries.is_empty() {
    @carries = padded(@carries, below, above, Integer.from_int(0))
  }
}

fn padded<T: Copy + Owned>(items: [T], below: Size, above: Size, filler: T) -> List<T> {
  var all = List<T>()
  all.reserve(below + items.size + above)
  all.grow_by(below, filler)
  all.extend(items)
  all.grow_by(above, filler)
  all
}

// Returns the same polynomial without places for the zeros at its two ends.
pub fn Polynomial.trimmed(self) -> Polynomial {
  claim every power: Power { result.coefficient(power.value) == @coefficient(power.value) }

  var start: Size = 0, end = @words.size
  while start < end and @exact(start).is_zero() {
    invariant every at in 0..start { @coefficient(@lowest + at) == 0 }

    start += 1
  }

  while start < end and @exact(end - 1).is_zero() { end -= 1 }

  Polynomial {
    lowest: @lowest + start,
    words: copy @words[start..end],
    carries: if @carries.is_empty() { [] } else { copy @carries[start..end] },
  }
}

// Returns the terms that aren't zero, from the lowest power up.
pub fn Polynomial.terms(self) -> List<Term> {
  claim every term in result {
    term.coefficient.value() == @coefficient(term.power) and @coefficient(term.power) != 0
  }

  claim every power: Power {
    @coefficient(power.value) == 0 or any term in result { term.power == power.value }
  }

  claim every at, term in result {
    every before in 0..at { result[before].power < term.power }
  }

  var terms = List<Term>()
  for at in 0..@words.size {
    invariant every term in terms { term.power < @lowest + at }

    invariant every power: Power {
      power.value >= @lowest + at
        or @coefficient(power.value) == 0
        or any term in terms { term.power == power.value }
    }

    coefficient = @exact(at)
    if not coefficient.is_zero() { terms.push(Term { power: @lowest + at, coefficient }) }
  }

  terms
}

fn Polynomial.exact(self, at: Size) -> Integer {
  require at < @words.size

  claim result.value() == @coefficient(@lowest + at)

  if @carries.is_empty() { Integer.from_int(@words[at]) } else { @carries[at].add_int(@words[at]) }
}

// Estimates the memory that the coefficients take.
pub fn Polynomial.bytes(self) -> Size {
  8 * @words.size + @carries.sum(carry => 48 + 8 * carry.magnitude.limbs.size)
}
