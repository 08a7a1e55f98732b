// Weighted sums, such as 2x - 3y. Their factors are whole numbers of any size, so nothing is ever
// rounded. An equation is a sum of angles, and where it came from is a sum of steps.
import big { Integer, Nat }

pub data Term<K> { key: K, factor: Integer }

// The terms are in the order of their keys, and no factor is zero, so `==` compares sums by value.
pub type Sum<K> { pub readonly terms: List<Term<K>> }

pub spec fn value_at<K: Key + Plain>(values: SpecMap<K, Integer>, key: K) -> Int {
  opaque

  if values.get(key) is some(number) { number.value() } else { 0 }
}

// What the terms add up to, when each key stands for its entry in `values`.
pub spec fn total<K: Key + Plain>(terms: [Term<K>], values: SpecMap<K, Integer>) -> Int {
  terms.sum(term => term.factor.value() * value_at(values, term.key))
}

pub fn zero<K>() -> Sum<K> { Sum { terms: [] } }

pub fn single<K: Plain>(key: K, factor: Integer = Integer.from_int(1)) -> Sum<K> {
  Sum { terms: if factor.is_zero() { [] } else { [Term { key, factor }] } }
}

// Returns `a * left + b * right`.
pub fn combine<K: Ordered + Key + Plain>(
  a: Integer,
  left: Sum<K>,
  b: Integer,
  right: Sum<K>,
) -> Sum<K> {
  claim every values: SpecMap<K, Integer> {
    total(result.terms, values)
      == a.value() * total(left.terms, values) + b.value() * total(right.terms, values)
  }

  var terms = List<Term<K>>(), i = 0, j = 0
  while i < left.terms.size or j < right.terms.size {
    invariant 0 <= i <= left.terms.size and 0 <= j <= right.terms.size
    invariant every values: SpecMap<K, Integer> {
      total(terms, values)
        == a.value() * total(left.terms[..i], values) + b.value() * total(right.terms[..j], values)
    }

    is_left_next =
      j == right.terms.size or (i < left.terms.size and left.terms[i].key < right.terms[j].key)
    key = if is_left_next { left.terms[i].key } else { right.terms[j].key }
    from_left = consume(left.terms, edit i, key)
    from_right = consume(right.terms, edit j, key)
    factor = a.mul(from_left).add(b.mul(from_right))
    if not factor.is_zero() { terms.push(Term { key, factor }) }
  }

  Sum { terms }
}

// Moves past the next term and returns its factor, if it has this key. Otherwise returns zero.
fn consume<K: Key + Plain>(terms: [Term<K>], edit next: Int, key: K) -> Integer {
  require 0 <= next <= terms.size
  claim 0 <= next <= terms.size
  claim every values: SpecMap<K, Integer> {
    total(terms[..next], values)
      == total(terms[..old next], values) + result.value() * value_at(values, key)
  }

  if next == terms.size or terms[next].key != key { return Integer.from_int(0) }
  next += 1
  terms[next - 1].factor
}

pub fn Sum.keys<K: Plain>(self) -> List<K> { @terms.map(term => term.key) }

pub fn Sum.has<K: Ordered + Plain>(self, key: K) -> Bool { @find(key) is not none }

pub fn Sum.factor<K: Ordered + Plain>(self, key: K) -> Integer {
  if @find(key) is some(at) { @terms[at].factor } else { Integer.from_int(0) }
}

fn Sum.find<K: Ordered + Plain>(self, key: K) -> Size? {
  at = @terms.partition_point(term => term.key < key)
  if at < @terms.size and @terms[at].key == key { at } else { none }
}

// Returns the greatest number that divides `number` and every factor.
pub fn Sum.common_divisor(self, take number: Nat) -> Nat {
  var divisor = number
  for term in @terms {
    if divisor.to_u64() == 1 { break }
    divisor = divisor.gcd(term.factor.magnitude)
  }

  divisor
}

pub fn Sum.divided<K: Plain>(self, divisor: Integer) -> Sum<K> {
  Sum { terms: @terms.map(term => Term { key: term.key, factor: quotient(term.factor, divisor) }) }
}

pub fn quotient(number: Integer, divisor: Integer) -> Integer {
  division = number.div_rem_truncated(divisor) else panic("a common divisor is zero")
  if not division.remainder.is_zero() { panic("a common divisor leaves a remainder") }
  division.quotient
}

pub fn Sum.without_key<K: Key + Plain>(self, key: K) -> Sum<K> {
  Sum { terms: @terms.filter(term => term.key != key) }
}

// Different keys have to stay different.
pub fn Sum.with_keys<K: Ordered + Plain>(self, new_key: fn(K) -> K) -> Sum<K> {
  terms = @terms.map(term => Term { key: new_key(term.key), factor: term.factor })
  Sum { terms: terms.sorted_by(term => term.key) }
}
