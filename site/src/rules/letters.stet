// The sluices' letters, and the things that each of them has one of.

pub table Letter | label: Str {
  a              | "A"
  b              | "B"
  c              | "C"
}

// Something about each letter, such as its lateness or its water's level.
pub data PerLetter<T: Copy> { a: T, b: T, c: T }

pub fn for_each_letter<T: Copy>(make: pure fn(Letter) -> T) -> PerLetter<T> {
  PerLetter { a: make(:a), b: make(:b), c: make(:c) }
}

pub fn PerLetter.of(self, letter: Letter) -> T {
  match letter {
    :a => @a
    :b => @b
    :c => @c
  }
}

pub fn PerLetter.set(edit self, letter: Letter, take value: T) {
  // No two letters share a thing, so setting one's leaves the others' alone.
  claim every other: Letter {
    identical(@of(other), if other == letter { old value } else { (old self).of(other) })
  }

  match letter {
    :a => @a = value
    :b => @b = value
    :c => @c = value
  }
}
