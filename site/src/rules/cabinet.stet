// Where finished serpents are filed, each under the number that it had while it was under way.
import ./record { Record }

pub type Finished = Record where it.is_complete() and it.rebuilt() is not none

// Finished serpents, by their numbers.
pub type Serpents = Map<Int, Finished>

pub data Cabinet {
  filed: Serpents = Map(),
  // Whether all that's filed has reached the disk.
  is_saved: Bool = true,
  // These are remembered for good, since a tab or an old save may still have a copy.
  removed: Set<Int> = Set(),
}

// Whether any other copy of this serpent can be let go.
pub fn Cabinet.is_done_with(self, number: Int) -> Bool {
  @removed.has(number) or (@is_saved and @filed.has(number))
}

pub fn Cabinet.last_number(self) -> Int? { (@filed.keys() + @removed.keys()).max() }

// A serpent with this number would come after all that have ever been filed.
pub spec fn Cabinet.is_unused(self, number: Int) -> Bool {
  (every used, _ in @filed { used < number }) and every used in @removed { used < number }
}

// `in_saves` has the finished serpents that are in a save, and may not have been filed yet.
pub fn Cabinet.find(self, number: Int, in_saves: Serpents) -> Finished? {
  claim (result is none)
    == (@removed.has(number) or not (@filed.has(number) or in_saves.has(number)))

  // Once a serpent is filed, no other copy can take its place.
  claim if result is not none and @filed.has(number) { identical(result, @filed.get(number)) }

  if @removed.has(number) { none } else { @filed.get(number) else in_saves.get(number) }
}

// Each serpent is there once, and the oldest comes first.
pub fn Cabinet.numbers(self, in_saves: Serpents) -> List<Int> {
  claim every number: Int { result.has(number) == (@find(number, in_saves) is not none) }
  claim every i in 1..result.size { result[i - 1] < result[i] }

  known = @filed.keys() + in_saves.keys()
  var numbers = List<Int>()
  for at, number in known {
    invariant every it: Int {
      numbers.has(it) == (known[..at].has(it) and not @removed.has(it))
    }

    invariant every i in 1..numbers.size { numbers[i - 1] < numbers[i] }

    if @removed.has(number) or numbers.has(number) { continue }
    numbers.insert(numbers.find_where(it => it > number) else numbers.size, number)
  }

  numbers
}

// The place in the list of the serpent that's wanted. If that has gone, it's the place of the one
// before it, or else the one after it.
pub fn nearest(numbers: [Int], wanted: Int) -> Int? {
  claim (result is none) == numbers.is_empty()
  claim if result is some(place) {
    0 <= place < numbers.size
      and (place == 0 or numbers[place] <= wanted)
      and every later in place + 1..numbers.size { numbers[later] > wanted }
  }

  if numbers.is_empty() { none } else { numbers.find_last_where(it => it <= wanted) else 0 }
}
