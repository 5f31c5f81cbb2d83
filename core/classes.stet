// Moves a batch's values into their classes, given numbers that count from 0 in order of first
// appearance. So a value is the first of its class just when its number is the next one.

// Whether the numbers count from 0 in order of first appearance.
pub spec fn is_numbering(numbers: [Int]) -> Bool {
  every at in 0..numbers.size { 0 <= numbers[at] <= class_count(numbers, at) }
}

// How many classes have appeared before `end`.
pub spec fn class_count(numbers: [Int], end: Int) -> Int {
  require 0 <= end <= numbers.size
  claim result >= 0, every at in 0..end { numbers[at] < result }

  if end == 0 { 0 } else { max(class_count(numbers, end - 1), numbers[end - 1] + 1) }
}

// Whether `kept` has the first of the values with each number, and nothing else.
pub spec fn are_firsts<T: Exact>(kept: [T], values: [T], numbers: [Int]) -> Bool {
  numbers.size == values.size
    and (every number in 0..kept.size { numbers.has(number) })
    and every at in 0..numbers.size {
      0 <= numbers[at] < kept.size
        and (numbers[..at].has(numbers[at]) or identical(kept[numbers[at]], values[at]))
    }
}

// The values before `end` that have this number, in input order.
spec fn members<T: Exact>(values: [T], numbers: [Int], number: Int, end: Int) -> [T] {
  require 0 <= end <= values.size == numbers.size
  claim if number >= class_count(numbers, end) { result.size == 0 }

  if end == 0 { return [] }
  earlier = members(values, numbers, number, end - 1)
  if numbers[end - 1] == number { earlier + [values[end - 1]] } else { earlier }
}

// Returns the values of each class, in input order.
pub fn gathered<T>(take values: List<T>, numbers: [Int]) -> List<List<T>> {
  require values.size == numbers.size
  spec is_ready = is_numbering(numbers)
  claim is_permutation(result.flat_map(class => class), old values)
  claim every class in result { class.size > 0 }
  claim if is_ready {
    every number in 0..result.size {
      identical(result[number], members(old values, numbers, number, numbers.size))
    }
  }

  var classes = List<List<T>>()
  for at, value in take values {
    invariant is_permutation(classes.flat_map(class => class), (old values)[..at])
    invariant if is_ready { classes.size == class_count(numbers, at) }
    invariant if is_ready {
      every number in 0..classes.size {
        identical(classes[number], members(old values, numbers, number, at))
      }
    }

    if numbers[at] == classes.size {
      classes.push([value])
    } else {
      spec before = classes
      classes[numbers[at]].push(value)
      proof one_more_member(before, classes, numbers[at], (old values)[at])
    }
  }

  classes
}

// Returns the first value of each class.
pub fn first_of_each_class<T>(take values: List<T>, numbers: [Int]) -> List<T> {
  require values.size == numbers.size
  spec is_ready = is_numbering(numbers)
  claim if is_ready { are_firsts(result, old values, numbers) }

  var kept = List<T>()
  for at, value in take values {
    invariant if is_ready { kept.size == class_count(numbers, at) }

    if numbers[at] == kept.size { kept.push(value) }
  }

  kept
}

proof fn one_more_member<T: Exact>(before: [List<T>], after: [List<T>], number: Int, value: T) {
  require 0 <= number < before.size == after.size
  require identical(after[number], before[number] + [value])
  require every other in 0..before.size {
    other == number or identical(after[other], before[other])
  }

  claim is_permutation(after.flat_map(class => class), before.flat_map(class => class) + [value])

  last = before.size - 1
  if number < last {
    one_more_member(before[..last], after[..last], number, value)
  } else {
    prove identical(after[..last], before[..last])
  }
}
