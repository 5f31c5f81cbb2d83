// Moves a batch's values into their classes, given numbers that count from 0 in order of first
// appearance. So a value is the first of its class just when its number is the next one.

// Returns the values of each class, in input order.
pub fn gathered<T>(take values: List<T>, numbers: [Int]) -> List<List<T>> {
  require values.size == numbers.size

  var classes = List<List<T>>()
  for at, value in take values {
    if numbers[at] == classes.size {
      classes.push([value])
    } else {
      classes[numbers[at]].push(value)
    }
  }

  classes
}

// Returns the first value of each class.
pub fn firsts<T>(take values: List<T>, numbers: [Int]) -> List<T> {
  require values.size == numbers.size

  var kept = List<T>()
  for at, value in take values {
    if numbers[at] == kept.size { kept.push(value) }
  }

  kept
}
