import random

// Orders with one long cycle, with many short ones, and with none.
type Pattern = shuffled | rotated | reversed | unchanged | nearby

fn indexes(pattern: Pattern, count: Size) -> List<Int> {
  var rng = random.new(u64(count)), order = List.filled_by(count, at => at)
  match pattern {
    :shuffled => rng.shuffle(edit order)
    :rotated => order.rotate_left(count / 3)
    :reversed => order.reverse()
    :unchanged => {}
    :nearby => for start in 0..count by 7 { rng.shuffle(edit order[start..min(start + 7, count)]) }
  }

  order
}

test "values reach their places, whatever the cycles are" {
  count = each(0, 1, 2, 65, cached_batch, cached_batch + 1, 3 * cached_batch)
  order = indexes(each(Pattern.all), count)
  values = List.filled_by(count, at => "{at}")
  places = List.filled_by(count, at => place_of(u64(order[at]), at % 5 is 0 | 1 | 3))

  var groups = List<List<Text>>(), numbers = List.filled(count, 0)
  for at, index in order {
    if is_first(places[at]) { groups.push([]) }
    groups[groups.size - 1].push(values[index])
    numbers[index] = groups.size - 1
  }

  expect in_groups(values, places) == groups
  expect first_of_each_group(values, places) == groups.map(group => group[0])
  expect ranks(places) == numbers
}
