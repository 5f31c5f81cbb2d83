// A slow and plain version of the package, written from the spec. It calls none of its code.

import discrim { BadReference, Discriminator, Key, Ordering }

// Compares two keys that fit the discriminator.
pub fn compare(shape: Discriminator, a: Key, b: Key) -> Ordering {
  match (shape, a, b) {
    (:ignored, _, _) => :equal
    (:small(_) | :int, :int(x), :int(y)) => compare_plain(x, y)
    (:text, :text(x), :text(y)) => compare_plain(x, y)
    (:tuple(fields), :tuple(xs), :tuple(ys)) => {
      for at, field in fields {
        order = compare(field, xs[at], ys[at])
        if order != :equal { return order }
      }

      :equal
    }
    (:variant(cases), :case(i, x), :case(j, y)) => {
      if i == j { compare(cases[i], x, y) } else { compare_plain(i, j) }
    }
    (:list(element), :list(xs), :list(ys)) => compare_lists(element, xs, ys)
    (:bag(element), :list(xs), :list(ys)) => {
      compare_lists(
        element,
        sort(element, xs).map(at => xs[at]),
        sort(element, ys).map(at => ys[at]),
      )
    }
    (:descending(inner), _, _) => compare(inner, b, a)
    (:recursive(_, _), _, _) => compare(unrolled(shape), a, b)
    (:limit(count, inner), :list(xs), :list(ys)) => {
      compare(inner, first_elements(inner, xs, count), first_elements(inner, ys, count))
    }
    else => panic("the model was given a key that doesn't fit")
  }
}

// Returns the list or the bag that's under any reversals, names and limits. There's none if one of
// those limits can't be applied.
fn collection(shape: Discriminator) -> Discriminator? {
  match unrolled(shape) {
    :list(element) => :list(element)
    :bag(element) => :bag(element)
    :descending(inner) => collection(inner)
    :limit(count, inner) if count >= 0 => collection(inner)
    else => none
  }
}

fn first_elements(shape: Discriminator, items: [Key], limit: Int) -> Key {
  count = min(limit, items.size)
  some(:bag(element)) = collection(shape) else return :list(items.first_items(count))
  :list(sort(element, items).first_items(count).map(at => items[at]))
}

// Describes the first part of a key that doesn't fit: what was expected there, and what was found.
// `merged` is the size of the batch, if the call is a merging one.
pub fn misfit(shape: Discriminator, key: Key, merged: Int? = none) -> (Text, Text)? {
  expected: Text = match (shape, key) {
    (:ignored, _) | (:int, :int(_)) | (:text, :text(_)) => return none
    (:small(bound), :int(number)) if 0 <= number < bound => return none
    (:link, :link(target)) if merged is some(size) and 0 <= target < size => return none
    (:tuple(fields), :tuple(items)) if fields.size == items.size => {
      return first_misfit(fields, items, merged)
    }
    (:variant(cases), :case(tag, payload)) if 0 <= tag < cases.size => {
      return misfit(cases[tag], payload, merged)
    }
    (:list(element) | :bag(element), :list(items)) => {
      return first_misfit(items.map(_ => element), items, merged)
    }
    (:descending(inner), _) => return misfit(inner, key, merged)
    (:recursive(_, _), _) => return misfit(unrolled(shape), key, merged)
    (:limit(_, _), _) if collection(shape) is none => "no key (the limit can't be applied)"
    (:limit(_, inner), _) => return misfit(inner, key, merged)
    (:again(_), _) => panic("the model was given a bad reference")
    (:small(bound), _) => "an int in 0..{bound}"
    (:int, _) => "an int"
    (:text, _) => "a text"
    (:tuple(fields), _) => "a tuple of {fields.size}"
    (:variant(cases), _) => "a case in 0..{cases.size}"
    (:list(_) | :bag(_), _) => "a list"
    (:link, _) if merged is some(size) => "a link in 0..{size}"
    (:link, :link(_)) => "a part that has an order"
    (:link, _) => "a link"
  }

  (expected, described(key, merged))
}

fn first_misfit(shapes: [Discriminator], keys: [Key], merged: Int?) -> (Text, Text)? {
  for at, key in keys {
    if misfit(shapes[at], key, merged) is some(found) { return found }
  }

  none
}

fn described(key: Key, merged: Int?) -> Text {
  match key {
    :nothing => "nothing"
    :int(number) => "the int {number}"
    :text(_) => "a text"
    :tuple(items) => "a tuple of {items.size}"
    :case(tag, _) => "case {tag}"
    :list(_) => "a list"
    :link(target) if merged is not none => "a link to {target}"
    :link(_) => "a link (links need a merging call)"
  }
}

// Returns the first `again` that stands for nothing. `names` are defined around the shape, and
// `adjacent` are those of them that have only names, reversals and limits between them and it.
pub fn bad_reference(shape: Discriminator, names: [Text], adjacent: [Text]) -> BadReference? {
  match shape {
    :ignored | :small(_) | :int | :text | :link => none
    :tuple(parts) | :variant(parts) => {
      parts.filter_map(part => bad_reference(part, names, [])).first()
    }
    :list(element) | :bag(element) => bad_reference(element, names, [])
    :descending(inner) | :limit(_, inner) => bad_reference(inner, names, adjacent)
    :recursive(name, body) => bad_reference(body, names + [name], adjacent + [name])
    :again(name) if adjacent.has(name) => BadReference.circular(name)
    :again(name) => if names.has(name) { none } else { BadReference.unknown(name) }
  }
}

// Replaces a `recursive` with its body, in which its name is replaced with the whole.
pub fn unrolled(shape: Discriminator) -> Discriminator {
  :recursive(name, body) = shape else return shape
  unrolled(substituted(body, name, shape))
}

fn substituted(shape: Discriminator, name: Str, whole: Discriminator) -> Discriminator {
  match shape {
    :ignored | :small(_) | :int | :text | :link => shape
    :tuple(fields) => :tuple(fields.map(field => substituted(field, name, whole)))
    :variant(cases) => :variant(cases.map(payload => substituted(payload, name, whole)))
    :list(element) => :list(substituted(element, name, whole))
    :bag(element) => :bag(substituted(element, name, whole))
    :descending(inner) => :descending(substituted(inner, name, whole))
    :limit(count, inner) => :limit(count, substituted(inner, name, whole))
    :recursive(other, body) => if other == name {
      shape
    } else {
      :recursive(other, substituted(body, name, whole))
    }
    :again(other) => if other == name { whole } else { shape }
  }
}

fn compare_lists(element: Discriminator, xs: [Key], ys: [Key]) -> Ordering {
  for at in 0..min(xs.size, ys.size) {
    order = compare(element, xs[at], ys[at])
    if order != :equal { return order }
  }

  compare_plain(xs.size, ys.size)
}

fn compare_plain<T: Ordered>(x: T, y: T) -> Ordering {
  if x < y { :less } else if x == y { :equal } else { :greater }
}

// Returns the keys' positions after a stable sort.
pub fn sort(shape: Discriminator, keys: [Key]) -> List<Int> {
  keys.sorted_indexes((a, b) => compare(shape, a, b) == :less)
}

// Sorts, and then gathers equal neighbours.
pub fn group(shape: Discriminator, keys: [Key]) -> List<List<Int>> {
  var groups = List<List<Int>>()
  for at in sort(shape, keys) {
    if edit groups.last() is some(last) and compare(shape, keys[last[0]], keys[at]) == :equal {
      last.push(at)
    } else {
      groups.push([at])
    }
  }

  groups
}

// Returns where a key's links point, apart from those that are ignored.
fn targets(shape: Discriminator, key: Key) -> List<Int> {
  match (unrolled(shape), key) {
    (:link, :link(target)) => [target]
    (:tuple(fields), :tuple(items)) =>
      List.filled_by(items.size, at => targets(fields[at], items[at])).flatten()
    (:variant(cases), :case(tag, payload)) => targets(cases[tag], payload)
    (:list(element) | :bag(element), :list(items)) => items.flat_map(item => targets(element, item))
    (:descending(inner) | :limit(_, inner), _) => targets(inner, key)
    else => []
  }
}

// Whether a link that counts lies in a bag that a limit has to choose from. `count` is the least of
// the limits on this part's elements, and `is_chosen` says that it's in such a bag already.
pub fn needs_link_order(
  shape: Discriminator,
  key: Key,
  count: Int = Int.max_value(),
  is_chosen: Bool = false,
) -> Bool {
  match (unrolled(shape), key) {
    (:link, _) => is_chosen
    (:tuple(fields), :tuple(items)) => List
      .filled_by(items.size, at => needs_link_order(fields[at], items[at], is_chosen: is_chosen))
      .has(true)
    (:variant(cases), :case(tag, payload)) =>
      needs_link_order(cases[tag], payload, is_chosen: is_chosen)
    (:bag(element), :list(items)) if 0 < count < items.size =>
      items.any(item => needs_link_order(element, item, is_chosen: true))
    (:list(element) | :bag(element), :list(items)) => items.first_items(min(count, items.size))
      .any(item => needs_link_order(element, item, is_chosen: is_chosen))
    (:descending(inner), _) => needs_link_order(inner, key, count, is_chosen)
    (:limit(own, inner), _) => needs_link_order(inner, key, min(own, count), is_chosen)
    else => false
  }
}

// Returns the lowest position that its own links lead back to.
pub fn lowest_on_cycle(shape: Discriminator, keys: [Key]) -> Int? {
  links = keys.map(key => targets(shape, key))
  for start in 0..keys.size {
    var reached = Set.of(links[start])
    for _ in keys { reached.extend(reached.keys().flat_map(at => links[at])) }
    if reached.has(start) { return start }
  }

  none
}

// Replaces each link with a tuple of its target's whole key.
fn written_out(whole: Discriminator, keys: [Key], shape: Discriminator, key: Key) -> Key {
  match (unrolled(shape), key) {
    (:link, :link(target)) => :tuple([written_out(whole, keys, whole, keys[target])])
    (:tuple(fields), :tuple(items)) => {
      :tuple(List.filled_by(items.size, at => written_out(whole, keys, fields[at], items[at])))
    }
    (:variant(cases), :case(tag, payload)) =>
      :case(tag, written_out(whole, keys, cases[tag], payload))
    (:list(element) | :bag(element), :list(items)) => {
      :list(items.map(item => written_out(whole, keys, element, item)))
    }
    (:descending(inner) | :limit(_, inner), _) => written_out(whole, keys, inner, key)
    else => key
  }
}

// Replaces each link in a shape.
fn with_links_as(shape: Discriminator, part: Discriminator) -> Discriminator {
  match shape {
    :link => part
    :ignored | :small(_) | :int | :text | :again(_) => shape
    :tuple(fields) => :tuple(fields.map(field => with_links_as(field, part)))
    :variant(cases) => :variant(cases.map(payload => with_links_as(payload, part)))
    :list(element) => :list(with_links_as(element, part))
    :bag(element) => :bag(with_links_as(element, part))
    :descending(inner) => :descending(with_links_as(inner, part))
    :limit(count, inner) => :limit(count, with_links_as(inner, part))
    :recursive(name, body) => :recursive(name, with_links_as(body, part))
  }
}

// Returns the positions in each class, in order of first appearance, by comparing the keys with
// every link written out in full. The keys have to fit, and have no cycle.
pub fn classes(shape: Discriminator, keys: [Key]) -> List<List<Int>> {
  full_shape: Discriminator =
    :recursive("the whole", with_links_as(shape, :tuple([:again("the whole")])))
  full = keys.map(key => written_out(shape, keys, shape, key))
  var found = List<List<Int>>()
  for at, key in full {
    if found.find_where(class => compare(full_shape, full[class[0]], key) == :equal)
        is some(number) {
      found[number].push(at)
    } else {
      found.push([at])
    }
  }

  found
}
