// Checks that a key fits, without writing it. Nothing here recurses, since a key may be of any
// depth.

import ../discrim { Key, Mismatch }
import ./call { Call, Outline }
import ./plan { Ref }

// What the limits around a part make of it.
type Role =
  | counted
  // It lies past a limit.
  | cut
  // It's in a bag of which a limit keeps just the least elements, so it has to have an order.
  | ordered

// A part of a key that hasn't been checked yet.
type Part { key: read Key, ref: Ref, role: Role }

// Refuses the first part that doesn't fit, of the key at `position`. For each link that isn't
// ignored, `note_link` is given its target, and whether it's cut.
pub fn check(call: Call, key: Key, position: Size, note_link: fn(Size, Bool)) {
  walk(call, Part { key, ref: call.root, role: :counted }, position, note_link)
}

// The same, for a part that lies past a limit.
pub fn check_cut(call: Call, key: Key, ref: Ref, position: Size) {
  walk(call, Part { key, ref, role: :cut }, position, (_, _) => {})
}

fn walk(call: Call, whole: Part, position: Size, note_link: fn(Size, Bool)) {
  var parts: List<Part> = [whole]
  while parts.pop() is some(part) {
    (shape, limit) = call.unlimited(part.ref)
    if not call.fits(shape, part.key) { fail call.mismatch(shape, Outline.of(part.key), position) }

    role = part.role
    match (shape, part.key) {
      (:link, :link(target)) if role is :ordered => fail Mismatch {
        position,
        expected: "a part that has an order (a limit keeps a bag's least elements)",
        found: "a link to {target}",
      }
      (:link, :link(target)) => note_link(target, role is :cut)
      (:tuple(fields), :tuple(items)) => for at, item in reverse items {
        parts.push(Part { key: item, ref: fields[at], role })
      }
      (:variant(cases), :case(tag, payload)) =>
        parts.push(Part { key: payload, ref: cases[tag], role })
      (:list(element) | :bag(element), :list(items)) => {
        must_choose = shape is :bag(_) and 0 < limit < items.size and role is not :cut
        for at, item in reverse items {
          own: Role = if must_choose { :ordered } else if at < limit { role } else { :cut }
          parts.push(Part { key: item, ref: element, role: own })
        }
      }
      else => {}
    }
  }
}
