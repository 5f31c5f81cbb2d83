// Checks that a key fits, without writing it. Nothing here recurses, since a key may be of any
// depth.

import ../discrim { Key }
import ./plan { Plan, Ref }

// A part of a key that hasn't been checked yet.
type Part { key: read Key, ref: Ref }

// Refuses the first part that doesn't fit, of the key at `position`. `note_link` is given the
// target of each link that isn't ignored, which has to be below `linkable`.
pub fn check(
  plan: Plan,
  whole: Key,
  ref: Ref,
  position: Size,
  linkable: Size,
  note_link: fn(Size),
) {
  var parts: List<Part> = [Part { key: whole, ref }]
  while parts.pop() is some(part) {
    (shape, _) = plan.unlimited(part.ref)
    if not shape.fits(part.key, linkable) { fail shape.mismatch(part.key, position, linkable) }

    match (shape, part.key) {
      (:link, :link(target)) => note_link(target)
      (:tuple(fields), :tuple(items)) => for at, item in reverse items {
        parts.push(Part { key: item, ref: fields[at] })
      }
      (:variant(cases), :case(tag, payload)) => parts.push(Part { key: payload, ref: cases[tag] })
      (:list(element) | :bag(element), :list(items)) => for item in reverse items {
        parts.push(Part { key: item, ref: element })
      }
      else => {}
    }
  }
}
