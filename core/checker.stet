// Checks that a key fits, without writing it. Nothing here recurses, since a key may be of any
// depth.

import ../discrim { Key }
import ./plan { Plan, Ref }

// A part of a key that hasn't been checked yet. It's cut if it lies past a limit.
type Part { key: read Key, ref: Ref, is_cut: Bool }

// Refuses the first part that doesn't fit, of the key at `position`. A link that isn't ignored has
// to point below `linkable`, and `note_link` is given its target, and whether it's cut.
pub fn check(
  plan: Plan,
  whole: Key,
  ref: Ref,
  position: Size,
  linkable: Size,
  note_link: fn(Size, Bool),
) {
  var parts: List<Part> = [Part { key: whole, ref, is_cut: false }]
  while parts.pop() is some(part) {
    (shape, limit) = plan.unlimited(part.ref)
    if not shape.fits(part.key, linkable) { fail shape.mismatch(part.key, position, linkable) }

    is_cut = part.is_cut
    match (shape, part.key) {
      (:link, :link(target)) => note_link(target, is_cut)
      (:tuple(fields), :tuple(items)) => for at, item in reverse items {
        parts.push(Part { key: item, ref: fields[at], is_cut })
      }
      (:variant(cases), :case(tag, payload)) =>
        parts.push(Part { key: payload, ref: cases[tag], is_cut })
      (:list(element) | :bag(element), :list(items)) => for at, item in reverse items {
        parts.push(Part { key: item, ref: element, is_cut: is_cut or at >= limit })
      }
      else => {}
    }
  }
}
