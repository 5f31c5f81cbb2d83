// Two uses of the package: a shop groups orders that hold the same items, and a compiler finds
// terms that are the same, apart from the order of a sum's operands.

import discrim { Discriminator, Key }

data Line { item: Text, quantity: Int }
data Purchase { customer: Text, lines: List<Line> }

const by_contents: Discriminator = :bag(:tuple([:text, :int]))

fn contents_key(purchase: Purchase) -> Key {
  :list(purchase.lines.map(line => :tuple([:text(line.item), :int(line.quantity)])))
}

fn show_shop() {
  tea = Line { item: "tea", quantity: 2 }
  jam = Line { item: "jam", quantity: 1 }
  purchases: List<Purchase> = [
    Purchase { customer: "Ann", lines: [tea, jam] },
    Purchase { customer: "Bo", lines: [tea] },
    Purchase { customer: "Cy", lines: [jam, tea] },
  ]

  Console.print("Orders with the same items:")
  for group in by_contents.group(purchases, contents_key) {
    Console.print("  {group.map(purchase => purchase.customer).join(", ")}")
  }
}

type Term = number(Int) | variable(Text) | sum(List<Term>) | minus(Term, Term)

// A sum's operands are a bag, but those of a subtraction are a tuple, since their order matters.
const term: Discriminator = :again("term")

const by_structure: Discriminator =
  :recursive("term", :variant([:int, :text, :bag(term), :tuple([term, term])]))

fn term_key(source: Term) -> Key {
  match source {
    :number(value) => :case(0, :int(value))
    :variable(name) => :case(1, :text(name))
    :sum(operands) => :case(2, :list(operands.map(term_key)))
    :minus(left, right) => :case(3, :tuple([term_key(left), term_key(right)]))
  }
}

fn written(source: Term) -> Text {
  match source {
    :number(value) => "{value}"
    :variable(name) => name
    :sum(operands) => "({operands.map(written).join(" + ")})"
    :minus(left, right) => "({written(left)} - {written(right)})"
  }
}

fn show_compiler() {
  x: Term = :variable("x")
  one: Term = :number(1)
  terms: List<Term> = [
    :minus(:sum([x, one]), x),
    :minus(x, :sum([x, one])),
    :minus(:sum([one, x]), x),
  ]

  Console.print("Terms with the same number need only be computed once:")
  for at, number in by_structure.ranks(terms, term_key) {
    Console.print("  t{number} = {written(terms[at])}")
  }
}

fn main() {
  show_shop()
  show_compiler()
}
