// Matches the classes that the plan names with the roster's, and puts them in the book's order.
import ./names
import ./plan { Plan }
import ./problems { Mistake, Warning }
import ./roster { Class }

// A misspelled class would otherwise lose its panels without a word.
pub fn check_classes_exist(plan: Plan, classes: [Class]) {
  keys = Set.of(classes.map(class => names.match_key(class.name)))
  for key, class in plan.classes {
    if not keys.has(key) {
      fail Mistake { line: class.line, message: "the roster has nobody in class {class.name}" }
    }
  }
}

// The classes that the plan names come first, in its order, and the rest keep the roster's.
pub fn in_book_order(plan: Plan, classes: [Class]) -> List<Class> {
  claim is_permutation(result, classes)
  claim every i in 0..result.size {
    every j in i + 1..result.size {
      if plan.class_named(result[j].name) is some(later) {
        plan.class_named(result[i].name) is some(earlier) and earlier.line <= later.line
      }
    }
  }

  classes.sorted_by(class => rank_of(plan, class))
}

// Named classes sort first, by the plan's line. The unnamed ones all tie.
data Rank { is_unnamed: Bool, line: Int = 0 }

Rank is Ordered

fn rank_of(plan: Plan, class: Class) -> Rank {
  named = plan.class_named(class.name) else return Rank { is_unnamed: true }
  Rank { is_unnamed: false, line: named.line }
}

// Returns a warning if a class that the plan names has moved ahead of one that it doesn't name.
// `ordered` is `classes`, in the book's order.
pub fn overtaking(plan: Plan, classes: [Class], ordered: [Class]) -> Warning? {
  at = try classes.find_where(class => plan.class_named(class.name) is none)
  unnamed = classes[at].name
  already_ahead = Set.of(classes[..at].map(class => class.name))
  first = try ordered.first_where(class => not already_ahead.has(class.name))
  if first.name == unnamed { return none }

  change = "class {first.name} comes before class {unnamed}, which the plan doesn't name"
  Warning { line: none, message: "{change}. Naming every class in the plan sets their order" }
}
