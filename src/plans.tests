// A game's types as the tests know them, apart from the program's own Layouts.
import random { Rng }
import ./layouts { Layouts }
import ./samples

pub type Form = record | list | text

pub data Pointer { name: Text = "", target: Int, is_link: Bool = false }
pub data Number { name: Text, fallback: i32 = 0 }

// A list has one pointer, which stands for all its slots.
pub data Plan { name: Text, form: Form, pointers: List<Pointer> = [], numbers: List<Number> = [] }

pub fn types(plans: [Plan]) -> Layouts {
  var source = ""
  for plan in plans {
    source.add("\n{plan.form.name} {plan.name}")
    for pointer in plan.pointers {
      source.add(if plan.form is :list { " of" } else { "\n{pointer.name}:" })
      source.add(" {if pointer.is_link { "link" } else { "own" }} {plans[pointer.target].name}")
    }

    for number in plan.numbers { source.add("\n{number.name}: int = {number.fallback}") }
  }

  layouts.parse(source) catch e { panic("{e}") }
}

fn record(name: Str, pointers: [Pointer], numbers: [Number]) -> Plan {
  Plan { name, form: :record, pointers, numbers }
}

fn own(name: Str, target: Int) -> Pointer { Pointer { name, target } }

pub fn sample() -> List<Plan> {
  friend = Pointer { name: "friend", target: 2, is_link: true }
  hero_pointers = [own("name", 5), own("weapon", 1), own("bag", 4), own("pet", 2), friend]
  hero_numbers = [Number { name: "gold" }, Number { name: "health", fallback: 100 }]
  [
    record("Hero", hero_pointers, hero_numbers),
    record("Sword", [own("gem", 3)], [Number { name: "damage", fallback: 1 }]),
    record("Pet", [own("name", 5), friend], [Number { name: "age" }]),
    record("Gem", [], [Number { name: "worth" }]),
    Plan { name: "Bag", form: :list, pointers: [Pointer { target: 3 }] },
    Plan { name: "Name", form: :text },
  ]
}

// Any type may own or link to any other, even the root's.
pub fn drawn(edit rng: Rng) -> List<Plan> {
  count = 1 + rng.below(7)
  var plans = List<Plan>()
  for kind in 0..count {
    form = if kind == 0 { Form.record } else { Form.all[rng.below(3)] }
    most = if rng.chance(0.2) { 18 } else { 4 }
    (pointer_count, number_count) = match form {
      :record => (rng.below(most) + if kind == 0 { 1 } else { 0 }, rng.below(most))
      :list => (1, 0)
      :text => (0, 0)
    }

    var plan = Plan { name: "T{kind}", form }
    for at in 0..pointer_count {
      target = rng.below(count)
      plan.pointers.push(Pointer { name: "p{at}", target, is_link: rng.chance(0.3) })
    }

    for at in 0..number_count {
      plan.numbers.push(Number { name: "n{at}", fallback: i32(rng.below(200) - 100) })
    }

    plans.push(plan)
  }

  plans
}

test "the sample plans are the sample layouts" {
  expect types(sample()).types == samples.types().types
}

test "drawn plans have the shapes that the sample lacks" {
  var seen = Map<Text, Int>()
  for seed in 0..100 {
    var rng = random.new(seed)
    plans = drawn(edit rng)
    for kind, plan in plans {
      field_count = plan.pointers.size + plan.numbers.size
      if field_count > 15 { seen.increment("a record longer than a sector") }
      if plan.form is :record and field_count == 0 { seen.increment("an empty record") }
      for pointer in plan.pointers {
        if pointer.target == kind and not pointer.is_link { seen.increment("owns its own type") }
        if plan.form is not :list { continue }
        if pointer.is_link { seen.increment("a list of links") }
        if plans[pointer.target].form is :list { seen.increment("a list of lists") }
      }
    }
  }

  expect seen.size == 5 and seen.all((_, count) => count >= 3)
}
