// The names that a grammar defines, and what its classes inherit.
part phrases

import ./cells { Grid, Value }
import ./problems { Problem }
import ./spellings { Sets }

// Features, values and classes share one map, so a phrase needn't say which kind it means. A set's
// name is always in angle brackets, so it can't be taken for one of those.
pub type Vocabulary { meanings: Map<Text, Meaning>, feature_count: Size, pub readonly sets: Sets }

type Meaning = feature(Feature) | value(Value) | class(Lineage)

type Feature { number: Size, values: List<Value> }
  claim is_one_feature(@values)

// Some classes along with all their ancestors, and the cells that any of those has.
pub data Lineage { classes: List<Text>, grids: List<Frozen<Grid>> }

const reserved = ascii_set("|*:,#")
const reserved_in_sets = ascii_set("<>=")

pub fn Vocabulary.new() -> Vocabulary {
  Vocabulary { meanings: Map(), feature_count: 0, sets: Sets() }
}

pub fn Vocabulary.add_feature(edit self, name: Str, value_names: [Text]) fails Problem {
  @check_new_name(name)
  if value_names.is_empty() { fail :no_values(name) }
  var names = Set<Text>.of([name])
  for value_name in value_names {
    @check_new_name(value_name)
    if not names.add(value_name) { fail :already_defined(value_name) }
  }

  values = value_names.map(value_name => Value { feature: @feature_count, name: value_name })
  for value in values { @meanings[value.name] = :value(value) }
  @meanings[name] = :feature(Feature { number: @feature_count, values })
  @feature_count += 1
}

// The parents have to exist already, so no class can be its own ancestor.
pub fn Vocabulary.add_class(edit self, name: Str, parents: [Text], cells: [Text]) fails Problem {
  claim if succeeds { @adds_only_class(name, parents, cells, old self) }

  @check_new_name(name)
  var lineage = @lineage(parents)
  lineage.classes.push(name)
  add_grids(edit lineage.grids, cells.map(phrase => Frozen.of(@grid(phrase))))
  @meanings[name] = :class(lineage)
}

pub fn Vocabulary.add_letters(edit self, name: Str, members: [Text]) fails Problem {
  if not is_name(name) { fail :bad_name(name) }
  if not is_set_name(name) { fail :bad_set_name(name) }
  @sets.add(name, members)
}

fn Vocabulary.check_new_name(self, name: Str) fails Problem {
  if not is_name(name) { fail :bad_name(name) }
  if @meanings.has(name) { fail :already_defined(name) }
}

fn is_name(name: Str) -> Bool {
  not name.is_empty()
    and not name.starts_with("-")
    and not name.bytes.any(byte => byte.is_space() or reserved.has(byte))
}

pub fn is_set_name(name: Str) -> Bool { is_name(name) and name.find_in(reserved_in_sets) is none }

pub fn Vocabulary.lineage(self, class_names: [Text]) -> Lineage fails Problem {
  claim succeeds == every name in class_names { @meanings.get(name) is some(:class(_)) }
  claim if succeeds {
    every class: Text {
      result.classes.has(class) == any name in class_names { @is_a(name, class) }
    }
  }

  claim if succeeds {
    every grid: Frozen<Grid> {
      result.grids.has(grid) == any name in class_names { @has_grid(name, grid) }
    }
  }

  var classes = Set<Text>(), grids = List<Frozen<Grid>>()
  for at, name in class_names {
    invariant every class: Text {
      classes.has(class) == any done in class_names[..at] { @is_a(done, class) }
    }

    invariant every grid: Frozen<Grid> {
      grids.has(grid) == any done in class_names[..at] { @has_grid(done, grid) }
    }

    some(:class(parent)) = @meanings.get(name) else fail :unknown(:class, name)
    classes.extend(parent.classes)
    add_grids(edit grids, parent.grids)
  }

  Lineage { classes: classes.into_list(), grids }
}

fn add_grids(edit grids: List<Frozen<Grid>>, more: [Frozen<Grid>]) {
  claim every grid: Frozen<Grid> { grids.has(grid) == ((old grids).has(grid) or more.has(grid)) }

  for grid in more { grids.push_unique(grid) }
}

// The new class is itself and all that its parents are. It has their cells and its own, and every
// other name means what it did.
pub spec fn Vocabulary.adds_only_class(
  self,
  name: Text,
  parents: [Text],
  cells: [Text],
  earlier: Vocabulary,
) -> Bool {
  (every class: Text {
    @is_a(name, class) == (class == name or any parent in parents { earlier.is_a(parent, class) })
  })
    and (every grid: Frozen<Grid> {
      @has_grid(name, grid)
        == ((any parent in parents { earlier.has_grid(parent, grid) })
          or any phrase in cells { earlier.grid(phrase) returns own and own == grid.value })
    })
    and identical(@sets, earlier.sets)
    and every other: Text {
      other == name or identical(@meanings.get(other), earlier.meanings.get(other))
    }
}

spec fn Vocabulary.is_a(self, class: Text, ancestor: Text) -> Bool {
  @meanings.get(class) is some(:class(lineage)) and lineage.classes.has(ancestor)
}

spec fn Vocabulary.has_grid(self, class: Text, grid: Frozen<Grid>) -> Bool {
  @meanings.get(class) is some(:class(lineage)) and lineage.grids.has(grid)
}

spec fn is_one_feature(values: [Value]) -> Bool {
  not values.is_empty() and every value in values { value.feature == values[0].feature }
}
