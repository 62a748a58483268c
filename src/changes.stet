// What a rule does to a word's spelling, as a caller gives it.
import ./places { Place }

// A change can't remove from both ends, since they could overlap in a short word.
pub type Removal = nothing | beginning(Text) | ending(Text)

// The removal comes first, and the prefix and suffix go around what's left.
pub data Change { remove: Removal = :nothing, prefix: Text = "", suffix: Text = "" }

pub Change is Shown {
  fn text(self) -> Text {
    match @remove {
      :nothing => "{@prefix}*{@suffix}"
      :beginning(beginning) => "{beginning}* -> {@prefix}*{@suffix}"
      :ending(ending) => "*{ending} -> {@prefix}*{@suffix}"
    }
  }
}

// Replaces a spelling that ends at the form's last letter from a set. Both spellings may hold sets.
pub data InnerChange { set: Text, remove: Text, insert: Text = "" }

pub InnerChange is Shown {
  fn text(self) -> Text {
    "last<{@set}>={@remove} ->{if @insert.is_empty() { "" } else { " " }}{@insert}"
  }
}

// Lets a caller try a change on a form, with every sign taken for a letter. Returns none if the
// form lacks what's to be removed.
//
// The engine never calls this, but runs a `Rewrite`. `a_plain_change_is_made_as_given` proves that
// the two agree, which is only worth something while they share no code.
pub fn Change.apply(self, form: Str) -> Text? {
  claim (result is not none) == @remove.is_part_of(form)
  claim if result is some(changed) {
    changed
      == @prefix
        + (match @remove {
          :nothing => form[..]
          :beginning(beginning) => form[beginning.size..]
          :ending(ending) => form[..form.size - ending.size]
        })
        + @suffix
  }

  kept = try match @remove {
    :nothing => some(form)
    :beginning(beginning) => form.strip_prefix(beginning)
    :ending(ending) => form.strip_suffix(ending)
  }

  "{@prefix}{kept}{@suffix}"
}

internal fn Removal.parts(self) -> (Place, Text) {
  match self {
    :nothing => (:ending, "")
    :beginning(beginning) => (:beginning, beginning)
    :ending(ending) => (:ending, ending)
  }
}

pub spec fn Removal.is_part_of(self, form: Str) -> Bool {
  match self {
    :nothing => true
    :beginning(beginning) => form.starts_with(beginning)
    :ending(ending) => form.ends_with(ending)
  }
}

expect Change { prefix: "ge", suffix: "t" }.apply("mach") == "gemacht"
expect Change { remove: :ending("а"), suffix: "и" }.apply("книга") == "книги"
expect Change { remove: :beginning("ki"), prefix: "vi" }.apply("kitabu") == "vitabu"
expect Change { remove: :ending("y") }.apply("y") == ""
expect Change { remove: :ending("y") }.apply("cat") is none
