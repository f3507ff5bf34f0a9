// What a guest answers at an evening that's by preference.
import json { Json }

pub table Gender | label: Str   | heading: Str        | plural: Str {
  woman          | "Woman"      | "Women"             | "women"
  man            | "Man"        | "Men"               | "men"
  non_binary     | "Non-binary" | "Non-binary guests" | "non-binary guests"
}

// The genders that a guest would like to meet.
pub data Wishes { women: Bool = false, men: Bool = false, non_binary: Bool = false }
  where women or men or non_binary, "Choose who you'd like to meet."

// A guest writes all of their own, and is sent all of it.
pub Wishes is Json

pub fn Wishes.has(self, gender: Gender) -> Bool {
  match gender {
    :woman => @women
    :man => @men
    :non_binary => @non_binary
  }
}
