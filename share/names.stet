// Names a guest for the host. The name on their account tells two with the same name tag apart.
pub fn both_names(tag_name: Str, full_name: Str) -> Text {
  if tag_name == full_name { Text(tag_name) } else { "{tag_name} ({full_name})" }
}
