// Explains why a name isn't found, when it looks just like a site's.
import unicode

// Returns the end of a message about the unknown `name`, which is empty if no site looks like it.
pub fn hint(name: Str, site_names: [Str]) -> Text {
  visible = visible_part(name)
  site = site_names.first_where(other => visible_part(other) == visible) else return ""
  ": '{spelled_out(name)}' and the site '{spelled_out(site)}' differ only by invisible characters"
}

fn visible_part(name: Str) -> List<Char> {
  name.char_list().filter(c => not unicode.is_default_ignorable(c))
}

fn spelled_out(name: Str) -> Text {
  name.char_list()
    .map(c => if unicode.is_default_ignorable(c) {
      "<U+{Int(c).hex(4).upper_ascii()}>"
    } else {
      "{c}"
    })
    .join("")
}
