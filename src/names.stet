// Says when two names are the same name, typed in two ways.
import unicode
import ./season { Name }

// Two names have the same key if they differ only in case, spacing, invisible characters, the style
// of a hyphen or an apostrophe, or how a letter is encoded.
pub fn key(name: Str) -> Text {
  var plain = ""
  for c in unicode.name_key(name).chars {
    if not is_invisible(c) { plain.add(plain_form(c)) }
  }

  // An accent may only now be next to its letter, so the text is normalized again.
  unicode.words(unicode.name_key(plain)).join(" ")
}

pub spec fn are_distinct(listed: [Name]) -> Bool { listed.all_distinct(name => key(name)) }

fn is_invisible(c: Char) -> Bool {
  unicode.is_default_ignorable(c) or (unicode.category(c) is :control and not c.is_space())
}

// Other characters keep their form, since K⁰ and K₀ are different things to a physicist.
fn plain_form(c: Char) -> Text {
  match c {
    '‘' | '’' | 'ʼ' => "'"
    // These are the full-width and half-width forms.
    '\u{ff00}'..='\u{ffef}' => unicode.nfkc("{c}")
    else => if unicode.category(c) is :dash_punctuation { "-" } else { "{c}" }
  }
}
