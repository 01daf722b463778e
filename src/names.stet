// Says when two names are the same name, typed in two ways, and when a name is blank.
import unicode
import ./season { Name }

// Two names have the same key if they differ only in case, spacing, invisible characters, the style
// of a hyphen or an apostrophe, or how a letter is encoded. A space within a word does count.
pub fn key(name: Str) -> Text {
  var plain = ""
  for typed in unicode.name_key(name).chars {
    for c in spelled_out(typed).chars {
      if not is_invisible(c) { plain.push_char(plain_form(c)) }
    }
  }

  // The Turkish İ has become an i and a dot. Any other accent may only now be next to its letter,
  // so the text is normalized again.
  with_needed_spaces(unicode.name_key(plain.replace("i\u{307}", "i")))
}

pub spec fn are_distinct(listed: [Name]) -> Bool { listed.all_distinct(name => key(name)) }

// Whether a reader would see nothing of the name.
pub fn is_blank(name: Str) -> Bool {
  name.chars.all(c => is_invisible(c) or plain_form(c).is_space())
}

// Replaces a ligature or a variant form, such as ĳ or Ｚ, with its usual characters.
fn spelled_out(c: Char) -> Text {
  usual = unicode.nfkc("{c}")

  // A lone accent, such as ´, would become a space with an accent on it.
  is_lone_accent = usual.starts_with(" ") and unicode.is_punctuation_or_symbol(c)
  if is_lone_accent or is_raised_or_lowered(c) { "{c}" } else { usual }
}

fn plain_form(c: Char) -> Char {
  if is_apostrophe(c) { return '\'' }
  match c {
    '\u{2212}' | '\u{2043}' | '\u{2053}' => '-'  // These dashes are in other categories.
    '\u{2800}' => ' '                            // This is Braille's blank.
    'ı' => 'i'                                   // I is the capital of both.
    else => if unicode.category(c) is :dash_punctuation { '-' } else { c }
  }
}

// A space is needed in "Li Na", who isn't "Lina", but not in "J. R." or "山田 太郎".
fn with_needed_spaces(name: Str) -> Text {
  var joined = "", ends_in_word = false
  for word in unicode.words(name) {
    for at, c in word.char_list() {
      if at == 0 and ends_in_word and is_spaced(c) { joined.push(' ') }
      joined.push_char(c)
      if unicode.category(c) is not :nonspacing_mark { ends_in_word = is_spaced(c) }
    }
  }

  joined
}

// Whether the character is part of a word, in a script that has spaces within its names.
fn is_spaced(c: Char) -> Bool {
  not unicode.is_punctuation_or_symbol(c)
    and unicode.script(c) is not :han | :hiragana | :katakana | :hangul
}

fn is_invisible(c: Char) -> Bool {
  unicode.is_default_ignorable(c)
    or (unicode.category(c) is :control | :format and not c.is_space())
}

// People also type a quotation mark, a prime or a lone accent for one.
fn is_apostrophe(c: Char) -> Bool { "'‘’‚‛`´′\u{2035}ʹʻʼʽʾʿˈˊ\u{2cb}΄՚᾽᾿ꞌ".chars.has(c) }

// These keep their form, since K⁰ and K₀ are different things to a physicist.
fn is_raised_or_lowered(c: Char) -> Bool {
  c is '¹' | '²' | '³' | '⁰'..='ₜ' | 'ʰ'..='ʸ' | 'ˠ'..='ˤ' | 'ᴬ'..='ᶿ' | 'ⱼ' | 'ⱽ'
}
