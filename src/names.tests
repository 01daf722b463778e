test "spacing and invisible characters don't make a new name" {
  typed = each(
    "Ada  Okafor",
    "Ada\u{a0}Okafor",
    "Ada Okafor\u{200b}",
    "\u{feff} Ada\t\u{200b} Okafor\n",
    "Ada Oka\u{ad}for\u{7f}",
    "Ada\u{3000}Okafor",
  )

  expect key(typed) == "ada okafor"
}

test "case, the style of punctuation and the encoding of a letter don't make a new name" {
  expect key(each("ZOË", "Zoe\u{308}", "Zoe\u{200b}\u{308}", "Ｚｏë")) == key("Zoë")
  expect key(each("Jean\u{2011}Luc O’Neil", "Jean–Luc OʼNeil")) == key("Jean-Luc O'Neil")
  expect key("\u{149}") == key("ʼN")
  expect key("Gri\u{fb03}n") == key("Griffin")
}

test "names that read differently stay apart" {
  different = ["Li Na", "Lina", "Na Li", "Zoe", "Zoë", "K⁰", "K₀", "王伟", "王薇", "Li Na (2)"]
  expect Set.of(different.map(name => key(name))).size == different.size
}

test "padding any name's spaces leaves its key alone" (name: Text) {
  padding = each(" ", "\u{a0}", "\u{200b}", "\u{2060}\t")
  expect key(padding + name.replace(" ", " {padding}") + padding) == key(name)
}

test "names that Unicode's own key pairs up have one key here too" (name: Text) {
  expect key(unicode.name_key(name)) == key(name)
}

// The tests below take their characters from Unicode's own lists, and not from `key`'s.
fn chars_with(property: Str) -> List<Char> {
  ranges = unicode.property_ranges(property) else panic("Unicode has the property")
  var chars = List<Char>()
  for at in 0..ranges.size by 2 {
    for code in ranges[at]..=ranges[at + 1] {
      chars.push(Char.of(u32(code)) else panic("the property has no surrogates"))
    }
  }

  chars
}

fn case_forms(name: Str) -> List<Text> {
  turkish_upper = unicode.upper(name.replace("i", "İ"))
  turkish_lower = unicode.lower(name.replace("I", "ı").replace("İ", "i"))
  [unicode.upper(name), unicode.lower(name), turkish_upper, turkish_lower]
}

test "no letter's case makes a new name, by the usual rules or the Turkish ones" {
  for letter in chars_with("Cased") {
    name = "A{letter}a"
    for form in case_forms(name) { expect key(form) == key(name) }
  }
}

test "no other encoding of a letter makes a new name" {
  for letter in chars_with(each("Cased_Letter", "Arabic", "Hangul", "Katakana", "Radical")) {
    expect key("A{letter}a") == key(unicode.nfkc("A{letter}a"))
  }
}

test "no kind of space or invisible character makes a new name" {
  for space in chars_with("White_Space") { expect key("Ada{space}Okafor") == key("Ada Okafor") }
  for unseen in chars_with(each("Format", "Default_Ignorable_Code_Point")) {
    expect key("Ada Oka{unseen}for") == key("Ada Okafor")
  }
}

test "a space beside punctuation or a sign doesn't make a new name" {
  for sign in chars_with(each("Punctuation", "Math_Symbol")) {
    expect key("J {sign} R") == key("J{sign}R")
  }
}

test "a space in a script that needs none doesn't make a new name" {
  letters = chars_with(each("Han", "Hiragana", "Katakana", "Hangul")).filter(unicode.is_letter)
  for at in 0..letters.size by 7 {
    expect key("{letters[at]} {letters[at]}") == key("{letters[at]}{letters[at]}")
  }
}

test "no dash or apostrophe makes a new name" {
  for dash in chars_with("Dash") + chars_with("Dash_Punctuation") + ['\u{2043}'] {
    expect (key("Jean{dash}Luc") == key("Jean-Luc")) == (dash is not '⁻' | '₋')
  }

  // Unicode has no list of these.
  for apostrophe in "‘’‚‛`´′\u{2035}ʹʻʼʽʾʿˈˊ\u{02cb}΄՚᾽᾿Ꞌꞌ＇\u{ff40}".chars {
    expect key("O{apostrophe}Neil") == key("O'Neil")
  }
}

test "another letter, or a raised or lowered sign, always makes a new name" {
  letters = chars_with("Lowercase_Letter").filter(letter => {
    unicode.name_key(unicode.nfkc("{letter}")) == "{letter}" and letter is not 'ı' | 'ꞌ'
  })

  others = letters + "0123456789+-*⁰¹²³⁴⁵⁶⁷⁸⁹⁺⁻₀₁₂₃₄₅₆₇₈₉₊₋ⁿₛʳˢᵀᵉᵤⱼ".char_list()
  expect Set.of(others.map(other => key("K{other}"))).size == others.size
}

test "a name is refused unless some of it can be seen" {
  property = each("White_Space", "Control", "Format", "Default_Ignorable_Code_Point")
  for unseen in chars_with(property) + ['\u{2800}'] {
    expect Name.of("{unseen} {unseen}") is none
    expect Name.of("{unseen}A{unseen}") is not none
  }
}
