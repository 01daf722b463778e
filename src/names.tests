test "spacing and invisible characters don't make a new name" {
  typed = each(
    "Ada  Okafor",
    "Ada\u{a0}Okafor",
    "Ada Okafor\u{200b}",
    "\u{feff} Ada\t\u{200b} Okafor\n",
    "Ada Oka\u{ad}for\u{7f}",
    "Ada\u{3000}Okafor",
  )

  expect key(typed) == "ada okafor"
}

test "nor do case, the style of punctuation or the encoding of a letter" {
  expect key(each("ZOË", "Zoe\u{308}", "Zoe\u{200b}\u{308}", "Ｚｏë")) == key("Zoë")
  expect key(each("Jean\u{2011}Luc O’Neil", "Jean–Luc OʼNeil")) == key("Jean-Luc O'Neil")
  expect key("\u{149}") == key("ʼN")
  expect key("Gri\u{fb03}n") == key("Griffin")
}

test "names that read differently stay apart" {
  different = ["Li Na", "Lina", "Na Li", "Zoe", "Zoë", "K⁰", "K₀", "王伟", "王薇", "Li Na (2)"]
  expect Set.of(different.map(name => key(name))).size == different.size
}

test "padding any name's spaces leaves its key alone" (name: Text) {
  padding = each(" ", "\u{a0}", "\u{200b}", "\u{2060}\t")
  expect key(padding + name.replace(" ", " {padding}") + padding) == key(name)
}

test "names that Unicode's own key pairs up have one key here too" (name: Text) {
  expect key(unicode.name_key(name)) == key(name)
}
