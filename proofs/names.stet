// The lemma behind the rules on names in proved.stet.

part of proved

proof fn good_name_is_trimmed(name: Str) {
  require names.is_good(name)
  claim name.trim() == name

  chars = name.char_list()
  last = name.size - 1
  prove if name[last] < 128 { Int(chars[chars.size - 1]) == name[last] } by {
    utf8_chars_cut(name, last)
  }
}
