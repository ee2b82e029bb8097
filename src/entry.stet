// One line of a house file, such as `pipe riser from=main length=3`.

pub data Mistake { line_number: Int?, message: Text }

// Reading a setting removes it, so any that remain at the end are unknown.
pub type Entry { line_number: Int, pub readonly kind: Text, name: Text?, settings: Map<Text, Text> }

// Returns none for a line that's blank, or just a comment.
pub fn Entry.parse(line: Str, line_number: Int) -> Entry? {
  (content, _) = line.cut('#')
  words = content.words().list()
  var entry = Entry { line_number, kind: try words.first(), name: none, settings: Map() }
  for at, word in words[1..] {
    match word.cut('=') {
      (key, some(value)) => {
        if entry.settings.has(key) { fail entry.mistake("{key}= is given twice") }
        entry.settings[key] = value
      }
      (_, none) if at == 0 => entry.name = word
      (_, none) => fail entry.mistake("expected a setting such as length=3, but found \"{word}\"")
    }
  }

  entry
}

pub fn Entry.mistake(self, take message: Text) -> Mistake {
  Mistake { line_number: @line_number, message }
}

pub fn Entry.has(self, key: Str) -> Bool { @settings.has(key) }

pub fn Entry.take_name(edit self) -> Text {
  name = @name.take() else fail @mistake("this {@kind} needs a name")
  if name.char_list().any(char => char.is_unsafe_to_print()) {
    fail @mistake("a name can't have a control character in it")
  }

  name
}

pub fn Entry.take_text(edit self, key: Str) -> Text {
  @settings.swap_remove(key) else fail @mistake("this {@kind} needs {key}=")
}

pub fn Entry.take_number(edit self, key: Str, low: F64, high: F64, default: F64? = none) -> F64 {
  if default is some(number) and not @has(key) { return number }
  if @take_text(key).to_float() is some(number) and low <= number <= high { return number }
  fail @mistake("{key}= has to be a number from {low} to {high}")
}

pub fn Entry.reject_leftovers(self) {
  if @name is some(name) { fail @mistake("a {@kind} has no name, but found \"{name}\"") }
  if not @settings.is_empty() { fail @mistake("a {@kind} has no {@settings.key_at(0)}=") }
}
