// A mission's settings, such as `rate=400,-400`, which replace words of a program's data.
import ./alu { Word }
import ./labels { Labels }
import ./syntax { Mistake }

// `text` is the whole setting, as written.
pub data Setting { text: Text, label: Text, words: List<Word> }

pub fn parse(text: Str) -> Setting {
  (label, some(numbers)) = text.cut('=') else fail not_a_setting(text)
  if label.is_empty() { fail not_a_setting(text) }
  var words = List<Word>()
  for number in numbers.split(',') {
    word = syntax.parse_number(number)
      else fail Mistake { message: "{text}: expected a 32-bit number, not '{number}'" }

    words.push(word)
  }

  Setting { text, label, words }
}

fn not_a_setting(text: Str) -> Mistake {
  Mistake { message: "expected a setting such as label=1,2, not '{text}'" }
}

// Writes the settings into a program's data. `labels` are that program's.
pub fn apply(edit memory: List<Word>, labels: Labels, settings: [Setting]) {
  claim memory.size == old memory.size

  // Each setting fits in its label's span, and all of its numbers are there.
  claim if succeeds {
    every setting in settings { setting.is_in(labels, memory) }
  }

  // Other words stay as declared.
  claim if succeeds {
    every address, word in memory {
      word == (old memory)[address] or any setting in settings { setting.sets(labels, address) }
    }
  }

  var is_set = List.filled(memory.size, false)
  for done, setting in settings {
    invariant every each in settings[..done] { each.is_in(labels, memory) }
    invariant every each in settings[..done] {
      every address, is_taken in is_set { is_taken or not each.sets(labels, address) }
    }

    start = setting.start(labels)
    for at, word in setting.words {
      if is_set[start + at] { fail setting.mistake("this line has already set that word") }
      is_set[start + at] = true
      memory[start + at] = word
    }
  }
}

spec fn Setting.is_in(self, labels: Labels, memory: [Word]) -> Bool {
  span = labels.span(@label) catch _ { return false }
  @words.size <= span.size and every at, word in @words { memory.get(span.start + at) == word }
}

spec fn Setting.sets(self, labels: Labels, address: Int) -> Bool {
  span = labels.span(@label) catch _ { return false }
  0 <= address - span.start < @words.size
}

// Returns the address of the setting's first word, or fails if they don't all fit.
fn Setting.start(self, labels: Labels) -> Int {
  span = labels.span(@label) catch mistake { fail @mistake(mistake.message) }
  if @words.size > span.size {
    room = Int(span.size).with_noun("word", "words")
    fail @mistake("'{@label}' has room for {room}, not {@words.size.with_commas()}")
  }

  span.start
}

fn Setting.mistake(self, message: Str) -> Mistake { Mistake { message: "{@text}: {message}" } }
