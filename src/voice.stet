// Builds Ines's replies. Her own words have to be Literals, so the only way for typed text to get
// into a reply is as a Quote from her memory.
import ./memory { Quote }

// One or more ways of saying a thing, which she takes in turn. If there are several, each begins
// with "- ". A % stands for a quote and a # for a number.
pub type Script = Literal

pub type Line = speech(Text) | action(Text) | note(Text)

pub type Voice {
  lines: List<Line> = [],
  pub readonly quotes: List<Quote> = [],  // in this reply, which "forget that" would cover
  has_paused: Bool = false,
  uses: Map<Text, Int> = Map(),
  // Where she starts in each script, so that one visit doesn't sound like the last.
  first_choice: u32,
}

pub fn Voice.new(first_choice: u32) -> Voice { Voice { first_choice } }

pub fn Voice.say(edit self, script: Script, quote: Quote? = none, number: Int? = none) {
  if quote is some(used) { @quotes.push(used) }
  @speak(@fill(script, quote, number))
}

// For a quote that "forget that" isn't to cover, such as a name that she reads out unasked.
pub fn Voice.say_in_passing(edit self, script: Script, quote: Quote) {
  @speak(@fill(script, quote))
}

fn Voice.speak(edit self, take text: Text) {
  is_running_on = not replace(edit @has_paused, false)
  if is_running_on and edit @lines.last() is some(:speech(so_far)) { return so_far.add(" {text}") }
  @lines.push(:speech(text))
}

// What she says next starts a new line.
pub fn Voice.pause(edit self) { @has_paused = true }

// Says what can be seen or heard in the cabin.
pub fn Voice.narrate(edit self, script: Script, number: Int? = none) {
  text = @fill(script, number: number)
  @lines.push(:action(text))
}

// Adds a line in the program's own voice, such as help.
pub fn Voice.note(edit self, script: Script) {
  text = @fill(script)
  @lines.push(:note(text))
}

// Whether she has been through every way of saying this.
pub fn Voice.has_used_up(self, script: Script) -> Bool {
  (@uses.get(script) else 0) >= choices(script).size
}

// How many words are in what she has just said.
pub fn Voice.last_speech_size(self) -> Size {
  if @lines.last() is some(:speech(text)) { text.words().count() } else { 0 }
}

pub fn Voice.finish_reply(edit self) -> List<Line> {
  @quotes.clear()
  replace(edit @lines, [])
}

fn Voice.fill(edit self, script: Script, quote: Quote? = none, number: Int? = none) -> Text {
  all = choices(script)
  var text = all[(@first_choice + (@uses.get(script) else 0)) % all.size].words().list().join(" ")
  @uses.increment(script)

  if text.has('#') {
    text = text.replace("#", "{number else panic("a script lacks its number")}")
  }

  // The quote goes in last, so that nothing in it is taken for a placeholder.
  if text.has('%') {
    text = text.replace("%", quote?.text else panic("a script lacks its quote"))
  }

  text
}

fn choices(script: Str) -> List<Str> { script.trim_prefix("- ").split_text("\n- ") }
