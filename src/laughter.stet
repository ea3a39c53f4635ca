// Jokes, which may take several lines, and the laugh that splits the drops.
part of visit

type JokeStage = setup | whos_there | knock_punchline(joke_number: u32) | riddle_punchline

fn Visit.hear_joke(edit self, line: Str, joke: Joke) {
  claim @memory.appends_only(line, to: old @memory)
  claim (@memory.added_to(old @memory) is not none) == (joke is :complete)
  claim if @memory.added_to(old @memory) is some(story) {
    story.occasion is :joke and story.drop_names.is_empty() and story.entry is none
  }

  claim @cabin.is_only_stirred(since: old @cabin)

  match joke {
    :chuckle => @laugh()
    :offer => @play_along("I absolutely mustn't laugh. Go on.", :setup)
    :knock =>
      @play_along("That's a horrible thing to hear in a space station. Who's there?", :whos_there)
    :riddle =>
      @play_along("Oh no. This is a joke, isn't it? I don't know. Go on.", :riddle_punchline)
    :complete => @hear_punchline(line, @memory.unused_joke_number())
  }
}

// The most lines that it can take to finish the joke under way.
spec fn joke_lines_left(stage: JokeStage?) -> Int {
  match stage {
    none => 0
    some(:knock_punchline(_) | :riddle_punchline) => 1
    some(:setup | :whos_there) => 2
  }
}

// Even this much talk moves the soup.
fn Visit.play_along(edit self, script: Literal, next: JokeStage, quote: Quote? = none) {
  @voice.say(script, quote)
  @blow_away(1)
  @joke_stage = next
}

// Whether a line is the next part of the joke under way, however it would read by itself.
fn continues_joke(line: Str, meaning: Meaning, stage: JokeStage) -> Bool {
  match meaning {
    :silence | :help | :goodbye | :forget(_) | :unsure | :distress | :static | :foreign => false
    :ingredient(_) | :renaming(_) => false
    :joke(:chuckle) => false  // It may have no words to keep.
    :joke(_) if stage is :setup => false
    :question(question) if stage is :riddle_punchline and question is not :unknown => false
    _ if stage is :setup and jokes.is_personal_why(line) => false
    else => not themes.is_painful(words_in(line))
  }
}

spec fn opens_riddle(line: Str, stage: JokeStage?) -> Bool {
  stage is some(:setup) and line.trim().ends_with("?")
}

spec fn ends_riddle(meaning: Meaning, stage: JokeStage?) -> Bool {
  stage is some(:riddle_punchline) and meaning is :question(question) and question is not :unknown
}

fn Visit.continue_joke(edit self, line: Str, stage: JokeStage) {
  claim @memory.appends_only(line, to: old @memory)
  claim (@memory.added_to(old @memory) is none) == opens_riddle(line, stage)
  claim if old @joke_stage is none { joke_lines_left(@joke_stage) < joke_lines_left(stage) }
  claim if @memory.added_to(old @memory) is some(story) {
    story.occasion is :joke and story.drop_names.is_empty() and story.entry is none
  }

  claim @cabin.is_only_stirred(since: old @cabin)

  match stage {
    :setup if line.trim().ends_with("?") => @hear_joke(line, :riddle)
    :whos_there => {
      joke_number = @memory.unused_joke_number()
      story = @memory.keep(line, :joke, joke_number)
      @play_along("“%” who?", :knock_punchline(joke_number), @memory.passage(story))
    }
    :knock_punchline(joke_number) => @hear_punchline(line, joke_number)
    :setup | :riddle_punchline => @hear_punchline(line, @memory.unused_joke_number())
  }
}

fn Visit.hear_punchline(edit self, line: Str, joke_number: u32) {
  _ = @memory.keep(line, :joke, joke_number)
  @laugh()
}

fn Visit.laugh(edit self) {
  claim @cabin.is_only_stirred(since: old @cabin)
  claim @cabin.hair > old @cabin.hair or @cabin == old @cabin

  @voice.pause()
  @voice.say(
    if @mood.feeling is :giggly {
      """
        - No, no, not again, I'd only just, ha! Ha! Oh, my ribs.
        - Stop! I'm crying, and it doesn't run down, it just makes goggles.
        - Ha! I've started rotating. Look what you've done.
        """
    } else {
      """
        - Pff. No. I'm not going to. Ha! Oh, no.
        - Ha! Oh, that's dreadful. I'm telling my father.
        - Don't, I mustn't, hee. Hee hee. Oh, help.
        """
    }
  )
  @mood.stir(:giggly)
  if @cabin.drop_count() == 0 { return }

  splits = @cabin.laugh()
  @voice.narrate(split_script(splits), number: @cabin.drop_count())
}

table split_script(splits: Size) -> Literal {
  0    => "The drops shiver all over, but they're too small to split."
  1    => "The laugh catches one drop broadside and it wobbles apart. That makes #."
  else => """
    - Two drops quiver, stretch and split. Now there are #, and some in her hair.
    - The laugh goes through the soup like a gong. Two more drops come apart, which makes #.
    """
}
