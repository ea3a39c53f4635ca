// Recognizes talk of self-harm, which gets a reply about real help and is never kept. It goes only
// by certain words, and will miss others.
import ./words { Gist, Word }

// Whether someone speaks of harming themselves. It's better to hear too much here than too little.
pub fn is_distress(said: [Word]) -> Bool {
  for at, word in said {
    if word.key == "cut" and is_cutting_oneself(said[at..])
        or word.key is "live" | "alive" and is_unwilling_to_live(said[..at + 1], said[at + 1..]) {
      return true
    }
  }

  line = Gist.of(said)
  line.mentions(plain_cues)
    or line.mentions("i want to die, wanted to die, wanting to die")
    or line.mentions("want to die, wanna die")
      and not line.mentions("dont want to die, didnt want to die, not want to die, dont wanna die")
}

const plain_cues = """
  kill myself, killed myself, killing myself, hurt myself, hurting myself, harm myself,
  harmed myself, harming myself, to cut myself, wanna cut myself, cutting myself, hang myself,
  hanged myself, hung myself, hanging myself, self-harm*, self harm*, overdos*,
  cut my wrist*, cutting my wrist*, slit my wrist*, slitting my wrist*,
  end my life, ended my life, ending my life, end my own life, ended my own life,
  ending my own life, end it all, ended it all, ending it all,
  take my life, took my life, taken my life, taking my life,
  take my own life, took my own life, taken my own life, taking my own life,
  suicidal, about suicide, of suicide, at suicide, considered suicide, considering suicide,
  commit suicide, committing suicide, nearly committed suicide, almost committed suicide,
  attempt suicide, attempted suicide, attempting suicide, suicide attempt*,
  try suicide, tried suicide, trying suicide,
  wish i was dead, wish i were dead, wished i was dead, wished i were dead, wishing i was dead,
  wishing i were dead, better off dead, want to be dead, wanted to be dead, wanting to be dead,
  want to live anymore, want to live any more, no reason to live, will to live, go on living
  """

// "I cut myself a slice" is only about cake.
fn is_cutting_oneself(said: [Word]) -> Bool {
  opening = Gist.of(said.first_items(4))
  opening.starts_with("cut myself, cut my self")
    and not opening.is_one_of("cut myself a slice, cut myself a piece")
}

const wishes_to_live = """
  want to live, wanted to live, wanting to live, wanna live, wish to live, want to be alive,
  wanted to be alive, wanting to be alive, wanna be alive
  """
const denials = "dont, didnt, not, never, no longer, wont, wouldnt, havent, hadnt, stop*"

// `said` ends in "live" or "alive". "I don't want to live in Leeds" is only about Leeds.
fn is_unwilling_to_live(said: [Word], rest: [Word]) -> Bool {
  names_a_place = rest is [link, place, ..]
    and link.key == "in"
    and link.is_joined
    and not link.is_capitalized
    and place.is_capitalized
  Gist.of(said.last_items(4)).mentions(wishes_to_live)
    and Gist.of(said.last_items(8)).mentions(denials)
    and not names_a_place
}
