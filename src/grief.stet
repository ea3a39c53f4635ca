// The words of grief and hardship. The cues judge a whole story, and `unfit_for_names` judges one
// word, so they differ: "passed away" is grief but "passed" alone isn't, and a "lonely" story is
// painful but may still name a drop "lonely farmhouse". A new word may belong in both.
import ./words { word_set }

// With either of these, a story is painful. themes.stet has what she says to each.
pub const loss_cues: Literal = """
  die, dies, died, dying, dead, death, drown*, miscarr*, passed away, funeral, cancer, dementia,
  hospice, killed, suicide, grief, grieving, gone now, no longer with us, lost my mum,
  lost my mom, lost my dad, lost my mother, lost my father, lost her, lost him
  """
pub const hardship_cues: Literal = """
  nobody cooked, no one cooked, nobody did, no one did, nobody really, no one really,
  went hungry, lonely, abus*, hit me, hit us, beat me, alcoholic, bullied, divorce*, depress*,
  hospital, sad, unhappy, miserable, homeless, foster, orphan*, anxious, anxiety
  """

// Nobody wants to hear a drop of soup called by one of these.
pub const unfit_for_names = word_set("""
  die died dies dying dead death passed funeral cancer killed suicide hospital abuse abused abusive
  divorce divorced depressed depression dementia drown drowns drowned drowning drownings
  miscarriage miscarriages miscarry miscarries miscarried miscarrying
  """)
