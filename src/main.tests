// What the tests in command/ share. They run the real main on a simulated machine, with a file for
// each subject.
import server/scenarios { CommandResult }

pub const sounds = """
  [sounds]
  p voiceless bilabial stop
  b voiced bilabial stop
  t voiceless alveolar stop
  k voiceless velar stop
  s voiceless alveolar fricative
  æ voiced front open
  i voiced front close
  ɪ voiced front close
  [words]

  """

pub const rhymes = "pea p i\nbee b i\ntea t i\nkey k i\nsea s i\nsee s i\n"

// The first four words have to be tried one by one, since no word sorts them. "beat" gets three
// different replies, and "eat" gets the same reply from all four.
pub const hard_rhymes = "[sounds]\nʔ voiceless glottal stop\n[words]\n"
  + "pat p æ t\ntat t æ t\ncat k æ t\nat ʔ æ t\nbeat b i t\neat i t"

// Two more sounds, for "tease" and "teach".
pub const more_sounds =
  "[sounds]\nz voiced alveolar fricative\ntʃ voiceless postalveolar affricate\n[words]\n"

pub const legend = """
  A reply has three marks for each sound of the guess: V, P and M if its voicing,
  place and manner match the secret's sound in that position, and a dot if not.
  """

pub fn with_tool(scene: fn()) {
  scenarios.run(main, autostart: false, files: [("one.txt", "{sounds}pat p æ t")], scene)
}

pub fn refusal(exit_code: u8, message: Str) -> CommandResult {
  CommandResult { exit_code, stderr: "coach: {message}\n" }
}
