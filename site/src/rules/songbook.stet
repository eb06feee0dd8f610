// The twelve duets that teach the box, from the easiest to the hardest.
import ./box { Kit }
import ./duet { Duet }
import ./notation { read_path }
import ./path { Path }
import ./puzzle { Puzzle }

fn bolted(letters: Str) -> Path {
  read_path(letters) else panic("a path has an unknown letter")
}

pub const songbook: List<Puzzle> = [
  Puzzle {
    id: "brother-john",
    title: "Brother John",
    story: "A round is one tune, begun twice. Two combs are already in place, so every hole "
      + "you punch will sound twice. Punch the voice that starts alone, then crank.",
    hints: [
      "The first comb plays the strip just as it's punched. Copy the first seven beats "
        + "of the voice that starts alone.",
    ],
    duet: Duet.written("C5 D5 E5 C5 E5 F5 G5", ".. .. .. .. C5 D5 E5 C5 E5 F5 G5"),
    kit: Kit { holes: 7, bolted: bolted("c___c_") },
    fewest_holes: 7,
  },
  Puzzle {
    id: "echo",
    title: "Echo",
    story: "The strip moves one peg each beat, so a comb further along plays the tune later. "
      + "Put the second comb where the echo begins.",
    hints: [
      "Each peg stands above the beat at which its comb would start to read.",
      "The echo starts on beat 4, so its comb goes on peg 4.",
    ],
    duet: Duet.written("G5 A5 F5 E5 C5 A4 C5", ".. .. .. G5 A5 F5 E5 C5 A4 C5"),
    kit: Kit { holes: 7, bolted: bolted("c_____"), combs: 1 },
    fewest_holes: 7,
  },
  Puzzle {
    id: "still-water",
    title: "Still Water",
    story: "The second voice is the first one's reflection. A half twist turns the strip "
      + "over, so every comb after it reads high notes as low ones.",
    hints: [
      "The twist has to be between the two combs.",
      "Put a comb on peg 5, and the twist on any peg before it.",
    ],
    duet: Duet.written("A4 F4 A4 C5 B4 D5 E5", ".. .. .. .. G5 B5 G5 E5 F5 D5 C5"),
    kit: Kit { holes: 7, bolted: bolted("c_____"), combs: 1, twists: 1 },
    fewest_holes: 7,
  },
  Puzzle {
    id: "crab",
    title: "The Crab",
    story: "Here one voice walks backward. A reversal sends the strip on tail first, so "
      + "every comb after it starts with the last step.",
    hints: [
      "The second voice starts with the first voice's last note.",
      "Put the reversal on peg 2 and the comb on peg 3.",
    ],
    duet: Duet.written("C5 .. A4 G4 B4 D5 E5 F5", ".. .. F5 E5 D5 B4 G4 A4 .. C5"),
    kit: Kit { holes: 7, bolted: bolted("c_____"), combs: 1, reversals: 1 },
    fewest_holes: 7,
  },
  Puzzle {
    id: "second-thoughts",
    title: "Second Thoughts",
    story: "Someone has bolted a half twist into this box, but the duet is a plain round. "
      + "Both voices have to come out the right way up.",
    hints: [
      "Two half twists restore the pitch.",
      "Put your own twist on peg 4 or 5, and the comb on peg 6.",
    ],
    duet: Duet.written("G5 A5 F5 E5 D5 B4 C5", ".. .. .. .. .. G5 A5 F5 E5 D5 B4 C5"),
    kit: Kit { holes: 7, bolted: bolted("c_t____"), combs: 1, twists: 1 },
    fewest_holes: 7,
  },
  Puzzle {
    id: "across-the-table",
    title: "Across the Table",
    story: "Two fiddlers sit on opposite sides of one sheet of music, and each plays what "
      + "they see. The path is all yours now.",
    hints: [
      "The second fiddler sees the page backward and upside down.",
      "The combs go on pegs 1 and 6, with a twist and a reversal between them.",
    ],
    duet: Duet.written("E5 C5 D5 B4 A4 G4 .. F4", ".. .. .. .. .. B5 .. A5 G5 F5 D5 E5 C5"),
    kit: Kit { holes: 7, bolted: bolted("_______"), combs: 2, twists: 1, reversals: 1 },
    fewest_holes: 7,
  },
  Puzzle {
    id: "waterfall",
    title: "Waterfall",
    story: "Fifteen notes, and only five holes. One voice can be played by more than one "
      + "comb.",
    hints: [
      "Look for a falling figure of five notes. It comes three times.",
      "The combs go on pegs 1, 4 and 9. You don't need the other parts.",
    ],
    duet: Duet.written("A5 F5 E5 .. D5 C5 .. .. A5 F5 E5 .. D5 C5", ".. .. .. A5 F5 E5 .. D5 C5"),
    kit: Kit { holes: 5, bolted: bolted("_________"), combs: 3, twists: 1, reversals: 1 },
    fewest_holes: 5,
  },
  Puzzle {
    id: "swallows",
    title: "Swallows",
    story: "One bird climbs, another dives, and the first climbs again.",
    hints: [
      "The middle figure is upside down, and the last is the right way up again.",
      "The combs go on pegs 1, 5 and 9, with a twist in each gap.",
    ],
    duet: Duet.written("G4 A4 B4 D5 C5 .. .. .. G4 A4 B4 D5 C5", ".. .. .. .. A5 G5 F5 D5 E5"),
    kit: Kit { holes: 5, bolted: bolted("_________"), combs: 3, twists: 2, reversals: 1 },
    fewest_holes: 5,
  },
  Puzzle {
    id: "twinkle",
    title: "Twinkle",
    story: "Eight holes will play this one, but a thrifty maker needs only four. The star "
      + "goes to the fewest holes.",
    hints: [
      "Every note comes twice in a row. Two combs side by side would do that.",
      "For the star, the combs go on pegs 1, 2, 5 and 6, with a twist between the " + "pairs.",
    ],
    duet: Duet.written("C5 C5 G5 G5 A5 A5 E5 E5", ".. .. .. .. E5 E5 A4 A4 G4 G4 C5 C5"),
    kit: Kit { holes: 8, bolted: bolted("_______"), combs: 4, twists: 2, reversals: 1 },
    fewest_holes: 4,
  },
  Puzzle {
    id: "there-and-back",
    title: "There and Back",
    story: "The tune goes out, retraces its steps, and then slips away underwater. A strip "
      + "doesn't have to begin with a hole.",
    hints: [
      "The second reading is backward. The third is backward and upside down.",
      "Leave step 1 blank. The combs go on pegs 1, 5 and 9, with a reversal in the "
        + "first gap and a twist in the second.",
    ],
    duet: Duet.written(
      ".. G5 B5 .. A5 F5 D5 C5 E5 D5 B4 G4 .. F4 A4",
      ".. .. .. .. C5 D5 F5 A5 .. B5 G5",
    ),
    kit: Kit { holes: 6, bolted: bolted("_________"), combs: 3, twists: 2, reversals: 2 },
    fewest_holes: 6,
  },
  Puzzle {
    id: "leapfrog",
    title: "Leapfrog",
    story: "One voice mirrors the other, which is enough to pass. For the star, find the "
      + "mirror that's hidden inside each voice.",
    hints: [
      "In the first voice, beats 3 and 4 are beats 1 and 2 turned over.",
      "For the star, the combs go on pegs 1, 3, 4 and 6, and the twists on pegs 2 and " + "5.",
    ],
    duet: Duet.written("G4 B4 A5 F5 A4 C5 G5 E5", ".. .. .. A5 F5 G4 B4 G5 E5 A4 C5"),
    kit: Kit { holes: 8, bolted: bolted("_______"), combs: 4, twists: 2, reversals: 2 },
    fewest_holes: 4,
  },
  Puzzle {
    id: "masterpiece",
    title: "The Masterpiece",
    story: "Twenty-four notes from six holes. The strip is read forward, backward, upside "
      + "down, and both at once.",
    hints: [
      "The figure is the first six notes of the voice that starts alone. A new reading "
        + "begins every four beats.",
      "The combs go on pegs 1, 5, 9 and 13. Between them are a reversal, a twist and "
        + "another reversal.",
    ],
    duet: Duet.written(
      "C5 D5 F5 A5 .. B5 G5 .. .. A4 F4 .. G4 B4 D5 E5",
      ".. .. .. .. .. G5 B5 .. A5 F5 D5 C5 E5 D5 B4 G4 .. F4 A4",
    ),
    kit: Kit { holes: 6, bolted: bolted("_____________"), combs: 4, twists: 2, reversals: 2 },
    fewest_holes: 6,
  },
]
