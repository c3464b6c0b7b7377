// The crossings, in the order that they're offered.
import ./grid { place_at }
import ./level { Level }

pub const levels: List<Level> = [
  Level {
    name: "The Shallows",
    hint: "Click or tap the sandbar to lob lava at it. The goat needs dry rock all the way to the flag.",
    goal: place_at(19, 6),
    supply: 270,
    par: 5,
    broad_goal: 6,
    chart: """
      8 7 7 7 7 9 9 9 9 9 9 9 9 9 9 9 7 6 6 5 5 6 6
       5 5 6 5 6 7 8 9 9 9 9 9 8 7 8 7 6 4 4 3 4 4 6
      5 4 3 3 4 5 7 8 9 9 8 7 7 7 6 7 5 4 3 2 1 2 4
       2 2 2 3 3 5 7 7 8 7 7 6 5 5 5 5 4 2 a a a 2 4
      2 b b b 2 4 6 6 7 6 6 6 5 5 4 4 4 2 a b b a 1
       b ^ ^ b 2 4 5 6 5 5 5 4 4 3 3 3 2 a b c b a 2
      b ^ ^ ^ b 3 4 4 4 4 4 3 3 3 2 1 2 1 b c c b 1
       b ^ ^ b a 2 3 3 3 3 3 2 2 2 2 2 2 a b c b a 3
      1 b b b b a 2 2 2 2 2 2 2 2 2 2 2 2 a b b a 2
       2 a b b a 2 2 2 2 2 2 2 2 2 2 3 3 2 a a a 2 4
      3 3 2 a a 2 2 2 1 2 2 1 2 2 4 4 4 4 2 1 2 2 4
       5 4 3 2 3 3 3 2 3 2 2 3 4 5 5 6 5 4 4 3 3 4 6
      7 5 5 3 4 4 4 4 4 4 4 4 4 6 6 6 7 7 6 5 5 6 6
       8 7 6 6 6 5 5 6 5 5 5 6 6 6 7 8 8 8 7 7 7 8 9
      9 8 7 7 6 6 6 7 6 6 6 6 7 8 8 8 9 9 9 8 8 9 9
      """,
  },
  Level {
    name: "Stepping Stones",
    hint: "The skerries are free road. A Spit plugs a small gap, but deep water takes a Whopper.",
    goal: place_at(20, 9),
    supply: 300,
    par: 5,
    broad_goal: 6,
    chart: """
      7 7 7 7 7 7 7 7 6 5 4 4 5 7 7 6 7 7 7 7 7 7 7
       5 5 6 5 6 7 7 6 5 2 2 3 4 4 5 5 6 7 7 7 7 7 7
      4 4 4 3 5 6 5 5 4 2 a a 2 4 3 4 5 6 7 7 7 7 7
       3 1 2 3 4 5 3 3 2 a b a 2 1 1 3 5 5 5 7 7 7 7
      1 b b b 2 4 3 2 2 2 a a 2 2 b 2 4 3 4 5 6 5 6
       b ^ ^ b 2 4 2 a 2 2 2 3 3 2 1 3 2 1 3 4 4 4 5
      b ^ ^ ^ b 3 3 2 1 3 4 5 5 4 3 4 1 a 2 3 2 2 2
       b ^ ^ b a 2 3 3 3 4 6 7 6 4 4 3 2 1 2 1 a 1 2
      2 b b b b a 2 5 4 5 6 6 6 7 7 4 4 3 2 a b b a
       2 a b b a 2 4 5 3 2 4 6 7 7 5 6 5 3 1 b c b 1
      3 3 1 a a 2 3 5 3 a a 2 6 6 2 3 5 4 3 a b b a
       5 3 2 3 2 3 6 3 a b a 3 6 3 e 3 6 3 3 1 a 1 2
      6 6 4 3 4 4 6 5 2 a a 3 5 6 2 3 6 6 4 3 2 2 4
       7 6 6 5 6 7 7 5 3 2 3 5 7 6 6 6 7 6 5 4 4 4 5
      7 7 7 7 7 7 7 7 6 5 5 6 7 7 7 7 7 7 7 6 6 6 7
      """,
  },
  Level {
    name: "White Cliffs",
    hint: "The goat can step 2 up or down, and these cliffs are far higher. Pile up a stair.",
    goal: place_at(18, 7),
    supply: 300,
    par: 5,
    broad_goal: 12,
    chart: """
      7 7 6 6 7 8 9 9 9 9 8 9 7 6 5 4 4 3 3 3 4 6 7
       6 5 6 6 6 8 9 8 8 8 7 7 5 5 3 2 1 1 2 3 5 6 7
      5 3 4 3 5 6 7 7 7 7 6 7 5 5 3 1 g g g 2 2 4 5
       3 2 2 2 4 5 6 5 6 5 5 5 5 3 1 g h h g 1 3 4 6
      2 b b b 2 3 5 4 4 4 4 4 4 4 2 g h h h g 1 3 5
       b ^ ^ b 1 4 4 4 3 3 3 3 3 2 2 g h h h g 1 2 5
      b ^ ^ ^ b 2 2 2 2 2 2 2 1 2 2 1 g h h h g 1 2
       b ^ ^ b a 2 2 1 2 2 2 2 2 1 1 1 g h h h g 1 3
      2 b b b b a 2 1 1 2 1 1 1 2 1 2 1 g h h h g 2
       2 a b b a 1 1 2 1 2 2 2 2 2 2 2 1 g h h h g 2
      3 3 1 a a 1 1 2 1 1 1 1 1 2 2 2 1 1 g h h g 1
       4 3 2 2 2 2 2 2 2 2 3 3 3 3 3 3 3 1 g g g 1 3
      7 6 5 4 4 3 3 4 3 4 4 4 4 4 5 4 4 3 2 1 2 3 3
       8 6 6 5 4 4 4 4 5 5 6 5 5 5 5 5 5 3 4 3 3 4 5
      9 7 7 6 6 6 5 6 5 6 6 7 6 6 7 7 6 5 5 4 5 4 5
      """,
  },
  Level {
    name: "The Trench",
    hint: "The trench will swallow all you have. Look for where it's narrowest.",
    goal: place_at(20, 9),
    supply: 420,
    par: 6,
    broad_goal: 6,
    chart: """
      5 5 6 6 6 6 6 6 6 7 9 9 9 7 6 6 6 6 5 6 5 6 5
       4 5 4 4 4 5 4 4 4 6 9 9 9 4 4 4 4 4 4 4 4 5 4
      2 3 2 3 2 2 3 2 3 3 5 9 9 5 2 3 2 3 3 2 2 3 2
       2 2 1 3 2 2 2 2 2 2 4 9 6 2 2 2 2 2 2 2 3 2 2
      2 b b b 1 3 3 3 2 2 2 7 9 7 2 2 2 2 2 2 3 2 2
       b ^ ^ b 1 2 2 2 2 2 7 9 9 6 2 2 2 3 2 3 3 2 3
      b ^ ^ ^ b 2 2 2 2 3 7 9 9 9 5 2 2 2 3 2 3 2 2
       b ^ ^ b a 2 2 3 3 7 9 9 9 9 5 2 3 2 2 1 a 1 2
      1 b b b b a 2 3 2 7 9 9 9 9 8 4 2 2 2 a b b a
       1 a b b a 2 2 3 7 9 9 9 9 9 7 3 3 3 1 b c b 1
      2 2 1 a a 2 2 3 7 9 9 9 9 9 9 8 3 2 3 a b b a
       2 3 2 2 3 3 2 6 9 9 9 9 9 9 9 8 3 2 2 1 a 1 2
      2 2 2 2 3 2 2 6 9 9 9 9 9 9 9 9 8 4 3 2 3 2 2
       5 4 4 4 5 4 5 9 8 9 9 9 9 9 9 9 8 5 4 4 4 5 4
      6 6 6 6 6 6 6 9 9 9 9 9 9 9 9 9 9 8 7 6 6 6 7
      """,
  },
  Level {
    name: "Serpent's Back",
    hint: "Lava slides off this ridge. Chill a small blob on the slope, and it will dam the next.",
    goal: place_at(20, 4),
    supply: 480,
    par: 7,
    broad_goal: 8,
    chart: """
      8 7 7 7 7 9 9 9 9 9 9 9 9 9 9 9 9 8 7 6 5 7 7
       6 6 6 6 6 8 9 9 9 9 9 9 9 7 8 9 8 6 4 3 3 4 6
      4 3 3 4 4 6 7 8 9 9 9 8 6 4 4 7 8 5 3 1 b 1 3
       2 2 2 2 3 5 6 9 9 8 7 5 3 3 5 7 6 3 b c c b 3
      1 b b b 2 3 5 7 9 7 5 3 3 2 2 5 8 4 1 c d c 1
       b ^ ^ b 2 4 6 7 8 5 2 3 5 3 2 6 6 3 b c c b 3
      b ^ ^ ^ b 2 4 6 8 6 3 3 7 6 3 4 7 6 4 1 b 2 3
       b ^ ^ b a 2 4 6 8 5 3 4 8 5 3 4 6 6 4 2 4 5 6
      2 b b b b a 3 4 7 6 2 2 6 8 5 3 2 3 3 3 4 6 7
       2 a b b a 2 3 5 8 5 3 5 9 7 5 3 2 3 2 4 7 9 9
      4 3 2 a a 2 2 5 6 5 2 3 6 9 8 7 6 6 4 5 7 9 9
       5 3 2 2 3 3 2 3 3 2 2 4 8 9 9 9 8 8 7 8 9 9 9
      7 6 5 4 4 5 4 3 2 3 4 4 7 9 9 9 9 9 9 9 9 9 9
       8 7 5 5 6 6 5 4 6 6 7 8 9 9 9 9 9 9 9 9 9 9 9
      9 9 7 7 7 7 8 7 7 8 9 9 9 9 9 9 9 9 9 9 9 9 9
      """,
  },
  Level {
    name: "Drowned Crater",
    hint: "Go round the rim, or fill the bowl? A deep pool cools slowly, into broad columns.",
    goal: place_at(20, 6),
    supply: 320,
    par: 5,
    broad_goal: 14,
    chart: """
      8 6 7 7 8 9 9 9 8 8 7 7 7 7 8 9 9 8 7 6 7 7 8
       5 6 5 6 6 8 9 8 7 5 5 6 6 5 7 8 7 6 5 5 5 6 6
      5 3 4 3 4 5 7 7 6 5 4 4 4 4 5 6 7 6 5 4 4 4 5
       2 1 2 3 4 5 6 6 4 3 3 c 2 3 5 5 6 4 3 2 2 3 4
      2 b b b 2 3 5 5 4 2 1 1 e a 3 4 5 4 2 1 c 1 3
       b ^ ^ b 1 4 5 4 e c 3 4 3 2 1 3 4 3 c d d c 2
      b ^ ^ ^ b 2 4 5 3 c 4 4 4 4 c 2 4 3 1 d e d 1
       b ^ ^ b a 2 4 3 2 4 4 4 5 4 d 3 4 2 c d d c 2
      2 b b b b a 2 4 3 1 4 4 5 4 1 2 4 3 2 1 c 1 2
       2 a b b a 1 3 4 c e 4 3 4 1 2 4 5 3 2 2 2 3 3
      4 2 1 a a 2 4 5 4 2 a 2 c d 2 4 6 5 5 4 4 3 5
       5 3 2 2 2 4 6 5 4 3 3 1 2 3 4 5 7 6 5 5 5 5 6
      7 5 4 4 4 4 5 7 6 5 4 4 4 5 4 6 7 8 7 7 6 7 8
       8 7 6 5 6 6 8 8 7 6 6 5 6 6 7 8 9 9 9 8 8 8 9
      9 8 7 7 7 7 8 9 9 8 7 7 7 8 7 8 9 9 9 9 9 9 9
      """,
  },
  Level {
    name: "Giant's Stair",
    hint: "Deep water, then a sea stack, then a tower. Every unit counts.",
    goal: place_at(20, 5),
    supply: 600,
    par: 8,
    broad_goal: 10,
    chart: """
      8 7 7 7 8 8 9 9 9 9 9 8 7 7 8 9 8 7 6 5 5 4 5
       5 6 5 5 6 8 9 9 9 9 7 5 4 5 8 8 6 6 4 3 4 3 5
      4 3 4 4 5 6 8 9 9 9 7 4 2 3 4 7 6 4 4 2 2 2 3
       2 1 2 2 3 5 7 9 9 8 5 2 h 3 5 6 5 3 2 1 j 1 2
      1 b b b 2 3 5 7 9 9 7 5 2 3 4 5 5 3 2 j k k j
       b ^ ^ b 1 4 6 7 8 7 6 5 4 5 5 4 4 2 1 k k k 1
      b ^ ^ ^ b 2 4 6 7 7 5 4 4 5 5 3 2 2 2 j k k j
       b ^ ^ b a 2 4 6 6 4 3 2 3 4 3 1 f 2 2 1 j 1 2
      2 b b b b a 3 4 5 5 2 d d 2 4 3 2 2 3 2 1 2 2
       2 a b b a 2 4 4 4 3 d e d 3 4 4 3 3 5 3 3 3 4
      4 2 2 a a 2 4 4 4 4 2 d d 3 4 5 5 5 6 5 5 5 6
       5 4 2 2 2 4 5 5 4 4 2 2 2 5 6 7 6 7 7 7 6 6 6
      7 5 5 4 4 4 6 6 6 6 5 4 5 5 6 8 9 8 8 8 8 8 8
       7 6 5 5 5 6 7 7 7 7 7 6 6 7 8 9 9 9 9 9 9 9 9
      9 9 8 7 8 7 8 9 8 8 8 8 8 8 9 9 9 9 9 9 9 9 9
      """,
  },
]
