// The frames, in the order that they're played. design/search.stet found their tested placements.
import ./level { Level }

pub const levels: List<Level> = [
  first_tie,
  strangers,
  long_reach,
  arch,
  three_families,
  atoll,
  butterfly,
  whole_reef,
]

const first_tie = Level(
  "First Tie",
  "Two cuttings from one parent. Turn them so that their branches meet, and they fuse into one colony.",
  """
    .#######.
    #########
    #########
    #########
    #########
    #o##o##o#
    """,
  [('A', :rose, 2), ('B', :rose, 4)],
)

const strangers = Level(
  "Strangers",
  "A tip stops when it reaches another parent's coral. Give each pair its own part of the frame.",
  """
    .##########.
    #o####o###o#
    ############
    ############
    ############
    ############
    #o###o####o#
    .##########.
    """,
  [('A', :gold, 4), ('B', :rose, 5), ('E', :gold, 19), ('F', :rose, 20)],
)

const long_reach = Level(
  "The Long Reach",
  "Violet grows fast and hardly spreads. Gold is slower, but opens much wider.",
  """
    ..###o###o###..
    .#############.
    ###############
    #o###########o#
    ###############
    .#############.
    ..###o###o###..
    """,
  [('B', :violet, 17), ('C', :violet, 8), ('D', :gold, 0), ('F', :gold, 1)],
)

const arch = Level(
  "The Arch",
  "Tips that leave the mesh are trimmed, so nothing grows across the opening.",
  """
    ...########...
    .#####o######.
    ##o#######o###
    ##############
    ####o####o####
    #####....#####
    ####......####
    ####......####
    #o##......##o#
    """,
  [('A', :rose, 18), ('C', :mint, 11), ('D', :rose, 16), ('E', :rose, 20), ('G', :mint, 21)],
)

const three_families = Level(
  "Three Families",
  "Whoever reaches a crossing well ahead grows on. Count the dots in the sketches, one for each year.",
  """
    ...#o####o#...
    ..##########..
    .############.
    ##############
    #o####o#####o#
    ##############
    #######o######
    .############.
    ..##########..
    ...#o####o#...
    """,
  [
    ('A', :violet, 7), ('C', :gold, 10), ('D', :gold, 19), ('E', :violet, 19), ('G', :rose, 4),
    ('H', :rose, 2),
  ],
)

const atoll = Level(
  "The Atoll",
  "Mint forks wide and curls back on itself. It fills a tight corner, but it won't travel far.",
  """
    ...#########...
    .##o#######o##.
    .######o######.
    ###############
    ######...######
    #o###.....###o#
    ######...######
    ###############
    .####o###o####.
    .#o#########o#.
    ...#########...
    """,
  [
    ('B', :mint, 13), ('C', :mint, 19), ('D', :violet, 10), ('F', :violet, 22), ('G', :rose, 3),
    ('H', :violet, 23), ('I', :rose, 19),
  ],
)

const butterfly = Level(
  "Butterfly",
  "Three parents and two wings. One of the families will have to meet in the middle.",
  """
    .####.......####.
    #o####.....####o#
    #######...#######
    #####o#####o#####
    #################
    .#o#####o#####o#.
    #################
    #################
    ####o##...##o####
    #o####.....####o#
    .####.......####.
    """,
  [
    ('A', :rose, 14), ('C', :violet, 6), ('E', :rose, 2), ('G', :gold, 1), ('H', :violet, 4),
    ('I', :gold, 2), ('J', :rose, 5), ('K', :gold, 20),
  ],
)

const whole_reef = Level(
  "The Whole Reef",
  "Every parent shares one frame. Join each family first, and then turn them toward the bare mesh.",
  """
    ....#########....
    ..##o###o###o##..
    .###############.
    .###############.
    #o####o###o####o#
    #################
    #################
    #################
    #o####o###o####o#
    .###############.
    .###############.
    ..##o###o###o##..
    ....#########....
    """,
  [
    ('A', :violet, 17), ('C', :rose, 11), ('D', :mint, 11), ('E', :rose, 3), ('H', :mint, 7),
    ('I', :violet, 23), ('L', :gold, 4), ('M', :gold, 4), ('N', :rose, 4),
  ],
)
