// Pictures to start from.
import ./picture { Picture }

pub const all: List<(Text, Picture)> = [
  ("Time for tea", teacup),
  ("Night owl", owl),
  ("Spare key", door_key),
  ("With love", heart),
  ("Office cat", cat),
  ("Plain sailing", boat),
  ("There she blows", whale),
  ("Rainy day", umbrella),
]

fn drawn(text: Str) -> Picture {
  picture.parse(text.lines().map(row => Text(row))) else panic("a sample isn't a picture")
}

// The page opens with this one. Its steam could curl either way, so there's something to mend.
pub const teacup = drawn("""
  ....#...#......
  ...#...#.......
  ....#...#......
  ...#...#.......
  ...............
  .###########...
  .#.###########.
  .#.#########.##
  .#.#########..#
  .#.#########.##
  .##.##########.
  ..#########....
  ...#######.....
  #############..
  .###########...
  """)

const owl = drawn("""
  .##.........##.
  .#############.
  .##...###...##.
  .#..#..#..#..#.
  .#..#..#..#..#.
  .##...###...##.
  .######.######.
  .#############.
  .###.#.#.#.###.
  .####.#.#.####.
  ..###.....###..
  ...####.####...
  .....#...#.....
  ###############
  ....#.#.#.#....
  """)

const door_key = drawn("""
  .###...........
  ##.##..........
  #...###########
  ##.##.....#.#.#
  .###......#.#..
  """)

const heart = drawn("""
  ..........
  .###..###.
  ##########
  ##.#######
  #.########
  ##########
  .########.
  ..######..
  ...####...
  ....##....
  """)

const cat = drawn("""
  ..#.....#......
  ..##...##......
  ..#######......
  ..#.###.#......
  ..#######......
  ..###.###...##.
  ...#####...##..
  ....###....#...
  ...#####...##..
  ..#######...##.
  ..########...#.
  ..#########..#.
  ..##.#.####.##.
  ..##.#.######..
  .###.#.#####...
  """)

const boat = drawn("""
  .......#.......
  .......##......
  ......####.....
  .....##.###....
  ....###.####...
  ...####.####...
  ..#####.#####..
  .######.######.
  .......#.......
  ###############
  .##.##.#.##.##.
  ..###########..
  ...#########...
  ##...##...##..#
  ..###..###..##.
  """)

const whale = drawn("""
  ...##.##............
  ..#..#..#...........
  .....#........##..##
  .....#........######
  ...######......####.
  .##########.....##..
  ############....##..
  #############..###..
  ##.###############..
  #################...
  ....#############...
  ###..###..######....
  .########..###......
  ...#######..........
  """)

const umbrella = drawn("""
  .......#....#..
  .....#####..#.#
  ...##.###.##..#
  ..##.#####.##..
  .###.#####.###.
  .##.#######.##.
  .#############.
  .#..#..#..#..#.
  .......#.......
  .#.....#.......
  .#.....#.......
  .......#.......
  #.#.#..#.......
  #.#.#..#.......
  .....##........
  """)
