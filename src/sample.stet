// A small town to explore, with runs of every grade and one mistake among its measurements.
import ./grid { Square }
import ./network { Height }
import ./survey { Survey }

// A # is a road, and a letter is a marker on one.
const streets = [
  "A####B######C      ",
  "#    #      #      ",
  "#    #      ####J  ",
  "#    #      #   #  ",
  "#    #      #   ##K",
  "D####E######F     #",
  "#    #      #     #",
  "#    #      #     #",
  "##   #      ###   #",
  " #   #        #   #",
  " G###H########I####",
  "     #             ",
  "     #             ",
  "     ####L         ",
]

const known_heights: List<(Text, Height)> = [("A", 112.48), ("I", 98.215)]

// B→E was booked 50 mm too high.
const runs: List<(Text, Text, Height?)> = [
  ("A", "B", -2.3172),
  ("B", "C", 5.6418),
  ("A", "D", -6.1043),
  ("B", "E", -5.2151),
  ("C", "F", -8.4866),
  ("D", "E", -1.4762),
  ("E", "F", 2.4197),
  ("D", "G", -4.7305),
  ("E", "H", -5.0411),
  ("G", "H", -1.7898),
  ("H", "I", -1.6437),
  ("F", "I", -9.1012),
  ("C", "J", 7.2604),
  ("J", "K", none),
  ("H", "L", -3.3925),
]

pub fn town() -> Survey {
  build() catch _ { panic("the sample follows the rules") }
}

fn build() -> Survey {
  var made = Survey(), places = Map<Text, Square>()
  for y, street in streets {
    for x, symbol in street.char_list() {
      if symbol != ' ' { made.add_road(Square { x, y }) }
      if symbol is 'A'..='Z' { places["{symbol}"] = Square { x, y } }
    }
  }

  for name in places.keys().sorted() { made.add_marker(places[name], name) }
  for (name, height) in known_heights { made.fix_height(places[name], height) }
  for number, (from, to, rise) in runs {
    made.add_run(
      grid.route(made.roads, places[from], places[to]) else panic("the streets are joined")
    )
    made.set_rise(number, rise)
  }

  made
}
