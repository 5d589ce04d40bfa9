// The pages of the book, in order. sketch.stet says how to read a map.
import ./page { Page }
import ./sketch { Sketch, piece, pivot }

pub const pages: List<Page> = [moat.to_page()]

const moat = Sketch {
  title: "The Moat",
  story: "The bridge has slipped downstream. Walk into the red tab to push it, and watch the back of the page.",
  map: """
    ####......~~~~~~##..###### ....~~~~~~~~~~~~..........
    ##........~~~~~~##......## ....~~~a~~~~~~~~..........
    .......A..~~~~~~.......... ....~~~a~~~~~~~~..........
    ..........~~~~~~##........ ....~~~a~~~~~~~~..........
    @@........~~~~~~##......** ....~~~a~1~b~~~~..........
    ..........~b~b~b##........ ....~~~~~~~b~~~~..........
    ..........~~~~~~####....## ....~~~~~~~b~~~~..........
    ##........~~~~~~~~####..## ....~~~~~~~b~~~~..........
    ####....##~~~~~~~~~~###### ....~~~~~~~~~~~~..........
    """,
  pieces: [piece(:tab, :vertical, 0, 3), piece(:bridge, :vertical, -3, 0)],
  joints: [pivot('a', 'b')],
}
