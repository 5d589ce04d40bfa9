// The pages of the book, in order. sketch.stet says how to read a map.
import ./board { Board }
import ./page { Page }
import ./sketch { Sketch, flap, piece, pivot }
import ./solver

// Searching every page for dead ends would take more steps than a constant may. book.tests shows
// that the other six have none.
pub const pages: List<Page> = [
  moat.to_page(),
  watchtower.to_page(),
  sentries.to_page(),
  torn_bridge.to_page(),
  tangle.to_page(),
  solver.with_dead_ends(herons.to_page()),
  solver.with_dead_ends(harbor.to_page()),
  crane.to_page(),
]

pub type PageNumber = Int where 1 <= it <= pages.size, "must be a page of the book, from 1 to 8"

// The fewest moves that finish each page, which are worked out as the program is built.
pub const fewest_moves: List<Size> = pages.map(page => {
  (solver.solve(Board.new(page)) else panic("a page can't be finished")).size
})

const moat = Sketch {
  title: "The Moat",
  story: "The bridge has slipped downstream. Walk into the red tab to push it, and watch the back of the page.",
  map: """
    ####......~~~~~~##..###### ....~~~~~~~~~~~~..........
    ##........~~~~~~##......## ....~~~a~~~~~~~~..........
    .......A..~~~~~~.......... ....~~~a~~~~~~~~..........
    ..........~~~~~~##........ ....~~~a~~~~~~~~..........
    @@........~~~~~~##......** ....~~~a~1~b~~~~..........
    ..........~b~b~b##........ ....~~~~~~~b~~~~..........
    ..........~~~~~~####....## ....~~~~~~~b~~~~..........
    ##........~~~~~~~~####..## ....~~~~~~~b~~~~..........
    ####....##~~~~~~~~~~###### ....~~~~~~~~~~~~..........
    """,
  pieces: [piece(:tab, :vertical, 0, 3), piece(:bridge, :vertical, -3, 0)],
  joints: [pivot('a', 'b')],
}

const watchtower = Sketch {
  title: "The Watchtower",
  story: "A tower stands on the road, and its tab is behind the page. Crawl through the hole. A tab that you can't push, you can pull.",
  setting: :castle,
  map: """
    ######~~~~~~~~~~~~~~~~#### ........~~~~~~~~~~~~......
    ##....~~~~~~~~~~~~~~~~..## ........~~~~~a~~~~~~......
    ..oo....~~~~~~~~~~~~~~.... ..oo....~~~~~a~~~~~~......
    ........~~~~~~~~~b~~~~.... ........~~~~~a~~~b~~......
    @@...............b......** ........~~~~~a~1~b~~......
    ........~~~~~~~~~b~~~~.... ........~~~~~A~~~b~~......
    ........~~~~~~~~~~~~~~.... ........~~~~..~~~b~~......
    ##....~~~~~~~~~~~~~~~~..## ........~~~~..~~~~~~......
    ######~~~~~~~~~~~~~~~~#### ..............~~~~~~......
    """,
  pieces: [piece(:strip, :vertical, 0, 2), piece(:tower, :vertical, -2, 0)],
  joints: [pivot('a', 'b')],
}

const sentries = Sketch {
  title: "The Two Sentries",
  story: "When one sentry steps aside, the other steps in. Behind them, the strips are your only footpath, so mind how you'll get back.",
  setting: :castle,
  map: """
    ####..~~~~~~~~~~~~~~~~#### ........~~~~~b~~~~~~......
    ##....~~~~~~~~~~~c~~~~~~## ........~~~~~b~~~~~~......
    ....oo~~~~~~~~~~~c~~~~#### ....oo..~~~~~b~2~c~~......
    ......~~~a......~c~~~~..## ~~~~~~~~~a~~~b~~~c~~......
    @@.......a..............** ~~~~~~~~~A~1~b~~~c~~......
    ....oo~~~a....oo~~~~~~..## ....oo..~a~~~boo~c~~......
    ......~~~~~~~~~~~~~~~~#### ........~a~~~b..~C~~......
    ##....~~~~~~~~~~~~~~~~~~## ........~~~~~~..~~~~......
    ####..~~~~~~~~~~~~~~~~#### ........~~~~~~..~~~~......
    """,
  pieces: [
    piece(:tower, :vertical, -2, 0),
    piece(:strip, :vertical, 0, 2),
    piece(:tower, :vertical, 0, 2),
  ],
  joints: [pivot('a', 'b'), flap('b', 'c')],
}

const torn_bridge = Sketch {
  title: "The Torn Bridge",
  story: "The flap that joined the bridge's halves has come unstuck. You have one dab of glue: stand on the flap to use it.",
  map: """
    ########....**....######## ..........................
    ~~~~######~~..~~######~~~~ ..........................
    ~~~~~~~~~~~~~~~~~c~~~~~~~~ ~~~~~~~~~~~~~~~~~~~~~~~~~~
    ~~~~~~~~~~~~~~~~~c~~~~~~~~ ~~~~~~~~~~~c~c~c~c~c~~~~~~
    ~~~~~~~~~b~~~~~~~~~~~~~~~~ ~~~~~~~2~~~~~~~~~~~~~~~~~~
    ~~~~~~~~~b~~~~~~~~~~~~~~~~ ..~~~b~b~b~b~b~b~~~~~~~~..
    ....~~~~~~##..##~~~~~~.... ......~~~~~~~1~~~~~~......
    .....................A.... ..~~~~~~~~~a~a~a~a~a~a~~..
    ##@@..oo................## ......oo..................
    """,
  pieces: [
    piece(:tab, :horizontal, -4, 1),
    piece(:bridge, :horizontal, -1, 4),
    piece(:bridge, :horizontal, -3, 0),
  ],
  joints: [pivot('a', 'b'), flap('b', 'c', :unglued)],
  spare_glue: 1,
}

const tangle = Sketch {
  title: "The Tangled Orchard",
  story: "Somebody mended this page with more glue than sense. Peel a loose joint apart, and the dab is yours to use again.",
  map: """
    ####......##~~~~~~~~###### ......~~~~~~~~~~~~~~......
    ##........~~##~~~~~~....## ......~a~~~~~~~~~~~~......
    ....oo..##~~##~~~~~~##.... ....oo~a~2~b~~~~~~~~......
    ........##~b..~~~~~~...... ......~a~~~b~~~c~~~~......
    @@.....A...b..~~~~~~##..** ......~a~1~b~3~c~~~~......
    ........##~boo~c~c~c##.... ......~a~~~boo~c~~~~......
    ..........####~~~~~~##..## ......~~~~~b..~c~~~~......
    ##..........##~~~~~~###### ......~~~~~b..~c~~~~......
    ####........~~~~~~~~###### ......~~~~~~..~~~~~~......
    """,
  pieces: [
    piece(:tab, :vertical, -1, 1),
    piece(:tower, :vertical, -2, 0),
    piece(:bridge, :vertical, -2, 1),
  ],
  joints: [pivot('a', 'b', :glued), flap('a', 'b', :glued), pivot('b', 'c', :unglued)],
}

const herons = Sketch {
  title: "The Three Herons",
  story: "A wing will carry you, if you stand on it and push its tab. But there are three wings here, and only one dab of glue.",
  setting: :sky,
  map: """
    ~~~~~~~~~~~~~~~~~~....**.. ..........................
    ~~~~~~~~~~~~~~~~........~~ ~~~~~~~~~~~~~~~~~~~~~~~~~~
    ~~~~~~~c~c~c~c~~~~~~~~~~~~ ~~~~~~~c~c~c~c~C~c~c~c~~~~
    ~~~~~~oo....~~~~~~~~~~~~~~ ......oo~~~~~~~~~2~~~~~~~~
    ~~~~~~~~~~~~~~~b~b~b~b~~~~ ~~~~~~~~~~~~~b~b~b~b~b~b~~
    ~~~~~~~~~~~~~~~~oo......~~ ~~~~~~~~~~~~~~~1oo........
    ~~~a~a~a~A~~~~~~~~~~~~~~~~ ~a~a~a~a~a~a~a~a~~~~~~~~~~
    ....oo~~~~~~~~~~~~~~~~~~~~ ....oo....................
    @@......~~~~~~~~~~~~~~~~~~ ..........................
    """,
  pieces: [
    piece(:wing, :horizontal, 0, 5),
    piece(:wing, :horizontal, -2, 1),
    piece(:wing, :horizontal, -1, 2),
  ],
  joints: [pivot('a', 'b', :glued), pivot('b', 'c', :unglued)],
}

const harbor = Sketch {
  title: "The Crowded Harbor",
  story: "Two mechanisms were squeezed onto this page, and they get in each other's way. One's strips may be the path to the other's tab.",
  setting: :castle,
  map: """
    ######..........~~..~~~~## ~~~~~~~~~~~~....~~..~~....
    ####......##oo...coo~~~~.. ~~~~~~~~~~~~oo..~coo~~....
    ~~~~~~~~~~~a~~~~~c..~~~~** ~~~~~~~~~~~~....~c~~~d....
    ~~~~~~~~~~~a~~~~~c##~~~~## ~~~~~~~a~a~A~a~a~c~2~d....
    ~~~~~~~~~~oo....~~##~d~d## ~~~~~~~1~~oo~~~~~~~~~d....
    ~~~~~~~~~b~~~~~~~~~~~~~~~~ ~b~b~b~B~b~b~b~b~~~~~d....
    ~~~~~~~~~b~~~~~~~~~~~~~~~~ ......~~~~~~~~~~~~~~~D....
    ..........##..~~~~~~~~~~~~ ......~~~~~~~~~~~~~~~d....
    @@..oo..........~~~~~~~~~~ ....oo~~~~~~~~~~~~~~~d....
    """,
  pieces: [
    piece(:bridge, :horizontal, -3, 0),
    piece(:bridge, :horizontal, 0, 3),
    piece(:tower, :vertical, 0, 2),
    piece(:bridge, :vertical, -2, 0),
  ],
  joints: [pivot('a', 'b'), pivot('c', 'd')],
}

const crane = Sketch {
  title: "The Paper Crane",
  story: "There she is, beyond two wings and two towers. Three joints have come loose, and the last dab of glue has to do for them all.",
  setting: :sky,
  map: """
    ~~....~~~~~~~~~~~~~~~~~~~~ ....~~~~~~~~~~~~~~..~~~~~~
    ......~~~~~~~~~~~~~~~~~~~~ ....~a~~~b~~~~~~~~~~~~~~~~
    ......~~~~..~~oo~~~~~~~~~~ ....~a~~~b~2~coo~~..~e~~~~
    .....A~b~b..~c..~~~~~e~~~~ ....~a~~~b~~~c~3~d~4~e~~~~
    ......~~~~...c..~~~~.e.... ....~a~1~b~~~C~~~d~~~E~~~~
    ......~~~~oo~c..~d~d~e..** ....~a~~~boo~c~~~d~~~e~~~~
    @@....~~~~~~~~~~~~~~~~.... ....~~~~~b..~c~~~d~~~e~~~~
    ......~~~~~~......~~~~~~~~ ....~~~~~~..~~....~~~~~~~~
    ~~....~~~~..........~~~~~~ ....~~~~~~..~~....~~~~~~~~
    """,
  pieces: [
    piece(:tab, :vertical, -1, 2),
    piece(:wing, :vertical, -1, 2),
    piece(:tower, :vertical, -2, 0),
    piece(:wing, :vertical, -3, 0),
    piece(:tower, :vertical, -2, 1),
  ],
  joints: [
    pivot('a', 'b'),
    flap('b', 'c', :glued),
    pivot('c', 'd', :unglued),
    pivot('d', 'e', :unglued),
  ],
  has_crane: true,
}
