// The pages of the book, in order. sketch.stet says how to read a map.
import ./page { Page }
import ./sketch { Sketch, flap, piece, pivot }

pub const pages: List<Page> =
  [moat, watchtower, sentries, torn_bridge, tangle].map(each => each.to_page())

const moat = Sketch {
  title: "The Moat",
  story: "The bridge has slipped downstream. Walk into the red tab to push it, and watch the back of the page.",
  map: """
    ####......~~~~~~##..###### ....~~~~~~~~~~~~..........
    ##........~~~~~~##......## ....~~~a~~~~~~~~..........
    .......A..~~~~~~.......... ....~~~a~~~~~~~~..........
    ..........~~~~~~##........ ....~~~a~~~~~~~~..........
    @@........~~~~~~##......** ....~~~a~1~b~~~~..........
    ..........~b~b~b##........ ....~~~~~~~b~~~~..........
    ..........~~~~~~####....## ....~~~~~~~b~~~~..........
    ##........~~~~~~~~####..## ....~~~~~~~b~~~~..........
    ####....##~~~~~~~~~~###### ....~~~~~~~~~~~~..........
    """,
  pieces: [piece(:tab, :vertical, 0, 3), piece(:bridge, :vertical, -3, 0)],
  joints: [pivot('a', 'b')],
}

const watchtower = Sketch {
  title: "The Watchtower",
  story: "A tower stands on the road, and its tab is behind the page. Crawl through the hole. A tab that you can't push, you can pull.",
  setting: :castle,
  map: """
    ######~~~~~~~~~~~~~~~~#### ........~~~~~~~~~~~~......
    ##....~~~~~~~~~~~~~~~~..## ........~~~~~a~~~~~~......
    ..oo....~~~~~~~~~~~~~~.... ..oo....~~~~~a~~~~~~......
    ........~~~~~~~~~b~~~~.... ........~~~~~a~~~b~~......
    @@...............b......** ........~~~~~a~1~b~~......
    ........~~~~~~~~~b~~~~.... ........~~~~~A~~~b~~......
    ........~~~~~~~~~~~~~~.... ........~~~~..~~~b~~......
    ##....~~~~~~~~~~~~~~~~..## ........~~~~..~~~~~~......
    ######~~~~~~~~~~~~~~~~#### ..............~~~~~~......
    """,
  pieces: [piece(:strip, :vertical, 0, 2), piece(:tower, :vertical, -2, 0)],
  joints: [pivot('a', 'b')],
}

const sentries = Sketch {
  title: "The Two Sentries",
  story: "When one sentry steps aside, the other steps in. Behind them, the strips are your only footpath, so mind how you'll get back.",
  setting: :castle,
  map: """
    ####..~~~~~~~~~~~~~~~~#### ........~~~~~b~~~~~~......
    ##....~~~~~~~~~~~c~~~~~~## ........~~~~~b~~~~~~......
    ....oo~~~~~~~~~~~c~~~~#### ....oo..~~~~~b~2~c~~......
    ......~~~a......~c~~~~..## ~~~~~~~~~a~~~b~~~c~~......
    @@.......a..............** ~~~~~~~~~A~1~b~~~c~~......
    ....oo~~~a....oo~~~~~~..## ....oo..~a~~~boo~c~~......
    ......~~~~~~~~~~~~~~~~#### ........~a~~~b..~C~~......
    ##....~~~~~~~~~~~~~~~~~~## ........~~~~~~..~~~~......
    ####..~~~~~~~~~~~~~~~~#### ........~~~~~~..~~~~......
    """,
  pieces: [
    piece(:tower, :vertical, -2, 0),
    piece(:strip, :vertical, 0, 2),
    piece(:tower, :vertical, 0, 2),
  ],
  joints: [pivot('a', 'b'), flap('b', 'c')],
}

const torn_bridge = Sketch {
  title: "The Torn Bridge",
  story: "The flap that joined the bridge's halves has come unstuck. You have one dab of glue: stand on the flap to use it.",
  map: """
    ########....**....######## ..........................
    ~~~~######~~..~~######~~~~ ..........................
    ~~~~~~~~~~~~~~~~~c~~~~~~~~ ~~~~~~~~~~~~~~~~~~~~~~~~~~
    ~~~~~~~~~~~~~~~~~c~~~~~~~~ ~~~~~~~~~~~c~c~c~c~c~~~~~~
    ~~~~~~~~~b~~~~~~~~~~~~~~~~ ~~~~~~~2~~~~~~~~~~~~~~~~~~
    ~~~~~~~~~b~~~~~~~~~~~~~~~~ ..~~~b~b~b~b~b~b~~~~~~~~..
    ....~~~~~~##..##~~~~~~.... ......~~~~~~~1~~~~~~......
    .....................A.... ..~~~~~~~~~a~a~a~a~a~a~~..
    ##@@..oo................## ......oo..................
    """,
  pieces: [
    piece(:tab, :horizontal, -4, 1),
    piece(:bridge, :horizontal, -1, 4),
    piece(:bridge, :horizontal, -3, 0),
  ],
  joints: [pivot('a', 'b'), flap('b', 'c', :unglued)],
  spare_glue: 1,
}

const tangle = Sketch {
  title: "The Tangled Orchard",
  story: "Somebody mended this page with more glue than sense. Peel a loose joint apart, and the dab is yours to use again.",
  map: """
    ####......##~~~~~~~~###### ......~~~~~~~~~~~~~~......
    ##........~~##~~~~~~....## ......~a~~~~~~~~~~~~......
    ....oo..##~~##~~~~~~##.... ....oo~a~2~b~~~~~~~~......
    ........##~b..~~~~~~...... ......~a~~~b~~~c~~~~......
    @@.....A...b..~~~~~~##..** ......~a~1~b~3~c~~~~......
    ........##~boo~c~c~c##.... ......~a~~~boo~c~~~~......
    ..........####~~~~~~##..## ......~~~~~b..~c~~~~......
    ##..........##~~~~~~###### ......~~~~~b..~c~~~~......
    ####........~~~~~~~~###### ......~~~~~~..~~~~~~......
    """,
  pieces: [
    piece(:tab, :vertical, -1, 1),
    piece(:tower, :vertical, -2, 0),
    piece(:bridge, :vertical, -2, 1),
  ],
  joints: [pivot('a', 'b', :glued), flap('a', 'b', :glued), pivot('b', 'c', :unglued)],
}
