// What each thing on a page looks like. Everything has glyphs of its own, so that the game can be
// played without color.
import ./page { Axis, Color, Direction, Fixing, PartKind, Piece, Setting, Side, Terrain }
import ./sheet { Rgb, Sprite, rgb }

pub const white = rgb(0xffffff)
const black = rgb(0x1c1410)
const card = rgb(0xb08d5f)
const shadow = rgb(0x2a211c)
const brass = rgb(0xd9b44a)
const worm_green = rgb(0x2fbf3a)

pub data Tones { pale: Rgb, full: Rgb, dark: Rgb }

// With 16 colors, a full yellow that's any brighter becomes the same color as the front's paper.
pub table tones(color: Color) -> Tones {
  :red    => Tones { pale: rgb(0xf2a09a), full: rgb(0xd63c34), dark: rgb(0x7a1712) }
  :blue   => Tones { pale: rgb(0x9db8ff), full: rgb(0x2f55d4), dark: rgb(0x14246b) }
  :yellow => Tones { pale: rgb(0xfbe98a), full: rgb(0xcfa800), dark: rgb(0x6b5200) }
  :purple => Tones { pale: rgb(0xd5aef0), full: rgb(0x8e44c4), dark: rgb(0x47196b) }
  :orange => Tones { pale: rgb(0xffc08a), full: rgb(0xe8701a), dark: rgb(0x7a3505) }
}

// The paper is faintly checkered, which makes steps easy to count.
table ground_color(side: Side, setting: Setting, is_odd: Bool) -> Rgb {
  :back  | _       | false => card
  :back  | _       | true  => rgb(0xa88558)
  :front | :meadow | false => rgb(0xdde6b4)
  :front | :meadow | true  => rgb(0xd5dfa9)
  :front | :castle | false => rgb(0xf0e2c0)
  :front | :castle | true  => rgb(0xe8d9b4)
  :front | :sky    | false => rgb(0xfbf7f0)
  :front | :sky    | true  => rgb(0xf0ebe4)
}

table gap(side: Side, setting: Setting, is_odd: Bool) -> Sprite {
  :back  | _    | _     => Sprite { top: "   ", bottom: "   ", ink: shadow, paper: shadow }
  :front | :sky | _     => Sprite { top: "   ", bottom: "   ", ink: white, paper: rgb(0x4f7fb0) }
  :front | _    | false => Sprite { top: "~  ", bottom: "   ", ink: rgb(0x8fcfd6), paper: rgb(0x3f8f9f) }
  :front | _    | true  => Sprite { top: "   ", bottom: " ~ ", ink: rgb(0x8fcfd6), paper: rgb(0x3f8f9f) }
}

pub fn terrain(kind: Terrain, side: Side, setting: Setting, is_odd: Bool) -> Sprite {
  ground = ground_color(side, setting, is_odd)
  match kind {
    :paper | :loose_pivot => Sprite { top: " . ", bottom: "   ", ink: rgb(0x8f7f5f), paper: ground }
    // Light from the front shines through, which tells a hole from the dark gaps around it.
    :hole if side is :back => Sprite {
      top: "▟█▙",
      bottom: "▜█▛",
      ink: rgb(0xfffbe0),
      paper: ground,
    }
    :hole => Sprite { top: "▟█▙", bottom: "▜█▛", ink: black, paper: ground }
    :wall if setting is :meadow => Sprite {
      top: "▗█▖",
      bottom: "▀█▀",
      ink: rgb(0x3d7a45),
      paper: ground,
    }
    :wall => Sprite { top: "┴┬┴", bottom: "┬┴┬", ink: rgb(0x55504c), paper: rgb(0x8f8a84) }
    :gap | :firm_pivot | :edge => gap(side, setting, is_odd)
  }
}

// A slot leaves the paper's dot showing, since without color that's all that tells it from a gap.
pub fn slot(piece: Piece, ground: Terrain) -> Sprite {
  ink = tones(piece.color).full
  match piece.axis {
    :horizontal => Sprite { top: "", bottom: "╌╌╌", ink }
    :vertical if ground is :paper => Sprite { top: "", bottom: " ╎", ink }
    :vertical => Sprite { top: " ╎", bottom: " ╎", ink }
  }
}

// `is_top` says that the piece has nothing in the cell above this one.
pub fn part(kind: PartKind, axis: Axis, color: Color, is_top: Bool) -> Sprite {
  Tones { pale, full, dark } = tones(color)
  match kind {
    :tower if is_top => Sprite { top: "▙▄▟", bottom: "█▀█", ink: full }
    :tower => Sprite { top: "▌∩▐", bottom: "▌ ▐", ink: dark, paper: full }
    :bridge => Sprite { top: "┬┬┬", bottom: "┴┴┴", ink: dark, paper: pale }
    :wing => Sprite { top: ")))", bottom: ")))", ink: full, paper: pale }
    :tab if axis is :vertical => Sprite { top: "┌▲┐", bottom: "└▼┘", ink: white, paper: full }
    :tab => Sprite { top: "┌─┐", bottom: "◄─►", ink: white, paper: full }
    :strip | :flap if axis is :vertical => Sprite {
      top: "▏ ▕",
      bottom: "▏ ▕",
      ink: full,
      paper: pale,
    }
    :strip | :flap => Sprite { top: "▔▔▔", bottom: "▁▁▁", ink: full, paper: pale }
  }
}

pub fn initial(color: Color, kind: PartKind) -> Sprite {
  top = match color {
    :red => " R"
    :blue => " B"
    :yellow => " Y"
    :purple => " P"
    :orange => " O"
  }

  Sprite { top, bottom: "", ink: if kind is :tower { white } else { tones(color).dark } }
}

// A pivot is brass, and a flap keeps the color of its strip.
pub table joint(is_pivot: Bool, fixing: Fixing) -> Sprite {
  true  | :firm    => Sprite { top: "╭┬╮", bottom: "╰┴╯", ink: black, paper: brass }
  true  | :glued   => Sprite { top: "╭●╮", bottom: "╰┴╯", ink: black, paper: brass }
  true  | :unglued => Sprite { top: "╭○╮", bottom: "╰┴╯", ink: brass, paper: rgb(0x5c4a22) }
  false | :firm    => Sprite { top: "╔═╗", bottom: "╚═╝", ink: black }
  false | :glued   => Sprite { top: "╔●╗", bottom: "╚═╝", ink: black }
  false | :unglued => Sprite { top: "┌○┐", bottom: "└╌┘", ink: rgb(0x55504c) }
}

pub const page_corner = Sprite { top: "»»»", bottom: "»»»", ink: black, paper: rgb(0xffd84a) }

pub const crane = Sprite { top: "▚▟▞", bottom: "▝█▘", ink: rgb(0xd63c34), paper: rgb(0xffd84a) }

pub const worm_head = Sprite { top: "o-o", bottom: "", ink: black, paper: worm_green }

pub table worm_body(facing: Direction) -> Sprite {
  :left  => Sprite { top: "", bottom: "▜▄▞", ink: worm_green }
  :right => Sprite { top: "", bottom: "▚▄▛", ink: worm_green }
  else   => Sprite { top: "", bottom: "▝█▘", ink: worm_green }
}

// The worm's spectacles, showing through from the other side.
pub const worm_shadow = Sprite { top: "° °", bottom: "", ink: worm_green }

pub table arrow(direction: Direction) -> Sprite {
  :up    => Sprite { top: "↑↑↑", bottom: "", ink: black }
  :down  => Sprite { top: "", bottom: "↓↓↓", ink: black }
  :left  => Sprite { top: "←", bottom: "←", ink: black }
  :right => Sprite { top: "  →", bottom: "  →", ink: black }
}

pub const cross = Sprite { top: "▀▄▀", bottom: "▄▀▄", ink: rgb(0xff3b30), paper: black }
pub const star = Sprite { top: "***", bottom: "***", ink: white, paper: rgb(0xd0189c) }
