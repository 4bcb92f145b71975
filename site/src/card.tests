import ./rules/colony { Shell }
import ./rules/fit { Millimeters }
import ./world/gift { Label }

const first_move = Move {
  from: 35,
  to: 39,
  gift: Label { id: 7, size: 54, dye: :rose, giver: :gull },
}

fn remark(size: Millimeters, home: Millimeters, is_in_line: Bool, moves: Size) -> Text? {
  waiting_at = if is_in_line { 7 } else { none }
  crab = Crab { size, home: Shell { id: 1, size: home }, waiting_at }
  remark_on(crab, Pet { name: :kelp, story: List.filled(moves, first_move) })
}

test remark {
  13, 9, false, 0  => "Try Tiny"
  21, 17, false, 0 => "Try Tiny"
  22, 18, false, 0 => "Try Small"
  41, 37, false, 2 => "Try Medium"
  42, 38, false, 2 => "Try Large"
  61, 57, false, 2 => "Try Huge"
  41, 37, true, 2  => none
  40, 37, false, 2 => none
  60, 57, false, 2 => none
  62, 58, false, 9 => "Fully grown after 9 moves"
  61, 60, false, 1 => "Fully grown after 1 move"
  57, 60, false, 0 => "Fully grown after 0 moves"
}

fn offer(size: Millimeters, home: Millimeters) -> Choice? {
  offer_for(Crab { size, home: Shell { id: 1, size: home } })
}

test offer {
  16, 12 => none
  17, 13 => :tiny
  23, 19 => :tiny
  24, 20 => none
  26, 22 => none
  27, 23 => :small
  39, 35 => :medium
  38, 35 => none
  44, 40 => none
  47, 43 => :large
  62, 58 => :huge
}

test "a line of a story has the two shells, and the gift with its color" {
  expect line_for(first_move)
    == StoryLine { dye: :rose, text: "35 to 39 mm, by the gull's 54 mm shell" }
  gift = Label { id: 9, size: 50, dye: :teal, giver: :player }
  expect line_for(Move { from: 39, to: 43, gift })
    == StoryLine { dye: :teal, text: "39 to 43 mm, by your 50 mm shell" }
}
