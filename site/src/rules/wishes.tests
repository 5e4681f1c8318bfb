import ./fixtures { answer_to, wish_of }
import ./replay { present_after, replay }
import ./spot { at }

fn pleases(asker: Str, actions: [Action]) -> Bool {
  wish_of(asker).is_met_in(present_after(1, actions))
}

test "the right thing in the wrong place doesn't count" {
  expect not pleases("Pip", [:plant(:oak, at("C4")), :prune(at("C4"))])
}

test "nor does a tree that was there once, and is gone by the present" {
  expect not pleases("Edith", [:plant(:poplar, at("C3"))])
  expect not pleases("Edith", [:plant(:willow, at("B2"))])
}

test "pruning takes away the shade, the blossom and the weeping" {
  expect not pleases("Edith", [:plant(:oak, at("A4")), :prune(at("A4"))])
  expect not pleases("Rosa", [:plant(:apple, at("B1")), :prune(at("B1"))])
  expect not pleases("Lucien", [:plant(:willow, at("D3")), :prune(at("D3"))])
}

test "a log is a bridge only from bank to bank, over a brook that runs" {
  poplar = Action.plant(:poplar, at("E6"))
  expect pleases("Tom", [poplar])
  expect not pleases("Tom", [:plant(:poplar, at("D6"))])
  expect not pleases("Tom", [poplar, :dig(at("G6"))])
  expect not pleases("Tom", [poplar, :move_stone(at("E5"), at("F4"))])
}

test "a stone is warm only out of the shade" {
  expect not pleases("Mr. Finch", [:move_stone(at("D7"), at("C1")), :plant(:oak, at("B2"))])
}

test "a ditch that no water reaches isn't a pond" { expect not pleases("Noor", [:dig(at("D8"))]) }

test "a sapling isn't yet a tree to hang a swing from" {
  expect not wish_of("Mabel").is_met_in(replay(1, answer_to("Mabel"), years: 24).village)
}
