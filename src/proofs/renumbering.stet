// Proves that no scene has two strips after the renumbering.

part of renumbering

proof fn no_scene_gets_two_strips(entries: [Entry], fresh: Board) {
  require old_board.are_valid(entries)
  claim old_board.are_valid(with_new_numbers(entries, fresh))

  strips = old_board.strips_on(entries)
  strips_keep_their_order(entries, strips, fresh)
  prove every a in strips {
    every b in strips {
      if a.number != b.number {
        strip_with_new_number(a, strips, fresh).number
          != strip_with_new_number(b, strips, fresh).number
      }
    }
  }
}

pub proof fn strips_keep_their_order(entries: [Entry], strips: [OldStrip], fresh: Board) {
  claim old_board.strips_on(entries.map(entry => with_new_number(entry, strips, fresh)))
    == old_board.strips_on(entries).map(strip => strip_with_new_number(strip, strips, fresh))

  if entries.size > 0 {
    strips_keep_their_order(entries[..entries.size - 1], strips, fresh)
  }
}
