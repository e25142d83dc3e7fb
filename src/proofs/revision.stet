// Proves that the kept strips and the added ones are each scene once, and that nothing else is
// lost.

part of revision

proof fn each_scene_is_placed_once(entries: [Entry], scenes: [Scene]) {
  spec added = without_strips(scenes, old_board.strips_on(entries))
  spec lines = kept_lines(entries, scenes) + added.map(scene => Line.strip(scene))

  require old_board.are_valid(entries), scenes.all_distinct(scene => scene.number)

  claim is_permutation(schedule.scenes_on(lines), scenes)
  claim schedule.has_valid_comments(lines)

  kept = schedule.scenes_on(kept_lines(entries, scenes))
  strips_have_their_scenes(added)
  prove every scene in kept + added + scenes {
    (kept + added).count_of(scene) == scenes.count_of(scene)
  } by {
    count_kept(entries, scenes, scene)
  }
}

proof fn strips_have_their_scenes(scenes: [Scene]) {
  spec lines = scenes.map(scene => Line.strip(scene))

  claim schedule.scenes_on(lines) == scenes
  claim lines.filter_map(comment_on_line) == [] and schedule.breaks_in(lines) == 0
}

proof fn count_kept(entries: [Entry], scenes: [Scene], scene: Scene) {
  spec has_strip = old_board.strips_on(entries).any(strip => strip.number == scene.number)

  require old_board.strips_on(entries).all_distinct(strip => strip.number)
  require scenes.all_distinct(other => other.number)

  claim schedule.scenes_on(kept_lines(entries, scenes)).count_of(scene)
    == if has_strip { scenes.count_of(scene) } else { 0 }

  prove scenes.count_of(scene) == if find_scene(scenes, scene.number) == scene { 1 } else { 0 }
  if entries.size > 0 { count_kept(entries[..entries.size - 1], scenes, scene) }
}

// Gathers the lemmas behind `revise`'s claims that nothing is lost or displaced.
proof fn directors_work_is_kept(entries: [Entry], fresh: Board) {
  spec strips = old_board.strips_on(entries)
  spec renumbered_entries = renumbering.with_new_numbers(entries, fresh)
  spec renumbered_strips = old_board.strips_on(renumbered_entries)
  spec added = without_strips(fresh.strips(), renumbered_strips)
  spec lines =
    kept_lines(renumbered_entries, fresh.strips()) + added.map(scene => Line.strip(scene))

  claim lines.filter_map(comment_on_line) == entries.filter_map(comment_in_entry)
  claim schedule.breaks_in(lines) == entries.count(entry => entry is :day_break)
  claim schedule.scenes_on(lines).map(scene => scene.number)
    == numbers_with_sheets(renumbered_strips, fresh.strips()) + added.map(scene => scene.number)
  claim lines.filter(line => was_there(line, strips)) == kept_lines(entries, fresh.strips())

  nothing_is_lost(renumbered_entries, fresh.strips())
  no_scene_is_displaced(entries, strips, fresh)
  strips_have_their_scenes(added)
  added_scenes_were_not_there(entries, fresh)
}

proof fn nothing_is_lost(entries: [Entry], scenes: [Scene]) {
  spec kept = kept_lines(entries, scenes)

  claim kept.filter_map(comment_on_line) == entries.filter_map(comment_in_entry)
  claim schedule.breaks_in(kept) == entries.count(entry => entry is :day_break)
  claim schedule.scenes_on(kept).map(scene => scene.number)
    == numbers_with_sheets(old_board.strips_on(entries), scenes)

  if entries.size > 0 { nothing_is_lost(entries[..entries.size - 1], scenes) }
}

proof fn no_scene_is_displaced(entries: [Entry], strips: [OldStrip], fresh: Board) {
  spec renumbered_entries = entries.map(entry => renumbering.with_new_number(entry, strips, fresh))

  require every entry in entries {
    if entry is :strip(strip) { strips.has(strip) }
  }

  claim renumbered_entries.filter_map(comment_in_entry) == entries.filter_map(comment_in_entry)
  claim renumbered_entries.count(entry => entry is :day_break)
    == entries.count(entry => entry is :day_break)
  claim kept_lines(renumbered_entries, fresh.strips()).filter(line => was_there(line, strips))
    == kept_lines(entries, fresh.strips())

  if entries.size > 0 {
    no_scene_is_displaced(entries[..entries.size - 1], strips, fresh)
  }
}

proof fn added_scenes_were_not_there(entries: [Entry], fresh: Board) {
  spec strips = old_board.strips_on(entries)
  spec renumbered_strips = old_board.strips_on(renumbering.with_new_numbers(entries, fresh))
  spec lines = without_strips(fresh.strips(), renumbered_strips).map(scene => Line.strip(scene))

  claim lines.filter(line => was_there(line, strips)) == []

  renumbering.strips_keep_their_order(entries, strips, fresh)
}
