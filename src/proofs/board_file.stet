// Proves that what's written to a board's file can be read back from it.

part of board_file

spec fn is_whole_lines(text: [u8]) -> Bool { text.size == 0 or text[text.size - 1] == '\n' }

spec fn is_field(text: [u8]) -> Bool {
  every byte in text { byte is not '\t' | '\n' | '\r' }
}

proof fn line_reads_back(text: [u8], line: [u8]) {
  require is_whole_lines(text), every byte in line { byte is not '\n' | '\r' }
  claim (text + line + "\n").line_list() == text.line_list() + [line]

  if text.size > 0 { line_reads_back(text[text.find_or_end('\n') + 1..], line) }
}

proof fn entries_read_back(total: Int, lines: [Line], table_rows: [ElementRow]) {
  spec arranged = line_records(lines)
  spec strips = schedule.scenes_on(lines).map(strip_record)
  spec rows = table_rows.map(row_record)

  require every scene in schedule.scenes_on(lines) { labels.is_label(scene.number) }
  require schedule.has_valid_comments(lines)
  require every row in table_rows { board.is_printable(row) }

  claim with_fields(5, file_of(total, arranged, rows)) == strips
  claim with_fields(4, file_of(total, arranged, rows)) == rows

  only_strips_are_entries(lines)
  prove every row in rows { is_entry(4, row) and not is_entry(5, row) }
  prove with_fields(4, rows) == rows
  prove with_fields(5, rows) == []
}

proof fn only_strips_are_entries(lines: [Line]) {
  require every scene in schedule.scenes_on(lines) { labels.is_label(scene.number) }
  require schedule.has_valid_comments(lines)

  claim with_fields(5, line_records(lines)) == schedule.scenes_on(lines).map(strip_record)
  claim with_fields(4, line_records(lines)) == []

  if lines.last() is some(last) {
    above = lines[..lines.size - 1]
    only_strips_are_entries(above)
    prove is_entry(5, line_record(last, above)) == (last is :strip(_))
  }
}

proof fn own_comments_read_back() {
  claim instruction.bytes.parts('\t') == ["# Move these lines into shooting order."]
  claim strip_columns.bytes.parts('\t') == ["# scene", "color", "setting", "time", "eighths"]
}
