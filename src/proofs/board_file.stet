// Proves that what's written to a board's file can be read back from it.

part of board_file

spec fn is_whole_lines(text: [u8]) -> Bool { text.size == 0 or text[text.size - 1] == '\n' }

spec fn is_field(text: [u8]) -> Bool {
  every byte in text { byte is not '\t' | '\n' | '\r' }
}

proof fn line_reads_back(text: [u8], line: [u8]) {
  require is_whole_lines(text), every byte in line { byte is not '\n' | '\r' }
  claim (text + line + "\n").line_list() == text.line_list() + [line]

  if text.size > 0 { line_reads_back(text[text.find_or_end('\n') + 1..], line) }
}

proof fn entries_read_back(total: Int, scenes: [Scene], table_rows: [ElementRow]) {
  spec strips = scenes.map(strip_record)
  spec rows = table_rows.map(row_record)

  require every scene in scenes { labels.is_label(scene.number) }
  require every row in table_rows { board.is_printable(row) }

  claim with_fields(5, file_of(total, strips, rows)) == strips
  claim with_fields(4, file_of(total, strips, rows)) == rows

  prove every strip in strips { is_entry(5, strip) and not is_entry(4, strip) }
  prove every row in rows { is_entry(4, row) and not is_entry(5, row) }
  prove with_fields(5, strips) == strips
  prove with_fields(4, strips) == []
  prove with_fields(4, rows) == rows
  prove with_fields(5, rows) == []
}
