// A line of a table, whose cells have spaces between them.

pub spec fn is_cell(text: [u8]) -> Bool {
  text.size > 0 and every c in text { c > ' ' }
}

// Whether this is one line, and splitting it at its spaces gives these cells.
pub spec fn has_cells(line: [u8], cells: [List<u8>]) -> Bool {
  not line.has('\n') and line.word_list() == cells
}

pub type Line { padded: Text = "" }
  claim not @padded.bytes.has('\n')
  claim @padded.size == 0 or @padded.bytes[@padded.size - 1] == ' '

pub spec fn Line.cells(self) -> List<List<u8>> { @padded.bytes.word_list() }

pub fn Line.new() -> Line {
  claim result.cells() == []

  Line {}
}

// A cell that's too wide pushes the others along, and still has a space after it.
pub fn Line.add(edit self, cell: Str, width: Int) {
  proved require is_cell(cell)
  claim @cells() == (old self).cells() + [cell.bytes]

  spec gap = repeated_byte(' ', width - cell.bytes.char_count()) + " "
  proof spaces_add_no_word(cell, gap)
  @padded.add("{cell.pad_end(width)} ")
}

pub fn Line.text(self) -> Text {
  claim has_cells(result, @cells())

  trimmed = @padded.trim_end()
  proof spaces_add_no_word(trimmed, @padded.bytes[trimmed.size..])
  trimmed
}

proof fn spaces_add_no_word(text: [u8], spaces: [u8]) {
  require every c in spaces { c.is_space() }
  claim (text + spaces).word_list() == text.word_list()
}
