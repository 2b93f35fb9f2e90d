// The neighbors are found among the lines that have holders, and claimed of those that no rule
// ignores. These lemmas show that it comes to the same.
part of line_report

proof fn a_kept_line_is_true(
  shown: ShownLine,
  said: Entry,
  uploads: Uploads<any Contents>,
  context: Context,
  file: Int,
  content: [u8],
  by_line: HoldersByLine,
) {
  require every line in lines_of(content) {
    by_line.has(line) == not is_ignored_in(uploads, file, line)
  }

  require lines_of(content).get(shown.number - 1) is some(line)
    and shows(shown.text, shown.is_cut, line)
    and by_line.has(line)
    and is_exact_for(said, uploads, file, line)
  require has_kept_neighbors(shown, content, by_line, context)
  claim is_true_line(shown, said, uploads, context, file, content)

  kept_lines_are_the_unignored(uploads, file, content, by_line, 1, shown.number)
  kept_lines_are_the_unignored(
    uploads,
    file,
    content,
    by_line,
    shown.number + 1,
    lines_of(content).size + 1,
  )
}

proof fn kept_lines_are_the_unignored(
  uploads: Uploads<any Contents>,
  file: Int,
  content: [u8],
  by_line: HoldersByLine,
  from: Int,
  to: Int,
) {
  require every line in lines_of(content) {
    by_line.has(line) == not is_ignored_in(uploads, file, line)
  }

  claim neighbors.kept(content, line => not by_line.has(line), from, to)
    == unignored(uploads, file, content, from, to)
  decreases to - from

  if from < to {
    kept_lines_are_the_unignored(uploads, file, content, by_line, from, to - 1)
  }
}
