// Tells a procedure's steps from its headings and remarks, and from the rest of a broken sentence.
import unicode

// Only steps are read. A remark is a line that starts with "Note:", "Caution:" or "Warning:".
pub type LineKind = blank | heading | remark | step

pub fn of(line: Str) -> LineKind {
  content = line.trim()
  if content.is_empty() { return :blank }
  if content.starts_with("#") { return :heading }
  (label, rest) = without_marker(content).cut(':')
  is_remark = ["note", "caution", "warning"].any(name => label.equals_no_case_ascii(name))
  if is_remark and rest is not none { :remark } else { :step }
}

// Drops the writer's own bullet or step number, and the spaces before the text.
pub fn without_marker(line: Str) -> Str {
  content = line.trim_start()
  marker = content.words().first() else return content
  number = marker.strip_suffix(".") else marker.strip_suffix(")")
  is_number = number is some(digits) and digits.parse_digits(10) is not none
  is_bullet = marker is "-" | "*" | "+" | "•"
  if is_number or is_bullet { content[marker.size..].trim_start() } else { content }
}

pub fn heading_level(line: Str) -> Size { line.trim().skip(0, "#") }

pub fn heading_title(line: Str) -> Str { line.trim().trim_chars("#").trim() }

// Whether a line looks like the rest of a sentence that was wrapped by hand. A heading starts with
// "#" and a step of its own with its marker, so neither starts with a letter.
pub fn goes_on_from(above: Str, line: Str) -> Bool {
  upper = without_marker(above).trim_end()
  line.trim_start().decode_char(0) is some((first, _))
    and unicode.is_lower(first)
    and upper.decode_char(0) is some((first_above, _))
    and unicode.is_upper(first_above)
    and upper[upper.size - 1] is not '.' | '!' | '?' | ':'
}
