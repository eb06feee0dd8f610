// What the maker has typed in the workshop's Name field. It's no part of the box, and isn't saved.
import ../rules/naming
import ./bench

pub live is_shown = bench.puzzle is none

pub var text = ""
pub live name = naming.name_from(@text)

pub fn enter(typed: Str) { @text = naming.kept_in_field(@text, typed) }
