// The phrases that a strip, a crew's answer and a plan all use.
import ../rules/clock { span_text }

pub fn to_spare(finish: Int, closing: Int) -> Text { "{span_text(closing - finish)} to spare" }

pub fn streets_short(count: Int) -> Text { "{count.with_noun("street", "streets")} short" }
