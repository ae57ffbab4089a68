// What the page's CSV files have in common.

// Without this mark, Excel garbles names in Korean.
pub fn for_excel(text: Str) -> Text { "\u{feff}{text}" }
