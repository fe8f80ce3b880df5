// What the downloads share.
import csv

// Returns the text of the file. It begins with the mark that Excel needs to read accents.
pub fn finish(edit sheet: csv.Writer) -> Text { "\u{feff}{sheet.take_text()}" }
