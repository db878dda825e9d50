// A closed round's answers as a CSV file, for the lab to analyze.
import csv
import ../../share/angles { Bearing, error_between, turned }
import ../../src/results { Entry, Results }

// Contestants can have the same name, so each has a number too.
const header: List<Text> = [
  "Contestant", "Name", "Landmark", "True bearing", "Pointed", "Error",
  "Best turn", "Error after turning", "Place", "Place after turning",
]

// There's a row for each answer.
pub fn answers_csv(results: Results, landmarks: [Text]) -> Text {
  var sheet = csv.Writer.for_people(',', [:general, :words, :words])
  sheet.write_row(header)
  for index, entry in results.entries {
    for position, guess in entry.guesses {
      bearing = guess else continue
      for cell in ["{index + 1}", entry.name, landmarks[position]] { sheet.write_cell(cell) }
      for figure in figures(entry, bearing, results.truths[position]) { sheet.write_cell(figure) }
      sheet.end_row()
    }
  }

  // Excel needs this mark to read the file as UTF-8.
  "\u{feff}{sheet.take_text()}"
}

fn figures(entry: Entry, guess: Bearing, truth: Bearing) -> List<Text> {
  as_pointed: List<Text> = ["{truth}", "{guess}", "{error_between(guess, truth)}"]
  standing = entry.standing else return as_pointed + ["", "", "", ""]
  turn = standing.score.turn
  turned_error = error_between(turned(guess, turn), truth)
  as_pointed + ["{turn}", "{turned_error}", "{standing.place}", "{standing.turned_place}"]
}
