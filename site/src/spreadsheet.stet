// The answers of a closed round, or of a series' closed groups, as a CSV file, for the lab to
// analyze.
import browser { File }
import csv
import icons { Icon }
import text_search
import ../../share/angles { Bearing, error_between, turned }
import ../../src/overall { OverallResults }
import ../../src/results { Entry, Results }

// Contestants can have the same name, so each has a number too.
const header: List<Text> = [
  "Contestant", "Name", "Landmark", "True bearing", "Pointed", "Error",
  "Best turn", "Error after turning", "Place", "Place after turning",
]

const overall_header: List<Text> = ["Group", "Overall place", "Overall place after turning"]

pub view DownloadButton(...button) {
  <button ...><Icon name={icons.download}/>"Download as CSV"</button>
}

pub fn download(name: Str, text: Text) { Files.download(File([text], "{name}.csv")) }

pub fn answers_csv(results: Results, landmarks: [Text]) -> Text {
  write(header, results.entries.map(it => (it, List<Text>())), landmarks, results.truths)
}

pub fn overall_csv(all: OverallResults, landmarks: [Text]) -> Text {
  in_order = all.entries.sorted_by(it => (it.group, text_search.fold(it.entry.name)))
  people = in_order.map(it => {
    places: List<Text> = match it.standing {
      some(standing) => ["{standing.place}", "{standing.turned_place}"]
      none => ["", ""]
    }

    (it.entry, ["{it.group}"] + places)
  })

  write(header + overall_header, people, landmarks, all.truths)
}

// There's a row for each answer. Each person comes with any cells to add to the end of their rows.
fn write(
  titles: [Text],
  people: [(Entry, List<Text>)],
  landmarks: [Text],
  truths: [Bearing],
) -> Text {
  var sheet = csv.Writer.for_people(',', [:general, :words, :words])
  sheet.write_row(titles)
  for index, (entry, last_cells) in people {
    for position, guess in entry.guesses {
      bearing = guess else continue
      for cell in ["{index + 1}", entry.name, landmarks[position]] { sheet.write_cell(cell) }
      for figure in figures(entry, bearing, truths[position]) { sheet.write_cell(figure) }
      for cell in last_cells { sheet.write_cell(cell) }
      sheet.end_row()
    }
  }

  // Excel needs this mark to read the file as UTF-8.
  "\u{feff}{sheet.take_text()}"
}

fn figures(entry: Entry, guess: Bearing, truth: Bearing) -> List<Text> {
  as_pointed: List<Text> = ["{truth}", "{guess}", "{error_between(guess, truth)}"]
  standing = entry.standing else return as_pointed + ["", "", "", ""]
  turn = standing.score.turn
  turned_error = error_between(turned(guess, turn), truth)
  as_pointed + ["{turn}", "{turned_error}", "{standing.place}", "{standing.turned_place}"]
}
