// Tries every short arrangement of headings, rules and `nothing required`, in one file or several.
// It has to be accepted just if each section has either rules or that line once.
import ./rules
import ./source { File, Mistake, Place }

type Kind = heading | rule | nothing_required | step | comment | next_file

// A heading and the lines below it. Each file also has one with no heading, for its top.
data Section { heading: Place?, rules: List<Place> = [], nothings: List<Place> = [] }

fn country(heading: Place) -> Text { "Land {heading.file} {heading.line}" }

fn write(kinds: [Kind]) -> (List<File>, List<Section>) {
  var files: List<File> = [File { name: "f0", text: "" }]
  var sections: List<Section> = [Section { heading: none }]
  for kind in kinds {
    if kind is :next_file { files.push(File { name: "f{files.size}", text: "" }) }
    edit file = files[files.size - 1]
    place = Place { file: file.name, line: file.text.count("\n") + 1 }
    match kind {
      :heading => {
        file.text.add("enter or transit {country(place)}\n")
        sections.push(Section { heading: place })
      }
      :rule => {
        file.text.add("chip before exit\n")
        sections[sections.size - 1].rules.push(place)
      }
      :nothing_required => {
        file.text.add("nothing required\n")
        sections[sections.size - 1].nothings.push(place)
      }
      :step => file.text.add("step chip by vet: Microchip\n")
      :comment => file.text.add("# nothing required\n\n")
      :next_file => sections.push(Section { heading: none })
    }
  }

  (files + [File { name: "steps", text: "step chip by vet: Microchip" }], sections)
}

// The lines that are mistakes, by the owner's words.
fn Section.mistakes(self) -> List<Place> {
  heading = @heading else return @rules + @nothings
  if not @rules.is_empty() { return @nothings }
  if @nothings.is_empty() { [heading] } else { copy @nothings[1..] }
}

fn expect_read_as_written(kinds: [Kind]) {
  (files, sections) = write(kinds)
  mistakes = sections.map(it => it.mistakes()).first_where(it => not it.is_empty()) else []
  book = rules.parse(files) catch Mistake(mistake) {
    expect mistakes.any(place => mistake.message.starts_with("{place}: "))
    return
  }

  expect mistakes == []
  for section in sections {
    heading = section.heading else continue
    for visit in rules.Visit.all {
      found = book.rules_for(visit, country(heading)) else panic("{heading} began a section")
      expect found.map(rule => rule.line.place) == section.rules
    }
  }
}

test "a section has rules or says that it has none, or the first that doesn't is refused" {
  size = each(0..=6)
  for number in 0..Kind.all.size.pow(size) {
    expect_read_as_written(
      List.filled_by(size, at => Kind.all[number / Kind.all.size.pow(at) % Kind.all.size])
    )
  }
}
