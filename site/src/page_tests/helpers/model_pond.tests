// A plain model of a pond on which only the pencil is used, for tests of shuffled sessions. Their
// tab makes its own marks at C2, which is open in Puddles 1 and 2.
import ../../pond_names { PondName }

// The rubbed-out arrows, as `saved_marks` lists them.
pub type Marks = List<Text>

pub data ModelPond {
  name: PondName,
  marks: Marks = [],
  earlier: List<Marks> = [],
  later: List<Marks> = [],
}

pub fn toggled(marks: Marks, mark: Str) -> Marks {
  if marks.has(mark) {
    marks.filter(other => other != mark)
  } else {
    (marks + [Text(mark)]).sorted()
  }
}

pub fn ModelPond.step_to(edit self, take marks: Marks) {
  @earlier.push(replace(edit @marks, marks))
  @later = []
}
